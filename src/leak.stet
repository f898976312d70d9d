// Decides which holders leak.
import ./growth { Trend }
import ./history { Finding, History }
import ./holder { Held }
import ./schema { FieldId, Schema, TypeId }
import ./summary { Link }

// A type's bytes in a holder.
pub data Portion { type_id: TypeId, bytes: Int, is_growing: Bool }

pub data Leak {
  holder: FieldId,
  held: Held,
  trend: Trend,
  portions: List<Portion>,  // The largest is first.
  leaking_owner: TypeId?,   // The type that has the field, if that's a steady leak itself.
  chain: List<Link>,
}

// Returns the leaking holders, the fastest first. Those of a leaking type come last, since their
// cause is probably further out.
pub fn find(schema: Schema, history: History, findings: [Finding]) -> List<Leak> {
  leaking_types = Set.of(findings.filter(each => each.is_steady()).map(each => each.type_id))
  var leaks = List<Leak>()
  for holder, held in history.latest.holders.by_field {
    trend = growth.assess(history.ledger.series(holder))
    if trend.verdict != :steady or has_only_moved(history, held) { continue }
    owner = schema.fields[holder].owner
    leaks.push(Leak {
      holder,
      held,
      trend,
      portions: portions(schema, history, holder, held),
      leaking_owner: if owner is some(type_id) and leaking_types.has(type_id) {
        owner
      } else {
        none
      },
      chain: history.latest.holders.trails.chain(holder),
    })
  }

  leaks.sorted_by(leak => {
    (leak.leaking_owner is not none, -leak.trend.pace(), schema.fields[leak.holder].label[..])
  })
}

// If none of its types is changing in the heap as a whole, what it gains comes from other holders.
fn has_only_moved(history: History, held: Held) -> Bool {
  held.by_type.all((type_id, _) => history.has_stopped(type_id))
}

fn portions(schema: Schema, history: History, holder: FieldId, held: Held) -> List<Portion> {
  var found = List<Portion>()
  history.ledger.each_type_series(holder, Set.of(held.by_type.keys()), (type_id, series) => {
    is_growing = growth.assess(series).verdict == :steady and not history.has_stopped(type_id)
    found.push(Portion { type_id, bytes: held.by_type[type_id], is_growing })
  })

  found.sorted_by(portion => (-portion.bytes, schema.types[portion.type_id].name[..]))
}
