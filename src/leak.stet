// Decides which holders leak, and on which route.
import ./growth { Trend }
import ./history { Finding, History, totals_of }
import ./holder { Held }
import ./ledger { Ledger, series_of }
import ./route { Route }
import ./schema { FieldId, Schema, TypeId }

// A type's bytes in a holder.
pub data Portion { type_id: TypeId, bytes: Int, is_growing: Bool }

pub data Leak {
  holder: FieldId,
  held: Held,
  trend: Trend,
  portions: List<Portion>,  // The largest is first.
  leaking_owner: TypeId?,   // The type that has the field, if that's a steady leak itself.
}

// Whether the leaks keep the promises about holders, given what each collection had.
pub spec fn judges_fairly(leaks: [Leak], rows: [Map<FieldId, Held>], totals: [List<Int>]) -> Bool {
  every holder: FieldId {
    series = series_of(rows, holder)
    is_accused = any leak in leaks { leak.holder == holder }
    has_new_objects =
      rows.last() is some(row) and row.get(holder) is some(held) and has_changing_type(held, totals)
    (if growth.has_stopped(series) or not has_new_objects { not is_accused })
      and (if growth.is_even_leak(series) and has_new_objects { is_accused })
  }
}

// Whether one of the holder's types hasn't stopped.
pub spec fn has_changing_type(held: Held, totals: [List<Int>]) -> Bool {
  any type_id, _ in held.by_type { not growth.ends_in_record_pause(totals_of(totals, type_id)) }
}

pub spec fn have_all_stopped(totals: [List<Int>]) -> Bool {
  every type_id: TypeId { growth.has_stopped(totals_of(totals, type_id)) }
}

spec fn is_true_of(leak: Leak, history: History) -> Bool {
  series = series_of(history.ledger.rows, leak.holder)
  history.latest.holders.by_field.get(leak.holder) is some(held)
    and identical(leak.held, held)
    and has_changing_type(held, history.totals)
    and leak.trend.verdict == :steady
    and growth.assess(series) returns _
    and identical(leak.trend, growth.assess(series))
}

// Returns the leaking holders, the fastest first. Those of a leaking type come last, since their
// cause is probably further out.
pub fn find(schema: Schema, history: History, findings: [Finding]) -> List<Leak> {
  // A holder is listed just when its own bytes are steady and a type in it hasn't stopped, and
  // then once.
  claim result.all_distinct(leak => leak.holder)
  claim every leak in result { is_true_of(leak, history) }
  claim every holder, held in history.latest.holders.by_field {
    if growth.assess(series_of(history.ledger.rows, holder)).verdict == :steady
        and has_changing_type(held, history.totals) {
      any leak in result { leak.holder == holder }
    }
  }

  claim judges_fairly(result, history.ledger.rows, history.totals)
  claim if have_all_stopped(history.totals) { result.is_empty() }

  leaking_types = Set.of(findings.filter(each => each.is_steady()).map(each => each.type_id))
  var leaks = List<Leak>()
  for holder, held in history.latest.holders.by_field {
    invariant leaks.all_distinct(leak => leak.holder)
    invariant every leak in leaks { not _rest.has(leak.holder) }
    invariant every leak in leaks { is_true_of(leak, history) }

    invariant every done, its in history.latest.holders.by_field {
      if not _rest.has(done)
          and growth.is_even_leak(series_of(history.ledger.rows, done))
          and has_changing_type(its, history.totals) {
        any leak in leaks { leak.holder == done }
      }
    }

    trend = growth.assess(history.ledger.series(holder))
    if trend.verdict != :steady or has_only_moved(history, held) { continue }
    owner = schema.fields[holder].owner
    leaks.push(Leak {
      holder,
      held,
      trend,
      portions: portions(schema, history, holder, held),
      leaking_owner: if owner is some(type_id) and leaking_types.has(type_id) {
        owner
      } else {
        none
      },
    })
  }

  leaks.sorted_by(leak => {
    (leak.leaking_owner is not none, -leak.trend.pace(), schema.fields[leak.holder].label[..])
  })
}

// If none of its types is changing in the heap as a whole, what it gains comes from other holders.
fn has_only_moved(history: History, held: Held) -> Bool {
  claim result == not has_changing_type(held, history.totals)
  claim if have_all_stopped(history.totals) { result }

  held.by_type.all((type_id, _) => history.has_stopped(type_id))
}

fn portions(schema: Schema, history: History, holder: FieldId, held: Held) -> List<Portion> {
  var found = List<Portion>()
  history.ledger.each_type_series(holder, Set.of(held.by_type.keys()), (type_id, series) => {
    is_growing = growth.assess(series).verdict == :steady and not history.has_stopped(type_id)
    found.push(Portion { type_id, bytes: held.by_type[type_id], is_growing })
  })

  found.sorted_by(portion => (-portion.bytes, schema.types[portion.type_id].name[..]))
}

pub data BestRoute { route: Route, bytes: Int, trend: Trend }

// The route that gains most in the first `collections`, of those that are still gaining. `held` is
// what the holder had at the last of those. A root has no route.
pub fn best_route(ledger: Ledger, held: Held, collections: Size) -> BestRoute? {
  choices = held.routes.map(((route, bytes)) => {
    // Unlike an edge's, a route's series may always be one short. The holder is known to leak, and
    // its routes are only compared, so one that a pointer took for a collection mustn't drop out.
    BestRoute {
      route,
      bytes,
      trend: growth.assess_one_short(ledger.route_series(route, collections)),
    }
  })

  choices.max_by(each => (each.trend.is_climbing, each.trend.lasting_gain, each.bytes))
}
