// Follows a type's growth back through the last collection's graph, toward a root.
import ./growth { Verdict }
import ./history { Finding, History }
import ./schema { Schema, TypeId }
import ./summary { Link, Summary, TypeFilter }

// A link, with the evidence for following it.
data Lead {
  link: Link,
  owner: TypeId?,
  types_below: TypeFilter,
  pointer_growth: Verdict,
  swells_steadily: Bool,  // The bytes that it points at, or its largest tree, grow steadily.
  gain: Int,
  largest_tree: Int,
}

// The leads, by the type that they point at.
pub type Leads { by_target: List<List<Lead>> }
  claim every number, leads in @by_target {
    every lead in leads { Int(lead.link.target) == number }
  }

spec fn Leads.has(self, lead: Lead) -> Bool { @by_target.any(leads => leads.has(lead)) }

// Whether each lead is a link of the graph, and has its field's owner.
pub spec fn Leads.come_from(self, schema: Schema, graph: Summary) -> Bool {
  every leads in @by_target {
    every lead in leads {
      graph.links.has(lead.link) and lead.owner == owner_of(schema, lead.link)
    }
  }
}

spec fn owner_of(schema: Schema, link: Link) -> TypeId? {
  schema.fields.get(Int(link.field))?.owner
}

// Whether the steps are links of the graph that lead from a type to a root, with no gap.
pub spec fn is_unbroken(steps: [Step], start: TypeId, schema: Schema, graph: Summary) -> Bool {
  steps.size > 0
    and (every step in steps { graph.links.has(step.link) })
    and steps[0].link.target == start
    and (every i in 1..steps.size { owner_of(schema, steps[i - 1].link) == steps[i].link.target })
    and owner_of(schema, steps[steps.size - 1].link) is none
}

pub data Step {
  link: Link,
  is_growing: Bool,    // There are more and more of these pointers.
  rivals: List<Link>,  // Other links to the same type that steady growth hangs from.
}

pub fn Leads.new(schema: Schema, history: History) -> Leads {
  claim result.come_from(schema, history.latest)

  var by_target = List.filled(schema.types.size, List<Lead>())
  for link, total in history.latest.links {
    series = history.links[link]
    direct = growth.assess(series.bytes.list())
    deep = growth.assess(series.largest_tree.list())
    by_target[Int(link.target)].push(Lead {
      link,
      owner: schema.fields[link.field].owner,
      types_below: total.types_below,
      pointer_growth: if total.objects > 1 {
        growth.assess(series.objects.list()).verdict
      } else {
        :no_growth
      },
      swells_steadily: direct.verdict == :steady or deep.verdict == :steady,
      gain: max(direct.climb.gain(), deep.climb.gain()),
      largest_tree: total.largest_tree,
    })
  }

  Leads { by_target }
}

// Returns the links from the type that grew to a root.
pub fn Leads.chain(self, finding: Finding) -> List<Step> {
  claim every schema: Schema, graph: Summary {
    if @come_from(schema, graph) { is_unbroken(result, finding.type_id, schema, graph) }
  }

  path = @path_to_root(finding)
  on_path = Set.of(path.map(lead => lead.link))
  path.map(lead => Step {
    link: lead.link,
    is_growing: lead.is_growing(finding),
    rivals: @by_target[Int(lead.link.target)].filter_map(other => {
      is_rival = other.swells_steadily and other.may_hold(finding) and not on_path.has(other.link)
      if is_rival and not lead.is_loop() { other.link } else { none }
    }),
  })
}

// The position of the step at which the growth stops: the pointers before it multiply, and its own
// don't. It's the root if they multiply all the way.
pub fn container_position(chain: [Step]) -> Int {
  chain.find_where(step => not step.is_growing) else chain.size - 1
}

// Searches depth first, taking the strongest lead each time. It enters a type only once, but may
// take one loop there, such as the `next` of a growing list.
fn Leads.path_to_root(self, finding: Finding) -> List<Lead> {
  claim every lead in result { @has(lead) }
  claim result.size > 0 and result[0].link.target == finding.type_id
  claim every i in 1..result.size { result[i - 1].owner == result[i].link.target }
  claim result[result.size - 1].owner is none

  var is_entered = List.filled(@by_target.size, false)
  var has_looped = List.filled(@by_target.size, false)
  var path = List<Lead>(), current = finding.type_id
  loop {
    invariant every i in 1..path.size { path[i - 1].owner == path[i].link.target }
    invariant if path.size == 0 {
      current == finding.type_id
    } else {
      path[0].link.target == finding.type_id and path[path.size - 1].owner == current
    }

    is_entered[Int(current)] = true
    open = @by_target[Int(current)].filter(
      lead => lead.may_hold(finding) and match lead.owner {
        none => true
        some(owner) if owner == current => lead.is_growing(finding) and not has_looped[Int(owner)]
        some(owner) => not is_entered[Int(owner)]
      }
    )

    if open.max_by(lead => lead.strength()) is some(best) {
      path.push(best)
      if best.is_loop() { has_looped[Int(current)] = true }
      current = best.owner else return path
    } else {
      // The marking came from a root to this type, so the search can't run out of leads.
      dead_end = path.pop() else panic("a live type has a path from a root")
      current = dead_end.link.target
    }
  }
}

// A loop comes first, since the search doesn't return to a type that it has left.
fn Lead.strength(self) -> (Bool, Bool, Int, Int) {
  (@is_loop(), @swells_steadily, @gain, @largest_tree)
}

fn Lead.is_loop(self) -> Bool { @owner == @link.target }

fn Lead.may_hold(self, finding: Finding) -> Bool { @types_below.may_have(finding.type_id) }

// Pointers that have leveled off can't explain a type that's still growing.
fn Lead.is_growing(self, finding: Finding) -> Bool {
  match @pointer_growth {
    :steady | :uneven => true
    :leveled_off => finding.trend.verdict != :steady
    :no_growth => false
  }
}
