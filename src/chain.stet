// Follows a type's growth back through the last collection's graph, toward a root.
import ./blame
import ./history { Finding, History }
import ./lead { Evidence, Lead, Site, owner_of }
import ./nesting { Level }
import ./schema { Schema, TypeId }
import ./summary { Edge, Link, Summary }

// The leads, by the type that they point at and its level.
pub type Leads { by_target: List<Map<Level, List<Lead>>> }
  claim every number, levels in @by_target {
    every level, leads in levels {
      every lead in leads {
        Int(lead.edge.link.target) == number and lead.edge.level == level
      }
    }
  }

spec fn Leads.has(self, lead: Lead) -> Bool {
  any levels in @by_target {
    any _, leads in levels { leads.has(lead) }
  }
}

// Whether each lead is an edge of the graph, and has its field's owner.
pub spec fn Leads.come_from(self, schema: Schema, graph: Summary) -> Bool {
  every levels in @by_target {
    every _, leads in levels {
      every lead in leads {
        graph.edges.has(lead.edge) and lead.owner == owner_of(schema, lead.edge)
      }
    }
  }
}

// Whether the steps are edges of the graph that lead from a type to a root, with no gap, and no
// jump from an inner container to an outer one of its type.
pub spec fn is_unbroken(steps: [Step], start: TypeId, schema: Schema, graph: Summary) -> Bool {
  steps.size > 0
    and (every step in steps { graph.edges.has(step.edge) })
    and steps[0].edge.link.target == start
    and (every i in 1..steps.size {
      owner_of(schema, steps[i - 1].edge)
        == Site { type_id: steps[i].edge.link.target, level: steps[i].edge.level }
    })
    and owner_of(schema, steps[steps.size - 1].edge) is none
}

pub data Step {
  edge: Edge,
  is_growing: Bool,  // There are more and more of these pointers.
  holds_container: Bool,
  rivals: List<Link>,  // Other links to the same type that steady growth hangs from.
}

pub fn Leads.new(schema: Schema, history: History) -> Leads {
  claim result.come_from(schema, history.latest)

  evidence = Evidence.new(history)
  var by_target = List.filled(schema.types.size, Map<Level, List<Lead>>())
  for edge, total in history.latest.edges {
    lead = evidence.lead(schema, history, edge, total)
    by_target[Int(edge.link.target)].get_or_insert(edge.level, []).push(lead)
  }

  Leads { by_target }
}

// Returns the edges from the type that grew to a root.
pub fn Leads.chain(self, finding: Finding) -> List<Step> {
  claim every schema: Schema, graph: Summary {
    if @come_from(schema, graph) { is_unbroken(result, finding.type_id, schema, graph) }
  }

  path = @path_to_root(finding)
  container = blame.container_position(path, finding)
  marks = @growth_marks(path, container, finding)
  rivals = @rivals(path, finding)
  List.filled_by(path.size, position => Step {
    edge: path[position].edge,
    is_growing: marks[position],
    holds_container: container == position,
    rivals: rivals[position],
  })
}

// Which steps are marked as growing. Inside the container, a field's pointers to all types count.
// An outer level's counts include any containers beside the one on the path, so past the container
// they're only believed if there are none, and if they're steady.
fn Leads.growth_marks(self, path: [Lead], container: Int?, finding: Finding) -> List<Bool> {
  var marks = path.map(lead => lead.is_growing(finding)), is_shared = false
  for position, lead in path[..container else path.size] {
    if lead.pointers.is_gaining or lead.field_pointers.is_gaining { marks[position] = true }
    if lead.field_pointers.explains(finding) { marks[position] = true }
  }

  for position in reverse (container else path.size)..path.size {
    lead = path[position]
    is_outer = lead.edge.owner_level < path[0].edge.level
    if is_outer and (is_shared or lead.pointers.verdict != :steady) { marks[position] = false }
    if @leads_to(lead.target()).count(other => not other.is_loop) > 1 { is_shared = true }
  }

  marks
}

fn Leads.leads_to(self, site: Site) -> [Lead] { @by_target[Int(site.type_id)][site.level] }

// Each rival goes beside the step that leaves its site, or else the innermost site of its type.
fn Leads.rivals(self, path: [Lead], finding: Finding) -> List<List<Link>> {
  var exits = Map<Site, Int>(), innermost = Map<TypeId, Site>()
  for position, lead in path {
    exits[lead.target()] = position
    _ = innermost.get_or_insert(lead.target().type_id, lead.target())
  }

  var rivals = List.filled(path.size, List<Link>())
  var named = Set.of(path.map(lead => lead.edge.link))
  for type_id, site in innermost {
    for _, leads in @by_target[Int(type_id)] {
      for other in leads {
        if other.deep.is_steady and other.may_hold(finding) and named.add(other.edge.link) {
          rivals[exits.get(other.target()) else exits[site]].push(other.edge.link)
        }
      }
    }
  }

  rivals
}

// The level in which the type's own bytes grew most. Of equals it's the innermost, whose chain may
// pass through the others.
fn Leads.start(self, finding: Finding) -> Site {
  claim result.type_id == finding.type_id

  leads = @by_target[Int(finding.type_id)].values().flat_map(each => each)
  best = leads.max_by(lead => (Int(lead.promise(finding, true)), lead.direct.gain, lead.edge.level))
    else panic("a live type has a lead")
  Site { type_id: finding.type_id, level: best.edge.level }
}

// Searches depth first, taking the strongest lead each time. It enters a site a second time only
// to go once around a loop that the growth is in or beyond, such as the `next` of a list.
fn Leads.path_to_root(self, finding: Finding) -> List<Lead> {
  claim every lead in result { @has(lead) }
  claim result.size > 0 and result[0].edge.link.target == finding.type_id
  claim every i in 1..result.size { result[i - 1].owner == result[i].target() }
  claim result[result.size - 1].owner is none

  start = @start(finding)
  var entries = Map.of_pairs([(start, 1)])
  var path = List<Lead>(), current = start
  loop {
    invariant every i in 1..path.size { path[i - 1].owner == path[i].target() }
    invariant if path.size == 0 {
      current == start
    } else {
      path[0].target() == start and path[path.size - 1].owner == current
    }

    is_first = path.is_empty()
    open = @leads_to(current).filter(lead => {
      allowed = if lead.is_loop_to_take(finding, is_first) { 2 } else { 1 }
      lead.may_hold(finding) and match lead.owner {
        none => true
        some(owner) => (entries.get(owner) else 0) < allowed
      }
    })

    if open.max_by(lead => lead.strength(finding, is_first)) is some(best) {
      path.push(best)
      current = best.owner else return path
      entries.increment(current)
    } else {
      // The marking came from a root to this site, so the search can't run out of leads.
      dead_end = path.pop() else panic("a live type has a path from a root")
      current = dead_end.target()
    }
  }
}
