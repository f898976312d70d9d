// Follows a type's growth back through one collection's graph, toward a root.
part proofs/type_chain

import ./blame
import ./era { Era }
import ./history { Finding }
import ./lead { Evidence, Lead, Site, owner_of }
import ./mixed_list { Crossing, MixedLists }
import ./nesting { Level }
import ./rank { Ranker, max_grade, strongest_start }
import ./schema { Schema, TypeId }
import ./summary { Edge, Link, Summary }

// The leads, by the type that they point at and its level.
pub type Leads {
  by_target: List<Map<Level, List<Lead>>>,
  depth_by_type: List<Int>,
  mixed_lists: MixedLists,
}
  claim every number, levels in @by_target {
    every level, leads in levels {
      every lead in leads {
        Int(lead.edge.link.target) == number and lead.edge.level == level
      }
    }
  }
  // No search can come to a site that has no leads, or start where there's no way to a root.
  claim every number, levels in @by_target {
    every _, leads in levels {
      leads.size > 0 and every lead in leads {
        has_leads(@by_target, lead.owner)
          and @depth_by_type.get(number) is some(depth)
          and is_near_root(@by_target, lead.edge.link.target, lead.target(), depth)
      }
    }
  }

// Whether something points at the type.
pub spec fn Leads.knows(self, type_id: TypeId) -> Bool {
  @by_target.get(Int(type_id)) is some(levels) and levels.size > 0
}

spec fn Leads.has(self, lead: Lead) -> Bool {
  any levels in @by_target {
    any _, leads in levels { leads.has(lead) }
  }
}

// Whether the leads run from a type to a root with no gap.
spec fn Leads.is_path(self, path: [Lead], type_id: TypeId) -> Bool {
  (every lead in path { @has(lead) and lead.types_below.may_have(type_id) })
    and path.size > 0
    and path[0].edge.link.target == type_id
    and (every i in 1..path.size { path[i - 1].owner == path[i].target() })
    and path[path.size - 1].owner is none
}

// Whether each lead is an edge of the graph, and has its field's owner.
pub spec fn Leads.come_from(self, schema: Schema, graph: Summary) -> Bool {
  every levels in @by_target {
    every _, leads in levels {
      every lead in leads {
        graph.edges.has(lead.edge) and lead.owner == owner_of(schema, lead.edge)
      }
    }
  }
}

// Whether the steps are edges of the graph that lead from a type to a root, with no gap, and no
// jump from an inner container to an outer one of its type.
pub spec fn is_unbroken(steps: [Step], start: TypeId, schema: Schema, graph: Summary) -> Bool {
  steps.size > 0
    and (every step in steps { graph.edges.has(step.edge) })
    and steps[0].edge.link.target == start
    and (every i in 1..steps.size {
      owner_of(schema, steps[i - 1].edge)
        == Site { type_id: steps[i].edge.link.target, level: steps[i].edge.level }
    })
    and owner_of(schema, steps[steps.size - 1].edge) is none
}

pub data Step {
  edge: Edge,
  is_growing: Bool,  // There are more and more of these pointers.
  holds_container: Bool,
  rivals: List<Link>,  // Other links to the same type that steady growth hangs from.
}

pub fn Leads.new(schema: Schema, era: Era, findings: [Finding]) -> Leads {
  proved require era.graph.is_rooted(schema)
  claim result.come_from(schema, era.graph)
  claim every type_id: TypeId {
    if era.graph.is_live(type_id) { result.knows(type_id) }
  }

  evidence = Evidence.new(schema, era, findings)
  var by_target = List.filled(schema.types.size, Map<Level, List<Lead>>())
  for edge, total in era.graph.edges {
    invariant are_leads_of(by_target, schema, era.graph)
    invariant every done, _ in era.graph.edges { _rest.has(done) or has_lead_for(by_target, done) }

    lead = evidence.lead(schema, era, edge, total)
    by_target[Int(edge.link.target)].get_or_insert(edge.level, []).push(lead)
  }

  proof leads_are_rooted(by_target, schema, era.graph)
  mixed_lists = MixedLists.new(schema, era.graph.list_families, by_target, findings)
  Leads { by_target, depth_by_type: era.graph.depth_by_type, mixed_lists }
}

// Returns the edges from the type that grew to a root.
pub fn Leads.chain(self, finding: Finding) -> List<Step> {
  proved require @knows(finding.type_id)
  claim never panics
  claim terminates
  claim result.size <= @depth_by_type[Int(finding.type_id)]
  claim every schema: Schema, graph: Summary {
    if @come_from(schema, graph) { is_unbroken(result, finding.type_id, schema, graph) }
  }

  path = @fit_to_depth(@best_path(finding), finding)
  container = blame.container_position(path, finding)
  marks = @growth_marks(path, container, finding)
  rivals = @rivals(path, finding)
  List.filled_by(path.size, position => Step {
    edge: path[position].edge,
    is_growing: marks[position],
    holds_container: container == position,
    rivals: rivals[position],
  })
}

// Which steps are marked as growing. Inside the container, a field's pointers to all types count.
// An outer level's counts include any containers beside the one on the path, so past the container
// they're only believed if there are none, and if they're steady.
fn Leads.growth_marks(self, path: [Lead], container: Int?, finding: Finding) -> List<Bool> {
  proved require @is_path(path, finding.type_id)
    and if container is some(at) { 0 <= at < path.size }
  claim never panics
  claim result.size == path.size

  var marks = path.map(lead => lead.is_growing(finding)), is_shared = false
  for position, lead in path[..container else path.size] {
    if lead.pointers.is_gaining or lead.field_pointers.is_gaining { marks[position] = true }
    if lead.field_pointers.explains(finding) { marks[position] = true }
  }

  for position in reverse (container else path.size)..path.size {
    lead = path[position]
    is_outer = lead.edge.owner_level < path[0].edge.level
    if is_outer and (is_shared or lead.pointers.verdict != :steady) { marks[position] = false }
    if @leads_to(lead.target()).count(other => not other.is_loop) > 1 { is_shared = true }
  }

  marks
}

fn Leads.leads_to(self, site: Site) -> [Lead] { @by_target[Int(site.type_id)][site.level] }

// Each rival goes beside the step that leaves its site, or else the innermost site of its type.
fn Leads.rivals(self, path: [Lead], finding: Finding) -> List<List<Link>> {
  proved require @is_path(path, finding.type_id)
  claim never panics
  claim result.size == path.size

  var exits = Map<Site, Int>(), innermost = Map<TypeId, Site>()
  for position, lead in path {
    invariant every _, exit in exits { 0 <= exit < path.size }
    invariant every type_id, site in innermost { exits.has(site) and @knows(type_id) }

    exits[lead.target()] = position
    _ = innermost.get_or_insert(lead.target().type_id, lead.target())
  }

  var rivals = List.filled(path.size, List<Link>())
  var named = Set.of(path.map(lead => lead.edge.link))
  for type_id, site in innermost {
    for _, leads in @by_target[Int(type_id)] {
      for other in leads {
        if @mixed_lists.is_within_list(other) { continue }
        if other.is_rival(finding) and named.add(other.edge.link) {
          rivals[exits.get(other.target()) else exits[site]].push(other.edge.link)
        }
      }
    }
  }

  rivals
}

// The level in which the type's own bytes grew most.
fn Leads.start(self, finding: Finding) -> Site {
  proved require @knows(finding.type_id)
  claim never panics
  claim result.type_id == finding.type_id and has_leads(@by_target, result)

  leads = @by_target[Int(finding.type_id)].values().flat_map(each => each)
  best = strongest_start(leads, finding) else panic("a live type has a lead")
  Site { type_id: finding.type_id, level: best.edge.level }
}

// In a tree of many types, a site's good leads may all go back to where the search has been. It's
// better to back up then than to leave by a holder that isn't growing, so each search is only a
// little less choosy than the last.
fn Leads.best_path(self, finding: Finding) -> List<Lead> {
  proved require @knows(finding.type_id)
  claim never panics
  claim terminates
  claim @is_path(result, finding.type_id)

  for grade in reverse 1..=max_grade {
    if @path_to_root(finding, grade) is some(path) { return path }
  }

  @path_to_root(finding, 0) else panic("a live type has a path from a root")
}

// Searches depth first, counting how often it has entered each site.
fn Leads.path_to_root(self, finding: Finding, grade: Int) -> List<Lead>? {
  proved require @knows(finding.type_id)
  claim never panics
  claim terminates
  claim if result is some(found) { @is_path(found, finding.type_id) }

  // A search that takes any lead can't run out of them.
  claim grade > 0 or result is not none

  start = @start(finding)
  var entries = Map.of_pairs([(start, 1)])
  var path = List<Lead>(), current = start
  loop {
    // It enters no site more than twice, and otherwise it backs up.
    decreases (2 * max_sites - entries.entry_list().sum(entry => entry.value), path.size)
    invariant every _, count in entries { 1 <= count <= 2 }
    invariant entries.has(start) and has_leads(@by_target, current)
    invariant grade > 0 or every site, _ in entries {
      site == current
        or (any lead in path { lead.target() == site })
        or is_spent(@by_target, finding.type_id, site, entries)
    }

    invariant every lead in path { @has(lead) and lead.may_hold(finding) }
    invariant every i in 1..path.size { path[i - 1].owner == path[i].target() }
    invariant if path.size == 0 {
      current == start
    } else {
      path[0].target() == start and path[path.size - 1].owner == current
    }

    if @next_lead(current, entries, Ranker.for_step(finding, path.size), grade) is some(best) {
      path.push(best)
      current = best.owner else return path
      entries.increment(current)
    } else {
      prove grade > 0 or path.size > 0 by {
        spent_sites_have_no_root(
          @by_target,
          finding.type_id,
          entries,
          @depth_by_type[Int(finding.type_id)],
        )
      }

      dead_end = try path.pop()
      current = dead_end.target()
    }
  }
}

// The strongest of the leads that the search may take from the site.
fn Leads.next_lead(self, site: Site, entries: Map<Site, Int>, ranker: Ranker, grade: Int) -> Lead? {
  proved require has_leads(@by_target, site)
  claim never panics
  claim if result is some(lead) {
    @has(lead)
      and lead.target() == site
      and lead.may_hold(ranker.finding)
      and if lead.owner is some(owner) { (entries.get(owner) else 0) < 2 }
  }

  claim if result is none and grade <= 0 {
    is_spent(@by_target, ranker.finding.type_id, site, entries)
  }

  candidates = if @mixed_lists.crossing(site, ranker.finding) is some(crossing) {
    @leads_across(crossing, site, entries, ranker.finding, grade)
  } else {
    @good_leads(site, entries, ranker, grade)
  }

  ranker.strongest(candidates)
}

// In a list of many types, the open leads that leave the fewest links to its entrance. The shortest
// way may not hold the type, but only the last search takes another.
fn Leads.leads_across(
  self,
  crossing: Crossing,
  site: Site,
  entries: Map<Site, Int>,
  finding: Finding,
  grade: Int,
) -> List<Lead> {
  ahead = @leads_to(site).filter(lead => {
    (grade <= 0 or crossing.is_shortest_by(lead)) and is_open(lead, entries, finding, 1)
  })

  fewest = ahead.filter_map(lead => crossing.links_after(lead)).min()
  ahead.filter(lead => crossing.links_after(lead) == fewest)
}

// Anywhere else, the open leads that aren't below `grade`, unless all of the site's are. A site is
// entered a second time only to go once around a loop, such as the `next` of a list.
fn Leads.good_leads(
  self,
  site: Site,
  entries: Map<Site, Int>,
  ranker: Ranker,
  grade: Int,
) -> List<Lead> {
  may_loop = @has_one_way_around(site)
  least_grade = min(grade, @best_grade(site, ranker))
  open = @leads_to(site).filter(lead => {
    goes_around = may_loop and ranker.is_loop_to_take(lead)
    is_good = goes_around or ranker.grade(lead) >= least_grade
    is_good and is_open(lead, entries, ranker.finding, if goes_around { 2 } else { 1 })
  })

  // A loop comes first, since the search doesn't return to a site that it has left.
  loops = open.filter(lead => may_loop and ranker.is_loop_to_take(lead))
  if loops.is_empty() { open } else { loops }
}

// Whether it may hold the type, and its owner has been entered fewer times than are allowed.
fn is_open(lead: Lead, entries: Map<Site, Int>, finding: Finding, allowed: Int) -> Bool {
  lead.may_hold(finding) and match lead.owner {
    none => true
    some(owner) => (entries.get(owner) else 0) < allowed
  }
}

// Of the leads that go on to another site.
fn Leads.best_grade(self, site: Site, ranker: Ranker) -> Int {
  grades =
    @leads_to(site).map(lead => if lead.owner == site { 0 } else { ranker.grade_to_match(lead) })
  grades.max() else panic("a site has a lead")
}

// In a tree of many types, every site has loops from many others, and going around would never end.
fn Leads.has_one_way_around(self, site: Site) -> Bool {
  first = @leads_to(site).first_where(lead => lead.is_loop) else return true
  @leads_to(site).all(lead => not lead.is_loop or lead.owner == first.owner)
}

// A path may join the ways to several objects, and so be longer than the way to any of them. Then
// as little of its beginning as will do is replaced by a shorter way. The end is kept, since it
// tells one holder from another.
fn Leads.fit_to_depth(self, take path: List<Lead>, finding: Finding) -> List<Lead> {
  proved require @is_path(path, finding.type_id)
  claim never panics
  claim terminates
  claim @is_path(result, finding.type_id) and result.size <= @depth_by_type[Int(finding.type_id)]

  depth = @depth_by_type[Int(finding.type_id)]
  if path.size <= depth { return path }
  ways = @shortest_ways(path[0].target(), finding)

  // This ends at the root if not before, since the way to a real object fits.
  proof ways_are_shortest(@by_target, finding.type_id, ways, depth)
  prove ways.get(none) is some(whole) and whole.length <= depth
  var kept = 1
  while ways[path[kept - 1].owner].length + path.size - kept > depth {
    invariant 1 <= kept <= path.size and ways.has(path[kept - 1].owner)

    kept += 1
  }

  var backward = path[kept..].reversed(), site = path[kept - 1].owner
  while ways[site].last is some(lead) {
    decreases ways[site].length
    invariant ways.has(site) and backward.size + ways[site].length <= depth
    invariant every each in backward { @has(each) and each.may_hold(finding) }
    invariant every i in 1..backward.size { backward[i].owner == backward[i - 1].target() }
    invariant if backward.size == 0 {
      site is none
    } else {
      backward[0].owner is none and site == backward[backward.size - 1].target()
    }

    backward.push(lead)
    site = lead.target()
  }

  backward.reversed()
}

type Way { length: Int, last: Lead? }

// The shortest way from `start` to each site above it, and to a root, which is `none`. Of equals
// it's the one with the strongest leads.
fn Leads.shortest_ways(self, start: Site, finding: Finding) -> Map<Site?, Way> {
  proved require has_leads(@by_target, start)
  claim never panics
  claim terminates
  claim result.get(start)?.length == 0 and @lead_back(result, start, finding.type_id)
  claim every _, way in result { way.length <= max_sites }
  claim every site, _ in result { is_passed(@by_target, finding.type_id, site, result) }

  var ways = Map<Site?, Way>(), done = 0
  ways[start] = Way { length: 0, last: none }
  while done < ways.size {
    decreases max_sites - done
    invariant 0 <= done <= ways.size and ways.get(start)?.length == 0
    invariant @lead_back(ways, start, finding.type_id)
    invariant every at in 0..done {
      is_passed(@by_target, finding.type_id, ways.key_at(at), ways)
    }

    invariant are_in_order(ways)
      and (done == ways.size
        or every _, way in ways { way.length <= ways.value_at(done).length + 1 })
    invariant every at in 0..ways.size { ways.value_at(at).length <= at }

    length = ways.value_at(done).length
    done += 1
    site = ways.key_at(done - 1) else continue
    @add_ways(edit ways, site, length, finding)
  }

  ways
}

// Adds a way to each owner of the site that has none yet.
fn Leads.add_ways(self, edit ways: Map<Site?, Way>, site: Site, length: Int, finding: Finding) {
  proved require has_leads(@by_target, site) and 0 <= length <= max_sites
  claim never panics
  claim terminates
  claim @adds_ways(old ways, ways, site, length, finding.type_id)
  claim every lead in leads_at(@by_target, site) {
    if lead.may_hold(finding) { ways.has(lead.owner) }
  }

  ranker = Ranker.for_step(finding, length)
  leads = @leads_to(site).sorted_by(each => ranker.rank(each))
  for position, lead in reverse leads {
    invariant every done in leads[position..] {
      if done.may_hold(finding) { ways.has(done.owner) }
    }

    if lead.may_hold(finding) {
      _ = ways.get_or_insert(lead.owner, Way { length: length + 1, last: lead })
    }
  }
}
