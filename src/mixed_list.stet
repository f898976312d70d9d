// Steers a chain through a linked list of many types. Nearly any of them may follow any other, so
// the strongest link at each step would wander through them all.
import graph { Graph }
import ./era { Source }
import ./history { Finding }
import ./lead { Lead, Site }
import ./nesting { Level }
import ./rank { Ranker }
import ./schema { FieldId, Schema, TypeId }

// A list of no more types than this is short enough however it's crossed.
const max_few_types = 8

// A field that points into a list, and how many links it takes from its owner to each of the sites.
pub type Crossing { entrance: Source, distances: Map<Site, Int> }

pub type MixedLists {
  lists: Map<Site, Int>,             // The number of the list that each site is in, if any.
  chosen: Map<(TypeId, Int), Size>,  // A finding's crossing of a list.
  crossings: List<Crossing>,
}

// Each finding goes by the strongest way into each list. `by_target` has the leads to each site.
pub fn MixedLists.new(
  schema: Schema,
  families: Set<FieldId>,
  by_target: [Map<Level, List<Lead>>],
  findings: [Finding],
) -> MixedLists {
  var found = MixedLists { lists: Map(), chosen: Map(), crossings: [] }
  if families.is_empty() { return found }
  followers = followers_of(schema, families, by_target)
  for number, sites in long_lists(followers) {
    for site in sites { found.lists[site] = number }
    entrances = sites.flat_map(site => {
      by_target[Int(site.type_id)][site.level].filter(lead => not found.is_within_list(lead))
    })

    var planned = Map<Source, Size>()
    for finding in findings {
      candidates = entrances.filter(lead => lead.may_hold(finding))
      best = Ranker.for_later_step(finding).strongest(candidates) else continue
      entrance = Source.of(best.edge)
      if not planned.has(entrance) {
        planned[entrance] = found.crossings.size
        starts =
          entrances.filter(lead => Source.of(lead.edge) == entrance).map(lead => lead.target())
        found.crossings.push(Crossing {
          entrance,
          distances: found.distances(followers, starts, number),
        })
      }

      found.chosen[(finding.type_id, number)] = planned[entrance]
    }
  }

  found
}

// The sites that each one points at by a list's field.
fn followers_of(
  schema: Schema,
  families: Set<FieldId>,
  by_target: [Map<Level, List<Lead>>],
) -> Map<Site, List<Site>> {
  var followers = Map<Site, List<Site>>()
  for levels in by_target {
    for _, leads in levels {
      for lead in leads {
        family = schema.fields[lead.edge.link.field].family else continue
        if families.has(family) and lead.owner is some(owner) {
          followers.get_or_insert(owner, []).push(lead.target())
        }
      }
    }
  }

  followers
}

// Each group of many sites that all lead back to one another.
fn long_lists(followers: Map<Site, List<Site>>) -> List<List<Site>> {
  successors = followers.map((_, sites) => sites.filter_map(site => followers.position(site)))
  Graph.of_lists(successors)
    .strongly_connected_components()
    .to_lists()
    .filter(members => members.size > max_few_types)
    .map(members => members.map(member => followers.key_at(member)))
}

fn MixedLists.distances(
  self,
  followers: Map<Site, List<Site>>,
  starts: [Site],
  list: Int,
) -> Map<Site, Int> {
  var distances = Map.of(starts, site => (site, 1)), done = 0
  while done < distances.size {
    further = distances.value_at(done) + 1
    for site in followers[distances.key_at(done)] {
      if @lists.get(site) == list { _ = distances.get_or_insert(site, further) }
    }

    done += 1
  }

  distances
}

pub fn MixedLists.is_within_list(self, lead: Lead) -> Bool {
  @lists.get(lead.target()) is some(list)
    and lead.owner is some(owner)
    and @lists.get(owner) == list
}

// How the finding crosses the list that the site is in, if it's in one.
pub fn MixedLists.crossing(self, site: Site, finding: Finding) -> read Crossing? {
  @crossings.get(try @chosen.get((finding.type_id, try @lists.get(site))))
}

// How many links are left to the entrance's owner after this one, or none if it leaves another way.
pub fn Crossing.links_after(self, lead: Lead) -> Int? {
  if Source.of(lead.edge) == @entrance { 0 } else { @distances.get(try lead.owner) }
}

pub fn Crossing.is_shortest_by(self, lead: Lead) -> Bool {
  @links_after(lead) is some(after) and @distances.get(lead.target()) is some(own) and after < own
}
