// The way back to a root from one object on each route. It's taken from the marking, since the
// graph of types can't tell an object that holds something from the others of its type.
import ./heap { Reached, is_forest }
import ./lead { Site }
import ./nesting { Placement }
import ./route { Route }
import ./schema { Schema, TypeId }
import ./summary { Edge, EdgeTotal, Link, was_followed }

// A link, and the node that leads to its owner. Chains share their nodes, so they make a tree.
type Node { link: Link, above: u32? }

pub type RouteChains { nodes: List<Node> = [], starts: Map<Route, u32> = Map() }

pub fn RouteChains.new() -> RouteChains { RouteChains {} }

// Whether each node was a pointer in the marking, and is a root or a field of what its next points
// at.
spec fn are_joined(nodes: [Node], schema: Schema, reached: [Reached]) -> Bool {
  every number, node in nodes {
    was_followed(node.link, reached)
      and if node.above is some(above) {
        above < number and schema.owns(nodes[above].link.target, node.link.field)
      } else {
        schema.owns(none, node.link.field)
      }
  }
}

pub spec fn RouteChains.come_from(self, schema: Schema, reached: [Reached]) -> Bool {
  are_joined(@nodes, schema, reached)
}

// `owners` has the position of the object that each route's chain starts at.
pub fn RouteChains.of(
  schema: Schema,
  reached: [Reached],
  placements: [Placement],
  edges: Map<Edge, EdgeTotal>,
  owners: Map<Route, u32>,
) -> RouteChains {
  proved require is_forest(schema, reached)
  claim result.come_from(schema, reached)

  may_repeat = nesting.may_repeat(placements)
  same_type: List<u32?> = if may_repeat {
    nesting.nearest_alike(reached, schema.types.size, at => Int(reached[at].type_id))
  } else {
    []
  }

  prove every at: u32 {
    if same_type.get(at) is some(some(previous)) {
      at < reached.size
        and previous < reached.size
        and reached[previous].type_id == reached[at].type_id
    }
  }

  tangled = tangled_sites(schema, edges)
  var nodes = List<Node>(), node_of = List<u32?>.filled(reached.size, none)
  for position, is_wanted in with_all_above(reached, owners.values()) {
    invariant are_joined(nodes, schema, reached)
    invariant every at, found in node_of {
      if found is some(number) { nodes.get(number)?.link.target == reached[at].type_id }
    }

    if not is_wanted { continue }

    // A type only comes up again in a level by a loop. Going back to its second object leaves one
    // turn of that, and going back to its first leaves none, which suits a tree of many types.
    each = reached[position]
    level = placements[position].level
    if may_repeat
        and same_type[position] is some(previous)
        and placements[previous].level == level {
      has_turned = same_type[previous] is some(earlier) and placements[earlier].level == level
      if has_turned or tangled.has(Site { type_id: each.type_id, level }) {
        prove reached[previous].type_id == each.type_id
        node_of[position] = node_of[previous]
        continue
      }
    }

    node_of[position] = u32(nodes.size)
    nodes.push(Node {
      link: Link.to(each),
      above: each.parent.map(parent => node_at(node_of, parent)),
    })
  }

  RouteChains {
    nodes,
    starts: Map.of_pairs(owners.map((route, owner) => (route, node_at(node_of, owner)))),
  }
}

fn node_at(node_of: [u32?], position: u32) -> u32 {
  node_of[position] else panic("all that's above a wanted object is wanted")
}

// The sites that several types loop back to.
fn tangled_sites(schema: Schema, edges: Map<Edge, EdgeTotal>) -> Set<Site> {
  var first_owners = Map<Site, TypeId?>(), tangled = Set<Site>()
  for edge, total in edges {
    if not total.is_loop { continue }
    site = Site { type_id: edge.link.target, level: edge.level }
    owner = schema.fields[edge.link.field].owner
    if first_owners.get_or_insert(site, owner) != owner { tangled.add(site) }
  }

  tangled
}

// For each object, whether it's at one of the positions or on the way down to one.
fn with_all_above(reached: [Reached], positions: [u32]) -> List<Bool> {
  var is_wanted = List.filled(reached.size, false)
  for position in positions {
    var next: u32? = position
    while next is some(at) and not is_wanted[at] {
      is_wanted[at] = true
      next = reached[at].parent
    }
  }

  is_wanted
}

// Whether each link was a pointer in the marking, and is a field of what the next one points at.
spec fn is_path(links: [Link], schema: Schema, reached: [Reached]) -> Bool {
  (every link in links { was_followed(link, reached) })
    and every i in 1..links.size { schema.owns(links[i].target, links[i - 1].field) }
}

// The links from the route's first owner to a root.
pub fn RouteChains.links(self, route: Route) -> List<Link> {
  claim every schema: Schema, reached: [Reached] {
    if @come_from(schema, reached) {
      is_path(result, schema, reached)
        and if result.last() is some(top) { schema.owns(none, top.field) }
    }
  }

  var links = List<Link>(), next: u32? = @starts[route]
  while next is some(number) {
    invariant every schema: Schema, reached: [Reached] {
      if @come_from(schema, reached) {
        is_path(links, schema, reached)
          and if links.last() is some(last) {
            if next is some(above) {
              above < @nodes.size and schema.owns(@nodes[above].link.target, last.field)
            } else {
              schema.owns(none, last.field)
            }
          }
      }
    }

    links.push(@nodes[number].link)
    next = @nodes[number].above
  }

  links
}
