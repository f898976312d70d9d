// Boils one marking pass down to a graph of which types point at which.
part proofs/summary

import ./heap { Reached, is_forest }
import ./nesting { Level, Placement }
import ./schema { FieldId, Schema, TypeId }

// A field that points at objects of one type.
pub data Link { field: FieldId, target: TypeId }

pub fn Link.to(object: Reached) -> Link { Link { field: object.field, target: object.type_id } }

// An edge of the graph: a link, from one level of nesting to the same or the next. A root is in
// level 0.
pub data Edge { link: Link, owner_level: Level = 0, level: Level = 0 }

// What the marking reached through one edge. Each object belongs to just one edge.
pub data EdgeTotal {
  objects: Int = 0,
  bytes: Int = 0,
  // The bytes that hung from these pointers at any depth, from all of them and from the largest
  // one. They tell a pointer to a swelling map from one to a quiet map, since the maps themselves
  // are alike. The first sees a leak beside a larger neighbor, and the second one among busy ones.
  all_trees: Int = 0,
  largest_tree: Int = 0,
  types_below: TypeFilter = TypeFilter {},
  is_loop: Bool = false,  // It's a repeating field of a linked list or a tree.
  fullest: Contents = Contents {},
  most_pointers: Int = 0,  // In one of the objects that it points at, whatever they point at.
}

// An edge's pointers in a single container, which is one object, or for a loop one list or tree.
pub data Contents { count: Int = 0, types_below: TypeFilter = TypeFilter {} }

pub data LinkTotal { objects: Int = 0, bytes: Int = 0 }

// A set of types in one word. It has every type that was added, and may seem to have others if a
// trace has more than 64.
pub data TypeFilter { bits: u64 = 0 }

pub fn TypeFilter.may_have(self, type_id: TypeId) -> Bool {
  claim result == has_bit(@bits, type_id)

  @bits & filter_bit(type_id) != 0
}

pub fn TypeFilter.including(self, type_id: TypeId) -> TypeFilter {
  TypeFilter { bits: @bits | filter_bit(type_id) }
}

pub fn TypeFilter.least_size(self) -> Int { @bits.count_ones() }

fn filter_bit(type_id: TypeId) -> u64 {
  claim result == bit_of(type_id) and has_bit(result, type_id)

  u64(1) << (Int(type_id) % 64)
}

pub data Summary {
  live_bytes: Int,
  bytes_by_type: List<Int>,
  edges: Map<Edge, EdgeTotal>,
  depth_by_type: List<Int> = [],  // The most links from a root to one of its objects.
  loops_learned: Int = 0,         // When this rises, objects may have moved between levels.
}

// Whether at most `steps` edges lead from a type in some level to a root, each of which has the
// type `held` below it.
pub spec fn Summary.is_near_root(
  self,
  schema: Schema,
  held: TypeId,
  type_id: TypeId,
  level: Level,
  steps: Int,
) -> Bool {
  decreases max(steps, 0)

  steps > 0 and any edge, total in @edges {
    edge.link.target == type_id
      and edge.level == level
      and total.types_below.may_have(held)
      and schema.fields.get(Int(edge.link.field)) is some(field)
      and if field.owner is some(owner) {
        @is_near_root(schema, held, owner, edge.owner_level, steps - 1)
      }
  }
}

// Whether a search for a chain can rely on it. Each live type has an edge, no edge's owner is
// missing, and what each points at has a way to a root that's within its type's depth.
pub spec fn Summary.is_rooted(self, schema: Schema) -> Bool {
  (every number, bytes in @bytes_by_type {
    if bytes != 0 {
      any edge, _ in @edges { Int(edge.link.target) == number }
    }
  })
    and every edge, _ in @edges {
      schema.fields.get(Int(edge.link.field)) is some(field)
        and (if field.owner is some(owner) {
          any above, _ in @edges {
            above.link.target == owner and above.level == edge.owner_level
          }
        })
        and @depth_by_type.get(Int(edge.link.target)) is some(depth)
        and @is_near_root(schema, edge.link.target, edge.link.target, edge.level, depth)
    }
}

// The totals by field, whatever the level.
pub fn Summary.links(self) -> Map<Link, LinkTotal> {
  claim result.values().sum(total => total.bytes) == @edges.values().sum(total => total.bytes)
  claim every link, _ in result {
    any edge, _ in @edges { edge.link == link }
  }

  var links = Map<Link, LinkTotal>()
  for edge, part in @edges {
    edit total = links.get_or_insert(edge.link, LinkTotal {})
    total.objects += part.objects
    total.bytes += part.bytes
  }

  links
}

// An object, and all that was first reached through it.
type Tree {
  bytes: Int = 0,
  type_bits: u64 = 0,
  pointers: u32 = 0,
  loops: u32 = 0,  // The objects that it reaches through loops alone.
}

// Counts an edge's pointers in one object after another. The marking keeps each object's together.
type Tally { owner: u32? = none, contents: Contents = Contents {} }

fn Tally.add(edit self, owner: u32?, tree: Tree) -> Contents {
  if owner != @owner { self = Tally { owner } }
  @contents.count += 1
  @contents.types_below.bits |= tree.type_bits
  @contents
}

pub spec fn was_followed(link: Link, reached: [Reached]) -> Bool {
  any each in reached { each.field == link.field and each.type_id == link.target }
}

pub fn summarize(reached: [Reached], placements: [Placement], type_count: Size) -> Summary {
  claim result.live_bytes == reached.sum(each => each.bytes)
  claim result.bytes_by_type.sum() == result.live_bytes
  claim result.edges.values().sum(total => total.bytes) == result.live_bytes

  // Each type gets the bytes of its own objects, and no link is made up.
  claim result.bytes_by_type.size == type_count
  claim every number, bytes in result.bytes_by_type {
    bytes == reached.sum(each => if Int(each.type_id) == number { each.bytes } else { 0 })
  }

  claim every edge, _ in result.edges { was_followed(edge.link, reached) }

  claim every schema: Schema {
    if is_forest(schema, reached) { result.is_rooted(schema) }
  }

  var live_bytes = 0, bytes_by_type = List.filled(type_count, 0)
  for each in reached {
    live_bytes += each.bytes
    bytes_by_type[Int(each.type_id)] += each.bytes
  }

  summary = Summary {
    live_bytes,
    bytes_by_type,
    edges: total_edges(reached, placements),
    depth_by_type: depths(reached, type_count),
  }

  prove every schema: Schema {
    if is_forest(schema, reached) { summary.is_rooted(schema) }
  } by {
    forest_is_rooted(summary, schema, reached, placements)
  }

  summary
}

// The marking is breadth first, so the next depth begins with the first child of this one.
fn depths(reached: [Reached], type_count: Size) -> List<Int> {
  claim result.size == type_count and are_deep_enough(result, reached, reached.size)

  var depth_by_type = List.filled(type_count, 0), depth = 1, depth_start = 0
  for position, each in reached {
    invariant depth >= 1 and 0 <= depth_start <= position
    invariant every done in 0..position {
      depth_of(reached, done) <= depth - Int(done < depth_start)
    }

    if each.parent is some(parent) and parent >= depth_start {
      depth += 1
      depth_start = position
    }

    depth_by_type[Int(each.type_id)] = depth
  }

  depth_by_type
}

fn total_edges(reached: [Reached], placements: [Placement]) -> Map<Edge, EdgeTotal> {
  claim result.values().sum(total => total.bytes) == reached.sum(each => each.bytes)
  claim every edge, _ in result { was_followed(edge.link, reached) }
  claim has_edges_from(result, reached, placements, 0)

  var edges = Map<Edge, EdgeTotal>(), trees = List.filled(reached.size, Tree {})
  var tallies = List<Tally>()  // In the same order as the edges.

  // Children come after their parents, so going backward finishes each tree before it's needed.
  for position, each in reverse reached {
    invariant has_edges_from(edges, reached, placements, position)
    invariant trees.size == reached.size and have_types_from(trees, reached, position)

    tree = Tree {
      bytes: trees[position].bytes + each.bytes,
      type_bits: trees[position].type_bits | filter_bit(each.type_id),
      pointers: trees[position].pointers,
      loops: trees[position].loops,
    }

    prove every held: TypeId {
      if holds(reached, position, held) { has_bit(tree.type_bits, held) }
    }

    placement = placements[position]
    var owner = Placement {}
    if each.parent is some(parent) {
      owner = placements[parent]
      trees[parent].pointers += 1
      trees[parent].bytes += tree.bytes
      trees[parent].type_bits |= tree.type_bits
      if placement.is_loop { trees[parent].loops += tree.loops + 1 }
    }

    edge = Edge { link: Link.to(each), owner_level: owner.level, level: placement.level }
    prove edge == edge_of(reached, placements, position)
    add_to_edge(edit edges, edit tallies, edge, each, tree, placement, owner)
  }

  edges
}

inline fn add_to_edge(
  edit edges: Map<Edge, EdgeTotal>,
  edit tallies: List<Tally>,
  edge: Edge,
  each: Reached,
  tree: Tree,
  placement: Placement,
  owner: Placement,
) {
  claim edges.values().sum(total => total.bytes)
    == (old edges).values().sum(total => total.bytes) + each.bytes
  claim every other: Edge { other == edge or edges.get(other) == (old edges).get(other) }
  claim edges.get(edge) is some(now)
    and now.types_below.bits == ((old edges).get(edge)?.types_below.bits else 0) | tree.type_bits

  number = edges.position_or_insert(edge, EdgeTotal {})
  if number == tallies.size { tallies.push(Tally {}) }
  edit total = edges.value_at(number)
  total.objects += 1
  total.bytes += each.bytes

  // Further along a list, the tree is part of one that has been counted.
  if not (placement.is_loop and owner.is_loop) { total.all_trees += tree.bytes }
  total.largest_tree = max(total.largest_tree, tree.bytes)
  total.most_pointers = max(total.most_pointers, tree.pointers)
  total.types_below.bits |= tree.type_bits
  if placement.is_loop { total.is_loop = true }

  contents = if placement.is_loop {
    Contents { count: tree.loops + 1, types_below: TypeFilter { bits: tree.type_bits } }
  } else {
    tallies[number].add(each.parent, tree)
  }

  if contents.count > total.fullest.count { total.fullest = contents }
}
