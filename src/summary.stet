// Boils one marking pass down to a graph of which types point at which.
part proofs/summary

import ./breakdown { Share, Split, Wanted }
import ./heap { Reached, is_forest }
import ./holder { Holders }
import ./nesting { Level, Placement }
import ./schema { FieldId, Schema, TypeId }
import ./type_set { TypeSet, bit_of, block_of, has_bit }

// A tree of many types has a great many loops from one type to another, each with most of those
// types below it. Splitting their bytes by type would take as long as all the rest of a collection.
const max_loop_types = 8

// A field that points at objects of one type.
pub data Link { field: FieldId, target: TypeId }

pub fn Link.to(object: Reached) -> Link { Link { field: object.field, target: object.type_id } }

// An edge of the graph: a link, from one level of nesting to the same or the next. A root is in
// level 0.
pub data Edge { link: Link, owner_level: Level = 0, level: Level = 0 }

// What the marking reached through one edge. Each object belongs to just one edge.
pub data EdgeTotal {
  objects: Int = 0,
  bytes: Int = 0,
  // The bytes that hung from these pointers at any depth, from all of them and from the largest
  // one. They tell a pointer to a swelling map from one to a quiet map, since the maps themselves
  // are alike. The first sees a leak beside a larger neighbor, and the second one among busy ones.
  all_trees: Int = 0,
  largest_tree: Int = 0,
  types_below: TypeSet = TypeSet {},
  shares: List<Share> = [],  // Each type's bytes below it, unless it's too costly to split.
  is_loop: Bool = false,     // It's a repeating field of a linked list or a tree.
  fullest: Contents = Contents {},
  most_pointers: Int = 0,  // In one of the objects that it points at, whatever they point at.
}

// An edge's pointers in a single container, which is one object, or for a loop one list or tree.
pub data Contents {
  count: Int = 0,
  types_below: TypeSet = TypeSet {},
  shares: List<Share> = [],  // Only if its edge has them, and it has more than one pointer.
}

pub data LinkTotal { objects: Int = 0, bytes: Int = 0 }

pub data Summary {
  live_bytes: Int,
  bytes_by_type: List<Int>,
  edges: Map<Edge, EdgeTotal>,
  depth_by_type: List<Int> = [],  // The most links from a root to one of its objects.
  loops_learned: Int = 0,         // When this rises, objects may have moved between levels.
  // How many pointers lead to an object that's credited to another.
  spares: Map<Link, Int> = Map(),
  list_families: Set<FieldId> = Set(),  // The fields' names that join lists of mixed types.
  holders: Holders = Holders {},        // It has none unless they were asked for.
}

pub spec fn Summary.is_live(self, type_id: TypeId) -> Bool {
  (@bytes_by_type.get(Int(type_id)) else 0) != 0
}

// Whether at most `steps` edges lead from a type in some level to a root, each of which has the
// type `held` below it.
pub spec fn Summary.is_near_root(
  self,
  schema: Schema,
  held: TypeId,
  type_id: TypeId,
  level: Level,
  steps: Int,
) -> Bool {
  decreases max(steps, 0)

  steps > 0 and any edge, total in @edges {
    edge.link.target == type_id
      and edge.level == level
      and total.types_below.may_have(held)
      and schema.fields.get(Int(edge.link.field)) is some(field)
      and if field.owner is some(owner) {
        @is_near_root(schema, held, owner, edge.owner_level, steps - 1)
      }
  }
}

// Whether a search for a chain can rely on it. Each live type has an edge, no edge's owner is
// missing, and what each points at has a way to a root that's within its type's depth.
pub spec fn Summary.is_rooted(self, schema: Schema) -> Bool {
  (every number, bytes in @bytes_by_type {
    if bytes != 0 {
      any edge, _ in @edges { Int(edge.link.target) == number }
    }
  })
    and every edge, _ in @edges {
      schema.fields.get(Int(edge.link.field)) is some(field)
        and (if field.owner is some(owner) {
          any above, _ in @edges {
            above.link.target == owner and above.level == edge.owner_level
          }
        })
        and @depth_by_type.get(Int(edge.link.target)) is some(depth)
        and @is_near_root(schema, edge.link.target, edge.link.target, edge.level, depth)
    }
}

// The totals by field, whatever the level.
pub fn Summary.links(self) -> Map<Link, LinkTotal> {
  claim result.values().sum(total => total.bytes) == @edges.values().sum(total => total.bytes)
  claim every link, _ in result {
    any edge, _ in @edges { edge.link == link }
  }

  var links = Map<Link, LinkTotal>()
  for edge, part in @edges {
    edit total = links.get_or_insert(edge.link, LinkTotal {})
    total.objects += part.objects
    total.bytes += part.bytes
  }

  links
}

// An object, and all that was first reached through it.
type Tree {
  bytes: Int = 0,
  pointers: u32 = 0,
  loops: u32 = 0,  // The objects that it reaches through loops alone.
}

// An edge's pointers in one container, which are those between two positions of the marking.
type Span { first: Int = 0, last: Int = 0, count: Int = 0 }

// It's one comparison, since the outcome of either bound's alone would be hard to predict.
inline fn Span.has(self, position: Int) -> Bool {
  u64.wrap(position - @first) <= u64(@last - @first)
}

// Counts an edge's pointers in one object after another, going backward. The marking keeps each
// object's together.
type Tally { owner: u32? = none, current: Span = Span {}, fullest: Span = Span {} }

fn Tally.add(edit self, owner: u32?, position: Int) -> Span {
  if owner != @owner or @current.count == 0 { @current = Span { last: position } }
  @owner = owner
  @current.first = position
  @current.count += 1
  @current
}

pub spec fn was_followed(link: Link, reached: [Reached]) -> Bool {
  any each in reached { each.field == link.field and each.type_id == link.target }
}

// Returns the graph alone. Replay.collect adds what the marking, the nesting and the holders know.
pub fn summarize(reached: [Reached], placements: [Placement], type_count: Size) -> Summary {
  claim result.live_bytes == reached.sum(each => each.bytes)
  claim result.bytes_by_type.sum() == result.live_bytes
  claim result.edges.values().sum(total => total.bytes) == result.live_bytes

  // Each type gets the bytes of its own objects, and no link is made up.
  claim result.bytes_by_type.size == type_count
  claim every number, bytes in result.bytes_by_type {
    bytes == reached.sum(each => if Int(each.type_id) == number { each.bytes } else { 0 })
  }

  claim every edge, _ in result.edges { was_followed(edge.link, reached) }

  claim every schema: Schema {
    if is_forest(schema, reached) { result.is_rooted(schema) }
  }

  var live_bytes = 0, bytes_by_type = List.filled(type_count, 0)
  for each in reached {
    live_bytes += each.bytes
    bytes_by_type[Int(each.type_id)] += each.bytes
  }

  summary = Summary {
    live_bytes,
    bytes_by_type,
    edges: total_edges(reached, placements, type_count),
    depth_by_type: depths(reached, type_count),
  }

  prove every schema: Schema {
    if is_forest(schema, reached) { summary.is_rooted(schema) }
  } by {
    forest_is_rooted(summary, schema, reached, placements)
  }

  summary
}

// The marking is breadth first, so the next depth begins with the first child of this one.
fn depths(reached: [Reached], type_count: Size) -> List<Int> {
  claim result.size == type_count and are_deep_enough(result, reached, reached.size)

  var depth_by_type = List.filled(type_count, 0), depth = 1, depth_start = 0
  for position, each in reached {
    invariant depth >= 1 and 0 <= depth_start <= position
    invariant every done in 0..position {
      depth_of(reached, done) <= depth - Int(done < depth_start)
    }

    if each.parent is some(parent) and parent >= depth_start {
      depth += 1
      depth_start = position
    }

    depth_by_type[Int(each.type_id)] = depth
  }

  depth_by_type
}

fn total_edges(
  reached: [Reached],
  placements: [Placement],
  type_count: Size,
) -> Map<Edge, EdgeTotal> {
  claim result.values().sum(total => total.bytes) == reached.sum(each => each.bytes)
  claim every edge, _ in result { was_followed(edge.link, reached) }
  claim has_edges_from(result, reached, placements, 0) and has_types(result, reached, placements)

  var edges = Map<Edge, EdgeTotal>(), trees = List.filled(reached.size, Tree {})
  var tallies = List<Tally>()  // In the same order as the edges.
  var edge_numbers = List.filled(reached.size, u32(0))
  var guesses = List.filled(min(1 << reached.size.bit_width(), max_guesses), u32(0))

  // Children come after their parents, so going backward finishes each tree before it's needed.
  for position, each in reverse reached {
    invariant has_edges_from(edges, reached, placements, position)
    invariant are_numbered_from(edge_numbers, edges, reached, placements, position)

    tree = Tree {
      bytes: trees[position].bytes + each.bytes,
      pointers: trees[position].pointers,
      loops: trees[position].loops,
    }

    placement = placements[position]
    var owner = Placement {}
    if each.parent is some(parent) {
      owner = placements[parent]
      trees[parent].pointers += 1
      trees[parent].bytes += tree.bytes
      if placement.is_loop { trees[parent].loops += tree.loops + 1 }
    }

    edge = Edge { link: Link.to(each), owner_level: owner.level, level: placement.level }
    prove edge == edge_of(reached, placements, position)
    edit guess = guesses[guess_slot(edge, type_count) & (guesses.size - 1)]
    number = add_to_edge(edit edges, edge, guess, each, tree, placement, owner)
    guess = u32(number)
    edge_numbers[position] = u32(number)
    if number == tallies.size { tallies.push(Tally {}) }
    edit tally = tallies[number]
    span = if placement.is_loop {
      Span { first: position, last: position, count: tree.loops + 1 }
    } else {
      tally.add(each.parent, position)
    }

    if span.count > tally.fullest.count { tally.fullest = span }
  }

  fullest = tallies.map(tally => tally.fullest)
  found = find_types_below(reached, edge_numbers, fullest)
  splits = split_edges(edges, found, fullest, reached, edge_numbers, type_count)
  note_contents(edit edges, found, splits)
  edges
}

fn split_edges(
  edges: Map<Edge, EdgeTotal>,
  found: [TypesBelow],
  fullest: [Span],
  reached: [Reached],
  edge_numbers: [u32],
  type_count: Size,
) -> List<Split> {
  wanted = List<Wanted?>.filled_by(edges.size, number => {
    total = edges.value_at(number)
    Span { first, last, count } = fullest[number]
    is_mixed_loop = total.is_loop
      and reached[first].parent is some(parent)
      and reached[parent].type_id != reached[first].type_id
    if is_mixed_loop and found[number].all.least_size() > max_loop_types { return none }
    if count > 1 { return Wanted { first, last } }
    if total.most_pointers > 0 { Wanted {} } else { none }
  })

  var splits = breakdown.by_type(reached, edge_numbers, wanted, type_count)

  // Many objects point at nothing, and an edge that has only those has just their bytes below it.
  for number, edit split in splits {
    total = edges.value_at(number)
    if total.most_pointers == 0 {
      split.all = [Share { type_id: edges.key_at(number).link.target, bytes: total.bytes }]
    }
  }

  splits
}

// Looking up each object's edge in the map would be a fifth of a collection's work. So its number
// is first guessed to be that of the last edge with the same slot.
const max_guesses = 1 << 14

inline fn guess_slot(edge: Edge, type_count: Size) -> Int {
  row = u32(Int(edge.link.field)) +% 101 *% edge.level +% 37 *% edge.owner_level
  Int(row *% u32.wrap(type_count) +% u32(Int(edge.link.target)))
}

inline fn add_to_edge(
  edit edges: Map<Edge, EdgeTotal>,
  edge: Edge,
  guess: u32,
  each: Reached,
  tree: Tree,
  placement: Placement,
  owner: Placement,
) -> Int {
  claim edges.values().sum(total => total.bytes)
    == (old edges).values().sum(total => total.bytes) + each.bytes
  claim every other: Edge { other == edge or edges.get(other) == (old edges).get(other) }
  claim edges.has(edge) and 0 <= result < edges.size and edges.key_at(result) == edge
  claim edges.size >= (old edges).size
  claim every at in 0..(old edges).size { edges.key_at(at) == (old edges).key_at(at) }

  is_guessed = guess < edges.size and edges.key_at(guess) == edge
  number = if is_guessed { Int(guess) } else { edges.position_or_insert(edge, EdgeTotal {}) }
  edit total = edges.value_at(number)
  total.objects += 1
  total.bytes += each.bytes

  // Further along a list, the tree is part of one that has been counted.
  if not (placement.is_loop and owner.is_loop) { total.all_trees += tree.bytes }
  total.largest_tree = max(total.largest_tree, tree.bytes)
  total.most_pointers = max(total.most_pointers, tree.pointers)
  if placement.is_loop { total.is_loop = true }
  number
}

// What's below all of an edge's pointers, and below those in its fullest container.
type TypesBelow { all: TypeSet = TypeSet {}, fullest: Contents }

// It takes a pass for each block of types, so that an object needs only one word.
fn find_types_below(reached: [Reached], edge_numbers: [u32], fullest: [Span]) -> List<TypesBelow> {
  claim every held: TypeId { is_noted_from(result, reached, edge_numbers, held, 0) }

  var found = fullest.map(span => TypesBelow { fullest: Contents { count: span.count } })

  // The highest block comes first, so that each set is allocated once.
  for block in reverse 0..block_count(reached) {
    invariant every held: TypeId {
      if block_of(held) >= block { is_noted_from(found, reached, edge_numbers, held, 0) }
    }

    note_block(edit found, reached, edge_numbers, fullest, block)
  }

  found
}

fn block_count(reached: [Reached]) -> Int {
  claim every each in reached { block_of(each.type_id) < result }

  var count = 0
  for each in reached { count = max(count, block_of(each.type_id) + 1) }
  count
}

fn note_block(
  edit found: List<TypesBelow>,
  reached: [Reached],
  edge_numbers: [u32],
  fullest: [Span],
  block: Size,
) {
  claim every held: TypeId {
    if block_of(held) == block or is_noted_from(old found, reached, edge_numbers, held, 0) {
      is_noted_from(found, reached, edge_numbers, held, 0)
    }
  }

  var below = List.filled(reached.size, u64(0))
  for position, each in reverse reached {
    invariant below.size == reached.size and have_types_from(below, reached, block, position)
    invariant every held: TypeId {
      if block_of(held) == block { is_noted_from(found, reached, edge_numbers, held, position) }
    }

    var bits = below[position]
    if block_of(each.type_id) == block { bits |= bit_of(each.type_id) }
    prove every held: TypeId {
      if block_of(held) == block and holds(reached, position, held) { has_bit(bits, held) }
    }

    if bits == 0 { continue }
    if each.parent is some(parent) { below[parent] |= bits }
    number = edge_numbers[position]
    found[number].all.add_block(block, bits)
    if fullest[number].has(position) { found[number].fullest.types_below.add_block(block, bits) }
  }
}

fn note_contents(
  edit edges: Map<Edge, EdgeTotal>,
  take found: List<TypesBelow>,
  take splits: List<Split>,
) {
  claim edges.values().sum(total => total.bytes) == (old edges).values().sum(total => total.bytes)
  claim edges.keys() == (old edges).keys()
  claim every number, below in old found {
    number < edges.size and edges.value_at(number).types_below == below.all
  }

  for number, below in take found {
    TypesBelow { all, fullest } = take below
    edit total = edges.value_at(number)
    total.types_below = all
    total.fullest = fullest
    total.shares = replace(edit splits[number].all, [])
    total.fullest.shares = replace(edit splits[number].fullest, [])
  }
}
