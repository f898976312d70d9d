import ./heap { Address }

fn reached(type_number: Size, bytes: Size, field: Size, parent: u32?) -> Reached {
  Reached {
    address: Address(0),
    type_id: TypeId(type_number),
    bytes,
    field: FieldId(field),
    parent,
  }
}

fn edge(field: Size, target: Size) -> Edge {
  Edge { link: Link { field: FieldId(field), target: TypeId(target) } }
}

fn summarize_flat(objects: [Reached], type_count: Size) -> Summary {
  summarize(objects, objects.map(_ => Placement {}), type_count)
}

fn total(
  objects: Int,
  bytes: Int,
  all_trees: Int,
  largest_tree: Int,
  by_type: [Int],
  most_pointers: Int = 0,
) -> EdgeTotal {
  shares = List
    .filled_by(by_type.size, i => Share { type_id: TypeId(i), bytes: by_type[i] })
    .filter(share => share.bytes > 0)
  types_below = TypeSet { blocks: [u64(shares.sum(share => 1 << Int(share.type_id)))] }
  fullest = Contents { count: objects, types_below, shares: if objects > 1 { shares } else { [] } }
  EdgeTotal { objects, bytes, all_trees, largest_tree, types_below, shares, fullest, most_pointers }
}

test "a small heap has the summary that was worked out by hand" {
  // A root holds a list, whose field 1 holds two entries. One of those has a value, in field 2.
  summary = summarize_flat(
    [reached(0, 100, 0, none), reached(1, 20, 1, 0), reached(1, 30, 1, 0), reached(2, 15, 2, 1)],
    4,
  )

  expect summary.live_bytes == 165 and summary.bytes_by_type == [100, 50, 15, 0]
  expect summary.depth_by_type == [1, 2, 3, 0]
  expect summary.edges == Map.of_pairs([
    (
      edge(0, 0),
      total(
        objects: 1,
        bytes: 100,
        all_trees: 165,
        largest_tree: 165,
        by_type: [100, 50, 15],
        most_pointers: 2,
      ),
    ),
    (
      edge(1, 1),
      total(
        objects: 2,
        bytes: 50,
        all_trees: 65,
        largest_tree: 35,
        by_type: [0, 50, 15],
        most_pointers: 1,
      ),
    ),
    (
      edge(2, 2),
      total(objects: 1, bytes: 15, all_trees: 15, largest_tree: 15, by_type: [0, 0, 15]),
    ),
  ])
}

test "a link has an edge for each level, and a loop's trees are counted once" {
  line = [reached(0, 1, 0, none), reached(0, 20, 1, 0), reached(0, 300, 1, 1)]
  nested = summarize(line, [Placement {}, Placement { level: 1 }, Placement { level: 2 }], 1)
  expect nested.edges[Edge { ..edge(1, 0), level: 1 }].bytes == 20
  expect nested.edges[Edge { ..edge(1, 0), owner_level: 1, level: 2 }].bytes == 300
  expect nested.links()[edge(1, 0).link] == LinkTotal { objects: 2, bytes: 320 }

  looped = Placement { is_loop: true }
  list = summarize(line, [Placement {}, looped, looped], 1)
  expect list.edges[edge(1, 0)] == EdgeTotal { ..total(2, 320, 320, 320, [320], 1), is_loop: true }
}

test "the fullest container's pointers are counted apart from the others'" {
  lists = [reached(0, 1, 0, none), reached(0, 1, 0, none)]
  items = [reached(1, 1, 1, 0), reached(2, 1, 1, 0), reached(1, 1, 1, 0), reached(1, 1, 1, 1)]
  summary = summarize_flat(lists[..] + items + [reached(3, 1, 2, 5)], 4)
  expect summary.edges[edge(1, 1)].fullest == Contents {
    count: 2,
    types_below: TypeSet { blocks: [2] },
    shares: [Share { type_id: TypeId(1), bytes: 2 }],
  }
}

test "an empty heap has no edges, and no bytes of any type" {
  expect summarize([], [], 2)
    == Summary { live_bytes: 0, bytes_by_type: [0, 0], edges: Map(), depth_by_type: [0, 0] }
}

test "the filter finds a type beyond the 64th" {
  summary = summarize_flat([reached(0, 1, 0, none), reached(70, 1, 1, 0)], 71)
  below = summary.edges[edge(0, 0)].types_below
  expect below.may_have(TypeId(70)) and below.may_have(TypeId(0)) and not below.may_have(TypeId(1))
}

test "an edge has just the types that are below it" (choices: List<(u8, u8)>) {
  // These would all share two bits of one word.
  kinds = [0, 1, 64, 65, 128, 4032, 4033]
  var objects = List<Reached>()
  for position, (choice, kind) in choices {
    back = Int(choice) % 5
    parent: u32? = if back < position { u32(position - 1 - back) } else { none }
    objects.push(reached(kinds[Int(kind) % kinds.size], 8, Int(choice) % 3, parent))
  }

  var pairs = Set<(Link, Int)>()
  for position, each in objects {
    var above: u32? = u32(position)
    while above is some(holder) {
      pairs.add((Link.to(objects[holder]), Int(each.type_id)))
      above = objects[holder].parent
    }
  }

  for found, amounts in summarize_flat(objects, 4096).edges {
    for kind in kinds {
      expect amounts.types_below.may_have(TypeId(kind)) == pairs.has((found.link, kind))
    }
  }
}

test "a loop from one type to another isn't split by type if more than 8 types are below it" {
  (owner, types, is_split) = each((20, 8, true), (20, 9, false), (0, 9, true))
  items = List.filled_by(types - 1, i => reached(i + 1, 8, 2, 1))
  placements = List.filled_by(types + 1, i => Placement { is_loop: i == 1 })
  summary = summarize([reached(owner, 8, 0, none), reached(0, 8, 1, 0)][..] + items, placements, 21)
  expect summary.edges[edge(1, 0)].shares.size == if is_split { types } else { 0 }
  expect summary.edges[edge(0, owner)].shares.sum(share => share.bytes) == summary.live_bytes
}
