import ./heap { Address }

fn reached(type_number: Size, bytes: Size, field: Size, parent: u32?) -> Reached {
  Reached {
    address: Address(0),
    type_id: TypeId(type_number),
    bytes,
    field: FieldId(field),
    parent,
  }
}

fn link(field: Size, target: Size) -> Link {
  Link { field: FieldId(field), target: TypeId(target) }
}

test "a small heap, worked by hand" {
  // A root holds a list, whose field 1 holds two entries. One of those has a value, in field 2.
  summary = summarize(
    [reached(0, 100, 0, none), reached(1, 20, 1, 0), reached(1, 30, 1, 0), reached(2, 15, 2, 1)],
    4,
  )

  expect summary.live_bytes == 165 and summary.bytes_by_type == [100, 50, 15, 0]
  expect summary.links == Map.of_pairs([
    (
      link(0, 0),
      LinkTotal { objects: 1, bytes: 100, largest_tree: 165, types_below: TypeFilter { bits: 7 } },
    ),
    (
      link(1, 1),
      LinkTotal { objects: 2, bytes: 50, largest_tree: 35, types_below: TypeFilter { bits: 6 } },
    ),
    (
      link(2, 2),
      LinkTotal { objects: 1, bytes: 15, largest_tree: 15, types_below: TypeFilter { bits: 4 } },
    ),
  ])
}

test "an empty heap" {
  expect summarize([], 2) == Summary { live_bytes: 0, bytes_by_type: [0, 0], links: Map() }
}

test "the filter finds a type beyond the 64th" {
  below =
    summarize([reached(0, 1, 0, none), reached(70, 1, 1, 0)], 71).links[link(0, 0)].types_below
  expect below.may_have(TypeId(70)) and below.may_have(TypeId(0)) and not below.may_have(TypeId(1))
}
