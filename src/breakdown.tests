import ./heap { Address }
import ./schema { FieldId }

fn object(type_number: Size, bytes: Size, parent: u32?) -> Reached {
  Reached { address: Address(0), type_id: TypeId(type_number), bytes, field: FieldId(0), parent }
}

data Choice { back: u8, edge: u8, bytes: u8 }

test "an edge has the bytes of each type below it, and each object's just once" (
  choices: List<Choice>,
) {
  // An edge's objects are all of one type.
  edges = choices.map(choice => u32(choice.edge % 7))
  objects = List.filled_by(choices.size, position => {
    back = Int(choices[position].back) % 5
    parent: u32? = if back < position { u32(position - 1 - back) } else { none }
    object(edges[position] % 3, choices[position].bytes % 4, parent)
  })

  var totals = List.filled(7, [0; 3])
  for position, each in objects {
    var above: u32? = u32(position), seen = Set<u32>()
    while above is some(holder) {
      if seen.add(edges[holder]) { totals[edges[holder]][Int(each.type_id)] += each.bytes }
      above = objects[holder].parent
    }
  }

  expect by_type(objects, edges, [true; 7], 3) == totals.map(row => {
    List
      .filled_by(3, number => Share { type_id: TypeId(number), bytes: row[number] })
      .filter(share => share.bytes > 0)
  })
}

test "an edge has no shares if it comes after 32 others, but those still have its bytes" {
  line = List.filled_by(40, i => object(0, 1, if i > 0 { u32(i - 1) } else { none }))
  shares = by_type(line, List.filled_by(40, i => u32(i)), [true; 40], 1)
  expect shares.map(each => each.sum(share => share.bytes))
    == List.filled_by(40, i => if i < 32 { 40 - i } else { 0 })
}
