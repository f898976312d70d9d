import ./heap { Address }
import ./schema { FieldId }

fn object(type_number: Size, bytes: Size, parent: u32?) -> Reached {
  Reached { address: Address(0), type_id: TypeId(type_number), bytes, field: FieldId(0), parent }
}

fn shares_of(row: [Int; 3]) -> List<Share> {
  List
    .filled_by(3, number => Share { type_id: TypeId(number), bytes: row[number] })
    .filter(share => share.bytes > 0)
}

data Choice { back: u8, edge: u8, bytes: u8 }

test "an edge has the bytes of each type below it, and each object's just once" (
  choices: List<Choice>,
) {
  // An edge's objects are all of one type.
  edges = choices.map(choice => u32(choice.edge % 7))
  objects = List.filled_by(choices.size, position => {
    back = Int(choices[position].back) % 5
    parent: u32? = if back < position { u32(position - 1 - back) } else { none }
    object(edges[position] % 3, choices[position].bytes % 4, parent)
  })

  wanted = List<Wanted?>.filled_by(7, edge => Wanted { first: edge, last: 3 * edge })
  var all = List.filled(7, [0; 3]), fullest = List.filled(7, [0; 3])
  for position, each in objects {
    var above: u32? = u32(position), outermost = Map<u32, u32>()
    while above is some(holder) {
      outermost[edges[holder]] = holder
      above = objects[holder].parent
    }

    for edge, holder in outermost {
      all[edge][Int(each.type_id)] += each.bytes
      if edge <= holder <= 3 * edge { fullest[edge][Int(each.type_id)] += each.bytes }
    }
  }

  expect by_type(objects, edges, wanted, 3) == List.filled_by(7, edge => Split {
    all: shares_of(all[edge]),
    fullest: shares_of(fullest[edge]),
  })
}

test "an edge has no shares if it comes after 32 others, but those still have its bytes" {
  line = List.filled_by(40, i => object(0, 1, if i > 0 { u32(i - 1) } else { none }))
  splits = by_type(line, List.filled_by(40, i => u32(i)), List<Wanted?>.filled(40, Wanted {}), 1)
  expect splits.map(each => each.all.sum(share => share.bytes))
    == List.filled_by(40, i => if i < 32 { 40 - i } else { 0 })
}
