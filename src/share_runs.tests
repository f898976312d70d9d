type Amount = Int where 0 <= it <= 1 << 56

data Turn { wait: u8, small: [u8; 3], large: Amount }

test "an edge's shares give back each wanted type's bytes at each collection" (
  turns: List<Turn>,
  cut: u8,
) {
  var packed = ShareRuns.new(), rows = List<List<Int>>()
  for turn in turns {
    rows.grow_by(turn.wait % 3, [0, 0, 0, 0])
    row = turn.small[..].map(bytes => Int(bytes % 3)) + [turn.large]
    shares = List.filled_by(4, number => Share { type_id: TypeId(number), bytes: row[number] })
    packed.add(rows.size, shares.filter(share => share.bytes > 0))
    rows.push(row)
  }

  rows.push([0, 0, 0, 0])
  end = each(rows.size, cut % rows.size)
  found = packed.runs(Set.of([TypeId(0), TypeId(1), TypeId(3)]), end)
  expect not found.has(TypeId(2))
  for number in [0, 1, 3] {
    runs = found.get(TypeId(number)) else []
    for collection, row in rows {
      expect (runs.first_where(run => run.start <= collection < run.end)?.value else 0)
        == if collection < end { row[number] } else { 0 }
    }
  }
}
