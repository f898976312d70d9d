// By collection, then holder, then type.
type Amounts = List<[[u8; 2]; 2]>

test "a ledger gives back each holder's bytes, in all and by type, with zeros for any gaps" (
  drawn: Amounts,
) {
  rows = drawn.map(row => row.map(by_type => by_type.map(bytes => Int(bytes % 3))))
  var ledger = Ledger.new()
  for row in rows {
    var holders = Map<FieldId, Held>()
    for number, amounts in row {
      for type_number, bytes in reverse amounts {
        if bytes == 0 { continue }
        edit held = holders.get_or_insert(FieldId(number), Held {})
        held.bytes += bytes
        held.by_type[TypeId(type_number)] = bytes
      }
    }

    ledger.record(holders)
  }

  for holder, _ in ledger.accounts {
    own = rows.map(row => row[Int(holder)])
    expect ledger.series(holder) == own.map(amounts => amounts.sum())

    var found = List.filled(2, List.filled(rows.size, 0))
    ledger.each_type_series(holder, Set.of([TypeId(0), TypeId(1)]), (type_id, series) => {
      found[Int(type_id)] = series
    })

    expect found == List.filled_by(2, type_number => own.map(amounts => amounts[type_number]))
  }
}

test "a holder that doesn't change takes no more room as collections go by" {
  holders = Map.of_pairs([(FieldId(0), Held { bytes: 8, by_type: Map.of_pairs([(TypeId(0), 8)]) })])
  var ledger = Ledger.new()
  for _ in 0..100 { ledger.record(holders) }
  expect ledger.accounts[FieldId(0)].runs.size == 1
}
