import ./schema { FieldId, TypeId }

const link = Link { field: FieldId(0), target: TypeId(0) }

fn graph_with(spares: Int) -> Summary {
  Summary {
    live_bytes: 0,
    bytes_by_type: [],
    edges: Map(),
    spares: Map.of_pairs([(link, spares)]).filter((_, count) => count > 0),
  }
}

// Takes the link's spares at each collection, and calls `check` after each.
fn after_each(spares: [Int], check: fn(Lookback, Size)) {
  var lookback = Lookback.new(), latest = graph_with(0)
  for collections, count in spares {
    graph = replace(edit latest, graph_with(count))
    lookback.add(Snapshot { collections, graph }, latest)
    check(lookback, collections + 1)
  }
}

test "few summaries are kept, and the first is from before the last twelfth but not long before" {
  pace = each(0, 1)
  after_each(List.filled_by(3000, i => pace * i), (lookback, collections) => {
    first = lookback.snapshots[0].collections
    expect lookback.snapshots.size <= max_snapshots
    expect 12 * first <= 11 * collections and (collections < 6 or 4 * first >= 3 * collections)
  })
}

test "a snapshot isn't taken while a pointer passes, if its period has another collection" {
  period = each(2, 3, 10)
  after_each(List.filled_by(200, i => Int(i % period == 0)), (lookback, collections) => {
    if collections >= 36 { expect lookback.snapshots[0].graph.spares.is_empty() }
  })
}
