import ./breakdown { Share }
import ./helpers/tables { history_of }
import ./summary { EdgeTotal, Link }

test "an edge's gaps are left out once it has appeared" {
  history = history_of([[5], [5, 0], [5, 7], [5, 0], [0, 9]])
  expect history.edges.keys()
      .map(edge => Era.whole(history).series([edge], sample => sample.bytes, max))
    == [[5, 5, 5, 5], [0, 0, 7, 9]]
}

test "a field's pointers are counted together, whatever they point at" {
  history = history_of(List.filled_by(6, i => List.filled_by(6, number => Int(number <= i))))
  expect Era.whole(history).source_trends().values().map(trend => trend.verdict) == [:steady]
}

test "growth that only a link's levels together show goes to the innermost, if anything moved" {
  link = Link { field: FieldId(0), target: TypeId(0) }
  outer = Edge { link }
  inner = Edge { link, owner_level: 1, level: 1 }
  is_lifted = each(false, true)
  third = if is_lifted { (3, 1) } else { (2, 2) }
  var history = History.new()
  for (above, below) in [(1, 1), (1, 2), third, (2, 3), (3, 3), (4, 3)] {
    edges =
      Map.of_pairs([(outer, EdgeTotal { objects: above }), (inner, EdgeTotal { objects: below })])
    history.record(Summary { live_bytes: 0, bytes_by_type: [], edges })
  }

  trends = Era.whole(history).trends(sample => sample.objects, (a, b) => a + b)
  expect (trends[inner].verdict == :steady) == is_lifted
}

// The verdict on each type below each edge, by the edge's level and the type's number.
fn share_verdicts(rows: [[[Int; 2]; 2]]) -> Map<(Level, Int), Verdict> {
  link = Link { field: FieldId(0), target: TypeId(0) }
  var history = History.new()
  for row in rows {
    var edges = Map<Edge, EdgeTotal>()
    for level, by_type in row {
      shares = List.filled_by(2, i => Share { type_id: TypeId(i), bytes: by_type[i] })
      edges[Edge { link, level: u32(level) }] = EdgeTotal { objects: by_type[0], shares }
    }

    history.record(Summary { live_bytes: 0, bytes_by_type: [], edges })
  }

  var verdicts = Map<(Level, Int), Verdict>()
  Era.whole(history)
    .each_share_trend(:all, Set.of([TypeId(0), TypeId(1)]), (edge, type_id, trend) => {
      verdicts[(edge.level, Int(type_id))] = trend.verdict
    })

  verdicts
}

test "each type below an edge has a trend of its own" {
  verdicts = share_verdicts(List.filled_by(6, i => [[1 + i, 9], [1, 1 + i]]))
  expect verdicts.size == 4
  expect Set.of(verdicts.filter((_, verdict) => verdict == :steady).keys())
    == Set.of([(Level(0), 0), (Level(1), 1)])
}

test "a type's growth goes to the innermost level, if it was lifted now and then" {
  verdicts = share_verdicts(List.filled_by(8, i => {
    if i % 3 == 1 { [[2, 10 + i], [1, 1]] } else { [[1, 1], [2, 10 + i]] }
  }))

  expect verdicts.filter((_, verdict) => verdict == :steady).keys() == [(Level(1), 1)]
}

test "an era has the trends of a trace that ended there" (rows: List<[u8; 3]>, cut: u8) {
  amounts =
    List.filled_by(6, i => [1 + i, 0, 1][..].list()) + rows.map(row => row[..].map(n => Int(n % 4)))
  collections = 6 + cut % (rows.size + 1)
  whole = history_of(amounts)
  short = history_of(amounts[..collections])
  snapshot = Snapshot { collections, graph: short.latest }
  expect trends_in(Era.up_to(whole, snapshot)) == trends_in(Era.whole(short))
}

fn trends_in(era: Era) -> (Map<Edge, Trend>, Map<Source, Trend>, List<Trend>, List<Int>) {
  var shares = List<Trend>()
  era.each_share_trend(:all, Set.of([TypeId(0), TypeId(1)]), (_, _, trend) => shares.push(trend))
  (
    era.trends(sample => sample.bytes, max),
    era.source_trends(),
    shares,
    era.graph.edges.keys().map(edge => era.changes_in_place(edge)),
  )
}
