import sim
import ./queries { Queries, Shape, Store }
import ./replay { Replay }
import ./summary { EdgeTotal, Link }

fn history_of(rows: [List<Int>]) -> History {
  var history = History.new()
  for row in rows {
    var edges = Map<Edge, EdgeTotal>()
    for number, bytes in row {
      if bytes == 0 { continue }
      link = Link { field: FieldId(0), target: TypeId(number) }
      shares = [Share { type_id: link.target, bytes }]
      edges[Edge { link }] = EdgeTotal { objects: 1, bytes, shares }
    }

    history.record(Summary { live_bytes: row.sum(), bytes_by_type: row, edges })
  }

  history
}

test "a type's gaps are zeros, and an edge's are left out once it has appeared" {
  history = history_of([[5], [5, 0], [5, 7], [5, 0], [0, 9]])
  expect history.bytes_by_type.values().map(series => series.list())
    == [[5, 5, 5, 5], [0, 0, 7, 0, 9]]
  expect history.edges.keys()
      .map(edge => history.whole().series([edge], sample => sample.bytes, max))
    == [[5, 5, 5, 5], [0, 0, 7, 9]]
}

test "growing types are ranked, and one that was freed at the end is left out" {
  history = history_of(List.filled_by(20, i => [8, i, 5 * i, if i < 19 { 9 * i } else { 0 }]))
  expect history.findings().map(finding => Int(finding.type_id)) == [2, 1]
}

test "a field's pointers are counted together, whatever they point at" {
  history = history_of(List.filled_by(6, i => List.filled_by(6, number => Int(number <= i))))
  expect history.whole().source_trends().values().map(trend => trend.verdict) == [:steady]
}

test "growth that only a link's levels together show goes to the innermost, if anything moved" {
  link = Link { field: FieldId(0), target: TypeId(0) }
  outer = Edge { link }
  inner = Edge { link, owner_level: 1, level: 1 }
  is_lifted = each(false, true)
  third = if is_lifted { (3, 1) } else { (2, 2) }
  var history = History.new()
  for (above, below) in [(1, 1), (1, 2), third, (2, 3), (3, 3), (4, 3)] {
    edges =
      Map.of_pairs([(outer, EdgeTotal { objects: above }), (inner, EdgeTotal { objects: below })])
    history.record(Summary { live_bytes: 0, bytes_by_type: [], edges })
  }

  trends = history.whole().trends(sample => sample.objects, (a, b) => a + b)
  expect (trends[inner].verdict == :steady) == is_lifted
}

// The verdict on each type below each edge, by the edge's level and the type's number.
fn share_verdicts(rows: [[[Int; 2]; 2]]) -> Map<(Level, Int), Verdict> {
  link = Link { field: FieldId(0), target: TypeId(0) }
  var history = History.new()
  for row in rows {
    var edges = Map<Edge, EdgeTotal>()
    for level, by_type in row {
      shares = List.filled_by(2, i => Share { type_id: TypeId(i), bytes: by_type[i] })
      edges[Edge { link, level: u32(level) }] = EdgeTotal { objects: by_type[0], shares }
    }

    history.record(Summary { live_bytes: 0, bytes_by_type: [], edges })
  }

  var verdicts = Map<(Level, Int), Verdict>()
  history.whole().each_share_trend(:all, Set.of([TypeId(0), TypeId(1)]), (edge, type_id, trend) => {
    verdicts[(edge.level, Int(type_id))] = trend.verdict
  })

  verdicts
}

test "each type below an edge has a trend of its own" {
  verdicts = share_verdicts(List.filled_by(6, i => [[1 + i, 9], [1, 1 + i]]))
  expect verdicts.size == 4
  expect Set.of(verdicts.filter((_, verdict) => verdict == :steady).keys())
    == Set.of([(Level(0), 0), (Level(1), 1)])
}

test "a type's growth goes to the innermost level too, if it was lifted now and then" {
  verdicts = share_verdicts(List.filled_by(8, i => {
    if i % 3 == 1 { [[2, 10 + i], [1, 1]] } else { [[1, 1], [2, 10 + i]] }
  }))

  expect verdicts.filter((_, verdict) => verdict == :steady).keys() == [(Level(1), 1)]
}

// What the history allocates for a trace, for each link at each collection.
fn bytes_for_each_link(trace: Str) -> Int {
  var replay = Replay.new(), history = History.new(), bytes = 0, links = 0
  for line in trace.replace("\n", ",").split(',') {
    var summary = replay.run_line(line) else continue
    links += summary.links().size
    bytes += sim.bytes_allocated(() => history.record(replace(edit summary, History.new().latest)))
  }

  bytes / links
}

test "a cache of trees of forty types takes a few numbers for each link at each collection" {
  set_time_limit(120s)
  queries = Queries { types: 40, max_ops: 10, collections: 100 }
  expect bytes_for_each_link(queries.build(1).trace) <= 24
}

test "so does any container of any trees, however many levels they have" {
  set_time_limit(120s)
  queries = Queries { store: each(Store.all), shape: each(Shape.all), types: 40, collections: 200 }

  // Those have few links, each of which has all forty types below it in several levels.
  most = if queries.shape == :cached { 60 } else { 24 }
  expect bytes_for_each_link(queries.build(1).trace) <= most
}

test "edges that don't change take no more room as collections go by" {
  summary = Summary {
    live_bytes: 0,
    bytes_by_type: [],
    edges: history_of([List.filled(each(1, 50), 8)]).latest.edges,
  }

  var history = History.new()
  history.record(summary)
  for _ in 0..100 {
    var next = copy summary
    expect sim.bytes_allocated(() => history.record(replace(edit next, History.new().latest))) == 0
  }
}

test "an era has the trends of a trace that ended there" (rows: List<[u8; 3]>, cut: u8) {
  amounts =
    List.filled_by(6, i => [1 + i, 0, 1][..].list()) + rows.map(row => row[..].map(n => Int(n % 4)))
  collections = 6 + cut % (rows.size + 1)
  whole = history_of(amounts)
  short = history_of(amounts[..collections])
  expect trends_in(whole.up_to(collections, short.latest)) == trends_in(short.whole())
}

fn trends_in(era: Era) -> (Map<Edge, Trend>, Map<Source, Trend>, List<Trend>, List<Int>) {
  var shares = List<Trend>()
  era.each_share_trend(:all, Set.of([TypeId(0), TypeId(1)]), (_, _, trend) => shares.push(trend))
  (
    era.trends(sample => sample.bytes, max),
    era.source_trends(),
    shares,
    era.graph.edges.keys().map(edge => era.changes_in_place(edge)),
  )
}
