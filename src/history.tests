import sim
import ./helpers/harness { summaries_of }
import ./helpers/queries { Queries, Shape, Store }
import ./helpers/tables { history_of }
import ./replay { Replay }

test "a type's gaps are zeros" {
  history = history_of([[5], [5, 0], [5, 7], [5, 0], [0, 9]])
  expect history.bytes_by_type.values().map(series => series.list())
    == [[5, 5, 5, 5], [0, 0, 7, 0, 9]]
}

test "growing types are ranked, and one that was freed at the end is left out" {
  history = history_of(List.filled_by(20, i => [8, i, 5 * i, if i < 19 { 9 * i } else { 0 }]))
  expect history.findings().map(finding => Int(finding.type_id)) == [2, 1]
}

// What the history allocates for a trace, for each link at each collection.
fn bytes_for_each_link(trace: Str) -> Int {
  var replay = Replay.new(), history = History.new(), bytes = 0, links = 0
  var summaries = summaries_of(edit replay, trace)
  for edit summary in summaries {
    links += summary.links().size
    bytes += sim.bytes_allocated(() => history.record(replace(edit summary, History.new().latest)))
  }

  bytes / links
}

test "a cache of trees of forty types takes a few numbers for each link at each collection" {
  set_time_limit(120s)
  queries = Queries { types: 40, max_ops: 10, collections: 100 }
  expect bytes_for_each_link(queries.build(1).trace) <= 24
}

test "any container of any trees takes a few numbers for each link, however many levels they have" {
  set_time_limit(120s)
  queries = Queries { store: each(Store.all), shape: each(Shape.all), types: 40, collections: 200 }

  // Those have few links, each of which has all forty types below it in several levels.
  most = if queries.shape == :cached { 60 } else { 24 }
  expect bytes_for_each_link(queries.build(1).trace) <= most
}

test "edges that don't change take no more room as collections go by" {
  summary = Summary {
    live_bytes: 0,
    bytes_by_type: [],
    edges: history_of([List.filled(each(1, 50), 8)]).latest.edges,
  }

  var history = History.new()
  history.record(summary)
  for _ in 0..100 {
    var next = copy summary
    expect sim.bytes_allocated(() => history.record(replace(edit next, History.new().latest))) == 0
  }
}
