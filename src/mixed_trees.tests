// Containers that keep gaining trees of many types.
import ./helpers/printed { containers_in, longest_chain, report_of }
import ./helpers/queries { Queries, Shape, Store }

type Choice = Int where 0 <= it <= 11

test "a cache of parsed queries is named in every chain, and none is longer than the heap is deep" {
  set_time_limit(120s)
  built = Queries { max_ops: each(3, 6, 10) }.build(u64(each(0..10)))
  report = report_of(built.trace)
  expect Set.of(containers_in(report)) == Set.of(["App.parsed"])
  expect longest_chain(report) <= built.depth
}

// The seeds are fixed, since by chance a run of ever larger trees may look like one that grows.
fn expect_store_named(queries: Queries, seed: u64) {
  report = report_of(queries.build(seed).trace)
  expect Set.of(containers_in(report)) == Set.of([queries.store.holder])
  expect not report.contains("<- App.other")
}

test "any container is named, whatever trees it holds" {
  set_time_limit(120s)
  queries = Queries { store: each(Store.all), shape: each(Shape.all), types: each(1, 3, 12, 40) }
  expect_store_named(queries, u64(each(0..2)))
}

test "a cache is named after only a few collections" {
  set_time_limit(120s)
  queries = Queries { collections: each(6, 12), shape: each(Shape.all), types: each(3, 12, 40) }
  expect_store_named(queries, u64(each(0..10)))
}

test "a mixed tree isn't named because by chance one of its links was in ever larger trees" {
  set_time_limit(120s)
  queries = Queries { collections: 6, types: each(12, 40), max_ops: 10 }
  expect_store_named(queries, u64(each(0..40)))
}

test "a cache isn't confused with another holder of the same trees" {
  set_time_limit(120s)
  queries = Queries { neighbor: each(:quiet, :passing), shape: each(Shape.all), types: each(3, 12) }
  expect_store_named(queries, u64(each(0..5)))
}

test "no chain through any trees is longer than the heap is deep" (
  shape: Shape,
  types: Choice,
  max_ops: Choice,
  seed: u64,
) {
  set_time_limit(120s)
  queries = Queries { shape, types: 2 + types, max_ops: 3 + max_ops / 2, collections: 24 }
  built = queries.build(seed)
  expect longest_chain(report_of(built.trace)) <= built.depth
}
