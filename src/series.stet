// The two ways to keep an amount for each collection.
//
// Most amounts seldom change, and a trace may have a great many of them, so they're kept as runs.
// That goes for edges, holders, routes and spare pointers. The edges' runs are so many that
// edge_runs.stet and share_runs.stet pack them into bytes until they're read.
//
// A type's total changes at nearly every collection, and runs would take three times the room. So
// it's kept as a plain Series.

// The zeros before the first amount aren't stored, since a long trace may keep bringing in new
// types.
pub data Series { leading_zeros: Size, amounts: List<Int> = [] }

pub fn Series.list(self) -> List<Int> { List.filled(@leading_zeros, 0) + @amounts }

pub spec fn Series.at(self, collection: Int) -> Int {
  @amounts.get(collection - @leading_zeros) else 0
}

// The value at each collection from `start` up to `end`. In a list, runs are in order, and a
// collection that's in none of them is a gap.
pub data Run<T: Plain> { start: Size, end: Size, value: T }

// The part of it that's within the first `collections`, if any.
pub fn Run.cut_to(self, collections: Size) -> Run<T>? {
  if @start < collections { Run { ..self, end: min(@end, collections) } } else { none }
}

pub spec fn end_by(runs: [Run<Int>], end: Int) -> Bool {
  every run in runs { run.start <= run.end <= end }
}

pub spec fn value_at(runs: [Run<Int>], collection: Int) -> Int {
  decreases runs.size
  claim if end_by(runs, collection) { result == 0 }

  last = runs.last() else return 0
  if last.start <= collection < last.end {
    last.value
  } else {
    value_at(runs[..runs.size - 1], collection)
  }
}

pub spec fn is_extended(
  runs: [Run<Int>],
  earlier: [Run<Int>],
  collection: Int,
  value: Int,
) -> Bool {
  end_by(runs, collection + 1) and every at: Int {
    value_at(runs, at) == if at == collection { value } else { value_at(earlier, at) }
  }
}

pub fn extend(edit runs: List<Run<Int>>, collection: Size, value: Int) {
  claim if end_by(old runs, collection) { is_extended(runs, old runs, collection, value) }

  if edit runs.last() is some(last) and last.end == collection and last.value == value {
    last.end += 1
  } else {
    runs.push(Run { start: collection, end: collection + 1, value })
  }
}

// The value at each collection, with a zero for each gap.
pub fn expand(runs: [Run<Int>], collections: Size) -> List<Int> {
  claim result.size == collections
  claim every collection, value in result { value == value_at(runs, collection) }

  var amounts = List.filled(collections, 0)
  for run in runs { amounts[run.start..run.end].fill(run.value) }

  amounts
}

// Writes a run into amounts that keep their gaps, for gaps.stet to settle. `combine` gives the
// amount where another run has been written already.
pub fn overlay(edit amounts: [Int?], run: Run<Int>, combine: fn(Int, Int) -> Int) {
  for edit slot in amounts[run.start..run.end] {
    slot = if slot is some(others) { combine(others, run.value) } else { run.value }
  }
}

// Returns the largest of the lists' values at each of the first `collections`, or none where they
// all have a gap.
pub fn largest(lists: [List<Run<Int>>], collections: Size) -> List<Int?> {
  var amounts = List<Int?>.filled(collections, none)
  for runs in lists {
    for run in runs {
      overlay(edit amounts, run.cut_to(collections) else break, max)
    }
  }

  amounts
}
