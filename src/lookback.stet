// Keeps what passing.stet needs to look back past a passing pointer: a few whole summaries from
// around the start of the last twelfth, and each link's number of spare pointers.
import ./growth
import ./schema { Schema }
import ./series { Run, extend }
import ./summary { Link, Summary }

// One for each period that the last twelfth can overlap, and one for the period before them.
const max_snapshots = 4

// The summary of the last of that many collections.
pub data Snapshot { collections: Size, graph: Summary }

// The trace's end isn't known until it comes. So it's cut into periods, each a twelfth of all that
// went before, and the last few have a snapshot each. The first is from before the last twelfth.
pub type Lookback {
  pub readonly snapshots: List<Snapshot> = [],
  period_end: Size = 0,
  pub readonly spares: Map<Link, List<Run<Int>>> = Map(),  // How many each link had.
}

pub fn Lookback.new() -> Lookback {
  claim result.snapshots.is_empty()

  Lookback {}
}

pub spec fn Lookback.is_rooted(self, schema: Schema) -> Bool {
  every snapshot in @snapshots { snapshot.graph.is_rooted(schema) }
}

// Notes that `next` has taken the place of the latest summary.
pub fn Lookback.add(edit self, take passed: Snapshot, next: Summary) {
  claim every snapshot in @snapshots {
    identical(snapshot, old passed)
      or any earlier in old @snapshots { identical(snapshot, earlier) }
  }

  collection = passed.collections
  if collection == 0 { @snapshots.reserve(max_snapshots) }
  for link, count in next.spares {
    extend(edit @spares.get_or_insert(link, []), collection, count)
  }

  // A period keeps the summary that has the fewest spares, and so the fewest passing pointers.
  if edit @snapshots.last() is some(kept) and collection <= @period_end {
    if passed.graph.spares.values().sum() <= kept.graph.spares.values().sum() { kept = passed }
  } else {
    @snapshots.push(passed)
    @period_end = collection + max(growth.twelfths(1, collection) - 1, 0)
  }

  while @snapshots.get(1) is some(second)
      and second.collections <= growth.last_stretch_start(collection + 1) {
    _ = @snapshots.remove(0)
  }
}
