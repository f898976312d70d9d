// Looks back to before the trace's last twelfth. A pointer that comes later may take the credit for
// objects from the container that leaks them, and then an earlier graph has the truer chain.
import ./growth
import ./schema { Schema, TypeId }
import ./series { Run, extend }
import ./summary { Link, Summary }
import ./type_set { TypeSet }

// One for each period that the last twelfth can overlap, and one for the period before them.
const max_snapshots = 4

// The summary of the last of that many collections.
pub data Snapshot { collections: Size, graph: Summary }

// The trace's end isn't known until it comes. So it's cut into periods, each a twelfth of all that
// went before, and the last few have a snapshot each.
pub type Lookback {
  pub readonly snapshots: List<Snapshot> = [],
  period_end: Size = 0,
  spares: Map<Link, List<Run<Int>>> = Map(),  // How many each link had.
}

pub fn Lookback.new() -> Lookback {
  claim result.snapshots.is_empty()

  Lookback {}
}

pub spec fn Lookback.is_rooted(self, schema: Schema) -> Bool {
  every snapshot in @snapshots { snapshot.graph.is_rooted(schema) }
}

// Notes that `next` has taken the place of the latest summary.
pub fn Lookback.add(edit self, take passed: Snapshot, next: Summary) {
  claim every snapshot in @snapshots {
    identical(snapshot, old passed)
      or any earlier in old @snapshots { identical(snapshot, earlier) }
  }

  collection = passed.collections
  if collection == 0 { @snapshots.reserve(max_snapshots) }
  for link, count in next.spares {
    extend(edit @spares.get_or_insert(link, []), collection, count)
  }

  // A period keeps the summary that has the fewest spares, and so the fewest passing pointers.
  if edit @snapshots.last() is some(kept) and collection <= @period_end {
    if passed.graph.spares.values().sum() <= kept.graph.spares.values().sum() { kept = passed }
  } else {
    @snapshots.push(passed)
    @period_end = collection + max(growth.twelfths(1, collection) - 1, 0)
  }

  while @snapshots.get(1) is some(second)
      and second.collections <= growth.last_stretch_start(collection + 1) {
    _ = @snapshots.remove(0)
  }
}

// A link had more spare pointers than usual at some collection since the snapshot.
type Surge = over | ongoing

// What has become of a snapshot's links.
pub type Hindsight {
  pub readonly snapshot: read Snapshot,
  surged: TypeSet,    // The types that may be below a link that has had a surge.
  surging: TypeSet,   // Those below one whose surge is ongoing.
  shared: Set<Link>,  // The links that have spare pointers at the last collection.
  present: Set<Link>,
}

// Returns none if no pointer can have taken anything from the snapshot's links.
pub fn Lookback.hindsight(self, collections: Size, latest: Summary) -> Hindsight? {
  claim if result is some(found) {
    any snapshot in @snapshots { identical(found.snapshot, snapshot) }
  }

  if collections < growth.min_collections { return none }
  snapshot = @snapshots[0]
  var surged = TypeSet {}, surging = TypeSet {}, shared = Set<Link>(), shared_types = TypeSet {}
  for edge, total in snapshot.graph.edges {
    counts = @spares.get(edge.link) else continue
    if latest.spares.has(edge.link) { shared.add(edge.link) }
    if snapshot.graph.spares.has(edge.link) { shared_types.add_all(total.types_below) }
    found = surge(counts, snapshot.collections, collections) else continue
    surged.add_all(total.types_below)
    if found == :ongoing { surging.add_all(total.types_below) }
  }

  if surged.is_empty() and shared.is_empty() { return none }

  // What was shared already may also be below links that weren't credited with it.
  if not surged.is_empty() { surged.add_all(shared_types) }
  if not surging.is_empty() { surging.add_all(shared_types) }
  present = Set.of(latest.edges.map((edge, _) => edge.link) + latest.spares.keys())
  Hindsight { snapshot, surged, surging, shared, present }
}

// Spares may multiply all along, as in a doubly linked list. So it's usual for them to gain as much
// since `start` as they did in twice as long before it.
fn surge(counts: [Run<Int>], start: Size, end: Size) -> Surge? {
  at_start = count_before(counts, start)
  usual = at_start + max(at_start - count_before(counts, start - 2 * (end - start)), 0)
  if count_before(counts, end) > usual { return :ongoing }
  if counts.any(run => run.start >= start and run.value > usual) { :over } else { none }
}

fn count_before(counts: [Run<Int>], collection: Int) -> Int {
  counts.last_where(run => run.start < collection <= run.end)?.value else 0
}

// A chain in the snapshot, to a container in which some types grow.
pub data Case {
  types: List<TypeId>,
  chain: List<Link>,
  container: Size,  // The position of the link that points at it.
  has_kept: Bool,   // It's still credited with as much as it was.
}

// Whether to report that chain in place of the last collection's. Its links have to be in the heap
// still. If the container has lost the credit, spare pointers tell a copy from a move.
pub fn Hindsight.upholds(self, case: Case) -> Bool {
  if not case.chain.all(link => @present.has(link)) { return false }
  if case.has_kept { return case.types.any(type_id => @surged.may_have(type_id)) }
  case.types.any(type_id => @surging.may_have(type_id))
    or case.chain[case.container..].any(link => @shared.has(link))
}
