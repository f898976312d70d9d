// Gives each leak its chain, looking past any passing pointer.
//
// An object is credited to the pointer nearest a root. So a stack root or a request's copy that
// comes near the end of a trace takes the credit from the container that leaks, and the last
// collection's chain would blame it. The container's own pointers are then spares.
//
// So if spares show that this may have happened, a chain is also worked out in a snapshot from
// before the last twelfth, which lookback.stet has kept. That makes a Case, and `Hindsight.upholds`
// decides whether it's reported in place of the last collection's chain. The decision is the same
// for types and holders, which differ only as `type_case` and `holder_case` say.
//
// A pointer that came and went earlier needs no other chain. It only leaves marks in the history,
// which gaps.stet and `Era.allow_for_lifts` keep out of the trends.
import ./era { Era }
import ./growth
import ./history { Finding, History }
import ./leak { best_route }
import ./lookback { Snapshot }
import ./schema { FieldId, Schema, TypeId }
import ./series { Run }
import ./summary { Link }
import ./type_chain { Leads, Step, is_unbroken }
import ./type_set { TypeSet }

pub type Chains {
  history: read History,
  hindsight: Hindsight?,
  leads: Leads,                     // Those of the last collection.
  upheld: Map<TypeId, List<Step>>,  // The types' earlier chains that are to be reported.
}

pub spec fn Chains.knows(self, type_id: TypeId) -> Bool { @leads.knows(type_id) }

// Whether the steps run unbroken through the last collection's graph, or a snapshot's.
spec fn is_real(steps: [Step], start: TypeId, schema: Schema, history: History) -> Bool {
  is_unbroken(steps, start, schema, history.latest) or any snapshot in history.lookback.snapshots {
    is_unbroken(steps, start, schema, snapshot.graph)
  }
}

spec fn Chains.come_from(self, schema: Schema, history: History) -> Bool {
  @leads.come_from(schema, history.latest)
    and every type_id, steps in @upheld { is_real(steps, type_id, schema, history) }
}

pub fn Chains.new(schema: Schema, history: History, findings: [Finding]) -> Chains {
  proved require history.is_rooted(schema)
  claim result.come_from(schema, history)
  claim every type_id: TypeId {
    if history.is_live(type_id) { result.knows(type_id) }
  }

  hindsight = Hindsight.of(history)
  upheld = if hindsight is some(found) {
    upheld_type_chains(schema, history, found, findings)
  } else {
    Map<TypeId, List<Step>>()
  }

  Chains { history, hindsight, leads: Leads.new(schema, Era.whole(history), findings), upheld }
}

// Returns the edges from the type that grew to a root.
pub fn Chains.of_type(self, finding: Finding) -> List<Step> {
  proved require @knows(finding.type_id)
  claim never panics
  claim terminates
  claim every schema: Schema, history: History {
    if @come_from(schema, history) { is_real(result, finding.type_id, schema, history) }
  }

  @upheld.get(finding.type_id) else @leads.chain(finding)
}

// Returns the links from an object that holds something by the field to a root. A root has none.
pub fn Chains.of_holder(self, holder: FieldId) -> List<Link> {
  if @hindsight is some(hindsight)
      and holder_case(@history, hindsight.snapshot, holder) is some(case)
      and hindsight.upholds(case) {
    return case.chain
  }

  holders = @history.latest.holders
  best = best_route(@history.ledger, holders.by_field[holder], @history.collections) else return []
  holders.chains.links(best.route)
}

// The types are done all at once, since they share the snapshot's leads, and those take long to
// work out. Any growth by then will do, since the report's second section has chains too.
fn upheld_type_chains(
  schema: Schema,
  history: History,
  hindsight: Hindsight,
  findings: [Finding],
) -> Map<TypeId, List<Step>> {
  proved require history.is_rooted(schema) and hindsight.comes_from(history)
  claim every type_id, steps in result { is_real(steps, type_id, schema, history) }

  var upheld = Map<TypeId, List<Step>>()
  earlier = Era.up_to(history, hindsight.snapshot)
  grown = findings.filter(finding => earlier.has_grown(finding.type_id))
  if grown.is_empty() { return upheld }
  leads = Leads.new(schema, earlier, grown)
  for finding in grown {
    steps = leads.chain(finding)
    if hindsight.upholds(type_case(history, hindsight.snapshot, steps)) {
      upheld[finding.type_id] = steps
    }
  }

  upheld
}

// A chain in the snapshot, to a container in which some types grow.
type Case {
  types: List<TypeId>,
  chain: List<Link>,
  container: Size,  // The position of the link that points at it.
  bytes_then: Int,  // What it was credited with in the snapshot.
  bytes_now: Int?,  // The same at the last collection, if it's credited with anything.
}

// A type's container is the step that's blamed, or else the root, and it's credited with all that
// hangs from that edge.
fn type_case(history: History, snapshot: Snapshot, steps: [Step]) -> Case {
  container = steps.find_where(step => step.holds_container) else steps.size - 1
  edge = steps[container].edge
  Case {
    types: [steps[0].edge.link.target],
    chain: steps.map(step => step.edge.link),
    container,
    bytes_then: snapshot.graph.edges[edge].all_trees,
    bytes_now: history.latest.edges.get(edge)?.all_trees,
  }
}

// A holder's container is the object that has the field, where its chain starts, and it's credited
// with the bytes on its route. Only a steady holder is reported, so a route that wasn't climbing
// then makes no case.
fn holder_case(history: History, snapshot: Snapshot, holder: FieldId) -> Case? {
  held = try snapshot.graph.holders.by_field.get(holder)
  best = try best_route(history.ledger, held, snapshot.collections)
  if not best.trend.is_climbing { return none }
  routes_now = history.latest.holders.by_field[holder].routes
  Case {
    types: held.by_type.keys(),
    chain: snapshot.graph.holders.chains.links(best.route),
    container: 0,
    bytes_then: best.bytes,
    bytes_now: routes_now
      .first_where(((route, _)) => route == best.route)
      .map(((_, bytes)) => bytes),
  }
}

// What has become of a snapshot's links.
type Hindsight {
  snapshot: read Snapshot,
  surged: TypeSet,    // The types that may be below a link that has had a surge.
  surging: TypeSet,   // Those below one whose surge is ongoing.
  shared: Set<Link>,  // The links that have spare pointers at the last collection.
  present: Set<Link>,
}

spec fn Hindsight.comes_from(self, history: History) -> Bool {
  any snapshot in history.lookback.snapshots { identical(@snapshot, snapshot) }
}

// Returns none if no pointer can have taken anything from the snapshot's links.
fn Hindsight.of(history: History) -> Hindsight? {
  claim if result is some(found) { found.comes_from(history) }

  if history.collections < growth.min_collections { return none }
  snapshot = history.lookback.snapshots[0]
  latest = history.latest
  var surged = TypeSet {}, surging = TypeSet {}, shared = Set<Link>(), shared_types = TypeSet {}
  for edge, total in snapshot.graph.edges {
    spares = history.lookback.spares.get(edge.link) else continue
    if latest.spares.has(edge.link) { shared.add(edge.link) }
    if snapshot.graph.spares.has(edge.link) { shared_types.add_all(total.types_below) }
    found = surge(spares, snapshot.collections, history.collections) else continue
    surged.add_all(total.types_below)
    if found == :ongoing { surging.add_all(total.types_below) }
  }

  if surged.is_empty() and shared.is_empty() { return none }

  // What was shared already may also be below links that weren't credited with it.
  if not surged.is_empty() { surged.add_all(shared_types) }
  if not surging.is_empty() { surging.add_all(shared_types) }
  present = Set.of(latest.edges.map((edge, _) => edge.link) + latest.spares.keys())
  Hindsight { snapshot, surged, surging, shared, present }
}

// Whether to report the case's chain in place of the last collection's. Its links have to be in the
// heap still. If the container has lost the credit, spare pointers tell a copy from a move.
fn Hindsight.upholds(self, case: Case) -> Bool {
  if not case.chain.all(link => @present.has(link)) { return false }
  has_kept_credit = case.bytes_now is some(bytes) and bytes >= case.bytes_then
  if has_kept_credit { return case.types.any(type_id => @surged.may_have(type_id)) }
  case.types.any(type_id => @surging.may_have(type_id))
    or case.chain[case.container..].any(link => @shared.has(link))
}

// A link had more spare pointers than usual at some collection since the snapshot.
type Surge = over | ongoing

// Spares may multiply all along, as in a doubly linked list. So it's usual for them to gain as much
// since `start` as they did in twice as long before it.
fn surge(spares: [Run<Int>], start: Size, end: Size) -> Surge? {
  at_start = count_before(spares, start)
  usual = at_start + max(at_start - count_before(spares, start - 2 * (end - start)), 0)
  if count_before(spares, end) > usual { return :ongoing }
  if spares.any(run => run.start >= start and run.value > usual) { :over } else { none }
}

// The number of spares at the collection just before that one.
fn count_before(spares: [Run<Int>], collection: Int) -> Int {
  spares.last_where(run => run.start < collection <= run.end)?.value else 0
}
