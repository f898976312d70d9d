import random
import ./helpers/harness { replayed, with_holders }
import ./helpers/model { Model }
import ./helpers/nest { Layer, Nest }
import ./helpers/services { Service }

fn lines(count: Size, line: fn(Int) -> Text) -> Text { List.filled_by(count, line).join(",") }

test "a chain starts at an object that holds something, and not at another of its type" {
  trace = """
    type App idle busy, type Session name events[], type Text
    new 1 App 8, root app 1, new 2 Session 8, set 1 idle 2, new 3 Text 9999, set 2 name 3
    new 4 Session 8, set 1 busy 4, new 5 Text 8, set 4 events[0] 5, gc
    """
  expect with_holders(trace).holder_chain("Session.events[]") == "App.busy < root app"
  expect with_holders(trace).holder_chain("root app") == ""
}

test "with no growth to go by, it starts at the one that holds most, however its arrays were filled" {
  trace = """
    type Log lines[] other[], type Text
    new 1 Log 8, root a 1, new 2 Log 8, root b 2, new 3 Log 8, root c 3
    new 4 Text 15, set 1 lines[0] 4, new 5 Text 15, set 3 lines[0] 5
    new 6 Text 10, set 2 lines[0] 6, new 7 Text 1, set 2 other[0] 7, new 8 Text 10, set 2 lines[1] 8
    gc
    """
  expect with_holders(trace).holder_chain("Log.lines[]") == "root b"
}

test "a linked list's loop is shown once, if the object is past its first node" {
  nodes = lines(50, i => "new {i + 1} Node 8, set {i} next {i + 1}")
  at = each(0, 1, 2, 50)
  found = with_holders(
    "type Node next lines[], type Text, new 0 Node 8, root first 0, {nodes},"
      + "new 99 Text 8, set {at} lines[0] 99, gc"
  )

  expect found.holder_chain("Node.lines[]")
    == if at == 0 { "root first" } else { "Node.next < root first" }
  expect found.history.latest.holders.chains.nodes.size <= 2
}

test "a holder's chain shows a loop of two types once, and one of a tree's branches" {
  pairs =
    lines(30, i => "new 1{i} B 8, set {i + 500} b 1{i}, new {i + 501} A 8, set 1{i} a {i + 501}")
  expect with_holders(
    "type A b lines[], type B a, type Text, new 500 A 8, root first 500, {pairs},"
      + "new 999 Text 8, set 530 lines[0] 999, gc"
  ).holder_chain("A.lines[]") == "B.a < A.b < root first"

  nodes = lines(
    30,
    i => "new {i + 1} Node 8, set {i} {if i % 2 == 0 { "left" } else { "right" }} {i + 1}",
  )
  expect with_holders(
    "type Node left right lines[], type Text, new 0 Node 8, root top 0, {nodes},"
      + "new 99 Text 8, set 30 lines[0] 99, gc"
  ).holder_chain("Node.lines[]") == "Node.left < root top"
}

test "a list of many types isn't gone around, so no field comes twice" (seed: u64) {
  var rng = random.new(seed)
  types = lines(5, i => "type N{i} next lines[]")

  // It ends with every pair of types, since a link that's never deep is taken for nesting.
  kinds = List.filled_by(250, _ => rng.below(5))
    + List.filled_by(25, i => [i / 5, i % 5]).flat_map(pair => pair)
  nodes = lines(300, i => "new {i + 1} N{kinds[i]} 8, set {i} next {i + 1}")
  labels = with_holders(
    "{types}, type Text, new 0 N0 8, root first 0, {nodes},"
      + "new 999 Text 8, set 300 lines[0] 999, gc"
  ).holder_labels("N4.lines[]")

  expect labels.size == Set.of(labels).size
  expect labels.last_items(2) == ["N0.next", "root first"]
}

test "a field that's in several containers is followed to the one that gains most" (seed: u64) {
  service = Service.draw(seed)
  found = with_holders(service.trace(seed))
  for (kind, holder, overhead) in [
    (services.Kind.list, "List.items[]", 0),
    (services.Kind.map, "Buckets.slots[]", 16),
  ] {
    gains = service.containers.map(container => {
      leaks = container.uses.filter(use => use.habit == :leak)
      if container.kind == kind { leaks.sum(use => use.bytes + overhead) } else { 0 }
    })

    most = gains.max() else panic("there's a container")
    if most == 0 { continue }
    [.., field, _] = found.holder_labels(holder) else panic("it's in the App")
    number = field.trim_prefix("App.f").to_int() else panic("it's in the App")

    // A busy stock swings by up to 30 bytes, which may decide between near equals.
    expect gains[number] > 0 and gains[number] > most - 100
  }
}

test "a tree's own field isn't in its chain, but a list's is if it grows in another list" {
  tree = lines(30, i => "new {i + 1} Node 8, set {i / 2} children[{i}] {i + 1}, gc")
  expect with_holders("type Node children[] name, new 0 Node 8, root top 0, {tree}")
      .holder_chain("Node.children[]")
    == "root top"

  setup = "type List items[], type Session history, type Event, new 100 List 8, root sessions 100,"
    + "new 101 Session 9999, set 100 items[0] 101, new 102 List 8, set 101 history 102"
  events = lines(6, i => "new {i} Event 8, set 102 items[{i}] {i}, gc")
  expect with_holders("{setup}, {events}").holder_chain("List.items[]")
    == "Session.history < List.items[] < root sessions"
}

type Layers = List<Layer> where it.size <= 3

test "however containers nest, a holder's chain is the rest of its type's chain" (outer: Layers) {
  nest = Nest { layers: outer + [Layer { kind: :list, holder: :own }], leaking: outer.size }

  found = replayed(nest.trace(), ["List", "HashMap", "Buckets", "Entry", "Linked", "Node"])
  expect found.holder_labels("Holder{outer.size}.content") == nest.chain()[2..]
}

test "in any heap, a chain is made of the pointers on the way to an object that holds something" (
  seed: u64,
  pace: u8,
) {
  var rng = random.new(seed), plain = Model {}
  library = model.draw_library(edit rng)
  var before_last = Model {}
  for _ in 0..10 {
    before_last = plain
    for _ in 0..pace % 40 { plain.random_step(edit rng) }
    plain.collect_unshared()
  }

  found = replayed(plain.lines.join(","), library)
  earlier = ways_to_holders(before_last, library)
  for holder, ways in ways_to_holders(plain, library) {
    labels = found.holder_labels(holder)

    // If a pointer passes at the last collection, the chain is that of the one before.
    expect (ways + (earlier.get(holder) else [])).any(way => is_shortened(labels, way))
    expect labels.all(label => plain.pointers.any(p => plain.edge(p).label == label))
  }
}

// For each holder, the way back to a root from each object that holds something by it.
fn ways_to_holders(plain: Model, library: [Text]) -> Map<Text, List<List<model.Edge>>> {
  var ways = Map<Text, List<List<model.Edge>>>()
  for _, path in plain.paths() {
    if not plain.is_holding(path[0], library) { continue }
    ways.get_or_insert(plain.edge(path[0]).label, []).push(path[1..].map(p => plain.edge(p)))
  }

  ways
}

// Whether the labels are of those edges, in order, but for some that lead back to the same type.
fn is_shortened(labels: [Text], whole: [model.Edge]) -> Bool {
  first = whole.first() else return labels.is_empty()
  for position, edge in whole {
    is_next = edge.target == first.target and labels.first() == edge.label
    if is_next and is_shortened(labels[1..], whole[position + 1..]) { return true }
  }

  false
}
