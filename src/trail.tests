import random
import ./library { Library }
import ./model { Model }
import ./nest { Layer, Nest }
import ./replay { Replay }
import ./schema { Schema }

data Replayed { schema: Schema, trails: Trails }

// Lines are separated by commas or newlines.
fn replayed(library: [Text], trace: Str) -> Replayed {
  var replay = Replay.new(Library.new(library)), trails = Trails.new()
  for line in trace.replace("\n", ",").split(',') {
    if replay.run_line(line) is some(summary) { trails = summary.holders.trails }
  }

  Replayed { schema: replay.schema, trails }
}

fn Replayed.labels(self, holder: Str) -> List<Text> {
  number = @schema.fields.find_where(field => field.label == holder) else panic("no such field")
  @trails.chain(FieldId(number)).map(link => @schema.fields[link.field].label)
}

fn Replayed.chain_of(self, holder: Str) -> Text { @labels(holder).join(" < ") }

fn lines(count: Size, line: fn(Int) -> Text) -> Text { List.filled_by(count, line).join(",") }

test "a chain starts at an object that holds something, and not at another of its type" {
  trace = """
    type App idle busy, type Session name events[], type Text
    new 1 App 8, root app 1, new 2 Session 8, set 1 idle 2, new 3 Text 9999, set 2 name 3
    new 4 Session 8, set 1 busy 4, new 5 Text 8, set 4 events[0] 5, gc
    """
  expect replayed([], trace).chain_of("Session.events[]") == "App.busy < root app"
  expect replayed([], trace).chain_of("root app") == ""
}

test "it starts at the one that holds most, however its arrays were filled" {
  trace = """
    type Log lines[] other[], type Text
    new 1 Log 8, root a 1, new 2 Log 8, root b 2, new 3 Log 8, root c 3
    new 4 Text 15, set 1 lines[0] 4, new 5 Text 15, set 3 lines[0] 5
    new 6 Text 10, set 2 lines[0] 6, new 7 Text 1, set 2 other[0] 7, new 8 Text 10, set 2 lines[1] 8
    gc
    """
  expect replayed([], trace).chain_of("Log.lines[]") == "root b"
}

test "a linked list's loop is shown once, if the object is past its first node" {
  nodes = lines(50, i => "new {i + 1} Node 8, set {i} next {i + 1}")
  at = each(0, 1, 2, 50)
  found = replayed(
    [],
    "type Node next lines[], type Text, new 0 Node 8, root first 0, {nodes},"
      + "new 99 Text 8, set {at} lines[0] 99, gc",
  )

  expect found.chain_of("Node.lines[]")
    == if at == 0 { "root first" } else { "Node.next < root first" }
  expect found.trails.steps.size <= 2
}

test "so is a loop of two types, and one of a tree's branches" {
  pairs =
    lines(30, i => "new 1{i} B 8, set {i + 500} b 1{i}, new {i + 501} A 8, set 1{i} a {i + 501}")
  expect replayed(
    [],
    "type A b lines[], type B a, type Text, new 500 A 8, root first 500, {pairs},"
      + "new 999 Text 8, set 530 lines[0] 999, gc",
  ).chain_of("A.lines[]") == "B.a < A.b < root first"

  nodes = lines(
    30,
    i => "new {i + 1} Node 8, set {i} {if i % 2 == 0 { "left" } else { "right" }} {i + 1}",
  )
  expect replayed(
    [],
    "type Node left right lines[], type Text, new 0 Node 8, root top 0, {nodes},"
      + "new 99 Text 8, set 30 lines[0] 99, gc",
  ).chain_of("Node.lines[]") == "Node.left < root top"
}

test "a list of many types isn't gone around, so no field comes twice" (seed: u64) {
  var rng = random.new(seed)
  types = lines(5, i => "type N{i} next lines[]")

  // It ends with every pair of types, since a link that's never deep is taken for nesting.
  kinds = List.filled_by(250, _ => rng.below(5))
    + List.filled_by(25, i => [i / 5, i % 5]).flat_map(pair => pair)
  nodes = lines(300, i => "new {i + 1} N{kinds[i]} 8, set {i} next {i + 1}")
  labels = replayed(
    [],
    "{types}, type Text, new 0 N0 8, root first 0, {nodes},"
      + "new 999 Text 8, set 300 lines[0] 999, gc",
  ).labels("N4.lines[]")

  expect labels.size == Set.of(labels).size
  expect labels.last_items(2) == ["N0.next", "root first"]
}

type Layers = List<Layer> where it.size <= 3

test "however containers nest, a holder's chain is the rest of its type's chain" (outer: Layers) {
  nest = Nest { layers: outer + [Layer { kind: :list, holder: :own }], leaking: outer.size }

  // The quiet lists have 9 Events, so the one that leaks is given more.
  trace = nest.trace()
  (_, some(last)) = trace.lines()[trace.lines().size - 2].cut_text("set ") else panic("it adds one")
  extra = "new 9000000 Event 999, set {last.cut(' ').0} items[99] 9000000, gc"
  found = replayed(["List", "HashMap", "Buckets", "Entry", "Linked", "Node"], "{trace},{extra}")
  expect found.labels("Holder{outer.size}.content") == nest.chain()[2..]
}

test "in any heap, a chain is made of the pointers on the way to an object that holds most" (
  seed: u64,
  pace: u8,
) {
  var rng = random.new(seed), plain = Model {}
  library = model.draw_library(edit rng)
  for _ in 0..10 {
    for _ in 0..pace % 40 { plain.random_step(edit rng) }
    plain.collect_unshared()
  }

  found = replayed(library, plain.lines.join(","))
  paths = plain.paths()
  var loads = Map<Text, Map<Int, Int>>()  // By holder, then owner.
  for id, path in paths {
    for p in path {
      owner = p.source else continue
      if not plain.is_holding(p, library) { continue }
      loads
        .get_or_insert(plain.edge(p).label, Map())
        .get_or_insert(owner, 0) += plain.things[id].bytes
    }
  }

  for holder, by_owner in loads {
    labels = found.labels(holder)
    expect by_owner.any((owner, bytes) => {
      whole = paths[owner].map(p => plain.edge(p))
      by_owner.values().max() == bytes and is_shortened(labels, whole)
    })
  }
}

// Whether the labels are of those edges, in order, but for some that lead back to the same type.
fn is_shortened(labels: [Text], whole: [model.Edge]) -> Bool {
  first = whole.first() else return labels.is_empty()
  for position, edge in whole {
    is_next = edge.target == first.target and labels.first() == edge.label
    if is_next and is_shortened(labels[1..], whole[position + 1..]) { return true }
  }

  false
}
