import random
import ./helpers/harness { lines_of }
import ./helpers/model { Model }
import ./helpers/printed { report_after, report_of }
import ./helpers/queries { Queries, Shape }

test "a linked list shows its next field once" {
  setup = "type Log first, type Node next item, type Line, new 1 Log 16, root log 1"
  report = report_after(setup, i => {
    next = if i == 1 { "null" } else { "1{i - 1}" }
    "new 1{i} Node 24, new 2{i} Line 80, set 1{i} item 2{i}, set 1{i} next {next}, set 1 first 1{i}"
  })

  expect report == """
    6 collections, ending with 640 live bytes.

    STEADY LEAKS

    Line: 480 bytes, gaining 80 a collection from collection 1 (score 100)
      <- Node.item  growing
      <- Node.next  growing
      <- Log.first  CONTAINER: the Node here
      <- root log

    Node: 144 bytes, gaining 24 a collection from collection 1 (score 100)
      <- Node.next  growing
      <- Log.first  CONTAINER: the Node here
      <- root log

    """
}

// Checks one finding, as it's printed, against the plain heap. `earlier` is that heap just before
// the last twelfth, where a chain may be taken from.
fn expect_true_of(plain: Model, earlier: Model, finding: Str) {
  lines = finding.lines()
  (name, some(amounts)) = lines[0].cut(':') else panic("a finding has a heading")
  expect amounts.starts_with(" {plain.bytes_of(name).with_commas()} bytes, ")
  expect lines.size - 1 <= max(plain.depth_of(name), earlier.depth_of(name))
  expect finding.count("CONTAINER") == 1

  edges = plain.pointers.map(pointer => plain.edge(pointer))
  var held: Text? = name
  for line in lines[1..] {
    target = held else panic("the chain goes on past a root")
    (label, _) = line.trim_prefix("  <- ").cut_text("  ")
    edge = edges.first_where(each => each.label == label and each.target == target)
      else panic("no {label} points at a {target}")
    held = edge.owner
  }

  expect held is none
}

test "a random heap's report has its real totals and pointers, even with huge objects and many types" (
  seed: u64,
  pace: u8,
  is_huge: Bool,
  is_crowded: Bool,
) {
  var rng = random.new(seed), plain = Model { size_unit: if is_huge { 1 << 41 } else { 1 } }

  // Types whose numbers differ by 64 have the same bit in different blocks of a TypeSet.
  if is_crowded {
    for number in reverse 1..plain.lines.size {
      for filler in 0..63 { plain.lines.insert(number, "type Unused{number}_{filler}") }
    }
  }

  // This one always leaks, so that there's a finding, and more for the random steps to hang on.
  var earlier = Model {}
  for collection in 0..14 {
    if collection == 12 { earlier = plain }
    plain.point(none, "kept", collection, plain.allocate("Bag", 1000 * plain.size_unit))
    for _ in 0..pace % 30 { plain.random_step(edit rng) }
    plain.collect()
  }

  findings =
    report_of(plain.lines.join(",")).split_text("\n\n").filter(part => part.contains("<- "))
  expect findings.any(finding => finding.starts_with("Bag: "))
  for finding in findings { expect_true_of(plain, earlier, finding) }
}

// Declares `gap` types that are never used before each of the trace's own.
fn with_unused_types(trace: Str, gap: Size) -> Text {
  var text = ""
  for number, line in lines_of(trace) {
    if line.starts_with("type ") {
      for filler in 0..gap { text.add("type Unused{number}_{filler},") }
    }

    text.add("{line},")
  }

  text
}

test "types that are never used change nothing in the report of a random heap" (seed: u64) {
  var rng = random.new(seed), plain = Model {}
  for collection in 0..14 {
    plain.point(none, "kept", collection, plain.allocate("Bag", 1000))
    for _ in 0..20 { plain.random_step(edit rng) }
    plain.collect()
  }

  trace = plain.lines.join(",")
  expect report_of(with_unused_types(trace, each(31, 63, 1023))) == report_of(trace)
}

test "types that are never used change nothing in the report of a cache of mixed trees" {
  set_time_limit(120s)
  queries = Queries { shape: each(Shape.all), neighbor: :passing, collections: 12 }
  trace = queries.build(u64(each(0..5))).trace
  expect report_of(with_unused_types(trace, each(7, 63, 127))) == report_of(trace)
}
