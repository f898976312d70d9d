import random
import ./helpers/model { Model }

fn expect_same(summary: Summary, names: Schema, plain: Model) {
  expect summary.live_bytes == plain.things.values().sum(thing => thing.bytes)
  expect summary.bytes_by_type == names.types.map(info => plain.bytes_of(info.name))
  expect summary.links().values().sum(total => total.objects) == plain.things.size

  // An object is credited to a pointer that's nearest a root.
  depths = plain.depths()
  nearest = plain.pointers.filter(pointer => {
    depths[pointer.target] == if pointer.source is some(id) { depths[id] + 1 } else { 1 }
  })

  var bytes_by_target = List.filled(names.types.size, 0)
  for link, total in summary.links() {
    bytes_by_target[Int(link.target)] += total.bytes

    // The heap has such pointers, to at least as many objects as the link is credited with.
    targets = Set.of(nearest.filter_map(pointer => {
      edge = plain.edge(pointer)
      is_same = edge.label == names.fields[link.field].label
        and edge.target == names.types[link.target].name
      if is_same { pointer.target } else { none }
    }))

    expect 1 <= total.objects <= targets.size
    expect total.bytes <= targets.keys().sum(id => plain.things[id].bytes)
  }

  expect bytes_by_target == summary.bytes_by_type

  // Every other pointer is counted as a spare.
  var counted = Map<(Text, Text), Int>(), pointers = Map<(Text, Text), Int>()
  for (link, count) in summary.links().map((link, total) => (link, total.objects))
      + summary.spares.map((link, count) => (link, count)) {
    counted.get_or_insert(
      (names.fields[link.field].label, names.types[link.target].name),
      0,
    ) += count
  }

  for edge in plain.pointers.map(pointer => plain.edge(pointer)) {
    pointers.increment((edge.label, edge.target))
  }

  expect counted == pointers
}

test "every summary agrees with a plain heap" (seed: u64, pace: u8) {
  var rng = random.new(seed), plain = Model {}, replay = Replay.new()
  for _ in 0..10 {
    for _ in 0..pace % 40 { plain.random_step(edit rng) }
    plain.collect()
    for line in plain.lines.take() {
      summary = replay.run_line(line)
      expect (summary is not none) == (line == "gc")
      if summary is some(found) { expect_same(found, replay.schema, plain) }
    }
  }
}
