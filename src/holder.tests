import random
import ./helpers/harness { Replayed, replayed, summaries_of }
import ./helpers/model { Model }
import ./replay { Replay }

// The holders at the last collection.
fn bytes_by_holder(names: [Text], trace: Str, amount: fn(Held) -> Int) -> List<Text> {
  Replayed { schema, history } = replayed(trace, names)
  history.latest.holders.by_field
    .map((field, held) => "{schema.fields[field].label} {amount(held)}")
    .sorted()
}

// Runs the model's new lines, which end in a collection.
fn catch_up(edit replay: Replay, edit plain: Model) -> Map<FieldId, Held> {
  [summary] = summaries_of(edit replay, plain.lines.take().join(",")) else panic("it collects once")
  summary.holders.by_field
}

test "a plain field is a holder only of the library objects that it points at" {
  trace = """
    type Box content, type List items[], type Text
    new 1 Box 1, root boxes[0] 1, new 2 List 10, set 1 content 2, new 3 Text 100, set 2 items[0] 3
    new 4 Box 1, root boxes[1] 4, new 5 Text 1000, set 4 content 5, gc
    """
  expect bytes_by_holder(["List"], trace, held => held.bytes)
    == ["Box.content 110", "root boxes[] 1002"]
  expect bytes_by_holder([], trace, held => held.bytes) == ["List.items[] 100", "root boxes[] 1012"]
  expect bytes_by_holder(["*"], trace, held => held.bytes) == ["root boxes[] 1112"]
}

test "a library type that's declared after a collection is marked too" {
  trace = """
    type App rows, new 1 App 1, root app 1, gc
    type List items[], new 2 List 10, set 1 rows 2, gc
    """
  expect bytes_by_holder(["List"], trace, held => held.bytes) == ["App.rows 10", "root app 1"]
}

test "a holder that's inside itself counts each object once" {
  trace = """
    type Dir dirs[] files[], type File dirs[]
    new 1 Dir 1, root top 1, new 2 Dir 10, set 1 dirs[0] 2, new 3 File 100, set 2 files[0] 3
    new 4 Dir 1000, set 3 dirs[0] 4, new 5 Dir 10000, set 4 dirs[0] 5, set 5 dirs[0] 1, gc
    """
  expect bytes_by_holder([], trace, held => held.all_bytes)
    == ["Dir.dirs[] 11110", "Dir.files[] 11100", "File.dirs[] 11000", "root top 11111"]
}

test "each holder's bytes, by type and with those inside it, agree with a plain heap" (
  seed: u64,
  pace: u8,
) {
  var rng = random.new(seed), plain = Model {}
  names = model.draw_library(edit rng)
  var replay = Replay.new(Library.new(names))
  for _ in 0..10 {
    for _ in 0..pace % 40 { plain.random_step(edit rng) }
    plain.collect_unshared()
    var found = Map<(Text, Text), Int>()
    for field, held in catch_up(edit replay, edit plain) {
      expect held.bytes == held.by_type.values().sum()
      expect held.all_bytes == plain.bytes_through(replay.schema.fields[field].label, names)
      for type_id, bytes in held.by_type {
        found[(replay.schema.fields[field].label, replay.schema.types[type_id].name)] = bytes
      }
    }

    expect found == plain.held_bytes(names)
  }
}

test "the holders add up to the live bytes, however objects are shared" (seed: u64, pace: u8) {
  var rng = random.new(seed), plain = Model {}
  var replay = Replay.new(Library.new(model.draw_library(edit rng)))
  for _ in 0..10 {
    for _ in 0..pace % 40 { plain.random_step(edit rng) }
    plain.collect()
    expect catch_up(edit replay, edit plain).values().sum(held => held.bytes)
      == plain.things.values().sum(thing => thing.bytes)
  }
}

// Runs the model's new lines and a collection, and gives each live object's holder. An object's
// bytes are the bit that has its id.
fn holders_after(edit plain: Model, edit replay: Replay) -> Map<Int, FieldId> {
  plain.collect()
  var holders = Map<Int, FieldId>()
  for field, held in catch_up(edit replay, edit plain) {
    for id, _ in plain.things {
      if (held.bytes >> id) & 1 == 1 { holders[id] = field }
    }
  }

  holders
}

test "setting or clearing a pointer changes no holder but those of the objects that it leads to" (
  seed: u64,
) {
  var rng = random.new(seed), plain = Model {}
  var replay = Replay.new(Library.new(model.draw_library(edit rng)))
  var before = Map<Int, FieldId>()
  for _ in 0..60 {
    // With few objects and places, many pointers are equally near a root.
    source = if rng.below(3) == 0 { none } else { rng.choice(plain.things.keys()) }
    is_bag = source is some(id) and plain.things[id].type_name == "Bag"
    (field, index): (Text, Int?) = if source is none {
      ("r{rng.below(3)}", rng.below(2))
    } else if is_bag {
      ("items", rng.below(4))
    } else {
      (if rng.below(2) == 0 { "left" } else { "right" }, none)
    }

    free_id = List.filled_by(9, id => id).find_where(id => not plain.things.has(id))
    target = match rng.below(3) {
      0 => none
      1 if free_id is some(id) => plain.allocate(if id % 2 == 0 { "Bag" } else { "Pair" }, 1 << id)
      else => rng.choice(plain.things.keys())
    }

    former =
      plain.pointers.first_where(p => p.source == source and p.field == field and p.index == index)
    touched = plain.reachable(former?.target).union(plain.reachable(target))
    plain.point(source, field, index, target)
    after = holders_after(edit plain, edit replay)
    for id, holder in before {
      if not touched.has(id) { expect after[id] == holder }
    }

    before = after
  }
}
