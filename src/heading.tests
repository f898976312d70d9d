// The start and the rate in a steady leak's heading, and the order that they put leaks in.
import random
import ./growth
import ./helpers/printed { report_of }

// A trace in which each type is one buffer, which has the given bytes at each collection.
fn buffers_trace(types: [(Str, List<Int>)]) -> Text {
  var lines = types.map(((name, _)) => "type {name}")
  for collection in 0..types[0].1.size {
    for (name, totals) in types {
      id = lines.size
      lines.push("new {id} {name} {totals[collection]}, root the{name} {id}")
    }

    lines.push("gc")
  }

  lines.join(",")
}

fn headings_of(types: [(Str, List<Int>)]) -> List<Text> {
  report_of(buffers_trace(types))
    .lines()
    .filter(line => line.contains("(score"))
    .map(line => "{line}")
}

// The totals of 100 collections, which gain `rate` at each from the one numbered `first`.
fn leak_from(first: Int, rate: Int) -> List<Int> {
  List.filled_by(100, i => rate * max(i + 2 - first, 0))
}

test "a leak that began late is dated, and ranked by its pace since then" {
  expect headings_of([("View", leak_from(1, 80)), ("String", leak_from(31, 100))]) == [
    "String: 7,000 bytes, gaining 100 a collection from collection 30 (score 90)",
    "View: 8,000 bytes, gaining 80 a collection from collection 1 (score 100)",
  ]
}

test "a leak that began in the second half is dated, and headed with its pace since then" {
  expect headings_of([("String", leak_from(61, 100))])
    == ["String: 4,000 bytes, gaining 100 a collection from collection 60 (score 95)"]
}

test "a leak that's only steady in the second half may be older than that" {
  expect headings_of([("String", leak_from(41, 100))])
    == ["String: 6,000 bytes, gaining 100 a collection from collection 51 or earlier (score 100)"]
}

test "a very slow leak isn't said to gain nothing" {
  expect headings_of([("String", List.filled_by(3600, i => 1 + i / 300))])
    == ["String: 12 bytes, gaining under 0.01 a collection from collection 1 (score 100)"]
}

type Collections = Int where 6 <= it <= 300

test "a steady leak that was level and then gained evenly is headed with just that gain" (
  count: Collections,
  quiet: u16,
  base: Size,
  gain: Size,
) {
  start = quiet % (2 * count / 3)

  // The heap has to hold the old buffer beside the new one.
  rate = max(gain / 2 / count, 1)
  first = min(base, (1 << 55) - rate * count)
  [heading] = headings_of([("T", List.filled_by(count, i => first + rate * max(i - start, 0)))])
    else panic("it has grown")
  if 0 < start < count / min(count, 12) or not heading.contains("gaining") { return }

  pace = "gaining {rate.with_commas()}{if rate < 10 { ".00" } else { "" }} a collection"
  expect heading.contains("{pace} from collection {start + 1} ")
    or (start < count / 2 and heading.contains("{pace} from collection {count / 2 + 1} or earlier"))
}

// Where a stretch of the totals from `first` on begins.
fn stretch_start(totals: [Int], first: Int, number: Int) -> Int {
  first + number * (totals.size - first) / min(totals.size - first, 12)
}

fn floor_of(totals: [Int], first: Int, number: Int) -> Int {
  totals[stretch_start(totals, first, number)..stretch_start(totals, first, number + 1)].min()
    else panic("a stretch is never empty")
}

// A steady leak's rate and its date, as NOTES.md words them, given where its steady span begins.
fn plain_pace(totals: [Int], span: Int) -> (F64, Text) {
  var start = span
  for i in span..totals.size {
    if totals[i] <= floor_of(totals, span, 0) { start = i }
  }

  is_early = start < stretch_start(totals, span, 1)
  if is_early and span == 0 { start = 0 }
  last = min(totals.size - start, 12) - 1
  gain = floor_of(totals, start, last) - floor_of(totals, start, 0)
  rate = F64(gain) / F64(stretch_start(totals, start, last) - start)
  (rate, "{start + 1}{if is_early and span > 0 { " or earlier" } else { "" }}")
}

test "however leaks begin and swing, each is dated and ranked by the rule" (
  count: Collections,
  seed: u64,
) {
  var rng = random.new(seed), types = List<(Str, List<Int>)>(), expected = List<(F64, Text)>()
  for name in ["A", "B", "C"] {
    start = rng.below(2 * count / 3)
    rate = 1 + rng.below(100)
    warm_up = rng.below(2) * rng.below(1000)
    noise = 1 + rng.below(2) * rng.below(5 * rate)
    totals = List.filled_by(count, i => {
      1 + warm_up * min(i, count / 4) + rate * max(i - start, 0) + rng.below(noise)
    })

    trend = growth.assess(totals)
    if trend.verdict == :steady {
      (pace, date) = plain_pace(totals, trend.climb.start)
      shape = "gaining {rate_words(pace)} a collection from collection {date}"
      bytes = totals[count - 1].with_commas()
      expected.push((pace, "{name}: {bytes} bytes, {shape} (score {trend.climb.score})"))
    }

    types.push((name, totals))
  }

  expect headings_of(types).filter(heading => heading.contains("gaining"))
    == expected.sorted_by(((pace, _)) => -pace).map(((_, heading)) => heading)
}

fn rate_words(rate: F64) -> Text {
  if rate < 10.0 { rate.to_fixed(2) } else { rate.round().to_fixed(0).with_commas() }
}
