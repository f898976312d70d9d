import random

fn verdict_of(count: Size, amount: fn(Int) -> Int) -> Verdict {
  assess(List.filled_by(count, amount)).verdict
}

// Counts the steady verdicts among 200 series of 240 collections, each with up to 1,000 of noise.
fn steady_count_in_noise(amount: fn(Int) -> Int) -> Int {
  var rng = random.new(1), count = 0
  for _ in 0..200 {
    if verdict_of(240, i => amount(i) + rng.below(1000)) == :steady { count += 1 }
  }

  count
}

test "the same gain at every collection is a steady leak, at just that rate" {
  for count in min_collections..300 {
    for (base, rate) in [(0, 1), (1 << 55, 1), (5, 640), (0, 1 << 47)] {
      trend = assess(List.filled_by(count, i => base + rate * i))
      expect trend.verdict == :steady and trend.climb.score == 100
      expect trend.pace() == F64(rate)
    }
  }
}

type Collections = Int where 6 <= it <= 2000

// The claim leaves out a call that overflows, and the rate.
test "any even gain that fits in the heap is a steady leak, at just that rate" (
  count: Collections,
  base: Size,
  gain: Size,
) {
  rate = max(gain / count, 1)
  first = min(base, (1 << 56) - rate * count)
  trend = assess(List.filled_by(count, i => first + rate * i))
  expect trend.verdict == :steady and trend.climb.start == 0
  expect (trend.pace() / F64(rate) - 1.0).abs() <= 2.0 * F64.epsilon()
}

test "too few collections give no verdict" {
  expect verdict_of(each(0..min_collections), i => i) == :no_growth
}

test "assess_one_short judges a series that has one collection too few, but no shorter one" {
  count = each(0..=min_collections)
  verdict = assess_one_short(List.filled_by(count, i => i)).verdict
  expect verdict == if count >= min_collections - 1 { :steady } else { :no_growth }
}

test "one rise is never a leak, wherever it is and however long it takes" {
  for count in min_collections..40 {
    for start in 0..count - 1 {
      expect verdict_of(count, i => if i > start { 900 } else { 100 }) != :steady
      for top in start + 1..count - 1 {
        expect verdict_of(count, i => 10 * i.clamp(start, top)) != :steady
      }
    }
  }
}

test "a cache that filled up is said to have leveled off" {
  trend = assess(List.filled_by(100, i => min(i, 59)))
  expect trend.verdict == :leveled_off and trend.level_for == 40
}

test "a leak that comes in batches is steady, wherever the trace ends" {
  expect verdict_of(each(100..120), i => 500 * (i / 10)) == :steady
}

test "a leak is found under a sawtooth that dwarfs it" {
  expect verdict_of(each(240..260), i => 3 * i + 50_000 * (i % 20)) == :steady
}

test "a leak is found if it begins late, or follows a large warm-up" {
  late = assess(List.filled_by(120, i => max(i - 60, 0)))
  expect late.verdict == :steady and late.climb.start == 60 and late.pace() == 1.0
  expect verdict_of(120, i => 1_000_000 * min(i, 20) + i) == :steady
}

test "level, falling and repeating amounts aren't leaks" {
  expect verdict_of(100, _ => 7) == :no_growth
  expect verdict_of(100, i => 100 - i) == :no_growth
  for period in 2..=120 { expect verdict_of(240, i => i % period) != :steady }
}

test "a few large jumps are uneven growth" {
  expect verdict_of(100, i => 1000 * ((i + 5) / 33)) == :uneven
}

test "noise alone isn't a leak, even after a warm-up" {
  expect steady_count_in_noise(_ => 0) == 0
  warm_up = each(1, 20, 60, 120, 180)
  expect steady_count_in_noise(i => 20_000 * min(i, warm_up) / warm_up) == 0
}

test "a leak of a hundredth of the noise at each collection is found" {
  expect steady_count_in_noise(i => 10 * i) == 200
}

test "a series is gaining if it has lately reached a new height, even if no floor has risen" {
  quiet = List.filled(46, 0)
  expect assess(quiet + [1, 2]).is_gaining and assess(quiet + [1, 2]).verdict == :no_growth
  expect not assess(quiet + [1, 1]).is_gaining
  expect not assess(quiet + [3, 0, 2]).is_gaining
  expect not assess(quiet).is_gaining
}

type LongTrace = Int where 72 <= it <= 2000

fn verdict_of_full_cache(count: LongTrace, seed: u64) -> Verdict {
  var rng = random.new(seed)
  start = rng.below(count / 2)
  top = count - 1 - count / 12 - rng.below(count / 4)
  rate = 1 + rng.below(10_000)
  height = rate * (top - start)
  jitter = each(0, height / 500)
  drain = each(0, rng.below(rate))
  verdict_of(count, i => {
    height + rate * i.clamp(start, top) - drain * max(i - top, 0) + rng.below(jitter + 1)
  })
}

// The claims about one rise only cover an amount that's then level to the byte.
test "one rise that ended a twelfth of the trace ago is no leak, however it has jittered or drained since" (
  count: LongTrace,
  seed: u64,
) {
  expect verdict_of_full_cache(count, seed) != :steady
}

test "jitter doesn't make the quiet before the rise count as an earlier lull" {
  expect verdict_of_full_cache(90, 5156498481062743414) != :steady
}

test "a leak that comes in batches is steady under jitter, wherever the trace ends" {
  period = each(10, 20, 25)
  expect verdict_of(each(240..265), i => 5000 * (i / period) + i % 2) == :steady
}

test "a gain that lasts leaves out a warm-up, and is otherwise the floor's" {
  expect assess(List.filled_by(120, i => 10 * i)).lasting_gain == 1100
  warm_up = each(100, 9000)
  expect assess(List.filled_by(120, i => 10 * i + warm_up * min(i, 20))).lasting_gain == 1100
  expect assess(List.filled_by(120, i => 10 * max(i - 70, 0))).lasting_gain == 400
}

test "large batches are still climbing, and a full cache or a sawtooth isn't" {
  expect assess(List.filled_by(100, i => 1000 * (i / 35))).is_climbing
  expect not assess(List.filled_by(100, i => 100 * min(i, 85) - i % 2)).is_climbing
  expect not assess(List.filled_by(12, i => i % 4)).is_climbing
}

type Steps = List<Bool?> where 1 <= it.size <= 12

test "a series ends level if its last run is longer than every other since it first rose" (
  steps: Steps,
) {
  var series: List<Int> = [20]
  for step in steps {
    series.push(series[series.size - 1] + if step is some(is_up) { 2 * Int(is_up) - 1 } else { 0 })
  }

  runs = series.chunks_by(amount => amount).map(run => (run[0], run.size - 1))
  last = runs.size - 1
  first_rise =
    List.filled_by(last, i => i + 1).first_where(i => runs[i].0 > runs[i - 1].0) else last
  expect ends_level(series)
    == (runs[last].1 > 0 and runs[first_rise..last].all(run => run.1 < runs[last].1))
}
