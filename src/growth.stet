// Scores the growth of a series that has one amount for each collection.
//
// A busy service's amounts rise and fall, but only a leak keeps lifting the bottom of the troughs.
// So the series is cut into equal stretches, and each is judged by its floor, or lowest amount.
part proofs/growth

// With fewer, too many series would be in rising order by chance.
pub const min_collections = 6

const max_stretches = 12
const min_score = 90

pub type Verdict =
  | steady       // It's still growing.
  | leveled_off  // It grew, and then stopped changing.
  | uneven       // It ended clearly above where it began, but not by steady growth.
  | no_growth

// How far the floor rose from the first stretch to the last, and over how many collections.
pub data Rate { gain: Int = 0, collections: Int = 1 }

pub fn Rate.per_collection(self) -> F64 { F64(@gain) / F64(@collections) }

// How the floor moved between the collection at `start` and the last one.
pub data Climb {
  start: Size = 0,
  first_floor: Int = 0,
  rate: Rate = Rate {},
  lasting_gain: Int = 0,
  earlier_gain: Int = 0,  // Before the last stretch.
  score: Int = 0,  // The percentage of the pairs of stretches in which the later floor is higher.
  keeps_pace: Bool = false,
  has_stalled: Bool = false,
}

pub fn Climb.gain(self) -> Int { @rate.gain }

fn Climb.is_steady(self) -> Bool { @score >= min_score and @keeps_pace }

// When a steady leak began, and how fast it has gained since.
pub data Onset { start: Size = 0, may_be_earlier: Bool = false, rate: Rate = Rate {} }

pub data Trend {
  verdict: Verdict,
  climb: Climb = Climb {},
  onset: Onset = Onset {},    // Only a steady leak has one.
  level_for: Size = 0,        // How many collections have gone by since the last change.
  is_gaining: Bool = false,   // It's still going up, if only lately or now and then.
  is_climbing: Bool = false,  // It has grown, and goes on doing so, evenly or not.
  lasting_gain: Int = 0,      // The whole series' gain, without any warm-up or last batch.
}

// The gain for each collection, which for a steady leak is since it began.
pub fn Trend.pace(self) -> F64 {
  (if @verdict == :steady { @onset.rate } else { @climb.rate }).per_collection()
}

// Whether the series doesn't rise before `start`, rises at each collection from there to `top`, and
// then stays level for at least one more.
spec fn rises_once(series: [Int], start: Int, top: Int) -> Bool {
  0 <= start <= top < series.size - 1
    and (every i in 1..start + 1 { series[i] <= series[i - 1] })
    and (every i in start + 1..top + 1 { series[i] > series[i - 1] })
    and (every i in top + 1..series.size { series[i] == series[i - 1] })
}

spec fn is_level_for_last_half(series: [Int]) -> Bool {
  every i in max(series.size / 2, 1)..series.size { series[i] == series[i - 1] }
}

// Whether the `length` collections before `end` each brought no change.
spec fn is_pause(series: [Int], end: Int, length: Int) -> Bool {
  0 <= length < end <= series.size and every i in end - length..end { series[i] == series[i - 1] }
}

spec fn ends_in_longest_pause(series: [Int], length: Int) -> Bool {
  length > 0
    and is_pause(series, series.size, length)
    and every end in 0..series.size { not is_pause(series, end, length) }
}

// Whether the series rose somewhere before `end`.
spec fn has_risen_before(series: [Int], end: Int) -> Bool {
  any i in 1..min(end, series.size) { series[i] > series[i - 1] }
}

// Whether it ends in a pause that's longer than every other since it first rose.
pub spec fn ends_in_record_pause(series: [Int]) -> Bool {
  any length: Int { is_record_pause(series, length) }
}

spec fn is_record_pause(series: [Int], length: Int) -> Bool {
  length > 0 and is_pause(series, series.size, length) and every end in 1..series.size {
    if series[end] != series[end - 1] and has_risen_before(series, end) {
      not is_pause(series, end, length)
    }
  }
}

// Whether the series has enough collections to judge, and gains `rate` at each of them.
spec fn gains_evenly(series: [Int], rate: Int) -> Bool {
  series.size >= 6 and rate > 0 and every i in 1..series.size { series[i] == series[i - 1] + rate }
}

// Whether the series is level up to `start`, and gains `rate` at each collection after it.
spec fn gains_evenly_after(series: [Int], start: Int, rate: Int) -> Bool {
  0 <= start < series.size and rate > 0 and every i in 1..series.size {
    series[i] == series[i - 1] + (if i > start { rate } else { 0 })
  }
}

spec fn is_past_first_stretch(series: [Int], start: Int) -> Bool {
  start >= max(series.size / 12, 1)
}

// Whether it gives just that gain, and that start or a later one that it says may be too late.
spec fn Onset.is_exact(self, start: Int, rate: Int) -> Bool {
  @rate.gain == rate * @rate.collections
    and (@start == start or (@start > start and @may_be_earlier))
}

pub spec fn has_stopped(series: [Int]) -> Bool {
  is_level_for_last_half(series)
    or (any length: Int { ends_in_longest_pause(series, length) })
    or any start: Int, top: Int { rises_once(series, start, top) }
}

pub spec fn is_even_leak(series: [Int]) -> Bool {
  any rate: Int { gains_evenly(series, rate) and series[0] >= 0 }
}

// Whether the trend keeps the promises about a series' verdict and its onset.
spec fn Trend.is_fair_to(self, series: [Int]) -> Bool {
  (every start: Int, top: Int {
    if rises_once(series, start, top) { @verdict != :steady }
  })
    // However it got there, an amount that has long been level raises no alarm.
    and (if is_level_for_last_half(series) { @verdict != :steady })
    and (every length: Int {
      if ends_in_longest_pause(series, length) { @verdict != :steady }
    })
    // An even gain is always called steady, however small it is beside the amount.
    and (every rate: Int {
      if gains_evenly(series, rate) { @verdict == :steady and @climb.score == 100 }
    })
    // A leak that began after a level time isn't made to look older or slower by it.
    and every start: Int, rate: Int {
      if gains_evenly_after(series, start, rate) and @verdict == :steady {
        if start == 0 or is_past_first_stretch(series, start) { @onset.is_exact(start, rate) }
      }
    }
}

pub fn assess(series: [Int]) -> Trend {
  claim result.is_fair_to(series)

  if series.size < min_collections { return Trend { verdict: :no_growth } }
  assess_one_short(series)
}

// Like `assess`, but the series may have one collection too few. A trace that's just long enough
// for a verdict has no more than that left for a chain, once a passing pointer has spoiled one.
pub fn assess_one_short(series: [Int]) -> Trend {
  claim result.is_fair_to(series)

  if series.size < min_collections - 1 { return Trend { verdict: :no_growth } }
  whole = climb_from(series, 0)
  climb = if whole.is_steady() { whole } else { late_climb(series) else whole }
  pauses = find_pauses(series)
  verdict: Verdict = if not climb.is_steady() and not ends_above_its_start(series) {
    :no_growth
  } else if pauses.last > pauses.longest_earlier {
    :leveled_off
  } else if climb.is_steady() and not climb.has_stalled {
    :steady
  } else {
    :uneven
  }

  is_gaining = match verdict {
    :steady | :uneven => true
    :leveled_off => false
    :no_growth => ends_on_a_new_height(series, pauses)
  }

  onset = if verdict == :steady { find_onset(series, climb) } else { Onset {} }
  is_climbing =
    verdict == :steady or (verdict == :uneven and climbs_unevenly(series, whole, pauses))

  // Most of an uneven gain may be one last batch.
  most = if verdict == :uneven { 2 * whole.earlier_gain } else { whole.lasting_gain }
  Trend {
    verdict,
    climb,
    onset,
    level_for: pauses.last,
    is_gaining,
    is_climbing,
    lasting_gain: min(whole.lasting_gain, most),
  }
}

// Whether the series ends in a level run that's longer than every other since it first rose.
pub fn ends_level(series: [Int]) -> Bool {
  claim result == ends_in_record_pause(series)
  claim if has_stopped(series) { result }

  pauses = find_pauses(series)
  pauses.last > pauses.longest_earlier
}

// Whether it's more than a full cache or a level amount that swings.
fn climbs_unevenly(series: [Int], whole: Climb, pauses: Pauses) -> Bool {
  tops_first_half(series, whole)
    and ((whole.keeps_pace and not whole.has_stalled) or ends_on_a_new_height(series, pauses))
}

// A leak began when the amount last left its climb's first floor. Within that first stretch, it may
// only have been the bottom of a trough, so the leak may be older.
fn find_onset(series: [Int], climb: Climb) -> Onset {
  claim every start: Int, rate: Int {
    if gains_evenly_after(series, start, rate) and series.get(climb.start) == climb.first_floor {
      if start == 0 or is_past_first_stretch(series, start) { result.is_exact(start, rate) }
    }
  }

  span = series[climb.start..]
  last_low = span.find_last_where(amount => amount <= climb.first_floor)
    else panic("a floor is one of the amounts")
  prove every level: Int, rate: Int {
    if gains_evenly_after(series, level, rate) and series.get(climb.start) == climb.first_floor {
      climb.start + last_low == max(level, climb.start)
        and gains_evenly_after(series[climb.start + last_low..], 0, rate)
    }
  } by {
    late_gain_is_a_line(series, level, rate)
  }

  is_early = last_low < stretch(span, 0).size
  start = if is_early and climb.start == 0 { 0 } else { climb.start + last_low }
  Onset { start, may_be_earlier: is_early and climb.start > 0, rate: rate_of(series[start..]) }
}

fn rate_of(span: [Int]) -> Rate {
  claim every rate: Int {
    if gains_evenly_after(span, 0, rate) { result.gain == rate * result.collections }
  }

  prove every rate: Int {
    if gains_evenly_after(span, 0, rate) {
      is_rising(span) and every i in 0..span.size { span[i] == span[0] + rate * i }
    }
  }

  Rate.of(stretch_floors(span), span.size)
}

fn Rate.of(floors: [Int], span_size: Size) -> Rate {
  steps = floors.size - 1
  Rate { gain: floors[steps] - floors[0], collections: steps * span_size / floors.size }
}

// A rise that began within the last stretch lifts no floor.
fn ends_on_a_new_height(series: [Int], pauses: Pauses) -> Bool {
  last_change = series.size - 1 - pauses.last
  pauses.last <= pauses.longest_earlier
    and series[..last_change].all(amount => amount < series[last_change])
}

fn climb_from(series: [Int], start: Size) -> Climb {
  claim result.start == start
  claim every level: Int, rate: Int {
    if gains_evenly_after(series, level, rate) { series.get(start) == result.first_floor }
  }

  claim every rate: Int {
    if start == 0 and gains_evenly(series, rate) {
      result.score == 100 and result.keeps_pace and not result.has_stalled
    }
  }

  span = series[start..]
  prove every level: Int, rate: Int {
    if gains_evenly_after(series, level, rate) {
      every amount in span { span[0] <= amount }
    }
  }

  floors = stretch_floors(span)
  steps = floors.size - 1
  gain = floors[steps] - floors[0]

  // A warm-up followed by a noisy plateau can score well. So the last few steps have to climb at a
  // quarter of the average pace, or more.
  recent_steps = floors.size / min_collections
  recent_gain = floors[steps] - floors[steps - recent_steps]
  prove every rate: Int {
    if gains_evenly(span, rate) {
      is_rising(floors) and 4 * recent_gain * steps >= gain * recent_steps
    }
  } by {
    even_floors_keep_pace(span, rate, floors)
  }

  // A floor lags a stretch behind, so those steps can't see that the climb ended within them.
  least_rise = gain.ceil_div(4 * steps)
  least_lull = max(twelfths(1, series.size), min_collections)
  prove every rate: Int {
    if start == 0 and gains_evenly(span, rate) and least_lull < span.size {
      span[span.size - 1] - span[span.size - 1 - least_lull] >= least_rise
    }
  } by {
    even_gain_has_no_lull(span, rate, floors, least_lull)
  }

  Climb {
    start,
    first_floor: floors[0],
    rate: Rate.of(floors, span.size),
    lasting_gain: lasting_gain(floors, span.size),
    earlier_gain: floors[steps - 1] - floors[0],
    score: rising_percentage(floors),
    keeps_pace: gain > 0 and 4 * recent_gain * steps >= gain * recent_steps,
    has_stalled: gain > 0 and ends_in_longest_lull(span, least_rise, least_lull),
  }
}

// The floor's gain, but no more than it would have been at the pace of the later half. That leaves
// out a warm-up.
fn lasting_gain(floors: [Int], span_size: Size) -> Int {
  whole = Rate.of(floors, span_size)
  middle = (floors.size - 1) / 2
  late_gain = floors[floors.size - 1] - floors[middle]
  late_collections = whole.collections - middle * span_size / floors.size
  at_late_pace = late_gain.mul_div(whole.collections, late_collections, :down)
    else panic("it's a few times the heap's size at most")
  min(whole.gain, at_late_pace)
}

// A lull is like a pause, but the amount may fall in it, or rise by less than `least_rise`.
fn ends_in_longest_lull(series: [Int], least_rise: Int, least_lull: Size) -> Bool {
  claim if result {
    least_lull < series.size
      and series[series.size - 1] - series[series.size - 1 - least_lull] < least_rise
  }

  last = last_lull(series, least_rise)
  if last < least_lull { return false }
  var earlier = List<Size>(), end = series.size - last - 1
  while end > 0 {
    lull = last_lull(series[..end], least_rise)
    earlier.push(lull)
    end -= lull + 1
  }

  // The quiet before the first rise doesn't count, and a dip in it may have cut it in two.
  earlier.first_items(max(earlier.size - 2, 0)).all(lull => lull < last)
}

// For how many collections the series has gone without rising by that much.
fn last_lull(series: [Int], least_rise: Int) -> Size {
  require series.size > 0 and least_rise > 0
  claim result < series.size
  claim every amount in series[series.size - 1 - result..] {
    series[series.size - 1] - amount < least_rise
  }

  var first = series.size - 1, peak = series[first]
  while first > 0 and peak - series[first - 1] < least_rise {
    first -= 1
    peak = max(peak, series[first])
  }

  series.size - 1 - first
}

// Looks for a steady climb in the second half alone, where a leak that began late, or that's small
// beside the warm-up, stands out. To rule out one slope of a slow wave, it has to reach new
// heights.
fn late_climb(series: [Int]) -> Climb? {
  half = series.size / 2
  if half < max_stretches { return none }
  climb = climb_from(series, half)
  if climb.is_steady() and tops_first_half(series, climb) { climb } else { none }
}

fn tops_first_half(series: [Int], climb: Climb) -> Bool {
  stretch_floors(series[..series.size / 2]).all(floor => floor < climb.first_floor + climb.gain())
}

// Where the last stretch of that many collections begins. README.md calls it the last twelfth. It's
// rounded up, so that it's never empty.
pub fn last_stretch_start(collections: Size) -> Size {
  collections - collections.ceil_div(max_stretches)
}

// How many whole collections fit in `count` twelfths of that many. It's rounded down, since it's
// used as a limit.
pub fn twelfths(count: Size, collections: Size) -> Size { count * collections / max_stretches }

fn stretch_count(series: [Int]) -> Size { min(series.size, max_stretches) }

fn stretch(series: [Int], number: Int) -> [Int] {
  count = stretch_count(series)
  series[number * series.size / count..(number + 1) * series.size / count]
}

fn stretch_floors(series: [Int]) -> List<Int> {
  claim if is_rising(series) { are_first_amounts(result, series) }
  claim if series.size > 0 and (every amount in series { series[0] <= amount }) {
    result.first() == series[0]
  }

  List.filled_by(stretch_count(series), number => {
    stretch(series, number).min() else panic("a stretch is never empty")
  })
}

fn rising_percentage(floors: [Int]) -> Int {
  claim if is_rising(floors) { result == 100 }

  var rising = 0
  for later, floor in floors {
    invariant if is_rising(floors) { 2 * rising == later * (later - 1) }

    rising += floors[..later].count(earlier => earlier < floor)
  }

  100 * rising / (floors.size * (floors.size - 1) / 2)
}

// Whether everything in the last stretch is above everything in the first.
fn ends_above_its_start(series: [Int]) -> Bool {
  peak = stretch(series, 0).max() else panic("a stretch is never empty")
  stretch(series, stretch_count(series) - 1).all(amount => amount > peak)
}

// A pause is a run of collections with no change. A leak that comes in batches pauses between them,
// so it hasn't leveled off until it outlasts every pause since its first rise.
type Pauses { last: Size, longest_earlier: Size }

fn find_pauses(series: [Int]) -> Pauses {
  require series.size >= 2
  claim every start: Int, top: Int {
    if rises_once(series, start, top) { result.last > 0 and result.longest_earlier == 0 }
  }

  claim if is_level_for_last_half(series) { result.last > result.longest_earlier }
  claim every length: Int {
    if ends_in_longest_pause(series, length) { result.last >= length > result.longest_earlier }
  }

  claim if result.last > result.longest_earlier { is_record_pause(series, result.last) }
  claim every length: Int {
    if is_record_pause(series, length) { result.last >= length > result.longest_earlier }
  }

  claim if series[series.size - 1] != series[series.size - 2] { result.last == 0 }

  var last: Size = 0, longest_earlier: Size = 0, has_risen = false
  for i in 1..series.size {
    invariant every length in 0..=last { is_pause(series, i, length) }
    invariant last < i and (last == i - 1 or series[i - last - 1] != series[i - last - 2])

    invariant has_risen == has_risen_before(series, i)
    invariant every length: Int {
      if is_record_pause(series, length) { longest_earlier < length }
    }

    invariant every end in 1..i {
      every length: Int {
        if series[end] != series[end - 1]
            and has_risen_before(series, end)
            and is_pause(series, end, length) {
          length <= longest_earlier
        }
      }
    }

    invariant every start: Int, top: Int {
      if rises_once(series, start, top) {
        longest_earlier == 0 and (not has_risen or (i > start + 1 and (last == 0 or i > top + 1)))
      }
    }

    if series[i] == series[i - 1] {
      last += 1
      continue
    }

    if has_risen { longest_earlier = max(longest_earlier, last) }
    if series[i] > series[i - 1] { has_risen = true }
    last = 0
  }

  Pauses { last, longest_earlier }
}
