// Why an even gain is called steady.
part of growth

spec fn is_rising(series: [Int]) -> Bool {
  every later, amount in series {
    every earlier in 0..later { series[earlier] < amount }
  }
}

// Whether there's a floor for each stretch, and it's the stretch's first amount.
spec fn are_first_amounts(floors: [Int], series: [Int]) -> Bool {
  floors.size == min(series.size, max_stretches) and every number, floor in floors {
    series.get(
      if series.size <= max_stretches { number } else { number * series.size / max_stretches }
    ) == floor
  }
}

proof fn even_gain_is_a_line(series: [Int], rate: Int) {
  require gains_evenly(series, rate)
  claim every i in 0..series.size { series[i] == series[0] + rate * i }
  claim is_rising(series)
}

// Rounding makes the stretches unequal, but never by enough to hide the pace.
proof fn even_floors_keep_pace(series: [Int], rate: Int, floors: [Int]) {
  require gains_evenly(series, rate)
  require if is_rising(series) { are_first_amounts(floors, series) }

  spec steps = floors.size - 1
  spec recent_steps = floors.size / min_collections
  claim is_rising(floors)
  claim 4 * (floors[steps] - floors[steps - recent_steps]) * steps
    >= (floors[steps] - floors[0]) * recent_steps

  even_gain_is_a_line(series, rate)
  if series.size > max_stretches {
    last = 11 * series.size / 12
    recent = 9 * series.size / 12
    prove floors[11] - floors[9] == rate * (last - recent)

    // The last 2 steps of 11 need a quarter of their share, which is 1 / 22 of the gain.
    prove 22 * (last - recent) >= last
  }
}

// Any run that's as long as a stretch gains a quarter of the average step between floors, or more.
proof fn even_gain_has_no_lull(series: [Int], rate: Int, floors: [Int], length: Int) {
  require gains_evenly(series, rate)
  require if is_rising(series) { are_first_amounts(floors, series) }
  require max(series.size / max_stretches, min_collections) <= length < series.size

  spec steps = floors.size - 1
  claim series[series.size - 1] - series[series.size - 1 - length]
    >= (floors[steps] - floors[0]).ceil_div(4 * steps)

  even_gain_is_a_line(series, rate)

  // Such a run is at least that share of the series.
  prove series.size <= 4 * steps * length
}

proof fn late_gain_is_a_line(series: [Int], start: Int, rate: Int) {
  require gains_evenly_after(series, start, rate)
  claim every i in 0..series.size { series[i] == series[0] + rate * max(i - start, 0) }
  claim every later, amount in series {
    every earlier in 0..later {
      if later > start { series[earlier] < amount } else { series[earlier] == amount }
    }
  }
}
