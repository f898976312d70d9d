fn surge_in(spares: [Int]) -> Surge? {
  runs = List.filled_by(spares.size, i => Run { start: i, end: i + 1, value: spares[i] })
  surge(runs, growth.last_stretch_start(spares.size), spares.size)
}

test "spares that are level or multiply all along are no surge, but more on top of those are" {
  pace = each(0, 1, 5)
  usual = List.filled_by(each(6, 24, 100), i => 1000 + pace * i)
  expect surge_in(usual) is none
  expect surge_in(usual + [2000]) == :ongoing
  expect surge_in(usual + List.filled(12, 1000) + [9000, 1000]) == :over
}
