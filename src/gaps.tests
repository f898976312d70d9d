// A dot is a collection that lacks the amount.
fn series_of(digits: Str) -> Text {
  amounts = digits.bytes.map(c => c.to_digit(10).map(digit => Int(digit)))
  series(amounts).map(amount => "{amount}").join("")
}

test "gaps are left out of an amount that's mostly there" {
  expect series_of("..55.55..555") == "005555555"
  expect series_of("5.5.5.5.5.5") == "555555"
}

test "gaps are zeros if the amount is mostly missing, even just lately" {
  expect series_of("5..5..5..5.5") == "500500500505"
  expect series_of("55555555....78") == "55555555000078"
}

test "gaps are left out of a mostly missing amount that comes back soon each time, and larger" {
  expect series_of("1..2..3..4.5") == "12345"
  expect series_of("1.......2345") == "100000002345"
}
