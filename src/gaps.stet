// Makes a series of an amount that some collections lack.
//
// It may be missing because a passing pointer took the credit, and then a zero would hide its
// growth. But if a queue is really empty, leaving that out would join its few uses into a climb.
import ./growth { twelfths }

// It's zero until the amount first appears, and ends with its last. The gaps between are either all
// left out or all zeros, since a mix would make a step.
pub fn series(amounts: [Int?]) -> List<Int> {
  first = amounts.find_where(each => each is not none) else panic("it has appeared")
  last = amounts.find_last_where(each => each is not none) else panic("it has appeared")
  span = amounts[first..=last]
  is_passing = is_mostly_there(span, twelfths(1, amounts.size))
    or comes_back_larger(span, twelfths(2, amounts.size))
  List.filled(first, 0)
    + if is_passing { span.filter_map(each => each) } else { span.map(each => each else 0) }
}

// Whether, from any collection on, its gaps outnumber its amounts by no more than `slack`.
fn is_mostly_there(amounts: [Int?], slack: Size) -> Bool {
  var excess = 0
  for each in reverse amounts {
    excess += if each is none { 1 } else { -1 }
    if excess > slack { return false }
  }

  true
}

// Whether it has grown across every gap, as the first node of a list of mixed types does.
fn comes_back_larger(amounts: [Int?], longest_gap: Size) -> Bool {
  var last = 0, gap = 0
  for each in amounts {
    if each is some(amount) {
      if gap > 0 and amount <= last { return false }
      last = amount
      gap = 0
    } else {
      gap += 1
      if gap > longest_gap { return false }
    }
  }

  true
}
