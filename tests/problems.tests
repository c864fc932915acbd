// Which data is refused, for what reason, and in what words.

import inequality { Bracket, Brackets, FloatRow, Population, Problem, Row }
import ./helpers/fixtures { closed_county, of_float_amounts }
import ./helpers/refusal { refusal }

fn text(problem: Problem) -> Text { "{problem}" }

test text {
  :no_holders            => "there's nobody to measure: no item has a weight or a count above 0"
  :nothing_held          => "every amount is 0, so there are no shares"
  :negative(3)           => "the item at index 3 has a negative number"
  :not_finite(4)         => "the item at index 4 has an infinity or a NaN"
  :impossible_bracket(5) => "no amounts fit the count, total and edges of the bracket at index 5"
  :out_of_order(6)       => "the bracket at index 6 is below an earlier one, or overlaps it"
  :bad_cut(7)            => "the cut at index 7 has to be above the one before, above 0 and below 1"
  :bad_band_count        => "the number of bands has to be from 1 to 100,000"
  :bad_places            => "the number of decimal places has to be from 0 to 6"
  :bad_share             => "the share of the holders has to be from 0 to 1, so 10% is 1/10"
}

test "rows with no curve are refused, with the reason" {
  expect Population.of_amounts([]) fails :no_holders
  expect Population([Row { amount: 5, weight: 0 }]) fails :no_holders
  expect Population.of_amounts([0, 0]) fails :nothing_held
  expect Population([Row { amount: 0 }, Row { amount: 5, weight: 0 }]) fails :nothing_held
  expect Population.of_amounts([4, -1, 3]) fails :negative(1)
  expect Population([Row { amount: 5, weight: -1 }]) fails :negative(0)
}

test "floats with no curve are refused, with the reason" {
  expect of_float_amounts([1.0, F64.nan()]) fails :not_finite(1)
  expect of_float_amounts([1.0, 2.0, -0.5]) fails :negative(2)
  expect of_float_amounts([]) fails :no_holders
  expect of_float_amounts([0.0]) fails :nothing_held
  expect with_float_weight(F64.infinity()) fails :not_finite(0)
  expect with_float_weight(-1.0) fails :negative(0)
  expect with_float_weight(0.0) fails :no_holders
}

fn with_float_weight(weight: F64) -> Population {
  Population.of_floats([FloatRow { amount: 1.0, weight }])
}

test "a row whose weight is 0 is still checked" {
  expect Population([Row { amount: 1 }, Row { amount: -1, weight: 0 }]) fails :negative(1)

  good = FloatRow { amount: 1.0 }
  weightless = FloatRow { amount: 1.0, weight: each(0.0, -0.0) }
  expect Population.of_floats([good, weightless]) succeeds
  expect Population.of_floats([good, FloatRow { ..weightless, amount: -1.0 }]) fails :negative(1)

  amount = each(F64.nan(), F64.infinity(), -F64.infinity())
  expect Population.of_floats([good, FloatRow { ..weightless, amount }]) fails :not_finite(1)
}

test "brackets that no data could fit are refused, with the reason" {
  closed = closed_county()
  expect Brackets([]) fails :no_holders
  expect Brackets([Bracket { count: 0, total: 0 }]) fails :no_holders
  expect Brackets([Bracket { count: 3, total: 0 }]) fails :nothing_held
  expect Brackets([Bracket { count: -1, total: 5 }]) fails :negative(0)
  expect Brackets([Bracket { count: 1, total: -5 }]) fails :negative(0)
  expect Brackets([Bracket { count: 1, total: 5, low: -1 }]) fails :negative(0)
  expect Brackets([closed[0], Bracket { count: 0, total: 5 }]) fails :impossible_bracket(1)
  expect Brackets([Bracket { count: 2, total: 9, low: 5 }]) fails :impossible_bracket(0)
  expect Brackets([Bracket { count: 2, total: 11, high: 5 }]) fails :impossible_bracket(0)
  expect Brackets([Bracket { count: 0, total: 0, low: 6, high: 5 }]) fails :impossible_bracket(0)
  expect Brackets(closed.reversed()) fails :out_of_order(1)
  expect Brackets([closed[0], Bracket { ..closed[1], low: 9 }]) fails :out_of_order(1)

  falling = [Bracket { count: 1, total: 5 }, Bracket { count: 2, total: 9 }]
  expect Brackets(falling) fails :out_of_order(1)
}

test "a negative number anywhere in a bracket is refused as negative" {
  bad = each(
    Bracket { count: -1, total: 5 },
    Bracket { count: 1, total: -5 },
    Bracket { count: 1, total: 5, low: -1 },
    Bracket { count: 1, total: 5, high: -1 },
    Bracket { count: 0, total: 0, low: -1 },
    Bracket { count: 0, total: 0, high: -1 },
  )

  expect Brackets([Bracket { count: 1, total: 1 }, bad]) fails :negative(1)
}

// Whether some amounts fit all the brackets at once. Each bracket in turn gives all its holders its
// mean, which leaves the most room for the next. Amounts are in halves, as no count is above 2.
fn can_be_filled(brackets: [Bracket]) -> Bool {
  var reached = 0
  for bracket in brackets {
    if bracket.low is some(low) {
      if 2 * low < reached { return false }
      reached = 2 * low
    }

    if bracket.count > 0 {
      if 2 * bracket.total < reached * bracket.count { return false }
      reached = 2 * bracket.total / bracket.count
    } else if bracket.total > 0 {
      return false
    }

    if bracket.high is some(high) {
      if 2 * high < reached { return false }
      reached = 2 * high
    }
  }

  true
}

fn plain_problem(brackets: [Bracket]) -> Problem? {
  if brackets.find_where(bracket => not can_be_filled([bracket])) is some(at) {
    return :impossible_bracket(at)
  }

  for at in 0..brackets.size {
    if not can_be_filled(brackets[..at + 1]) { return :out_of_order(at) }
  }

  if brackets.all(bracket => bracket.count == 0) { return :no_holders }
  if brackets.all(bracket => bracket.total == 0) { return :nothing_held }
  none
}

test "every small pair of brackets is refused only if no data fits, and for the right reason" {
  edges: List<Int?> = [none, 0, 1, 2]
  var small = List<Bracket>()
  for count in 0..=2 {
    for total in 0..=3 {
      for low in edges {
        for high in edges { small.push(Bracket { count, total, low, high }) }
      }
    }
  }

  for first in small {
    for second in small {
      expect refusal(() => Brackets([first, second])) == plain_problem([first, second])
    }
  }
}

type Small = Int where 0 <= it <= 2

// A bracket that's placed near its position in the table, so that many drawn tables are accepted.
data Nearby { count: Small, excess: Small, low: Small?, high: Small? }

// With more than two, a bracket can overlap one that isn't beside it, across empty ones.
test "longer tables are refused only if no data fits, too" (drawn: List<Nearby>) {
  var listed = List<Bracket>()
  for at, bracket in drawn.first_items(5) {
    listed.push(Bracket {
      count: bracket.count,
      total: if bracket.count == 0 { 0 } else { bracket.count * (at + 1) + bracket.excess },
      low: bracket.low.map(step => at + step),
      high: bracket.high.map(step => at + 1 + step),
    })

    expect refusal(() => Brackets(listed)) == plain_problem(listed)
  }
}
