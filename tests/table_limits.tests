// What a table can't show. These are the limits that README.md gives, and the ways around them.

import inequality { Bracket, Brackets, Fraction, Population, Row }
import ./helpers/figures { exact_span, span }
import ./helpers/fixtures { county }

fn top_percent(brackets: [Bracket]) -> Text {
  span(Brackets(brackets).top_share_in_percent(Fraction(1, 100), 1))
}

fn up_to_20(count: Int, total: Int) -> Bracket { Bracket { count, total, high: 20 } }
fn from_20(count: Int, total: Int) -> Bracket { Bracket { count, total, low: 20 } }

test "rounding a thin top bracket can put the truth outside the bounds" {
  truth = Population([Row { amount: 10, weight: 99_000 }, Row { amount: 1000, weight: 1400 }])
  expect truth.bands_in_percent([Fraction(99, 100)], 1)[1] == "42.0%"

  expect top_percent([up_to_20(99_000, 990_000), from_20(1400, 1_400_000)]) == "42.0% to 58.3%"
  expect top_percent([up_to_20(99, 990), from_20(1, 1400)]) == "58.5% to 58.6%"
}

test "the counts that round to the same thousand show how far the bounds can move" {
  lower = up_to_20(99_000, 990_000)
  expect top_percent([lower, from_20(1000, 1_400_000)]) == "58.5% to 58.6%"
  expect top_percent([lower, from_20(500, 1_400_000)]) == "58.7% to 59.0%"
  expect top_percent([lower, from_20(1499, 1_400_000)]) == "39.2% to 58.2%"
}

test "a count that was rounded to 0 is refused, until its bracket is merged" {
  expect Brackets([up_to_20(99, 990), from_20(0, 400)]) fails :impossible_bracket(1)
  expect Brackets([Bracket { count: 99, total: 990 + 400 }]) succeeds
}

test "a mean that was rounded past an edge is refused, until no bracket has that edge" {
  rounded = Bracket { count: 3, total: 29, low: 10, high: 20 }
  expect Brackets([rounded]) fails :impossible_bracket(0)

  lower = Bracket { count: 5, total: 20, high: 10 }
  opened = Bracket { ..rounded, low: none }
  expect Brackets([lower, opened]) fails :out_of_order(1)
  expect Brackets([Bracket { ..lower, high: none }, opened]) succeeds
}

test "ranking two tables' most equal curves doesn't rank their data" {
  expect Brackets(county(10, 40)).most_equal.rank(Brackets(county(8, 42)).most_equal) == :more_equal
  expect span(Brackets(county(10, 40)).gini_in_percent(1)) == "30.0% to 45.0%"
  expect span(Brackets(county(8, 42)).gini_in_percent(1)) == "34.0% to 48.7%"

  first = Population.of_amounts([0, 10, 10, 30]).curve
  second = Population.of_amounts([4, 4, 21, 21]).curve
  expect first.gini().compare(second.gini()) > 0
  expect first.rank(second) is :crossing(crossings)
    and crossings.map(crossing => crossing.from.holders) == [Fraction(5, 12), Fraction(6, 11)]
}

test "Gini bounds that don't overlap order the indexes, but the curves may still cross" {
  expect Brackets(county(10, 20)).gini().high.compare(Brackets(county(2, 40)).gini().low) < 0

  first = Population.of_amounts([0, 10, 10, 10]).curve
  second = Population.of_amounts([1, 1, 20, 20]).curve
  expect first.gini().compare(second.gini()) < 0
  expect first.rank(second) is :crossing(_)
}

// The amounts -20, 10, 10, 10, 10 and 30 make this table, and their Gini index is 83.3%.
test "the bounds assume no losses in the lowest bracket, and an edge that shows some is refused" {
  lowest = Bracket { count: 4, total: 10, high: 10 }
  upper = Bracket { count: 2, total: 40, high: 30 }
  expect exact_span(Brackets([lowest, upper]).gini()) == "7/15 to 19/30"
  expect span(Brackets([lowest, upper]).gini_in_percent(1)) == "46.6% to 63.4%"
  expect Brackets([Bracket { ..lowest, low: -20 }, upper]) fails :negative(0)
}

test "a total that's in thousands, with a count that isn't, is taken as it's given" {
  matched = Brackets([Bracket { count: 2000, total: 50_000, high: 30 }])
  expect matched.mean() == Fraction(25)
  expect exact_span(matched.gini()) == "0 to 1/6"

  mismatched = Brackets([Bracket { count: 2000, total: 50, high: 30 }])
  expect mismatched.mean() == Fraction(1, 40)
  expect exact_span(mismatched.gini()) == "0 to 1199/1200"
}
