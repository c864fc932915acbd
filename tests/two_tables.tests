// Tables aren't ranked. This is what README.md says can and can't be concluded from two of them.

import inequality { Bracket, Brackets, Fraction, Population }

// Two holders have up to 10, and two more have up to 30.
fn with_totals(lower: Int, upper: Int) -> Brackets {
  Brackets([
    Bracket { count: 2, total: lower, high: 10 },
    Bracket { count: 2, total: upper, high: 30 },
  ])
}

fn gini(brackets: Brackets) -> Text {
  bounds = brackets.gini_in_percent(1)
  "{bounds.low} to {bounds.high}"
}

test "ranking two tables' most equal curves doesn't rank their data" {
  expect with_totals(10, 40).most_equal.rank(with_totals(8, 42).most_equal) == :more_equal
  expect gini(with_totals(10, 40)) == "30.0% to 45.0%"
  expect gini(with_totals(8, 42)) == "34.0% to 48.7%"

  first = Population.of_amounts([0, 10, 10, 30]).curve
  second = Population.of_amounts([4, 4, 21, 21]).curve
  expect first.gini().compare(second.gini()) > 0
  expect first.rank(second) is :crossing(crossings)
    and crossings.map(crossing => crossing.from.holders) == [Fraction(5, 12), Fraction(6, 11)]
}

test "Gini bounds that don't overlap order the indexes, but the curves may still cross" {
  expect with_totals(10, 20).gini().high.compare(with_totals(2, 40).gini().low) < 0

  first = Population.of_amounts([0, 10, 10, 10]).curve
  second = Population.of_amounts([1, 1, 20, 20]).curve
  expect first.gini().compare(second.gini()) < 0
  expect first.rank(second) is :crossing(_)
}
