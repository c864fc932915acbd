// Tables aren't ranked. This is what README.md says can and can't be concluded from two of them.

import inequality { Brackets, Fraction, Population }
import ./helpers/figures { span }
import ./helpers/fixtures { county }

test "ranking two tables' most equal curves doesn't rank their data" {
  expect Brackets(county(10, 40)).most_equal.rank(Brackets(county(8, 42)).most_equal) == :more_equal
  expect span(Brackets(county(10, 40)).gini_in_percent(1)) == "30.0% to 45.0%"
  expect span(Brackets(county(8, 42)).gini_in_percent(1)) == "34.0% to 48.7%"

  first = Population.of_amounts([0, 10, 10, 30]).curve
  second = Population.of_amounts([4, 4, 21, 21]).curve
  expect first.gini().compare(second.gini()) > 0
  expect first.rank(second) is :crossing(crossings)
    and crossings.map(crossing => crossing.from.holders) == [Fraction(5, 12), Fraction(6, 11)]
}

test "Gini bounds that don't overlap order the indexes, but the curves may still cross" {
  expect Brackets(county(10, 20)).gini().high.compare(Brackets(county(2, 40)).gini().low) < 0

  first = Population.of_amounts([0, 10, 10, 10]).curve
  second = Population.of_amounts([1, 1, 20, 20]).curve
  expect first.gini().compare(second.gini()) < 0
  expect first.rank(second) is :crossing(_)
}
