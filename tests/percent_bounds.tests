// A table's bounds in percent.

import inequality { Bounds, Bracket, Brackets, Fraction, PercentBounds }
import ./helpers/figures { last_place, shown, span }
import ./helpers/fixtures { county }
import ./helpers/generators { Amount, Places, Positive, Total, Weight }
import ./helpers/tables { in_order_of_mean }

fn three() -> Brackets { Brackets([Bracket { count: 3, total: 3, low: 0, high: 3 }]) }

test "a bound that fits in the places is given exactly" {
  expect span(Brackets(county()).gini_in_percent(1)) == "30.0% to 45.0%"
  expect span(Brackets(county()).bottom_share_in_percent(Fraction(1, 2), 1)) == "20.0% to 20.0%"
  expect span(Brackets(county()).top_share_in_percent(Fraction(1, 4), 1)) == "40.0% to 60.0%"
  expect span(Brackets(county()).gini_in_percent(0)) == "30% to 45%"
  expect span(Brackets(county()).gini_in_percent(6)) == "30.000000% to 45.000000%"
}

test "one that doesn't is rounded" {
  expect span(three().gini_in_percent(1)) == "0.0% to 66.7%"
  expect span(three().top_share_in_percent(Fraction(1, 3), 1)) == "33.3% to 100.0%"
}

test "a low bound goes down and a high one up, even if the other way is nearer" {
  expect span(three().bottom_share_in_percent(Fraction(1, 3), 1)) == "0.0% to 33.4%"
  expect span(three().top_share_in_percent(Fraction(2, 3), 1)) == "66.6% to 100.0%"

  known = Brackets([Bracket { count: 1, total: 1 }, Bracket { count: 1, total: 2 }])
  expect span(known.bottom_share_in_percent(Fraction(1, 2), 0)) == "33% to 34%"
}

test "a gap that's too small for a float still counts" {
  tiny = Fraction(1, Int.max_value()).mul(Fraction(1, Int.max_value()))
  even = Brackets([Bracket { count: 1, total: 1, low: 1, high: 1 }])
  expect span(even.bottom_share_in_percent(tiny, 6)) == "0.000000% to 0.000001%"
  expect span(even.top_share_in_percent(Fraction(1).sub(tiny), 6)) == "99.999999% to 100.000000%"
}

test "a p from 0 to 1 is accepted, including both" {
  expect span(Brackets(county()).bottom_share_in_percent(Fraction(0), 1)) == "0.0% to 0.0%"
  expect span(Brackets(county()).top_share_in_percent(Fraction(0), 1)) == "0.0% to 0.0%"
  expect span(Brackets(county()).bottom_share_in_percent(Fraction(1), 1)) == "100.0% to 100.0%"
  expect span(Brackets(county()).top_share_in_percent(Fraction(1), 1)) == "100.0% to 100.0%"
  expect span(Brackets(county()).bottom_share_in_percent(Fraction(1, 10), 1)) == "0.0% to 4.0%"
  expect span(Brackets(county()).top_share_in_percent(Fraction(1, 10), 1)) == "16.0% to 24.0%"
}

fn is_just_under(low: Fraction, high: Fraction, places: Places) -> Bool {
  low.compare(high) <= 0 and high.sub(low).compare(last_place(places)) < 0
}

fn is_just_around(figures: PercentBounds, exact: Bounds, places: Places) -> Bool {
  is_just_under(shown(figures.low, places), exact.low, places)
    and is_just_under(exact.high, shown(figures.high, places), places)
}

fn has_right_figures(brackets: Brackets, p: Fraction, places: Places) -> Bool {
  is_just_around(brackets.gini_in_percent(places), brackets.gini(), places)
    and is_just_around(
      brackets.bottom_share_in_percent(p, places),
      brackets.bottom_share(p),
      places,
    )
    and is_just_around(brackets.top_share_in_percent(p, places), brackets.top_share(p), places)
}

// A bracket of amounts from `12 * at` to `12 * at + 12`, which may leave out either edge.
data Drawn { count: Weight, excess: Amount, has_low: Bool, has_high: Bool }

test "the figures are just around the exact bounds" (
  drawn: List<Drawn>,
  twelfths: Amount,
  places: Places,
) {
  var listed = List<Bracket>()
  for at, bracket in drawn + [Drawn { count: 1, excess: 1, has_low: false, has_high: false }] {
    listed.push(Bracket {
      count: bracket.count,
      total: bracket.count * (12 * at + bracket.excess),
      low: if bracket.has_low { 12 * at } else { none },
      high: if bracket.has_high { 12 * at + 12 } else { none },
    })
  }

  expect has_right_figures(Brackets(listed), Fraction(twelfths, 12), places)
}

test "so they are for counts and totals of any size" (
  pairs: List<(Positive, Total)>,
  part: Positive,
  places: Places,
) {
  listed = in_order_of_mean(pairs + [(1, 1)])
  expect has_right_figures(Brackets(listed), Fraction(1, part), places)
}
