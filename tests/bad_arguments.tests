// Which arguments are refused, and which ones panic.

import inequality { Bracket, Brackets, Fraction, Problem }
import sim
import tasks
import ./helpers/fixtures { county, idle_and_busy, tens }
import ./helpers/generators { Positive }
import ./helpers/refusal { refusal }

test "a p that isn't from 0 to 1 panics, even where the answer wouldn't depend on it" {
  p = each(Fraction(-1, 100), Fraction(101, 100))
  zero = Fraction(0)
  half = Fraction(1, 2)
  population = idle_and_busy()
  idle = population.split().groups[1]
  table = Brackets([Bracket { count: 1, total: 1 }])
  sim.allow_panics(10)
  expect tasks.isolated(() => population.curve.bottom_share(p)) fails tasks.StopReport { .. }
  expect tasks.isolated(() => population.curve.top_share(p)) fails tasks.StopReport { .. }
  expect tasks.isolated(() => population.percentile(p)) fails tasks.StopReport { .. }
  expect tasks.isolated(() => population.percentile_ratio(p, zero)) fails tasks.StopReport { .. }
  expect tasks.isolated(() => population.percentile_ratio(half, p)) fails tasks.StopReport { .. }
  expect tasks.isolated(() => idle.percentile(p)) fails tasks.StopReport { .. }
  expect tasks.isolated(() => idle.percentile_ratio(p, zero)) fails tasks.StopReport { .. }
  expect tasks.isolated(() => table.percentile(p)) fails tasks.StopReport { .. }
  expect tasks.isolated(() => table.bottom_share(p)) fails tasks.StopReport { .. }
  expect tasks.isolated(() => table.top_share(p)) fails tasks.StopReport { .. }
}

test "dividing a fraction by 0 panics, and so does a denominator of 0" {
  sim.allow_panics(2)
  expect tasks.isolated(() => Fraction(1).div(Fraction(0))) fails tasks.StopReport { .. }
  expect tasks.isolated(() => Fraction(1, 0)) fails tasks.StopReport { .. }
}

test "the first bad cut is named" {
  half = Fraction(1, 2)
  expect tens().bands([half, half]) fails :bad_cut(1)
  expect tens().bands([Fraction(0), half]) fails :bad_cut(0)
  expect tens().bands([Fraction(1, 4), Fraction(3, 4), Fraction(1)]) fails :bad_cut(2)
  expect tens().bands([Fraction(-1, 2)]) fails :bad_cut(0)
  expect tens().bands([Fraction(3, 2), half]) fails :bad_cut(0)
  expect tens().bands([half, Fraction(1, 4), Fraction(2)]) fails :bad_cut(1)
}

test "there can't be fewer than 1 equal band, or more than 100,000" {
  count = each(Int.min_value(), -1, 0, 100_001, Int.max_value())
  expect tens().equal_bands(count) fails :bad_band_count
}

test "bands can't have fewer than 0 places, or more than 6" {
  places = each(Int.min_value(), -1, 7, Int.max_value())
  expect tens().bands_in_percent([Fraction(1, 2)], places) fails :bad_places
  expect tens().equal_bands_in_percent(2, places) fails :bad_places
}

test "bad cuts and a bad number of bands are refused, whatever the places" {
  places = each(1, 7)
  half = Fraction(1, 2)
  expect tens().bands_in_percent([half, half], places) fails :bad_cut(1)
  expect tens().bands_in_percent([Fraction(0)], places) fails :bad_cut(0)
  expect tens().bands_in_percent([half, Fraction(3, 2)], places) fails :bad_cut(1)

  count = each(Int.min_value(), 0, 100_001, Int.max_value())
  expect tens().equal_bands_in_percent(count, places) fails :bad_band_count
}

test "a table's bounds can't have fewer than 0 places, or more than 6" {
  places = each(Int.min_value(), -1, 7, Int.max_value())
  expect Brackets(county()).gini_in_percent(places) fails :bad_places

  p = each(Fraction(1, 2), Fraction(1, 10))
  expect Brackets(county()).bottom_share_in_percent(p, places) fails :bad_places
  expect Brackets(county()).top_share_in_percent(p, places) fails :bad_places
}

test "a p that isn't from 0 to 1 is refused in percent, whatever the places" {
  p = each(Fraction(10), Fraction(101, 100), Fraction(-1, 100))
  places = each(1, 7)
  expect Brackets(county()).bottom_share_in_percent(p, places) fails :bad_share
  expect Brackets(county()).top_share_in_percent(p, places) fails :bad_share
}

// Whatever its arguments, a call in percent gives figures or a reason, and never panics. The rest
// of this file tries those calls with any.

// Numbers of any size are seldom valid, so there's a case for those near the limits too.
type Number = small(Small) | any_size(Int)
type Small = Int where -2 <= it <= 8

fn Number.value(self) -> Int {
  match self {
    :small(n) => n
    :any_size(n) => n
  }
}

data Ratio { top: Number, bottom: Positive }

fn Ratio.fraction(self) -> Fraction { Fraction(@top.value(), @bottom) }

fn places_refusal(places: Int) -> Problem? {
  if 0 <= places <= 6 { none } else { :bad_places }
}

test "a table refuses just a bad p, or else bad places" (p: Ratio, number: Number) {
  table = Brackets([Bracket { count: 2, total: 10, high: 10 }, Bracket { count: 2, total: 40 }])
  places = number.value()
  expect refusal(() => table.gini_in_percent(places)) == places_refusal(places)

  expected: Problem? = if 0 <= p.top.value() <= p.bottom {
    places_refusal(places)
  } else {
    :bad_share
  }

  expect refusal(() => table.bottom_share_in_percent(p.fraction(), places)) == expected
  expect refusal(() => table.top_share_in_percent(p.fraction(), places)) == expected
}

test "bands refuse just a bad cut, or else bad places" (ratios: List<Ratio>, number: Number) {
  cuts = ratios.map(ratio => ratio.fraction())
  places = number.value()
  var expected = places_refusal(places)
  for at, cut in reverse cuts {
    before = if at == 0 { Fraction(0) } else { cuts[at - 1] }
    if cut.compare(before) <= 0 or cut.compare(Fraction(1)) >= 0 { expected = :bad_cut(at) }
  }

  expect refusal(() => tens().bands_in_percent(cuts, places)) == expected
}

test "equal bands refuse just a bad number, or else bad places" (count: Number, number: Number) {
  places = number.value()
  expected: Problem? = if 1 <= count.value() <= 100_000 {
    places_refusal(places)
  } else {
    :bad_band_count
  }

  expect refusal(() => tens().equal_bands_in_percent(count.value(), places)) == expected
}
