// Whatever its arguments, a call in percent gives figures or a reason, and never panics.

import inequality { Bracket, Brackets, Fraction, Problem }
import ./helpers/fixtures { tens }
import ./helpers/generators { Positive }

// Numbers of any size are seldom valid, so there's a case for those near the limits too.
type Number = small(Small) | any_size(Int)
type Small = Int where -2 <= it <= 8

fn Number.value(self) -> Int {
  match self {
    :small(n) => n
    :any_size(n) => n
  }
}

data Ratio { top: Number, bottom: Positive }

fn Ratio.fraction(self) -> Fraction { Fraction(@top.value(), @bottom) }

fn refusal<T: Owned>(call: fn() -> T fails Problem) -> Problem? {
  _ = call() catch problem { return problem }
  none
}

fn places_refusal(places: Int) -> Problem? {
  if 0 <= places <= 6 { none } else { :bad_places }
}

test "a table refuses just a bad p, or else bad places" (p: Ratio, number: Number) {
  table = Brackets([Bracket { count: 2, total: 10, high: 10 }, Bracket { count: 2, total: 40 }])
  places = number.value()
  expect refusal(() => table.gini_in_percent(places)) == places_refusal(places)

  expected: Problem? = if 0 <= p.top.value() <= p.bottom {
    places_refusal(places)
  } else {
    :bad_share
  }

  expect refusal(() => table.bottom_share_in_percent(p.fraction(), places)) == expected
  expect refusal(() => table.top_share_in_percent(p.fraction(), places)) == expected
}

test "bands refuse just a bad cut, or else bad places" (ratios: List<Ratio>, number: Number) {
  cuts = ratios.map(ratio => ratio.fraction())
  places = number.value()
  var expected = places_refusal(places)
  for at, cut in reverse cuts {
    before = if at == 0 { Fraction(0) } else { cuts[at - 1] }
    if cut.compare(before) <= 0 or cut.compare(Fraction(1)) >= 0 { expected = :bad_cut(at) }
  }

  expect refusal(() => tens().bands_in_percent(cuts, places)) == expected
}

test "equal bands refuse just a bad number, or else bad places" (count: Number, number: Number) {
  places = number.value()
  expected: Problem? = if 1 <= count.value() <= 100_000 {
    places_refusal(places)
  } else {
    :bad_band_count
  }

  expect refusal(() => tens().equal_bands_in_percent(count.value(), places)) == expected
}
