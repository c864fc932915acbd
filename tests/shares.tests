import inequality { Fraction, Population }
import ./helpers/generators { Sample }
import ./helpers/model { held_by_slices, people }

test "a cut through a holder takes that part of the amount" {
  curve = Population.of_amounts([10, 30, 60]).curve
  expect curve.bottom_share(Fraction(1, 2)) == Fraction(1, 4)
  expect curve.top_share(Fraction(1, 10)) == Fraction(9, 50)
  expect curve.bottom_share(Fraction(0)) == Fraction(0)
  expect curve.bottom_share(Fraction(1)) == Fraction(1)
}

test "a share is what the lowest or the highest people hold" (sample: Sample) {
  amounts = people(sample.rows())
  curve = sample.curve()
  all = 3 * amounts.size
  for taken in 0..=all {
    bottom = held_by_slices(amounts, 3, taken)
    top = held_by_slices(amounts.reversed(), 3, taken)
    expect curve.bottom_share(Fraction(taken, all)) == Fraction(bottom, 3 * amounts.sum())
    expect curve.top_share(Fraction(taken, all)) == Fraction(top, 3 * amounts.sum())
  }
}
