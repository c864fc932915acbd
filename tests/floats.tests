import inequality { Curve, FloatRow, Fraction, Population }
import ./helpers/generators { Exponent, Sample }

fn curve_of(amounts: [F64]) -> Curve {
  Population.of_floats(amounts.map(amount => FloatRow { amount })).curve
}

expect curve_of([0.1, 0.2, 0.3]).gini() == Fraction(2, 9)
expect curve_of([-0.0, 2.5e300]).gini() == Fraction(1, 2)

test "decimals give the same curve as their digits" (sample: Sample, a: Exponent, w: Exponent) {
  expect Population.of_floats(sample.float_rows(a, w)).curve.points() == sample.curve().points()
}

test "the smallest float isn't lost beside the largest" {
  curve = curve_of([5e-324, F64.max_value()])
  expect curve.gini().compare(Fraction(1, 2)) < 0
  expect curve.gini().to_float() == 0.5
}

test "floats with no curve are refused, with the reason" {
  expect curve_of([1.0, F64.nan()]) fails :not_finite(1)
  expect curve_of([1.0, 2.0, -0.5]) fails :negative(2)
  expect curve_of([]) fails :no_holders
  expect curve_of([0.0]) fails :nothing_held
  expect Population.of_floats([FloatRow { amount: 1.0, weight: F64.infinity() }]) fails :not_finite(
    0
  )
  expect Population.of_floats([FloatRow { amount: 1.0, weight: -1.0 }]) fails :negative(0)
  expect Population.of_floats([FloatRow { amount: 1.0, weight: 0.0 }]) fails :no_holders
}
