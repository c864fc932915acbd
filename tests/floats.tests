import inequality { Fraction, Population }
import ./helpers/fixtures { of_float_amounts }
import ./helpers/generators { Exponent, Sample }

expect of_float_amounts([0.1, 0.2, 0.3]).curve.gini() == Fraction(2, 9)
expect of_float_amounts([-0.0, 2.5e300]).curve.gini() == Fraction(1, 2)

test "decimals give the same curve as their digits" (sample: Sample, a: Exponent, w: Exponent) {
  expect Population.of_floats(sample.float_rows(a, w)).curve.points() == sample.curve().points()
}

test "the smallest float isn't lost beside the largest" {
  curve = of_float_amounts([5e-324, F64.max_value()]).curve
  expect curve.gini().compare(Fraction(1, 2)) < 0
  expect curve.gini().to_float() == 0.5
}
