import inequality { Crossing, FloatRow, Fraction, Point, Population }
import ./helpers/fixtures { of_float_amounts }
import ./helpers/generators { Exponent, Sample }

expect of_float_amounts([0.1, 0.2, 0.3]).curve.gini() == Fraction(2, 9)
expect of_float_amounts([-0.0, 2.5e300]).curve.gini() == Fraction(1, 2)

test "decimals give the same curve as their digits" (sample: Sample, a: Exponent, w: Exponent) {
  expect Population.of_floats(sample.float_rows(a, w)).curve.points() == sample.curve().points()
}

test "the smallest float isn't lost beside the largest" {
  curve = of_float_amounts([5e-324, F64.max_value()]).curve
  expect curve.gini().compare(Fraction(1, 2)) < 0
  expect curve.gini().to_float() == 0.5
}

test "rounding in the caller's weights can move a percentile" {
  half = Fraction(1, 2)
  rows = [
    FloatRow { amount: 10.0, weight: 1.0 },
    FloatRow { amount: 20.0, weight: 2.0 },
    FloatRow { amount: 1000.0, weight: 3.0 },
  ]

  expect Population.of_floats(rows).percentile(half) == Fraction(20)

  divided = rows.map(row => FloatRow { ..row, weight: row.weight / 6.0 })
  expect Population.of_floats(divided).percentile(half) == Fraction(1000)
}

test "rounding in the caller's amounts can make curves cross" {
  curve = of_float_amounts([1.0, 3.0, 4.0]).curve
  expect curve.rank(of_float_amounts([1.1, 3.3, 4.4]).curve) == :same

  point = Point { holders: Fraction(2, 5), share: Fraction(1, 5) }
  expect curve.rank(of_float_amounts([1.1, 3.3000000000000003, 4.4]).curve)
    == :crossing([Crossing { from: point, to: point, was_higher: true }])
}
