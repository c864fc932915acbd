import big { Integer }
import inequality { Curve, FloatRow, Population, Row, TheilParts }
import ./helpers/generators { Label, Positive, Sample }
import ./helpers/model { is_close, people, plain_log_deviation, plain_theil }
import ./helpers/precise { precise, precise_log_deviation, precise_theil }

fn curve_of(amounts: [Int]) -> Curve { Population.of_amounts(amounts).curve }

fn has_14_digits(found: F64, exact: F64) -> Bool { (found - exact).abs() <= exact * 1e-14 }

fn has_indexes(curve: Curve, theil: F64, log_deviation: F64) -> Bool {
  found = curve.mean_log_deviation() else return false
  has_14_digits(curve.theil(), theil) and has_14_digits(found, log_deviation)
}

// The expected values were worked out to 80 digits with Python's decimal module.
test "both indexes keep their digits, however small or large they are" {
  large = 1_000_000_000_000_000_000
  expect has_indexes(curve_of([1, 2, 3, 4, 5]), 0.11968759358350925, 0.1411139401117005)
  expect has_indexes(curve_of([937, 1063]), 0.001985814835309067, 0.001988448691951994)
  expect has_indexes(curve_of([999, 1000, 1002]), 7.771364869104342e-7, 7.770137571970205e-7)
  expect has_indexes(curve_of([large - 1, large + 1]), 5e-37, 5e-37)
  expect has_indexes(curve_of([1, large]), 0.6931471805599453, 20.030118656386467)

  extremes = Population.of_floats([FloatRow { amount: 5e-324 }, FloatRow { amount: 1e308 }])
  expect has_indexes(extremes.curve, 0.6931471805599453, 726.1190232493415)
}

test "amounts about a fifteenth from their mean give 14 digits too" {
  expect has_indexes(curve_of([29, 33]), 0.0020826116116536664, 0.0020855087586691148)
}

fn is_right_to_14_digits(found: F64?, exact: Integer?) -> Bool {
  value = exact else return found is none
  error = precise(found else return false).sub(value).abs()
  error.mul_int(100_000_000_000_000).compare(value) <= 0
}

fn has_precise_indexes(rows: [Row]) -> Bool {
  curve = Population(rows).curve
  is_right_to_14_digits(curve.theil(), precise_theil(rows))
    and is_right_to_14_digits(curve.mean_log_deviation(), precise_log_deviation(rows))
}

test "both indexes have 14 digits, for any rows" (
  first: Positive,
  rest: List<(Positive, Positive)>,
) {
  rows = rest.first_items(4).map(((amount, weight)) => Row { amount, weight })
  expect has_precise_indexes(rows + [Row { amount: first }])
}

// Digits cancel when an amount is near the mean, and drawn amounts seldom are.
test "both indexes have 14 digits, at every distance from the mean" {
  weight = each(1, 1000)
  for amount in 0..=3000 by 7 {
    expect has_precise_indexes([Row { amount: 1000, weight }, Row { amount }])
  }
}

expect has_indexes(curve_of([4, 4, 4]), 0.0, 0.0)

test "one holder in n who has it all gives ln(n), and no log deviation" {
  curve = curve_of([0, 0, 0, 0, 0, 0, 3])
  expect has_14_digits(curve.theil(), 7.0.ln())
  expect curve.mean_log_deviation() is none

  rows = [FloatRow { amount: 0.0, weight: 1e300 }, FloatRow { amount: 1.0, weight: 1e-300 }]
  expect has_14_digits(Population.of_floats(rows).curve.theil(), 600.0 * 10.0.ln())
}

test "both indexes follow their definitions" (sample: Sample) {
  amounts = people(sample.rows())
  curve = sample.curve()
  expect is_close(curve.theil(), plain_theil(amounts))
  expect is_close(curve.mean_log_deviation() else F64.infinity(), plain_log_deviation(amounts))
}

test "any floats are refused, or give finite indexes that their parts add up to" (
  numbers: List<(F64, F64, Label)>,
) {
  rows = numbers.map(((amount, weight, label)) => FloatRow {
    amount: amount.abs(),
    weight: weight.abs(),
    group: label.name,
  })

  population = Population.of_floats(rows) catch _ {
    expect rows.any(row => not row.amount.is_finite() or not row.weight.is_finite())
      or rows.all(row => row.amount == 0.0 or row.weight == 0.0)

    return
  }

  split = population.split()
  expect 0.0 <= population.curve.theil() < F64.infinity()
  expect adds_up_to(split.theil, population.curve.theil())
  if population.curve.mean_log_deviation() is some(index) {
    expect 0.0 <= index < F64.infinity()
    expect split.mean_log_deviation is some(parts) and adds_up_to(parts, index)
  }
}

// Below 1e-300, floats begin to run out of digits.
fn adds_up_to(parts: TheilParts, index: F64) -> Bool {
  parts.within >= 0.0
    and parts.between >= 0.0
    and (parts.within + parts.between - index).abs() <= index * 1e-13 + 1e-300
}

// The rare holder's share is a few times the smallest float, so each step of its term rounds
// coarsely.
test "no index or part is negative when a share is almost too small for a float" {
  for weight in 1..20 {
    for amount in 1..20 {
      population = Population.of_floats([
        FloatRow { amount: 10.0, weight: F64(weight), group: "common" },
        FloatRow { amount: F64(amount), weight: 5e-323, group: "rare" },
      ])

      expect population.curve.theil() >= 0.0
      expect population.curve.mean_log_deviation() is some(index) and index >= 0.0

      split = population.split()
      expect split.theil.between >= 0.0
      expect split.mean_log_deviation is some(parts) and parts.between >= 0.0
    }
  }
}
