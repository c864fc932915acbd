import inequality { FloatRow, Fraction, Population, Row }
import ./helpers/fixtures { decimals, tens }
import ./helpers/generators { Exponent, Sample }
import ./helpers/model { people, plain_percentile, power_of_ten }

fn percentile_of_tens(n: Int, d: Int) -> Text { "{tens().percentile(Fraction(n, d))}" }

test percentile_of_tens {
  0, 1    => "10"
  1, 4    => "10"
  1, 2    => "20"
  51, 100 => "30"
  1, 1    => "40"
}

expect tens().percentile_ratio(Fraction(9, 10), Fraction(1, 10)) == Fraction(4)

expect decimals().percentile(Fraction(1, 2)) == Fraction(1, 10)
expect decimals().percentile(Fraction(4, 5)) == Fraction(1, 4)
expect decimals().percentile(Fraction(9, 10)) == Fraction(1200)

test "a row whose weight is 0 isn't the lowest" {
  population = Population([Row { amount: 0, weight: 0 }, Row { amount: 7 }])
  expect population.percentile(Fraction(0)) == Fraction(7)
}

test "the least weight counts, even beside the greatest" {
  population = Population.of_floats([
    FloatRow { amount: 1e-300, weight: 1e-300 },
    FloatRow { amount: 2.0, weight: 1e300 },
    FloatRow { amount: 1e300, weight: 1e-300 },
  ])

  expect population.percentile(Fraction(0)) == power_of_ten(-300)
  expect population.percentile(power_of_ten(-300)) == Fraction(2)
  expect population.percentile(Fraction(1)) == power_of_ten(300)
}

// Thirds of a person fall both on the step to the next person and on each side of it.
test "a percentile follows its definition" (sample: Sample) {
  amounts = people(sample.rows().first_items(12))
  population = Population(sample.rows().first_items(12))
  all = 3 * amounts.size
  for n in 0..=all {
    expect population.percentile(Fraction(n, all)) == Fraction(plain_percentile(amounts, n, all))
  }
}

test "a ratio is none only if its divisor is 0" (sample: Sample, p: u8, q: u8) {
  amounts = people(sample.rows())
  top = plain_percentile(amounts, p, 255)
  bottom = plain_percentile(amounts, q, 255)
  expected: Fraction? = if bottom == 0 { none } else { Fraction(top, bottom) }
  expect Population(sample.rows()).percentile_ratio(Fraction(p, 255), Fraction(q, 255)) == expected
}

test "a percentile of floats is in their unit" (sample: Sample, a: Exponent, w: Exponent, p: u8) {
  expect Population.of_floats(sample.float_rows(a, w)).percentile(Fraction(p, 255))
    == Fraction(plain_percentile(people(sample.rows()), p, 255)).mul(power_of_ten(a))
}
