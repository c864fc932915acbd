import inequality { FloatRow, Fraction, Population, Row }
import ./helpers/fixtures { decimals, tens }
import ./helpers/generators { Exponent, Sample }
import ./helpers/model { people, power_of_ten }

fn sums(population: Population) -> Text {
  "{population.weight()} have {population.total()}, or {population.mean()} each"
}

expect sums(tens()) == "4 have 100, or 25 each"
expect sums(decimals()) == "5/2 have 24011/40, or 24011/100 each"

test "the sums are those of the people" (sample: Sample) {
  amounts = people(sample.rows())
  population = Population(sample.rows())
  expect population.weight() == Fraction(amounts.size)
  expect population.total() == Fraction(amounts.sum())
  expect population.mean() == Fraction(amounts.sum(), amounts.size)
}

test "the sums of floats are in their own units" (sample: Sample, a: Exponent, w: Exponent) {
  amounts = people(sample.rows())
  population = Population.of_floats(sample.float_rows(a, w))
  expect population.weight() == Fraction(amounts.size).mul(power_of_ten(w))
  expect population.total() == Fraction(amounts.sum()).mul(power_of_ten(a)).mul(power_of_ten(w))
  expect population.mean() == Fraction(amounts.sum(), amounts.size).mul(power_of_ten(a))
}

test "sums can be larger than an Int or a float" {
  most = Int.max_value()
  population = Population(List.filled(3, Row { amount: most, weight: most }))
  expect population.weight() == Fraction(most).mul(Fraction(3))
  expect population.total() == Fraction(most).mul(Fraction(most)).mul(Fraction(3))
  expect population.mean() == Fraction(most)

  floats = Population.of_floats([FloatRow { amount: 1e300, weight: 1e300 }])
  expect floats.total() == power_of_ten(300).mul(power_of_ten(300))
}
