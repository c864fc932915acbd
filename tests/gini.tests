import inequality { Fraction, Population, Row }
import ./helpers/generators { Sample }
import ./helpers/model { all_gaps, people, plain_points }

fn gini(amounts: [Int]) -> Text { "{Population.of_amounts(amounts).curve.gini()}" }

expect gini([1, 2, 3, 4, 5]) == "4/15"
expect gini([5, 1, 4, 2, 3]) == "4/15"
expect gini([7]) == "0"
expect gini([7, 7, 7]) == "0"
expect gini([0, 0, 0, 9]) == "3/4"

test "a curve bends only where the amount changes" {
  points = Population.of_amounts([3, 0, 1, 3, 1]).curve.points()
  expect points.map(p => "{p.holders} {p.share}") == ["0 0", "1/5 0", "3/5 1/4", "1 1"]
}

test "a curve has the points that its people call for" (sample: Sample) {
  expect sample.curve().points() == plain_points(people(sample.rows()))
}

test "the Gini index is the mean gap over twice the mean" (sample: Sample) {
  amounts = people(sample.rows())
  expect sample.curve().gini() == Fraction(all_gaps(amounts), 2 * amounts.size * amounts.sum())
}

type Factor = Int where 1 <= it <= Int.max_value() / 13

test "units don't matter" (sample: Sample, amount_factor: Factor, weight_factor: Factor) {
  scaled = Population(sample.rows()
    .map(row => Row { amount: row.amount * amount_factor, weight: row.weight * weight_factor }))

  expect scaled.curve.gini() == sample.curve().gini()
  expect scaled.curve.points() == sample.curve().points()
}

test "the largest numbers don't overflow" {
  most = Int.max_value()
  rows = [Row { amount: most, weight: 1 }] + List.filled(4, Row { amount: 0, weight: most })
  expect "{Population(rows).curve.gini()}" == "36893488147419103228/36893488147419103229"
}
