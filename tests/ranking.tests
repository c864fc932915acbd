import inequality { Population, Ranking }
import ./model { Sample, gaps_between, people }

fn rank(a: [Int], b: [Int]) -> Ranking {
  Population.of_amounts(a).curve.rank(Population.of_amounts(b).curve)
}

expect rank([2, 3, 5], [1, 3, 6]) == :more_equal
expect rank([1, 3, 6], [2, 3, 5]) == :less_equal
expect rank([1, 2], [20, 10, 10, 20]) == :same
expect rank([5], [3, 3, 3]) == :same

test "a lower Gini index doesn't make a population more equal" {
  expect Population.of_amounts([0, 5, 5, 5]).curve.gini().to_float() == 0.25
  expect Population.of_amounts([1, 1, 1, 7]).curve.gini().to_float() == 0.45
  expect rank([0, 5, 5, 5], [1, 1, 1, 7]) is :crossing
}

test "curves that touch without crossing are ranked" {
  expect rank([2, 2, 6, 6], [1, 3, 5, 7]) == :more_equal
}

test "a gap that no float could show still counts" {
  large = 1 << 62
  expect rank([large, large], [large - 1, large + 1]) == :more_equal
}

test "the ranking follows the gap at every step" (a: Sample, b: Sample) {
  gaps = gaps_between(people(a.rows()), people(b.rows()))
  ranking = a.curve().rank(b.curve())
  expect (ranking is :same) == gaps.all(gap => gap == 0)
  expect (ranking is :more_equal) == (gaps.all(gap => gap >= 0) and gaps.any(gap => gap > 0))
  expect (ranking is :less_equal) == (gaps.all(gap => gap <= 0) and gaps.any(gap => gap < 0))
}

test "taking from the poorer for the richer is less equal" (sample: Sample, x: u8, y: u8) {
  before = people(sample.rows())
  poorer = Int(x) % before.size
  richer = Int(y) % before.size
  if poorer >= richer or before[poorer] == 0 { return }
  var after = copy before
  after[poorer] -= 1
  after[richer] += 1
  expect rank(after, before) == :less_equal
}
