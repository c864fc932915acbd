import inequality { Fraction, Population, Ranking }
import ./helpers/generators { Sample }
import ./helpers/model { curve_gaps, people }

fn rank(a: [Int], b: [Int]) -> Ranking {
  Population.of_amounts(a).curve.rank(Population.of_amounts(b).curve)
}

expect rank([2, 3, 5], [1, 3, 6]) == :more_equal
expect rank([1, 3, 6], [2, 3, 5]) == :less_equal
expect rank([1, 2], [20, 10, 10, 20]) == :same
expect rank([5], [3, 3, 3]) == :same

test "a lower Gini index doesn't make a population more equal" {
  expect Population.of_amounts([0, 5, 5, 5]).curve.gini().to_float() == 0.25
  expect Population.of_amounts([1, 1, 1, 7]).curve.gini().to_float() == 0.45
  expect rank([0, 5, 5, 5], [1, 1, 1, 7]) is :crossing(_)
}

test "curves that touch without crossing are ranked" {
  expect rank([2, 2, 6, 6], [1, 3, 5, 7]) == :more_equal
}

test "a gap that no float could show still counts" {
  large = 1 << 62
  expect rank([large, large], [large - 1, large + 1]) == :more_equal
}

test "the ranking follows the gap at every step" (a: Sample, b: Sample) {
  gaps = curve_gaps(people(a.rows()), people(b.rows()))
  ranking = a.curve().rank(b.curve())
  expect (ranking is :same) == gaps.all(gap => gap == 0)
  expect (ranking is :more_equal) == (gaps.all(gap => gap >= 0) and gaps.any(gap => gap > 0))
  expect (ranking is :less_equal) == (gaps.all(gap => gap <= 0) and gaps.any(gap => gap < 0))
}

test "taking from the poorer for the richer is less equal" (sample: Sample, x: u8, y: u8) {
  before = people(sample.rows())
  poorer = Int(x) % before.size
  richer = Int(y) % before.size
  if poorer >= richer or before[poorer] == 0 { return }
  var after = copy before
  after[poorer] -= 1
  after[richer] += 1
  expect rank(after, before) == :less_equal
}

fn crossings(a: [Int], b: [Int]) -> List<Text> {
  :crossing(found) = rank(a, b) else return []
  found.map(c => "({c.from.holders}, {c.from.share}) ({c.to.holders}, {c.to.share}) {c.was_higher}")
}

test "curves can cross between corners, at a corner or along a shared stretch" {
  expect crossings([0, 5, 5, 5], [1, 1, 1, 7]) == ["(5/14, 1/7) (5/14, 1/7) false"]
  expect crossings([2, 2, 3, 9], [1, 3, 6, 6]) == ["(1/2, 1/4) (1/2, 1/4) true"]
  expect crossings([2, 2, 4, 5, 11], [1, 3, 4, 8, 8]) == ["(2/5, 1/6) (3/5, 1/3) true"]
}

// Finds where the model's gap changes sides: from where, to where, and whether it was above 0.
fn sign_changes(gaps: [Int]) -> List<(Fraction, Fraction, Bool)> {
  steps = gaps.size - 1
  var changes = List<(Fraction, Fraction, Bool)>()
  for at, gap in gaps {
    if gap == 0 { continue }
    ahead = gaps[at + 1..].find_where(later => later != 0) else break
    next = gaps[at + 1 + ahead]
    if gap.sign() != -next.sign() { continue }
    if ahead == 0 {
      zero = Fraction(at * (gap - next) + gap, steps * (gap - next))
      changes.push((zero, zero, gap > 0))
    } else {
      changes.push((Fraction(at + 1, steps), Fraction(at + ahead, steps), gap > 0))
    }
  }

  changes
}

fn has_right_crossings(a: [Int], b: [Int]) -> Bool {
  expected = sign_changes(curve_gaps(a, b))
  :crossing(found) = rank(a, b) else return expected.is_empty()
  curves = [Population.of_amounts(a).curve, Population.of_amounts(b).curve]
  points = found.map(c => c.from) + found.map(c => c.to)
  found.map(c => (c.from.holders, c.to.holders, c.was_higher)) == expected
    and not found.is_empty()
    and curves.all(curve => points.all(point => curve.bottom_share(point.holders) == point.share))
}

test "every crossing is found, and lies on both curves" (a: Sample, b: Sample) {
  expect has_right_crossings(people(a.rows()), people(b.rows()))
}

// Curves with the same size and total often share corners, which generated ones seldom do.
test "every pair of ways to share 10 among 5 has the right crossings" {
  ways = ways_to_share(10, 5, 0)
  expect ways.size == 30
  for a in ways {
    for b in ways { expect has_right_crossings(a, b) }
  }
}

fn ways_to_share(total: Int, count: Int, least: Int) -> List<List<Int>> {
  if count == 1 { return [[total]] }
  var ways = List<List<Int>>()
  for first in least..=total / count {
    for rest in ways_to_share(total - first, count - 1, first) { ways.push([first] + rest) }
  }

  ways
}

test "curves can cross many times" {
  a = [11, 19, 31, 39, 49, 61, 71, 79, 89, 101]
  b = [10, 21, 29, 41, 47, 63, 69, 81, 87, 102]
  expect crossings(a, b).size == 8
  expect has_right_crossings(a, b)
}
