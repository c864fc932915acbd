// Bounds on a percentile, when only brackets are known.
//
// The counts say which bracket a percentile is in. It's lowest if all who are above it there are at
// the ceiling, and highest if all who are below it are at the floor. The other brackets can keep to
// their means, which leaves this one all its room, so no tighter bounds hold.

part of brackets

// The true percentile is from `low` to `high`, including both. `high` is none if it could be any
// size.
pub data PercentileBounds { low: Fraction, high: Fraction? }

// Returns the tightest bounds on the percentile at `p`. Data may only come ever nearer to one.
pub fn Brackets.percentile(self, p: Fraction) -> PercentileBounds {
  require p.is_share()

  // Counts are in slices of 1 / `p.denominator`, which makes the cut a whole number.
  var left = p.numerator.mul(@most_equal.as_block().weight)
  for at, bracket in @listed {
    count = p.denominator.mul_int(bracket.count)
    if bracket.count > 0 and left.compare(count) <= 0 {
      inside = Fraction.of_big(left, count)
      mean = Fraction(bracket.total, bracket.count)
      return PercentileBounds {
        low: least_percentile(inside, mean, @floors[at], @ceilings[at]),
        high: greatest_percentile(inside, mean, @floors[at], @ceilings[at]),
      }
    }

    left = left.sub(count)
  }

  panic("the counts add up to the whole weight")
}

// In these two, `p` is a share of one bracket's holders.
fn least_percentile(p: Fraction, mean: Fraction, floor: Fraction, ceiling: Fraction?) -> Fraction {
  if p == Fraction(1) or ceiling == mean { return mean }
  top = ceiling else return floor
  if p == Fraction(0) { return floor }
  least = balancing(p, mean, top)
  if least.compare(floor) > 0 { least } else { floor }
}

fn greatest_percentile(
  p: Fraction,
  mean: Fraction,
  floor: Fraction,
  ceiling: Fraction?,
) -> Fraction? {
  if floor == mean { return mean }
  if p == Fraction(1) { return ceiling }
  most = balancing(p.rest(), mean, floor)
  if ceiling is some(top) and top.compare(most) < 0 { top } else { most }
}

// Returns the amount that a share of the holders have, if all the others are at an edge.
fn balancing(holders: Fraction, mean: Fraction, edge: Fraction) -> Fraction {
  edge.add(mean.sub(edge).div(holders))
}
