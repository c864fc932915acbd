// Bounds on a percentile, when only brackets are known.
//
// The counts say which bracket a percentile is in. It's lowest if all who are above it there are at
// the ceiling, and highest if all who are below it are at the floor. The other brackets can keep to
// their means, which leaves this one all its room, so no tighter bounds hold.

part of brackets

// The true percentile is from `low` to `high`, including both. `high` is none if it could be any
// size.
pub data PercentileBounds { low: Fraction, high: Fraction? }

// Returns the tightest bounds on the percentile at `p`. Data may only come ever nearer to one.
pub fn Brackets.percentile(self, p: Fraction) -> PercentileBounds {
  require p.is_share()

  claim result.hold_for(@listed, p)

  // Counts are in slices of 1 / `p.denominator`, which makes the cut a whole number.
  var left = p.numerator.mul(@most_equal.as_block().weight)
  for at, bracket in @listed {
    invariant @is_left(left.value(), at, p)

    count = p.denominator.mul_int(bracket.count)
    if bracket.count > 0 and left.compare(count) <= 0 {
      inside = Fraction.of_big(left, count)
      mean = Fraction(bracket.total, bracket.count)
      bounds = PercentileBounds {
        low: least_percentile(inside, mean, @floors[at], @ceilings[at]),
        high: greatest_percentile(inside, mean, @floors[at], @ceilings[at]),
      }

      proof percentile_is_bounded(self, at, p, left.value(), inside, mean, bounds)
      return bounds
    }

    left = left.sub(count)
  }

  panic("the counts add up to the whole weight")
}

// In these two, `p` is a share of one bracket's holders.
fn least_percentile(p: Fraction, mean: Fraction, floor: Fraction, ceiling: Fraction?) -> Fraction {
  proved require 0 <= p.top() <= p.bottom()

  claim every amount: Ratio {
    if amount.is_possible(p, mean, floor, ceiling) { result.is_at_most(amount.top, amount.bottom) }
  }

  if p == Fraction(1) or ceiling == mean { return mean }
  top = ceiling else return floor
  if p == Fraction(0) { return floor }
  least = balancing(p, mean, top)
  if least.compare(floor) > 0 { least } else { floor }
}

fn greatest_percentile(
  p: Fraction,
  mean: Fraction,
  floor: Fraction,
  ceiling: Fraction?,
) -> Fraction? {
  proved require 0 <= p.top() <= p.bottom()

  claim every amount: Ratio {
    if amount.is_possible(p, mean, floor, ceiling) and result is some(high) {
      high.is_at_least(amount.top, amount.bottom)
    }
  }

  if floor == mean { return mean }
  if p == Fraction(1) { return ceiling }
  most = balancing(p.rest(), mean, floor)
  if ceiling is some(top) and top.compare(most) < 0 { top } else { most }
}

// Returns the amount that a share of the holders have, if all the others are at an edge.
fn balancing(holders: Fraction, mean: Fraction, edge: Fraction) -> Fraction {
  require holders.numerator.sign() > 0

  claim every amount: Ratio { amount.compares_as(result, holders, mean, edge) }

  gap = mean.sub(edge)
  stretched = gap.div(holders)
  found = edge.add(stretched)
  proof balance_compares(holders, mean, edge, gap, stretched, found)
  found
}
