// Bounds on the Theil indexes, when only brackets are known.

part of brackets

// The true index is from `low` to `high`, including both. `high` is none if it could be any size.
pub data TheilBounds { low: F64, high: F64? }

// Returns bounds on Theil's T index. It has no upper bound if the top bracket has no high edge,
// unless everyone in that bracket is at its low edge.
pub fn Brackets.theil(self) -> TheilBounds {
  TheilBounds.of(@most_equal.theil(), @most_theil_within(part => part.share, part => part.holders))
}

// Returns bounds on the mean log deviation. It has no upper bound if anyone could hold nothing. The
// result is none if someone must, since the index is then infinite.
pub fn Brackets.mean_log_deviation(self) -> TheilBounds? {
  between = try @most_equal.mean_log_deviation()
  TheilBounds.of(between, @most_theil_within(part => part.holders, part => part.share))
}

// Some data is right at each bound, so they're moved apart by more than rounding can have moved
// them or that data's own index. Each of those is a sum of terms that have 14 digits and aren't
// negative.
fn TheilBounds.of(between: F64, most_within: F64?) -> TheilBounds {
  margin = 1e-13
  TheilBounds {
    low: between * (1.0 - margin),
    high: most_within.map(within => (between + within) * (1.0 + margin)),
  }
}

// Returns the most that a Theil index can have within the brackets, or none if there's no limit.
// Both indexes add up x ln(x / y), and differ in which of a part's two shares is x.
fn Brackets.most_theil_within(
  self,
  x_of: fn(Part) -> Fraction,
  y_of: fn(Part) -> Fraction,
) -> F64? {
  var sum = math.ExactSum.new()
  for each in @extremes {
    bracket_x = x_of(each.poor).add(x_of(each.rich))
    bracket_y = y_of(each.poor).add(y_of(each.rich))
    for part in [each.poor, each.rich] {
      // Scaling y to the bracket's x leaves out what lies between brackets.
      sum.add(try term(x_of(part), y_of(part).mul(bracket_x).div(bracket_y)))
    }
  }

  sum.value()
}

// Returns the divergence of two shares, or none if it's infinite.
fn term(x: Fraction, y: Fraction) -> F64? {
  if x == y { return 0.0 }
  if y.numerator.is_zero() { return none }
  whole = x.denominator.mul(y.denominator)
  divergence(x.numerator.mul(y.denominator), y.numerator.mul(x.denominator), whole)
}
