// What it means for data to fit some brackets, in the terms that the claims use. None of this is
// compiled.

part of brackets

// The holders in each bracket. A bracket's count stands for `per_count` times that weight, and its
// edges for `per_amount` times that amount, so weights and amounts can be any fractions.
pub spec data Filling { groups: [[Mass]], per_count: Int, per_amount: Int }

pub spec fn fits(filling: Filling, brackets: [Bracket]) -> Bool {
  groups = filling.groups
  filling.per_count > 0
    and filling.per_amount > 0
    and groups.size == brackets.size
    and are_apart(groups)
    and (every at, bracket in brackets {
      has_sums(groups[at], bracket.count, bracket.total, filling)
    })
    and every at, group in groups {
      every mass in group {
        keeps_to_edges(mass.amount, at, brackets, filling.per_amount)
      }
    }
}

spec fn has_sums(group: [Mass], count: Int, total: Int, filling: Filling) -> Bool {
  (every mass in group { mass.weight > 0 and mass.amount >= 0 })
    and weight_of(group) == count * filling.per_count
    and total_of(group) == total * filling.per_count * filling.per_amount
}

// Whether an amount in the bracket `at` is on the right side of every edge, and not just its own.
spec fn keeps_to_edges(amount: Int, at: Int, brackets: [Bracket], per_amount: Int) -> Bool {
  every other, bracket in brackets {
    (if bracket.low is some(low) {
      if other <= at { low * per_amount <= amount } else { amount <= low * per_amount }
    } else {
      true
    })
      and (if bracket.high is some(high) {
        if other < at { high * per_amount <= amount } else { amount <= high * per_amount }
      } else {
        true
      })
  }
}

// Whether the table was made from these brackets.
internal spec fn Brackets.lists(self, brackets: [Bracket]) -> Bool { @listed == brackets }

// The Gini index of the data, as a fraction.
pub spec fn gini_numerator(filling: Filling) -> Int { all_gaps(joined(filling.groups)) }

pub spec fn gini_denominator(filling: Filling) -> Int {
  2 * weight_of(joined(filling.groups)) * total_of(joined(filling.groups))
}

// The same for the share that's under a cut.
pub spec fn share_numerator(filling: Filling, cut: Cut) -> Int {
  held_under(joined(filling.groups), cut)
}

pub spec fn share_denominator(filling: Filling, cut: Cut) -> Int {
  total_of(joined(filling.groups)) * cut.d
}

// Whether the cut takes the bottom n / d of the data.
pub spec fn cuts_at(cut: Cut, filling: Filling, n: Int, d: Int) -> Bool {
  cut.n == n and cut.d == d and is_cut(joined(filling.groups), cut)
}

// Whether this share is never more than what the bottom n / d have, in any data that fits.
internal spec fn Brackets.is_never_more(self, share: Fraction, n: Int, d: Int) -> Bool {
  every filling: Filling {
    every cut: Cut {
      if fits(filling, @listed) and cuts_at(cut, filling, n, d) {
        share.is_at_most(share_numerator(filling, cut), share_denominator(filling, cut))
      }
    }
  }
}

// Whether it's never less.
internal spec fn Brackets.is_never_less(self, share: Fraction, n: Int, d: Int) -> Bool {
  every filling: Filling {
    every cut: Cut {
      if fits(filling, @listed) and cuts_at(cut, filling, n, d) {
        share.is_at_least(share_numerator(filling, cut), share_denominator(filling, cut))
      }
    }
  }
}

// Whether top / bottom is within the bounds.
pub spec fn Bounds.has(self, top: Int, bottom: Int) -> Bool {
  @low.is_at_most(top, bottom) and @high.is_at_least(top, bottom)
}

// The same for the figures, as a reader sees them.
pub spec fn PercentBounds.has(self, top: Int, bottom: Int, places: Int) -> Bool {
  bottom > 0 and excess(@low, places, top, bottom) <= 0 <= excess(@high, places, top, bottom)
}

pub spec fn PercentBounds.are_rounded_from(self, exact: Bounds, places: Int) -> Bool {
  is_rounded_down(@low, places, exact.low) and is_rounded_up(@high, places, exact.high)
}

// Why a call for a share in percent is refused, or none if it isn't.
spec fn refusal_of(holders: Fraction, places: Int) -> Problem? {
  if not (0 <= holders.top() <= holders.bottom()) { return :bad_share }
  if 0 <= places <= 6 { none } else { :bad_places }
}

pub spec fn has_mean(filling: Filling, mean: Fraction) -> Bool {
  masses = joined(filling.groups)
  weight_of(masses) > 0 and mean.is_ratio(total_of(masses), weight_of(masses) * filling.per_amount)
}

// Whether the percentile at `p` is within the bounds, for all data that fits the brackets.
pub spec fn PercentileBounds.hold_for(self, brackets: [Bracket], p: Fraction) -> Bool {
  every filling: Filling {
    every level: Level {
      if fits(filling, brackets)
          and is_percentile(joined(filling.groups), p.top(), p.bottom(), level.amount) {
        @has(level.amount, filling.per_amount)
      }
    }
  }
}

spec fn PercentileBounds.has(self, top: Int, bottom: Int) -> Bool {
  @low.is_at_most(top, bottom)
    and if @high is some(high) { high.is_at_least(top, bottom) } else { true }
}
