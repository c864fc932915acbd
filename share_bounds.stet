// Bounds on a bottom or a top share, when only brackets are known.

part of brackets

// Returns bounds on the share of the total that the bottom `holders` of the population have.
pub fn Brackets.bottom_share(self, holders: Fraction) -> Bounds {
  require holders.is_share()

  claim @is_never_more(result.low, holders.top(), holders.bottom())
  claim @is_never_less(result.high, holders.top(), holders.bottom())

  high = @most_equal.bottom_share(holders)
  proof means_give_the_most(self, holders, high)
  Bounds { low: @least_bottom_share(holders), high }
}

// Returns bounds on the share of the total that the top `holders` of the population have.
pub fn Brackets.top_share(self, holders: Fraction) -> Bounds {
  require holders.is_share()

  claim every filling: Filling {
    every cut: Cut {
      if fits(filling, @listed)
          and cuts_at(cut, filling, holders.bottom() - holders.top(), holders.bottom()) {
        result.has(
          share_denominator(filling, cut) - share_numerator(filling, cut),
          share_denominator(filling, cut),
        )
      }
    }
  }

  others = @bottom_share(holders.rest())
  Bounds { low: others.high.rest(), high: others.low.rest() }
}

fn Brackets.least_bottom_share(self, holders: Fraction) -> Fraction {
  proved require 0 <= holders.top() <= holders.bottom()

  claim @is_never_more(result, holders.top(), holders.bottom())

  var left = holders, held = Fraction(0)
  for at, each in @extremes {
    // The earlier brackets' holders have been taken from `left`, and their totals added to `held`.
    invariant @has_passed(at, Walk { holders, left, held })

    proof a_bracket_begins(self, at, Walk { holders, left, held })
    for side, part in [each.poor, each.rich] {
      invariant @has_passed_parts(at, side, Walk { holders, left, held })

      spec walk = Walk { holders, left, held }
      if part.holders.compare(left) > 0 {
        product = part.share.mul(left)
        inside = product.div(part.holders)
        share = held.add(inside)
        proof edges_give_the_least(self, at, side, walk, product, inside, share)
        return share
      }

      left = left.sub(part.holders)
      held = held.add(part.share)
      proof a_part_is_passed(self, at, side, walk, Walk { holders, left, held })
    }

    proof a_bracket_ends(self, at, Walk { holders, left, held })
  }

  proof everyone_has_it_all(self, Walk { holders, left, held })
  held
}
