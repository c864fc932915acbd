// Why no data that fits the brackets is more equal than it would be at their means.

part of brackets

// What a gap of 1 in the brackets' units, between two counts of 1, is in the data's.
spec fn Filling.per_gap(self) -> Int { @per_count * @per_count * @per_amount }

// With no overlap, all the gaps are those within brackets and those between their means.
proof fn gaps_split_in_two(blocks: [Block], filling: Filling, count: Int) {
  require are_sums_of(blocks, filling), 0 <= count <= blocks.size

  spec groups = filling.nonempty()[..count]

  claim all_gaps(joined(groups))
    == gaps_within(groups) + 2 * curve.rises(blocks[..count]) * filling.per_gap()

  if count > 0 {
    earlier = filling.nonempty()[..count - 1]
    last = filling.nonempty()[count - 1]
    block = blocks[count - 1]
    gaps_split_in_two(blocks, filling, count - 1)
    sums_of_a_prefix(blocks, filling, count - 1)
    prove joined(groups) == joined(earlier) + last and has_sums(last, block.x(), block.y(), filling)
    textbook.joining_keeps_under(earlier, last)
    textbook.gaps_of_both(joined(earlier), last)
    textbook.gaps_across_a_divide(joined(earlier), last)
  }
}

proof fn sums_are_in_order(blocks: [Block], filling: Filling) {
  require are_sums_of(blocks, filling)

  claim curve.are_in_order(blocks)

  prove every at in 1..blocks.size {
    blocks[at - 1].y() * blocks[at].x() <= blocks[at].y() * blocks[at - 1].x()
  } by {
    textbook.means_rise_across_a_divide(filling.nonempty()[at - 1], filling.nonempty()[at])
    prove filling.per_gap() > 0
  }
}

proof fn gini_of_the_means(bounded: Brackets, filling: Filling, low: Fraction) {
  spec lorenz = bounded.most_equal

  require fits(filling, bounded.listed),
    low.is_ratio(lorenz.area(), lorenz.weight() * lorenz.total())

  claim low.is_ratio(
    gini_numerator(filling) - gaps_within(filling.nonempty()),
    gini_denominator(filling),
  )
  claim low.is_at_most(gini_numerator(filling), gini_denominator(filling))

  table_has_the_sums(bounded, filling)
  sums_are_in_order(bounded.blocks, filling)
  gaps_split_in_two(bounded.blocks, filling, bounded.blocks.size)
  textbook.parts_fit_in_the_whole(filling.nonempty())
}

proof fn means_give_the_least_gini(bounded: Brackets, low: Fraction) {
  spec lorenz = bounded.most_equal

  require low.is_ratio(lorenz.area(), lorenz.weight() * lorenz.total())

  claim bounded.covers_gaps_between(low)
  claim every filling: Filling {
    if fits(filling, bounded.listed) {
      low.is_at_most(gini_numerator(filling), gini_denominator(filling))
    }
  }

  prove every filling: Filling {
    if fits(filling, bounded.listed) {
      low.is_at_most(gini_numerator(filling), gini_denominator(filling))
        and low.is_at_least(
          gini_numerator(filling) - gaps_within(filling.nonempty()),
          gini_denominator(filling),
        )
    }
  } by {
    gini_of_the_means(bounded, filling, low)
  }
}

proof fn means_give_the_most(bounded: Brackets, holders: Fraction, share: Fraction) {
  require bounded.most_equal.has_share(holders.top(), holders.bottom(), share.top(), share.bottom())

  claim bounded.is_never_less(share, holders.top(), holders.bottom())

  prove every filling: Filling {
    every cut: Cut {
      if fits(filling, bounded.listed) and cuts_at(cut, filling, holders.top(), holders.bottom()) {
        share.is_at_least(share_numerator(filling, cut), share_denominator(filling, cut))
      }
    }
  } by {
    means_give_the_most_at(bounded, filling, cut, share)
  }
}

// The data's curve has a tangent at the cut, which is under the end of every bracket.
proof fn means_give_the_most_at(bounded: Brackets, filling: Filling, cut: Cut, share: Fraction) {
  require fits(filling, bounded.listed), cut.d > 0
  require bounded.most_equal.has_share(cut.n, cut.d, share.top(), share.bottom())

  claim share.is_at_least(share_numerator(filling, cut), share_denominator(filling, cut))

  slope = cut.amount * filling.per_count
  drop = textbook.shortfall(joined(filling.groups), cut.amount)
  unit = filling.per_count * filling.per_amount
  table_has_the_sums(bounded, filling)
  prove every count in 0..bounded.blocks.size + 1 {
    curve.is_line_under(bounded.blocks, count, slope, drop, unit)
  } by {
    sums_of_a_prefix(bounded.blocks, filling, count)
    textbook.shortfall_covers_a_prefix(filling.nonempty(), count, cut.amount)
  }

  curve.line_stays_under(
    bounded.most_equal,
    bounded.blocks,
    slope,
    drop,
    unit,
    cut.n,
    cut.d,
    share.top(),
    share.bottom(),
  )
}
