// Why no data that fits the brackets is more equal than it would be at their means.

part of brackets

spec fn has_holders(bracket: Bracket) -> Bool { bracket.count > 0 }
spec fn has_members(group: [Mass]) -> Bool { group.size > 0 }

// Leaves out the empty brackets, as `Brackets.new` does.
internal spec fn occupied(filling: Filling) -> Filling {
  Filling { ..filling, groups: filling.groups.filter(has_members) }
}

// Whether this could be the data, without its empty brackets.
internal spec fn Brackets.admits(self, filling: Filling) -> Bool {
  are_sums_of(@blocks, filling) and straddle(@extremes, filling.groups, filling)
}

spec fn are_bracket_sums(blocks: [Block], brackets: [Bracket]) -> Bool {
  blocks.size == brackets.size and every at, bracket in brackets {
    blocks[at].x() == bracket.count and blocks[at].y() == bracket.total
  }
}

spec fn are_sums_of(blocks: [Block], filling: Filling) -> Bool {
  filling.per_count > 0
    and filling.per_amount > 0
    and filling.groups.size == blocks.size
    and are_apart(filling.groups)
    and every at, block in blocks {
      block.x() > 0 and has_sums(filling.groups[at], block.x(), block.y(), filling)
    }
}

internal proof fn empty_groups_add_nothing(groups: [[Mass]]) {
  claim joined(groups.filter(has_members)) == joined(groups)

  if groups.size > 0 { empty_groups_add_nothing(groups[..groups.size - 1]) }
}

proof fn the_same_are_left_out(brackets: [Bracket], groups: [[Mass]], filling: Filling) {
  require filling.per_count > 0, groups.size == brackets.size
  require every at, bracket in brackets {
    has_sums(groups[at], bracket.count, bracket.total, filling)
  }

  spec kept = groups.filter(has_members)

  claim kept.size == brackets.filter(has_holders).size
  claim every at, bracket in brackets.filter(has_holders) {
    has_sums(kept[at], bracket.count, bracket.total, filling)
  }

  if brackets.size > 0 {
    last = brackets.size - 1
    the_same_are_left_out(brackets[..last], groups[..last], filling)
  }
}

proof fn blocks_are_sums(blocks: [Block], brackets: [Bracket], filling: Filling) {
  require fits(filling, brackets), are_bracket_sums(blocks, brackets.filter(has_holders))

  claim are_sums_of(blocks, occupied(filling))

  the_same_are_left_out(brackets, filling.groups, filling)
}

proof fn sums_of_a_prefix(blocks: [Block], filling: Filling, count: Int) {
  require are_sums_of(blocks, filling), 0 <= count <= blocks.size

  spec masses = joined(filling.groups[..count])

  claim weight_of(masses) == blocks[..count].sum(block => block.x()) * filling.per_count
  claim total_of(masses)
    == blocks[..count].sum(block => block.y()) * filling.per_count * filling.per_amount

  if count > 0 {
    sums_of_a_prefix(blocks, filling, count - 1)
    prove masses == joined(filling.groups[..count - 1]) + filling.groups[count - 1]
  }
}

proof fn sums_of_all(bounded: Brackets, filling: Filling) {
  require are_sums_of(bounded.blocks, filling)

  spec masses = joined(filling.groups)

  claim weight_of(masses) == bounded.most_equal.weight() * filling.per_count
  claim total_of(masses) == bounded.most_equal.total() * filling.per_count * filling.per_amount
  claim bounded.most_equal.weight() > 0 and weight_of(masses) > 0 and total_of(masses) > 0
  claim are_all_valid(filling.groups) and are_valid(masses)

  sums_of_a_prefix(bounded.blocks, filling, bounded.blocks.size)
  textbook.joining_keeps_valid(filling.groups)
  prove bounded.most_equal.weight() > 0
}

// What a gap of 1 in the brackets' units, between two counts of 1, is in the data's.
spec fn Filling.per_gap(self) -> Int { @per_count * @per_count * @per_amount }

// With no overlap, all the gaps are those within brackets and those between their means.
proof fn gaps_split_in_two(blocks: [Block], filling: Filling, count: Int) {
  require are_sums_of(blocks, filling), 0 <= count <= blocks.size

  spec groups = filling.groups[..count]

  claim all_gaps(joined(groups))
    == gaps_within(groups) + 2 * curve.rises(blocks[..count]) * filling.per_gap()

  if count > 0 {
    earlier = filling.groups[..count - 1]
    last = filling.groups[count - 1]
    block = blocks[count - 1]
    gaps_split_in_two(blocks, filling, count - 1)
    sums_of_a_prefix(blocks, filling, count - 1)
    prove joined(groups) == joined(earlier) + last and has_sums(last, block.x(), block.y(), filling)
    textbook.joining_keeps_under(earlier, last)
    textbook.gaps_of_both(joined(earlier), last)
    textbook.gaps_across_a_divide(joined(earlier), last)
  }
}

proof fn sums_are_in_order(blocks: [Block], filling: Filling) {
  require are_sums_of(blocks, filling)

  claim curve.are_in_order(blocks)

  prove every at in 1..blocks.size {
    blocks[at - 1].y() * blocks[at].x() <= blocks[at].y() * blocks[at - 1].x()
  } by {
    textbook.means_rise_across_a_divide(filling.groups[at - 1], filling.groups[at])
    prove filling.per_gap() > 0
  }
}

proof fn gini_of_the_means(bounded: Brackets, filling: Filling, low: Fraction) {
  spec lorenz = bounded.most_equal

  require are_sums_of(bounded.blocks, filling),
    low.is_ratio(lorenz.area(), lorenz.weight() * lorenz.total())

  claim low.is_ratio(
    gini_numerator(filling) - gaps_within(filling.groups),
    gini_denominator(filling),
  )
  claim low.is_at_most(gini_numerator(filling), gini_denominator(filling))

  sums_of_all(bounded, filling)
  sums_are_in_order(bounded.blocks, filling)
  gaps_split_in_two(bounded.blocks, filling, bounded.blocks.size)
  textbook.parts_fit_in_the_whole(filling.groups)
}

proof fn means_give_the_least_gini(bounded: Brackets, low: Fraction) {
  spec lorenz = bounded.most_equal

  require low.is_ratio(lorenz.area(), lorenz.weight() * lorenz.total())

  claim bounded.covers_gaps_between(low)
  claim every filling: Filling {
    if bounded.admits(filling) {
      low.is_at_most(gini_numerator(filling), gini_denominator(filling))
    }
  }

  prove every filling: Filling {
    if bounded.admits(filling) {
      low.is_at_most(gini_numerator(filling), gini_denominator(filling))
        and low.is_at_least(
          gini_numerator(filling) - gaps_within(filling.groups),
          gini_denominator(filling),
        )
    }
  } by {
    gini_of_the_means(bounded, filling, low)
  }
}

// Whether this share is never less than what the bottom n / d of the data have.
internal spec fn Brackets.is_never_less(self, share: Fraction, n: Int, d: Int) -> Bool {
  every filling: Filling {
    every cut: Cut {
      if @admits(filling) and cuts_at(cut, filling, n, d) {
        share.is_at_least(share_numerator(filling, cut), share_denominator(filling, cut))
      }
    }
  }
}

proof fn means_give_the_most(bounded: Brackets, holders: Fraction, share: Fraction) {
  require bounded.most_equal.has_share(holders.top(), holders.bottom(), share.top(), share.bottom())

  claim bounded.is_never_less(share, holders.top(), holders.bottom())

  prove every filling: Filling {
    every cut: Cut {
      if bounded.admits(filling) and cuts_at(cut, filling, holders.top(), holders.bottom()) {
        share.is_at_least(share_numerator(filling, cut), share_denominator(filling, cut))
      }
    }
  } by {
    means_give_the_most_at(bounded, filling, cut, share)
  }
}

// The data's curve has a tangent at the cut, which is under the end of every bracket.
proof fn means_give_the_most_at(bounded: Brackets, filling: Filling, cut: Cut, share: Fraction) {
  require are_sums_of(bounded.blocks, filling), cut.d > 0
  require bounded.most_equal.has_share(cut.n, cut.d, share.top(), share.bottom())

  claim share.is_at_least(share_numerator(filling, cut), share_denominator(filling, cut))

  slope = cut.amount * filling.per_count
  drop = textbook.shortfall(joined(filling.groups), cut.amount)
  unit = filling.per_count * filling.per_amount
  sums_of_all(bounded, filling)
  prove every count in 0..bounded.blocks.size + 1 {
    curve.is_line_under(bounded.blocks, count, slope, drop, unit)
  } by {
    sums_of_a_prefix(bounded.blocks, filling, count)
    textbook.shortfall_covers_a_prefix(filling.groups, count, cut.amount)
  }

  curve.line_stays_under(
    bounded.most_equal,
    bounded.blocks,
    slope,
    drop,
    unit,
    cut.n,
    cut.d,
    share.top(),
    share.bottom(),
  )
}
