// Why no data that fits the brackets has a higher Gini index than it would at their edges.

part of brackets

spec fn Part.is_share_of(self, count: Fraction, total: Fraction, whole: Block) -> Bool {
  @holders.is_ratio(count.top(), count.bottom() * whole.x())
    and @share.is_ratio(total.top(), total.bottom() * whole.y())
}

spec fn Part.shows(self, sums: Sums, scale: Int, weight: Int, total: Int) -> Bool {
  @holders.is_ratio(sums.weight, scale * weight) and @share.is_ratio(sums.total, scale * total)
}

// Whether the parts are the pair's sums, as shares of a whole weight and a whole total.
spec fn Extremes.shows(self, weight: Int, total: Int) -> Bool {
  opaque

  @poor.shows(@pair.poor, @pair.scale, weight, total)
    and @rich.shows(@pair.rich, @pair.scale, weight, total)
}

spec fn are_extremes_of(extremes: [Extremes], blocks: [Block], weight: Int, total: Int) -> Bool {
  extremes.size == blocks.size and every at, one in extremes {
    one.shows(weight, total) and one.pair.adds_up_to(blocks[at].x(), blocks[at].y())
  }
}

// The bracket's sums in whole numbers, if `rich_count` holders are rich and the rest are at the
// floor.
spec fn Bracket.pair(self, floor: Fraction, rich_count: Fraction) -> Pair {
  scale = rich_count.bottom() * floor.bottom()
  poor_count = @count * rich_count.bottom() - rich_count.top()
  Pair {
    poor: Sums { weight: poor_count * floor.bottom(), total: poor_count * floor.top() },
    rich: Sums {
      weight: rich_count.top() * floor.bottom(),
      total: @total * scale - poor_count * floor.top(),
    },
    scale,
  }
}

// What the bracket holds above its floor, times the floor's denominator.
spec fn Bracket.excess(self, floor: Fraction) -> Int {
  @total * floor.bottom() - @count * floor.top()
}

// How far the top is above the floor, times both denominators.
spec fn width(floor: Fraction, top: Fraction) -> Int {
  top.top() * floor.bottom() - floor.top() * top.bottom()
}

spec fn Bracket.has_at_top(self, rich_count: Fraction, floor: Fraction, top: Fraction) -> Bool {
  width(floor, top) != 0 and rich_count.is_ratio(@excess(floor) * top.bottom(), width(floor, top))
}

// Whether the poor are at the floor, and the rich are at the ceiling or have no weight.
spec fn is_at_edges(pair: Pair, floor: Fraction, ceiling: Fraction?) -> Bool {
  opaque

  floor.is_ratio(pair.poor.total, pair.poor.weight)
    and (pair.rich.weight == 0
      or (ceiling is some(top)
        and width(floor, top) != 0
        and top.is_ratio(pair.rich.total, pair.rich.weight)))
}

proof fn excess_is_right(
  bracket: Bracket,
  floor: Fraction,
  count: Fraction,
  total: Fraction,
  least: Fraction,
  excess: Fraction,
) {
  require count.is_ratio(bracket.count, 1), total.is_ratio(bracket.total, 1)
  require least.is_product(count, floor), excess.is_difference(total, least)

  claim excess.is_ratio(bracket.excess(floor), floor.bottom())

  fraction.product_of_ratios(count, floor, least, bracket.count, 1, floor.top(), floor.bottom())
  fraction.difference_over_one_bottom(
    total,
    least,
    excess,
    bracket.total * floor.bottom(),
    bracket.count * floor.top(),
    floor.bottom(),
  )
}

proof fn rich_count_is_right(
  bracket: Bracket,
  floor: Fraction,
  top: Fraction,
  excess: Fraction,
  span: Fraction,
  rich_count: Fraction,
) {
  require excess.is_ratio(bracket.excess(floor), floor.bottom())
  require span.is_difference(top, floor), span.top() != 0, rich_count.is_quotient(excess, span)

  claim bracket.has_at_top(rich_count, floor, top)

  both = top.bottom() * floor.bottom()
  fraction.quotient_of_ratios(
    excess,
    span,
    rich_count,
    bracket.excess(floor),
    floor.bottom(),
    width(floor, top),
    both,
  )
}

proof fn pair_has_the_sums(
  bracket: Bracket,
  floor: Fraction,
  rich_count: Fraction,
  count: Fraction,
  total: Fraction,
  poor_count: Fraction,
  poor_total: Fraction,
  rich_total: Fraction,
) {
  require count.is_ratio(bracket.count, 1), total.is_ratio(bracket.total, 1)
  require poor_count.is_difference(count, rich_count),
    poor_total.is_product(poor_count, floor),
    rich_total.is_difference(total, poor_total)

  spec pair = bracket.pair(floor, rich_count)

  claim pair.adds_up_to(bracket.count, bracket.total)
  claim poor_count.is_ratio(pair.poor.weight, pair.scale)
    and poor_total.is_ratio(pair.poor.total, pair.scale)
  claim rich_count.is_ratio(pair.rich.weight, pair.scale)
    and rich_total.is_ratio(pair.rich.total, pair.scale)

  slices = rich_count.bottom()
  fraction.difference_over_one_bottom(
    count,
    rich_count,
    poor_count,
    bracket.count * slices,
    rich_count.top(),
    slices,
  )
  fraction.product_of_ratios(
    poor_count,
    floor,
    poor_total,
    bracket.count * slices - rich_count.top(),
    slices,
    floor.top(),
    floor.bottom(),
  )
  fraction.difference_over_one_bottom(
    total,
    poor_total,
    rich_total,
    bracket.total * pair.scale,
    pair.poor.total,
    pair.scale,
  )
}

proof fn part_shows_its_sums(
  one: Part,
  count: Fraction,
  total: Fraction,
  sums: Sums,
  scale: Int,
  whole: Block,
) {
  require one.is_share_of(count, total, whole),
    count.is_ratio(sums.weight, scale),
    total.is_ratio(sums.total, scale)

  claim one.shows(sums, scale, whole.x(), whole.y())
}

// The same sums in the units of the data.
spec fn Filling.scaled(self, sums: Sums) -> Sums {
  Sums { weight: sums.weight * @per_count, total: sums.total * @per_count * @per_amount }
}

spec fn Filling.scaled_pair(self, pair: Pair) -> Pair {
  Pair { poor: @scaled(pair.poor), rich: @scaled(pair.rich), scale: pair.scale }
}

spec fn straddles(pair: Pair, group: [Mass], per_count: Int, per_amount: Int) -> Bool {
  opaque

  Filling { groups: [], per_count, per_amount }.scaled_pair(pair).straddles(group)
}

spec fn straddle(extremes: [Extremes], groups: [[Mass]], filling: Filling) -> Bool {
  extremes.size == groups.size and every at, one in extremes {
    straddles(one.pair, groups[at], filling.per_count, filling.per_amount)
  }
}

// Whether nobody is outside their bracket's extremes, in any data that fits.
spec fn straddle_all_data(extremes: [Extremes], brackets: [Bracket]) -> Bool {
  opaque

  every filling: Filling {
    if fits(filling, brackets) { straddle(extremes, filling.nonempty(), filling) }
  }
}

proof fn limits_bound_the_mean(
  group: [Mass],
  floor: Fraction,
  ceiling: Fraction?,
  per_amount: Int,
) {
  require are_valid(group), every mass in group { is_within(mass, floor, ceiling, per_amount) }

  claim floor.top() * per_amount * weight_of(group) <= total_of(group) * floor.bottom()
  claim if ceiling is some(top) {
    top.top() * per_amount * weight_of(group) >= total_of(group) * top.bottom()
  }

  if group.last() is some(last) {
    limits_bound_the_mean(group[..group.size - 1], floor, ceiling, per_amount)
    prove is_within(last, floor, ceiling, per_amount)
    if ceiling is some(top) {
      prove (top.top() * per_amount - last.amount * top.bottom()) * last.weight >= 0
    }
  }
}

// If the mean is between the edges, neither part has a negative weight.
proof fn parts_are_real(pair: Pair, bracket: Bracket, floor: Fraction, ceiling: Fraction?) {
  require pair.adds_up_to(bracket.count, bracket.total),
    is_at_edges(pair, floor, ceiling),
    bracket.count > 0
  require bracket.excess(floor) >= 0,
    if ceiling is some(top) { bracket.excess(top) <= 0 } else { true }

  claim pair.poor.weight >= 0
    and pair.rich.weight >= 0
    and (pair.rich.weight > 0 or pair.rich.total >= 0)

  curve.positive_factor(bracket.excess(floor), pair.scale)
  prove pair.rich.total * floor.bottom() - pair.rich.weight * floor.top()
    == bracket.excess(floor) * pair.scale
  if pair.rich.weight != 0 and ceiling is some(top) {
    prove top.is_ratio(pair.rich.total, pair.rich.weight)
    prove width(floor, top) * bracket.count
      == bracket.excess(floor) * top.bottom() - bracket.excess(top) * floor.bottom()
    prove pair.rich.weight * width(floor, top) == bracket.excess(floor) * pair.scale * top.bottom()
    prove pair.poor.weight * width(floor, top) == -bracket.excess(top) * pair.scale * floor.bottom()
    curve.positive_factor(pair.rich.weight, width(floor, top))
  }
}

proof fn one_is_between_the_parts(
  pair: Pair,
  mass: Mass,
  floor: Fraction,
  ceiling: Fraction?,
  filling: Filling,
) {
  require is_at_edges(pair, floor, ceiling),
    is_within(mass, floor, ceiling, filling.per_amount),
    filling.per_count > 0
  require pair.poor.weight >= 0, pair.rich.weight >= 0, pair.rich.weight > 0 or pair.rich.total >= 0

  spec scaled = filling.scaled_pair(pair)

  claim scaled.poor.total <= mass.amount * scaled.poor.weight
    and mass.amount * scaled.rich.weight <= scaled.rich.total

  under = pair.rich.total * filling.per_amount - mass.amount * pair.rich.weight
  prove floor.is_ratio(pair.poor.total, pair.poor.weight)

  prove under >= 0
}

proof fn edges_straddle_the_data(
  pair: Pair,
  filling: Filling,
  brackets: [Bracket],
  at: Int,
  floor: Fraction,
  ceiling: Fraction?,
) {
  require fits(filling, brackets), 0 <= at < brackets.size, brackets[at].count > 0
  require is_floor(floor, brackets, at), is_ceiling(ceiling, brackets, at)
  require pair.adds_up_to(brackets[at].count, brackets[at].total), is_at_edges(pair, floor, ceiling)

  claim straddles(pair, filling.groups[at], filling.per_count, filling.per_amount)

  bracket = brackets[at]
  group = filling.groups[at]
  scaled = filling.scaled_pair(pair)
  prove has_sums(group, bracket.count, bracket.total, filling)
  prove every mass in group { is_within(mass, floor, ceiling, filling.per_amount) } by {
    limits_hold(filling, brackets, at, mass, floor, ceiling)
  }

  limits_bound_the_mean(group, floor, ceiling, filling.per_amount)
  curve.positive_factor(bracket.excess(floor), filling.per_count * filling.per_amount)
  if ceiling is some(top) {
    curve.positive_factor(bracket.excess(top), filling.per_count * filling.per_amount)
  }

  parts_are_real(pair, bracket, floor, ceiling)
  prove every mass in group {
    scaled.poor.total <= mass.amount * scaled.poor.weight
      and mass.amount * scaled.rich.weight <= scaled.rich.total
  } by {
    one_is_between_the_parts(pair, mass, floor, ceiling, filling)
  }
}

// Whether these are the extremes of those of the first `count` brackets that have holders.
spec fn are_extremes_in(
  extremes: [Extremes],
  brackets: [Bracket],
  count: Int,
  weight: Int,
  total: Int,
) -> Bool {
  if not (0 <= count <= brackets.size) { return false }
  kept = brackets[..count].filter(has_holders)
  extremes.size == kept.size
    and (every at, one in extremes {
      one.shows(weight, total) and one.pair.adds_up_to(kept[at].count, kept[at].total)
    })
    and every filling: Filling {
      if fits(filling, brackets) {
        straddle(extremes, filling.groups[..count].filter(has_members), filling)
      }
    }
}

proof fn one_more_is_at_its_edges(
  extremes: [Extremes],
  next: Extremes,
  brackets: [Bracket],
  at: Int,
  floor: Fraction,
  ceiling: Fraction?,
  whole: Block,
) {
  require are_extremes_in(extremes, brackets, at, whole.x(), whole.y()),
    at < brackets.size,
    brackets[at].count > 0
  require is_floor(floor, brackets, at),
    is_ceiling(ceiling, brackets, at),
    next.shows(whole.x(), whole.y())
  require next.pair.adds_up_to(brackets[at].count, brackets[at].total),
    is_at_edges(next.pair, floor, ceiling)

  claim are_extremes_in(extremes + [next], brackets, at + 1, whole.x(), whole.y())

  prove every filling: Filling {
    if fits(filling, brackets) {
      straddle(extremes + [next], filling.groups[..at + 1].filter(has_members), filling)
    }
  } by {
    edges_straddle_the_data(next.pair, filling, brackets, at, floor, ceiling)
  }
}

proof fn an_empty_one_is_skipped(extremes: [Extremes], brackets: [Bracket], at: Int, whole: Block) {
  require are_extremes_in(extremes, brackets, at, whole.x(), whole.y()),
    at < brackets.size,
    brackets[at].count <= 0

  claim are_extremes_in(extremes, brackets, at + 1, whole.x(), whole.y())
}

proof fn extremes_are_complete(
  extremes: [Extremes],
  blocks: [Block],
  brackets: [Bracket],
  whole: Block,
) {
  require are_extremes_in(extremes, brackets, brackets.size, whole.x(), whole.y()),
    are_bracket_sums(blocks, brackets.filter(has_holders))

  claim are_extremes_of(extremes, blocks, whole.x(), whole.y())
  claim straddle_all_data(extremes, brackets)
}

proof fn extremes_straddle_the_data(bounded: Brackets, filling: Filling, at: Int) {
  require fits(filling, bounded.listed), 0 <= at < bounded.extremes.size

  claim filling.nonempty().size == bounded.extremes.size
    and filling.scaled_pair(bounded.extremes[at].pair).straddles(filling.nonempty()[at])

  unfold straddle_all_data(bounded.extremes, bounded.listed)
}

proof fn gap_of_parts(
  one: Extremes,
  weight: Int,
  total: Int,
  larger: Fraction,
  smaller: Fraction,
  gap: Fraction,
) {
  require one.shows(weight, total), gap.is_difference(larger, smaller)
  require larger.is_product(one.poor.holders, one.rich.share),
    smaller.is_product(one.rich.holders, one.poor.share)

  spec pair = one.pair

  claim gap.is_ratio(pair.gap(), pair.scale * weight * (pair.scale * total))

  fraction.product_of_ratios(
    one.poor.holders,
    one.rich.share,
    larger,
    pair.poor.weight,
    pair.scale * weight,
    pair.rich.total,
    pair.scale * total,
  )
  fraction.product_of_ratios(
    one.rich.holders,
    one.poor.share,
    smaller,
    pair.rich.weight,
    pair.scale * weight,
    pair.poor.total,
    pair.scale * total,
  )
  fraction.difference_over_one_bottom(
    larger,
    smaller,
    gap,
    pair.poor.weight * pair.rich.total,
    pair.rich.weight * pair.poor.total,
    pair.scale * weight * (pair.scale * total),
  )
}

// Whether `low` covers the gaps between holders in different brackets.
spec fn Brackets.covers_gaps_between(self, low: Fraction) -> Bool {
  every filling: Filling {
    if fits(filling, @listed) {
      low.is_at_least(
        gini_numerator(filling) - gaps_within(filling.nonempty()),
        gini_denominator(filling),
      )
    }
  }
}

// Whether `most` covers the gaps within the brackets `from..to`.
spec fn Brackets.covers_gaps_within(self, most: Fraction, from: Int, to: Int) -> Bool {
  every filling: Filling {
    if fits(filling, @listed) { is_room_for(most, filling, from, to) }
  }
}

spec fn is_room_for(most: Fraction, filling: Filling, from: Int, to: Int) -> Bool {
  0 <= from <= to <= filling.nonempty().size
    and most.is_at_least(
      gaps_within(filling.nonempty()[..to]) - gaps_within(filling.nonempty()[..from]),
      gini_denominator(filling),
    )
}

proof fn edges_cover_the_gaps(bounded: Brackets, filling: Filling, at: Int, within: Fraction) {
  require fits(filling, bounded.listed), 0 <= at < bounded.extremes.size

  spec pair = bounded.extremes[at].pair
  spec unit = pair.scale * bounded.most_equal.weight() * (pair.scale * bounded.most_equal.total())

  require within.is_ratio(pair.gap(), unit)

  claim within.is_at_least(all_gaps(filling.nonempty()[at]), gini_denominator(filling))

  extremes_straddle_the_data(bounded, filling, at)
  group = filling.nonempty()[at]
  whole = bounded.most_equal.weight() * bounded.most_equal.total()
  table_has_the_sums(bounded, filling)
  textbook.edges_have_the_most_gaps(filling.scaled_pair(pair), group)
  prove gini_denominator(filling) == 2 * whole * filling.per_gap()
  curve.positive_factor(
    2 * pair.gap() * filling.per_gap() - all_gaps(group) * (pair.scale * pair.scale),
    whole,
  )
  fraction.ratio_compares(within, pair.gap(), unit, all_gaps(group), gini_denominator(filling))
}

proof fn edges_cover_one_bracket(bounded: Brackets, at: Int, within: Fraction) {
  require 0 <= at < bounded.extremes.size

  spec pair = bounded.extremes[at].pair

  require within.is_ratio(
    pair.gap(),
    pair.scale * bounded.most_equal.weight() * (pair.scale * bounded.most_equal.total()),
  )

  claim bounded.covers_gaps_within(within, at, at + 1)

  prove every filling: Filling {
    if fits(filling, bounded.listed) { is_room_for(within, filling, at, at + 1) }
  } by {
    edges_cover_the_gaps(bounded, filling, at, within)
  }
}

proof fn edges_give_the_most_gini(
  bounded: Brackets,
  low: Fraction,
  within: Fraction,
  high: Fraction,
) {
  require bounded.covers_gaps_between(low),
    bounded.covers_gaps_within(within, 0, bounded.extremes.size),
    high.is_sum(low, within)

  claim every filling: Filling {
    if fits(filling, bounded.listed) {
      high.is_at_least(gini_numerator(filling), gini_denominator(filling))
    }
  } by {
    inside = gaps_within(filling.nonempty())
    fraction.sum_is_at_least(
      low,
      within,
      high,
      gini_numerator(filling) - inside,
      inside,
      gini_denominator(filling),
    )
  }
}
