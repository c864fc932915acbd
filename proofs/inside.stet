// Why the percentile of any data that fits is within the bounds that its bracket gives.

part of brackets

spec fn are_limits_of(floors: [Fraction], ceilings: [Fraction?], brackets: [Bracket]) -> Bool {
  floors.size == brackets.size
    and ceilings.size == brackets.size
    and (every at, floor in floors { is_floor(floor, brackets, at) })
    and every at, ceiling in ceilings { is_ceiling(ceiling, brackets, at) }
}

spec fn count_of(brackets: [Bracket]) -> Int { brackets.sum(bracket => bracket.count) }

// Whether the brackets before `at` leave this much of the cut at `p`, times its denominator.
spec fn Brackets.is_left(self, left: Int, at: Int, p: Fraction) -> Bool {
  0 <= at <= @listed.size
    and left == p.top() * @most_equal.weight() - count_of(@listed[..at]) * p.bottom()
    and left >= 0
    and (left > 0 or count_of(@listed[..at]) <= 0)
}

spec data Ratio { top: Int, bottom: Int }

// The sign of this says how the mean would compare with `mean`, if n / d of the holders had this
// amount and the others were at an edge.
spec fn Ratio.surplus(self, n: Int, d: Int, mean: Fraction, edge: Fraction) -> Int {
  (@top * edge.bottom() - edge.top() * @bottom) * n * mean.bottom()
    - (mean.top() * edge.bottom() - edge.top() * mean.bottom()) * @bottom * d
}

// What holds of the percentile at `p` of any holders who have that mean and those limits.
spec fn Ratio.is_possible(
  self,
  p: Fraction,
  mean: Fraction,
  floor: Fraction,
  ceiling: Fraction?,
) -> Bool {
  floor.is_at_most(@top, @bottom)
    and @surplus(p.bottom() - p.top(), p.bottom(), mean, floor) <= 0
    and (p.top() != p.bottom() or mean.is_at_most(@top, @bottom))
    and (width(floor, mean) != 0 or mean.is_at_least(@top, @bottom))
    and if ceiling is some(top) {
      top.is_at_least(@top, @bottom)
        and @surplus(p.top(), p.bottom(), mean, top) >= 0
        and (width(mean, top) != 0 or mean.is_at_most(@top, @bottom))
    } else {
      true
    }
}

spec fn Ratio.compares_as(
  self,
  found: Fraction,
  holders: Fraction,
  mean: Fraction,
  edge: Fraction,
) -> Bool {
  surplus = @surplus(holders.top(), holders.bottom(), mean, edge)
  @bottom <= 0
    or (found.is_at_most(@top, @bottom) == (surplus >= 0)
      and found.is_at_least(@top, @bottom) == (surplus <= 0))
}

proof fn balance_compares(
  holders: Fraction,
  mean: Fraction,
  edge: Fraction,
  gap: Fraction,
  stretched: Fraction,
  found: Fraction,
) {
  require holders.top() > 0,
    gap.is_difference(mean, edge),
    stretched.is_quotient(gap, holders),
    found.is_sum(edge, stretched)

  claim every amount: Ratio { amount.compares_as(found, holders, mean, edge) }

  both = mean.bottom() * edge.bottom()
  unit = both * holders.top()
  start = edge.top() * mean.bottom() * holders.top()
  step = width(edge, mean) * holders.bottom()
  fraction.quotient_of_ratios(
    gap,
    holders,
    stretched,
    width(edge, mean),
    both,
    holders.top(),
    holders.bottom(),
  )
  fraction.sum_over_one_bottom(edge, stretched, found, start, step, unit)
  prove every amount: Ratio {
    if amount.bottom > 0 { amount.compares_as(found, holders, mean, edge) }
  } by {
    fraction.ratio_compares(found, start + step, unit, amount.top, amount.bottom)
  }
}

// An amount is `gap` from an edge, and the mean is `mean_gap` from it. At least n / d of the
// weight, `far`, is as far from the edge as that amount.
proof fn far_ones_move_the_mean(gap: Int, mean_gap: Int, far: Int, weight: Int, n: Int, d: Int) {
  require gap >= 0,
    far > 0,
    weight > 0,
    d > 0,
    n * weight <= far * d,
    mean_gap * weight >= gap * far

  claim mean_gap * d >= gap * n and (mean_gap != 0 or gap == 0)
}

proof fn floor_limits_it(
  group: [Mass],
  amount: Ratio,
  p: Fraction,
  mean: Fraction,
  floor: Fraction,
) {
  require textbook.all_have_weight(group),
    textbook.is_inside(group, p.top(), p.bottom(), amount.top)
  require amount.bottom > 0, mean.is_ratio(total_of(group), weight_of(group) * amount.bottom)
  require every mass in group { floor.is_at_most(mass.amount, amount.bottom) }

  claim floor.is_at_most(amount.top, amount.bottom)
  claim amount.surplus(p.bottom() - p.top(), p.bottom(), mean, floor) <= 0
  claim width(floor, mean) != 0 or mean.is_at_least(amount.top, amount.bottom)

  textbook.below_is_all_or_none(group, amount.top + 1)
  edge = floor.top() * amount.bottom
  gap = amount.top * floor.bottom() - edge
  far = weight_of(group) - weight_below(group, amount.top)
  textbook.total_is_at_least(group, amount.top, edge, floor.bottom())
  held = total_of(group) * floor.bottom() - edge * weight_of(group)

  // What the group holds above the floor is its weight times the mean's distance from there.
  prove width(floor, mean) * amount.bottom * weight_of(group) == held * mean.bottom()
  far_ones_move_the_mean(
    gap * mean.bottom(),
    width(floor, mean) * amount.bottom,
    far,
    weight_of(group),
    p.bottom() - p.top(),
    p.bottom(),
  )
}

proof fn ceiling_limits_it(
  group: [Mass],
  amount: Ratio,
  p: Fraction,
  mean: Fraction,
  top: Fraction,
) {
  require textbook.all_have_weight(group),
    textbook.is_inside(group, p.top(), p.bottom(), amount.top)
  require amount.bottom > 0, mean.is_ratio(total_of(group), weight_of(group) * amount.bottom)
  require every mass in group { top.is_at_least(mass.amount, amount.bottom) }

  claim top.is_at_least(amount.top, amount.bottom)
  claim amount.surplus(p.top(), p.bottom(), mean, top) >= 0
  claim width(mean, top) != 0 or mean.is_at_most(amount.top, amount.bottom)

  textbook.below_is_all_or_none(group, amount.top + 1)
  edge = top.top() * amount.bottom
  gap = edge - amount.top * top.bottom()
  far = weight_below(group, amount.top + 1)
  textbook.total_is_at_most(group, amount.top, edge, top.bottom())
  lacking = edge * weight_of(group) - total_of(group) * top.bottom()
  prove width(mean, top) * amount.bottom * weight_of(group) == lacking * mean.bottom()
  far_ones_move_the_mean(
    gap * mean.bottom(),
    width(mean, top) * amount.bottom,
    far,
    weight_of(group),
    p.top(),
    p.bottom(),
  )
}

proof fn inside_is_possible(
  group: [Mass],
  amount: Ratio,
  p: Fraction,
  mean: Fraction,
  floor: Fraction,
  ceiling: Fraction?,
) {
  require textbook.all_have_weight(group),
    textbook.is_inside(group, p.top(), p.bottom(), amount.top)
  require amount.bottom > 0, mean.is_ratio(total_of(group), weight_of(group) * amount.bottom)
  require every mass in group { is_within(mass, floor, ceiling, amount.bottom) }

  claim amount.is_possible(p, mean, floor, ceiling)

  floor_limits_it(group, amount, p, mean, floor)
  if ceiling is some(top) { ceiling_limits_it(group, amount, p, mean, top) }
  if p.top() == p.bottom() {
    prove weight_below(group, amount.top + 1) == weight_of(group)
    textbook.mean_is_under(group, amount.top)
    fraction.ratio_compares(
      mean,
      total_of(group),
      weight_of(group) * amount.bottom,
      amount.top,
      amount.bottom,
    )
  }
}

proof fn counts_of_a_prefix(filling: Filling, brackets: [Bracket], count: Int) {
  require fits(filling, brackets), 0 <= count <= brackets.size

  claim weight_of(joined(filling.groups[..count]))
    == count_of(brackets[..count]) * filling.per_count

  if count > 0 { counts_of_a_prefix(filling, brackets, count - 1) }
}

proof fn joining_keeps_over(lower: [Mass], groups: [[Mass]]) {
  require every group in groups { is_under(lower, group) }

  claim is_under(lower, joined(groups))

  if groups.size > 0 { joining_keeps_over(lower, groups[..groups.size - 1]) }
}

proof fn joining_keeps_weight(groups: [[Mass]]) {
  require every group in groups { textbook.all_have_weight(group) }

  claim textbook.all_have_weight(joined(groups))

  if groups.size > 0 { joining_keeps_weight(groups[..groups.size - 1]) }
}

proof fn bracket_is_in_the_middle(filling: Filling, brackets: [Bracket], at: Int) {
  require fits(filling, brackets), 0 <= at < brackets.size

  spec lower = joined(filling.groups[..at])
  spec upper = joined(filling.groups[at + 1..])

  claim joined(filling.groups) == lower + filling.groups[at] + upper
  claim is_under(lower, filling.groups[at]) and is_under(filling.groups[at], upper)
  claim textbook.all_have_weight(lower) and textbook.all_have_weight(upper)

  textbook.joining_in_two(filling.groups, at + 1)
  textbook.joining_keeps_under(filling.groups[..at], filling.groups[at])
  joining_keeps_over(filling.groups[at], filling.groups[at + 1..])
  joining_keeps_weight(filling.groups[..at])
}

proof fn percentile_is_inside(
  bounded: Brackets,
  filling: Filling,
  at: Int,
  p: Fraction,
  left: Int,
  inside: Fraction,
  amount: Int,
) {
  require fits(filling, bounded.listed), bounded.is_left(left, at, p), at < bounded.listed.size

  spec count = bounded.listed[at].count

  require count > 0, left <= count * p.bottom(), inside.is_ratio(left, count * p.bottom())
  require is_percentile(joined(filling.groups), p.top(), p.bottom(), amount)

  claim textbook.is_inside(filling.groups[at], inside.top(), inside.bottom(), amount)

  group = filling.groups[at]
  lower = joined(filling.groups[..at])
  prove has_sums(group, count, bounded.listed[at].total, filling)
  table_has_the_sums(bounded, filling)
  counts_of_a_prefix(filling, bounded.listed, at)
  bracket_is_in_the_middle(filling, bounded.listed, at)
  textbook.first_is_the_percentile(joined(filling.groups), p.top(), p.bottom(), amount)
  prove left * filling.per_count <= weight_of(group) * p.bottom()
  textbook.percentile_is_in_the_middle(
    lower,
    group,
    joined(filling.groups[at + 1..]),
    p.top(),
    p.bottom(),
    amount,
    left * filling.per_count,
  )
  share_is_a_cut(
    inside,
    left * filling.per_count,
    p.bottom(),
    weight_of(group),
    weight_below(group, amount),
    weight_below(group, amount + 1),
  )
}

proof fn share_is_a_cut(share: Fraction, left: Int, d: Int, weight: Int, low: Int, high: Int) {
  require d > 0, share.is_ratio(left, weight * d), low * d <= left <= high * d

  claim low * share.bottom() <= share.top() * weight <= high * share.bottom()

  prove (left - low * d) * share.bottom() >= 0 and (high * d - left) * share.bottom() >= 0
}

proof fn percentile_is_bounded(
  bounded: Brackets,
  at: Int,
  p: Fraction,
  left: Int,
  inside: Fraction,
  mean: Fraction,
  bounds: PercentileBounds,
) {
  require bounded.is_left(left, at, p), at < bounded.listed.size

  spec bracket = bounded.listed[at]
  spec floor = bounded.floors[at]
  spec ceiling = bounded.ceilings[at]

  require bracket.count > 0,
    left <= bracket.count * p.bottom(),
    inside.is_ratio(left, bracket.count * p.bottom()),
    mean.is_ratio(bracket.total, bracket.count)
  require every amount: Ratio {
    if amount.is_possible(inside, mean, floor, ceiling) { bounds.has(amount.top, amount.bottom) }
  }

  claim bounds.hold_for(bounded.listed, p)

  prove every filling: Filling {
    every level: Level {
      if fits(filling, bounded.listed)
          and is_percentile(joined(filling.groups), p.top(), p.bottom(), level.amount) {
        bounds.has(level.amount, filling.per_amount)
      }
    }
  } by {
    group = filling.groups[at]
    percentile_is_inside(bounded, filling, at, p, left, inside, level.amount)
    prove every mass in group { is_within(mass, floor, ceiling, filling.per_amount) } by {
      limits_hold(filling, bounded.listed, at, mass, floor, ceiling)
    }

    inside_is_possible(
      group,
      Ratio { top: level.amount, bottom: filling.per_amount },
      inside,
      mean,
      floor,
      ceiling,
    )
  }
}
