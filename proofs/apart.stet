// Facts about groups whose amounts don't overlap, as those of brackets don't.

part of textbook

internal spec fn are_all_valid(groups: [[Mass]]) -> Bool {
  every group in groups { are_valid(group) }
}

internal proof fn joining_keeps_valid(groups: [[Mass]]) {
  require are_all_valid(groups)

  claim are_valid(joined(groups))

  if groups.size > 0 { joining_keeps_valid(groups[..groups.size - 1]) }
}

internal proof fn joining_in_two(groups: [[Mass]], count: Int) {
  require 0 <= count <= groups.size

  claim joined(groups) == joined(groups[..count]) + joined(groups[count..])

  if count < groups.size { joining_in_two(groups[..groups.size - 1], count) }
}

internal proof fn joining_keeps_under(groups: [[Mass]], upper: [Mass]) {
  require every group in groups { is_under(group, upper) }

  claim is_under(joined(groups), upper)

  if groups.size > 0 { joining_keeps_under(groups[..groups.size - 1], upper) }
}

internal proof fn gaps_across_a_divide(lower: [Mass], upper: [Mass]) {
  require is_under(lower, upper)

  claim gaps_across(upper, lower)
    == weight_of(lower) * total_of(upper) - weight_of(upper) * total_of(lower)

  if upper.last() is some(last) {
    gaps_across_a_divide(lower, upper[..upper.size - 1])
    gaps_from_the_top(last, lower)
  }
}

internal proof fn means_rise_across_a_divide(lower: [Mass], upper: [Mass]) {
  require is_under(lower, upper), are_valid(lower), are_valid(upper)

  claim total_of(lower) * weight_of(upper) <= total_of(upper) * weight_of(lower)

  gaps_across_a_divide(lower, upper)
  gaps_across_cover_the_means(upper, lower)
}

proof fn shortfall_covers_all(masses: [Mass], amount: Int) {
  require are_valid(masses)

  claim shortfall(masses, amount) >= max(amount * weight_of(masses) - total_of(masses), 0)

  if masses.size > 0 { shortfall_covers_all(masses[..masses.size - 1], amount) }
}

internal proof fn shortfall_covers_a_prefix(groups: [[Mass]], count: Int, amount: Int) {
  require are_all_valid(groups), 0 <= count <= groups.size

  claim shortfall(joined(groups), amount)
    >= amount * weight_of(joined(groups[..count])) - total_of(joined(groups[..count]))

  lower = joined(groups[..count])
  upper = joined(groups[count..])
  joining_in_two(groups, count)
  shortfall_covers_all(lower, amount)
  shortfall_covers_all(upper, amount)
}

internal proof fn mean_is_under(masses: [Mass], amount: Int) {
  require every mass in masses { mass.weight >= 0 and mass.amount <= amount }

  claim total_of(masses) <= amount * weight_of(masses)

  if masses.size > 0 { mean_is_under(masses[..masses.size - 1], amount) }
}

internal proof fn mean_is_over(masses: [Mass], amount: Int) {
  require every mass in masses { mass.weight >= 0 and mass.amount >= amount }

  claim total_of(masses) >= amount * weight_of(masses)

  if masses.size > 0 { mean_is_over(masses[..masses.size - 1], amount) }
}

// Returns where a group's lowest amount is, or its highest.
internal spec fn poorest(group: [Mass]) -> Int {
  claim if group.size > 0 {
    0 <= result < group.size and every mass in group { group[result].amount <= mass.amount }
  }

  if group.size <= 1 { return 0 }
  earlier = poorest(group[..group.size - 1])
  if group[earlier].amount <= group[group.size - 1].amount { earlier } else { group.size - 1 }
}

internal spec fn richest(group: [Mass]) -> Int {
  claim if group.size > 0 {
    0 <= result < group.size and every mass in group { group[result].amount >= mass.amount }
  }

  if group.size <= 1 { return 0 }
  earlier = richest(group[..group.size - 1])
  if group[earlier].amount >= group[group.size - 1].amount { earlier } else { group.size - 1 }
}

// Whether nobody in the first `count` groups has more than an amount, and nobody else has less.
internal spec fn divides(amount: Int, groups: [[Mass]], count: Int) -> Bool {
  every at, group in groups {
    every mass in group {
      if at < count { mass.amount <= amount } else { mass.amount >= amount }
    }
  }
}

proof fn shortfall_on_one_side(group: [Mass], amount: Int) {
  claim if every mass in group { mass.amount <= amount } {
    shortfall(group, amount) == amount * weight_of(group) - total_of(group)
  }

  claim if every mass in group { mass.amount >= amount } { shortfall(group, amount) == 0 }

  if group.size > 0 { shortfall_on_one_side(group[..group.size - 1], amount) }
}

proof fn shortfall_at_a_divide(groups: [[Mass]], count: Int, amount: Int) {
  require 0 <= count <= groups.size, divides(amount, groups, count)

  claim shortfall(joined(groups), amount)
    == amount * weight_of(joined(groups[..count])) - total_of(joined(groups[..count]))

  if groups.last() is some(last) {
    earlier = groups[..groups.size - 1]
    shortfall_at_a_divide(earlier, min(count, earlier.size), amount)
    shortfall_on_one_side(last, amount)
    prove shortfall(joined(earlier) + last, amount)
      == shortfall(joined(earlier), amount) + shortfall(last, amount)
  }
}

// A curve is nowhere below its tangent at the end of a group.
internal proof fn cut_is_over_a_tangent(groups: [[Mass]], count: Int, amount: Int, cut: Cut) {
  require 0 <= count <= groups.size,
    divides(amount, groups, count),
    are_valid(joined(groups)),
    is_cut(joined(groups), cut)

  spec lower = joined(groups[..count])

  claim held_under(joined(groups), cut)
    >= total_of(lower) * cut.d
      + amount * (cut.n * weight_of(joined(groups)) - weight_of(lower) * cut.d)

  shortfall_at_a_divide(groups, count, amount)
  cut_holds_most(joined(groups), cut, amount)
}
