// Facts about the definitions alone.

part of textbook

// Whether two lists have the same sums, which is all that a curve depends on.
internal spec fn are_alike(a: [Mass], b: [Mass]) -> Bool {
  all_gaps(a) == all_gaps(b)
    and weight_of(a) == weight_of(b)
    and total_of(a) == total_of(b)
    and every level: Level {
      weight_below(a, level.amount) == weight_below(b, level.amount)
        and total_below(a, level.amount) == total_below(b, level.amount)
    }
}

proof fn order_is_ignored(a: [Mass], b: [Mass]) {
  require is_permutation(a, b)

  claim are_alike(a, b)
}

proof fn weightless_is_ignored(masses: [Mass]) {
  claim are_alike(masses.filter(has_weight), masses)

  kept = masses.filter(has_weight)

  sum_same(kept, one => gaps_from(one, kept), one => gaps_from(one, masses))
  prove every one in masses { has_weight(one) or gaps_from(one, masses) == 0 }
}

internal proof fn gaps_from_the_top(top: Mass, masses: [Mass]) {
  require every mass in masses { mass.amount <= top.amount }

  claim gaps_from(top, masses) == top.weight * (top.amount * weight_of(masses) - total_of(masses))

  if masses.size > 0 { gaps_from_the_top(top, masses[..masses.size - 1]) }
}

internal proof fn gaps_after_push(masses: [Mass], next: Mass) {
  claim all_gaps(masses + [next]) == all_gaps(masses) + 2 * gaps_from(next, masses)

  longer = masses + [next]

  prove masses.sum(one => gaps_from(one, longer)) == all_gaps(masses) + gaps_from(next, masses)
}

internal proof fn gaps_are_bounded(masses: [Mass]) {
  require every mass in masses { mass.amount >= 0 and mass.weight >= 0 }

  claim 0 <= all_gaps(masses) <= 2 * weight_of(masses) * total_of(masses)

  if masses.last() is some(last) {
    earlier = masses[..masses.size - 1]
    gaps_are_bounded(earlier)
    gaps_from_are_bounded(last, earlier)
    gaps_after_push(earlier, last)
  }
}

proof fn gaps_from_are_bounded(one: Mass, masses: [Mass]) {
  require one.amount >= 0, one.weight >= 0
  require every mass in masses { mass.amount >= 0 and mass.weight >= 0 }

  claim 0
    <= gaps_from(one, masses)
    <= one.weight * (one.amount * weight_of(masses) + total_of(masses))

  if masses.last() is some(last) {
    gaps_from_are_bounded(one, masses[..masses.size - 1])
    prove 0 <= gap(one, last) <= one.weight * last.weight * (one.amount + last.amount)
  }
}

spec fn is_multiple(scaled: [Mass], masses: [Mass], factor: Int) -> Bool {
  scaled.size == masses.size and every at, mass in masses {
    scaled[at].amount == mass.amount * factor and scaled[at].weight == mass.weight
  }
}

internal proof fn sums_scale(masses: [Mass], scaled: [Mass], factor: Int) {
  require factor > 0, is_multiple(scaled, masses, factor)

  claim all_gaps(scaled) == all_gaps(masses) * factor
  claim total_of(scaled) == total_of(masses) * factor and weight_of(scaled) == weight_of(masses)

  if masses.size > 0 {
    last = masses.size - 1
    sums_scale(masses[..last], scaled[..last], factor)
    gaps_from_scale(masses[last], scaled[last], masses[..last], scaled[..last], factor)
    gaps_after_push(masses[..last], masses[last])
    gaps_after_push(scaled[..last], scaled[last])
    prove masses[..last] + [masses[last]] == masses and scaled[..last] + [scaled[last]] == scaled
  }
}

proof fn gaps_from_scale(one: Mass, larger: Mass, masses: [Mass], scaled: [Mass], factor: Int) {
  require factor > 0, is_multiple(scaled, masses, factor)
  require larger.amount == one.amount * factor, larger.weight == one.weight

  claim gaps_from(larger, scaled) == gaps_from(one, masses) * factor

  if masses.size > 0 {
    last = masses.size - 1
    gaps_from_scale(one, larger, masses[..last], scaled[..last], factor)
    prove gap(larger, scaled[last]) == gap(one, masses[last]) * factor
  }
}

// Those below an amount are the first `count`.
internal proof fn below_is_a_prefix(masses: [Mass], count: Int, amount: Int) {
  require 0 <= count <= masses.size
  require every at, mass in masses { (mass.amount < amount) == (at < count) }

  claim weight_below(masses, amount) == weight_of(masses[..count])
  claim total_below(masses, amount) == total_of(masses[..count])

  if masses.size > 0 {
    below_is_a_prefix(masses[..masses.size - 1], min(count, masses.size - 1), amount)
  }
}

// What it would take to raise everyone to an amount.
internal spec fn shortfall(masses: [Mass], amount: Int) -> Int {
  amount * weight_below(masses, amount) - total_below(masses, amount)
}

internal proof fn one_amount_between(masses: [Mass], amount: Int) {
  claim total_below(masses, amount + 1) - total_below(masses, amount)
    == amount * (weight_below(masses, amount + 1) - weight_below(masses, amount))

  if masses.size > 0 { one_amount_between(masses[..masses.size - 1], amount) }
}

// Raising just those below `limit` to an amount never takes more than raising all who need it.
proof fn shortfall_is_largest(masses: [Mass], amount: Int, limit: Int) {
  require are_valid(masses)

  claim shortfall(masses, amount)
    >= amount * weight_below(masses, limit) - total_below(masses, limit)

  if masses.size > 0 {
    shortfall_is_largest(masses[..masses.size - 1], amount, limit)
  }
}

internal proof fn below_is_bounded(masses: [Mass], amount: Int) {
  require are_valid(masses)

  claim 0 <= weight_below(masses, amount) <= weight_of(masses)
}

// With any other amount in its place, the formula for what's under a cut gives no more. So where
// several amounts fit a cut, they all give one share.
internal proof fn cut_holds_most(masses: [Mass], cut: Cut, amount: Int) {
  require are_valid(masses), is_cut(masses, cut)

  claim held_under(masses, Cut { ..cut, amount }) <= held_under(masses, cut)

  one_amount_between(masses, cut.amount)
  limit = if amount > cut.amount { cut.amount + 1 } else { cut.amount }
  shortfall_is_largest(masses, amount, limit)
  left = cut.n * weight_of(masses) - weight_below(masses, limit) * cut.d
  prove held_under(masses, cut) == total_below(masses, limit) * cut.d + cut.amount * left
}

internal proof fn kept_are_alike(kept: [Mass], masses: [Mass]) {
  require are_kept_from(kept, masses)

  claim are_alike(kept, masses)

  order_is_ignored(kept, masses.filter(has_weight))
  weightless_is_ignored(masses)
}

internal proof fn groups_are_kept(kept: [Mass], masses: [Mass], label: Text) {
  require are_kept_from(kept, masses)

  claim are_alike(in_group(kept, label), in_group(masses, label))

  kept_are_alike(in_group(kept, label), in_group(masses, label))
}

internal proof fn groups_rise_too(masses: [Mass], label: Text) {
  require is_rising(masses)

  claim is_rising(in_group(masses, label))

  if masses.last() is some(last) {
    earlier = masses[..masses.size - 1]
    groups_rise_too(earlier, label)
  }
}
