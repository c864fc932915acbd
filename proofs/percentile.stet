// Facts about percentiles.

part of textbook

// The same as `is_percentile`, in terms of sums alone.
internal spec fn is_first_to_reach(masses: [Mass], n: Int, d: Int, amount: Int) -> Bool {
  below = weight_below(masses, amount)
  d > 0
    and below < weight_below(masses, amount + 1)
    and reaches(masses, n, d, amount)
    and (below == 0 or below * d < n * weight_of(masses))
}

internal proof fn below_only_grows(masses: [Mass], low: Int, high: Int) {
  require are_valid(masses), low <= high

  claim 0 <= weight_below(masses, low) <= weight_below(masses, high)
  claim (weight_below(masses, low) < weight_below(masses, high))
    == any mass in masses { mass.weight > 0 and low <= mass.amount < high }

  if masses.size > 0 { below_only_grows(masses[..masses.size - 1], low, high) }
}

// Returns the position of the richest holder who has less than an amount, or -1.
spec fn richest_below(masses: [Mass], amount: Int) -> Int {
  claim -1 <= result < masses.size
  claim if result >= 0 { masses[result].weight > 0 and masses[result].amount < amount }
  claim every mass in masses {
    if mass.weight > 0 and mass.amount < amount {
      result >= 0 and mass.amount <= masses[result].amount
    }
  }

  last = masses.last() else return -1
  earlier = richest_below(masses[..masses.size - 1], amount)
  if last.weight <= 0 or last.amount >= amount { return earlier }
  if earlier >= 0 and masses[earlier].amount >= last.amount { earlier } else { masses.size - 1 }
}

internal proof fn first_is_the_percentile(masses: [Mass], n: Int, d: Int, amount: Int) {
  require are_valid(masses)

  claim is_first_to_reach(masses, n, d, amount) == is_percentile(masses, n, d, amount)

  below_only_grows(masses, amount, amount + 1)
  if is_first_to_reach(masses, n, d, amount) {
    prove every mass in masses {
      if mass.weight > 0 and mass.amount < amount { not reaches(masses, n, d, mass.amount) }
    } by {
      below_only_grows(masses, mass.amount, mass.amount + 1)
      below_only_grows(masses, mass.amount + 1, amount)
    }
  } else {
    at = richest_below(masses, amount)
    if at >= 0 {
      below_only_grows(masses, masses[at].amount + 1, amount)
    } else {
      prove weight_below(masses, amount) == 0
    }
  }
}

internal proof fn nothing_is_held(masses: [Mass]) {
  require are_valid(masses)

  claim total_of(masses) >= 0 and weight_below(masses, 0) == 0
  claim if total_of(masses) == 0 { weight_below(masses, 1) == weight_of(masses) }

  if masses.size > 0 { nothing_is_held(masses[..masses.size - 1]) }
}

internal proof fn alike_share_percentiles(a: [Mass], b: [Mass], n: Int, d: Int) {
  require are_valid(a), are_valid(b), are_alike(a, b)

  claim every level: Level {
    is_percentile(a, n, d, level.amount) == is_percentile(b, n, d, level.amount)
  } by {
    first_is_the_percentile(a, n, d, level.amount)
  }
}

proof fn below_scales(masses: [Mass], scaled: [Mass], factor: Int, amount: Int) {
  require factor > 0, is_multiple(scaled, masses, factor)

  claim weight_below(scaled, amount * factor) == weight_below(masses, amount)
  claim weight_below(scaled, amount * factor + 1) == weight_below(masses, amount + 1)

  if masses.size > 0 {
    last = masses.size - 1
    below_scales(masses[..last], scaled[..last], factor, amount)
  }
}

internal proof fn percentiles_scale(masses: [Mass], scaled: [Mass], factor: Int, n: Int, d: Int) {
  require factor > 0, is_multiple(scaled, masses, factor), are_valid(masses)

  claim every before: Level {
    every after: Level {
      if is_percentile(masses, n, d, before.amount) and is_percentile(scaled, n, d, after.amount) {
        after.amount == before.amount * factor
      }
    }
  } by {
    below_scales(masses, scaled, factor, before.amount)
    first_is_the_percentile(masses, n, d, before.amount)
    first_is_the_percentile(scaled, n, d, before.amount * factor)
  }
}

// Whether an amount is at the cut n / d of a group, and is from its lowest amount to its highest.
internal spec fn is_inside(group: [Mass], n: Int, d: Int, amount: Int) -> Bool {
  is_cut(group, Cut { n, d, amount })
    and weight_below(group, amount) < weight_of(group)
    and weight_below(group, amount + 1) > 0
}

internal proof fn below_is_all_or_none(masses: [Mass], amount: Int) {
  require all_have_weight(masses)

  claim 0 <= weight_below(masses, amount) <= weight_of(masses)
  claim (weight_below(masses, amount) > 0) == any mass in masses { mass.amount < amount }
  claim (weight_below(masses, amount) < weight_of(masses))
    == any mass in masses { mass.amount >= amount }

  if masses.size > 0 { below_is_all_or_none(masses[..masses.size - 1], amount) }
}

// Nobody in the upper group is below an amount until everyone in the lower one is.
proof fn lower_fills_first(lower: [Mass], upper: [Mass], amount: Int) {
  require all_have_weight(lower), all_have_weight(upper), is_under(lower, upper)

  claim 0 <= weight_below(lower, amount) <= weight_of(lower)
  claim 0 <= weight_below(upper, amount) <= weight_of(upper)
  claim weight_below(upper, amount) == 0 or weight_below(lower, amount) == weight_of(lower)
}

// `left` is what the lower holders leave of the cut, times d.
internal proof fn percentile_is_in_the_middle(
  lower: [Mass],
  middle: [Mass],
  upper: [Mass],
  n: Int,
  d: Int,
  amount: Int,
  left: Int,
) {
  require all_have_weight(lower), all_have_weight(middle), all_have_weight(upper)
  require is_under(lower, middle), is_under(middle, upper), weight_of(middle) > 0
  require is_first_to_reach(lower + middle + upper, n, d, amount)
  require left == n * weight_of(lower + middle + upper) - weight_of(lower) * d
  require 0 <= left <= weight_of(middle) * d, left > 0 or weight_of(lower) == 0

  claim weight_below(middle, amount) * d <= left <= weight_below(middle, amount + 1) * d
  claim weight_below(middle, amount) < weight_of(middle) and weight_below(middle, amount + 1) > 0

  lower_fills_first(lower, middle, amount)
  lower_fills_first(lower, middle, amount + 1)
  lower_fills_first(middle, upper, amount)
  lower_fills_first(middle, upper, amount + 1)
  all = lower + middle + upper
  prove weight_below(all, amount)
    == weight_below(lower, amount) + weight_below(middle, amount) + weight_below(upper, amount)
  prove weight_below(all, amount + 1)
    == weight_below(lower, amount + 1)
      + weight_below(middle, amount + 1)
      + weight_below(upper, amount + 1)
}

// Those with an amount or less have no more than it, and the others have no more than top / bottom.
internal proof fn total_is_at_most(masses: [Mass], amount: Int, top: Int, bottom: Int) {
  require all_have_weight(masses), bottom > 0, every mass in masses { mass.amount * bottom <= top }

  claim top * weight_of(masses) - total_of(masses) * bottom
    >= (top - amount * bottom) * weight_below(masses, amount + 1)

  if masses.last() is some(last) {
    total_is_at_most(masses[..masses.size - 1], amount, top, bottom)
    prove (top - last.amount * bottom) * last.weight >= 0
  }
}

internal proof fn total_is_at_least(masses: [Mass], amount: Int, top: Int, bottom: Int) {
  require all_have_weight(masses), bottom > 0, every mass in masses { mass.amount * bottom >= top }

  claim total_of(masses) * bottom - top * weight_of(masses)
    >= (amount * bottom - top) * (weight_of(masses) - weight_below(masses, amount))

  if masses.last() is some(last) {
    total_is_at_least(masses[..masses.size - 1], amount, top, bottom)
    prove (last.amount * bottom - top) * last.weight >= 0
  }
}
