// Facts about what lies under the cut at a percentile.

part of textbook

internal proof fn first_is_the_cut(masses: [Mass], n: Int, d: Int, amount: Int) {
  require are_valid(masses), is_first_to_reach(masses, n, d, amount), n >= 0

  claim cut_at(masses, n, d) == Cut { n, d, amount }
  claim is_percentile(masses, n, d, amount) and is_cut(masses, Cut { n, d, amount })

  first_is_the_percentile(masses, n, d, amount)
}

internal proof fn any_cut_gives_the_share(masses: [Mass], cut: Cut, top: Int, bottom: Int) {
  require are_valid(masses), is_cut(masses, cut), is_bottom_share(masses, cut.n, cut.d, top, bottom)

  claim top * (total_of(masses) * cut.d) == held_under(masses, cut) * bottom

  prove every other: Cut {
    if other.n == cut.n and other.d == cut.d and is_cut(masses, other) {
      held_under(masses, other) == held_under(masses, cut)
    }
  } by {
    cut_holds_most(masses, cut, other.amount)
    cut_holds_most(masses, other, cut.amount)
  }
}

// Whether those below an amount are the first `count`.
internal spec fn is_parted_at(masses: [Mass], count: Int, amount: Int) -> Bool {
  0 <= count <= masses.size and every at, mass in masses { (mass.amount < amount) == (at < count) }
}

internal proof fn group_below_is_a_prefix(masses: [Mass], count: Int, amount: Int, label: Text) {
  require is_parted_at(masses, count, amount)

  claim weight_below(in_group(masses, label), amount) == weight_of(in_group(masses[..count], label))

  if masses.size > 0 {
    group_below_is_a_prefix(masses[..masses.size - 1], min(count, masses.size - 1), amount, label)
  }
}

internal proof fn alike_share_a_cut(a: [Mass], b: [Mass], n: Int, d: Int) {
  spec cut = cut_at(a, n, d)

  require are_valid(a), are_valid(b), are_alike(a, b), is_percentile(a, n, d, cut.amount)

  claim cut_at(b, n, d) == cut and is_percentile(b, n, d, cut.amount)
  claim held_under(b, cut) == held_under(a, cut)

  alike_share_percentiles(a, b, n, d)
}

proof fn alike_share_a_tie(a: [Mass], b: [Mass], amount: Int) {
  require are_alike(a, b)

  claim weight_below(a, amount) == weight_below(b, amount)
  claim weight_below(a, amount + 1) == weight_below(b, amount + 1)
}

internal proof fn alike_share_the_lowest(a: [Mass], b: [Mass], cut: Cut) {
  require are_alike(a, b)

  claim every level: Level {
    is_lowest_above(a, cut, level.amount) == is_lowest_above(b, cut, level.amount)
  }
}

internal proof fn alike_weigh_the_same(
  in_a: [Mass],
  in_b: [Mass],
  a: [Mass],
  b: [Mass],
  from: Cut,
  to: Cut,
) {
  require are_alike(in_a, in_b), are_alike(a, b)

  claim weight_inside(in_a, a, from, to) == weight_inside(in_b, b, from, to)

  alike_share_a_tie(a, b, from.amount)
  alike_share_a_tie(a, b, to.amount)
  alike_share_a_tie(in_a, in_b, from.amount)
  alike_share_a_tie(in_a, in_b, to.amount)
}

proof fn ends_have_none_or_all(masses: [Mass], amount: Int, label: Text) {
  require are_valid(masses)

  spec own = in_group(masses, label)

  claim 0 <= weight_below(masses, amount) <= weight_of(masses)
  claim if weight_below(masses, amount) == 0 {
    total_below(masses, amount) == 0 and weight_below(own, amount) == 0
  }

  claim if weight_below(masses, amount) == weight_of(masses) {
    total_below(masses, amount) == total_of(masses) and weight_below(own, amount) == weight_of(own)
  }

  if masses.size > 0 {
    ends_have_none_or_all(masses[..masses.size - 1], amount, label)
  }
}

internal proof fn cuts_at_the_ends(masses: [Mass], cut: Cut, label: Text) {
  require are_valid(masses), is_percentile(masses, cut.n, cut.d, cut.amount)

  spec own = in_group(masses, label)

  claim slices_of(masses, cut) > 0
  claim if cut.n == 0 {
    held_under(masses, cut) == 0 and weight_under(own, masses, cut) == 0
  }

  claim if cut.n == cut.d {
    held_under(masses, cut) == total_of(masses) * cut.d
      and weight_under(own, masses, cut) == weight_of(own) * slices_of(masses, cut)
  }

  first_is_the_percentile(masses, cut.n, cut.d, cut.amount)
  ends_have_none_or_all(masses, cut.amount, label)
  ends_have_none_or_all(masses, cut.amount + 1, label)
  one_amount_between(masses, cut.amount)
}

internal proof fn all_weigh_the_span(masses: [Mass], from: Cut, to: Cut) {
  claim weight_inside(masses, masses, from, to)
    == (to.n * from.d - from.n * to.d) * weight_of(masses) * weight_at(masses, from.amount)
      * weight_at(masses, to.amount)
}
