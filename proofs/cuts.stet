// Facts about what lies under the cut at a percentile.

part of textbook

internal proof fn first_is_the_cut(masses: [Mass], n: Int, d: Int, amount: Int) {
  require are_valid(masses), is_first_to_reach(masses, n, d, amount), n >= 0

  claim cut_at(masses, n, d) == Cut { n, d, amount }
  claim is_percentile(masses, n, d, amount) and is_cut(masses, Cut { n, d, amount })

  first_is_the_percentile(masses, n, d, amount)
  percentile_is_the_cut(masses, n, d, amount)
  below_is_bounded(masses, amount)
}

internal proof fn percentile_is_the_cut(masses: [Mass], n: Int, d: Int, amount: Int) {
  require is_percentile(masses, n, d, amount)

  claim cut_at(masses, n, d) == Cut { n, d, amount }

  prove every mass in masses {
    is_percentile(masses, n, d, mass.amount) == (mass.amount == amount)
  }

  prove cut_at(masses, n, d).amount == amount by { unfold cut_at(masses, n, d) }
}

internal proof fn any_cut_gives_the_share(masses: [Mass], cut: Cut, top: Int, bottom: Int) {
  require are_valid(masses), is_cut(masses, cut), is_bottom_share(masses, cut.n, cut.d, top, bottom)

  claim top * (total_of(masses) * cut.d) == held_under(masses, cut) * bottom

  prove every other: Cut {
    if other.n == cut.n and other.d == cut.d and is_cut(masses, other) {
      held_under(masses, other) == held_under(masses, cut)
    }
  } by {
    cut_holds_most(masses, cut, other.amount)
    cut_holds_most(masses, other, cut.amount)
  }
}

// Whether those below an amount are the first `count`.
internal spec fn is_parted_at(masses: [Mass], count: Int, amount: Int) -> Bool {
  0 <= count <= masses.size and every at, mass in masses { (mass.amount < amount) == (at < count) }
}

internal proof fn group_below_is_a_prefix(masses: [Mass], count: Int, amount: Int, label: Text) {
  require is_parted_at(masses, count, amount)

  claim weight_below(in_group(masses, label), amount) == weight_of(in_group(masses[..count], label))

  if masses.size > 0 {
    group_below_is_a_prefix(masses[..masses.size - 1], min(count, masses.size - 1), amount, label)
  }
}
