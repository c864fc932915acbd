// Why the gaps within groups and between their means never add up to more than all the gaps.

part of textbook

// The gaps between a member of `a` and a member of `b`.
internal spec fn gaps_across(a: [Mass], b: [Mass]) -> Int { a.sum(one => gaps_from(one, b)) }

internal proof fn gaps_of_both(a: [Mass], b: [Mass]) {
  claim all_gaps(a + b) == all_gaps(a) + all_gaps(b) + 2 * gaps_across(b, a)

  if b.last() is some(last) {
    earlier = b[..b.size - 1]
    gaps_of_both(a, earlier)
    gaps_after_push(a + earlier, last)
    gaps_after_push(earlier, last)
  }
}

proof fn gaps_from_cover_the_mean(one: Mass, masses: [Mass]) {
  require one.weight >= 0, every mass in masses { mass.weight >= 0 }

  spec lead = one.weight * (one.amount * weight_of(masses) - total_of(masses))

  claim gaps_from(one, masses) >= max(lead, -lead)

  if masses.last() is some(last) {
    gaps_from_cover_the_mean(one, masses[..masses.size - 1])
    prove gap(one, last) >= one.weight * last.weight * (one.amount - last.amount)
  }
}

proof fn gaps_across_cover_the_means(a: [Mass], b: [Mass]) {
  require every mass in a { mass.weight >= 0 }, every mass in b { mass.weight >= 0 }

  spec lead = total_of(a) * weight_of(b) - total_of(b) * weight_of(a)

  claim gaps_across(a, b) >= max(lead, -lead)

  if a.last() is some(last) {
    gaps_across_cover_the_means(a[..a.size - 1], b)
    gaps_from_cover_the_mean(last, b)
  }
}

internal spec fn have_no_negative_weight(groups: [[Mass]]) -> Bool {
  every group in groups {
    every mass in group { mass.weight >= 0 }
  }
}

proof fn gaps_across_cover_all_means(one: [Mass], groups: [[Mass]]) {
  require have_no_negative_weight(groups), every mass in one { mass.weight >= 0 }

  claim gaps_across(one, joined(groups))
    >= mean_gaps_from(Sums { weight: weight_of(one), total: total_of(one) }, sums_of(groups))

  if groups.last() is some(last) {
    earlier = groups[..groups.size - 1]
    gaps_across_cover_all_means(one, earlier)
    gaps_across_cover_the_means(one, last)
    prove gaps_across(one, joined(earlier) + last)
      == gaps_across(one, joined(earlier)) + gaps_across(one, last)
  }
}

internal proof fn mean_gaps_after_push(sums: [Sums], next: Sums) {
  claim mean_gaps(sums + [next]) == mean_gaps(sums) + 2 * mean_gaps_from(next, sums)

  longer = sums + [next]

  prove sums.sum(one => mean_gaps_from(one, longer)) == mean_gaps(sums) + mean_gaps_from(next, sums)
}

internal proof fn parts_fit_in_the_whole(groups: [[Mass]]) {
  require have_no_negative_weight(groups)

  claim gaps_within(groups) >= 0 and gaps_between(groups) >= 0
  claim gaps_within(groups) + gaps_between(groups) <= all_gaps(joined(groups))

  if groups.last() is some(last) {
    earlier = groups[..groups.size - 1]
    sums = Sums { weight: weight_of(last), total: total_of(last) }
    parts_fit_in_the_whole(earlier)
    gaps_of_both(joined(earlier), last)
    gaps_across_cover_all_means(last, earlier)
    gaps_across_cover_the_means(last, last)
    prove sums_of(groups) == sums_of(earlier) + [sums]
    mean_gaps_after_push(sums_of(earlier), sums)
    prove mean_gaps_from(sums, sums_of(earlier)) >= 0
  }
}

internal proof fn order_of_means_is_ignored(a: [Sums], b: [Sums]) {
  require is_permutation(a, b)

  claim mean_gaps(a) == mean_gaps(b)
}

internal proof fn groups_make_the_whole(masses: [Mass], labels: [Text]) {
  require labels.all_distinct(label => label), every mass in masses { labels.has(mass.group) }

  claim are_alike(joined(by_label(masses, labels)), masses)

  groups_make_their_part(masses, labels)
  order_is_ignored(joined(by_label(masses, labels)), masses)
}

proof fn groups_make_their_part(masses: [Mass], labels: [Text]) {
  require labels.all_distinct(label => label)

  claim is_permutation(
    joined(by_label(masses, labels)),
    masses.filter(mass => labels.has(mass.group)),
  )

  if labels.last() is some(last) {
    earlier = labels[..labels.size - 1]
    groups_make_their_part(masses, earlier)
    prove not earlier.has(last)
  }
}
