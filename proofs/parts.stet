// Why the parts of the Gini index are what their definitions say, and are never negative.

part of groups

spec fn area_of(group: Group) -> Int {
  if group.curve is some(lorenz) { lorenz.area() } else { 0 }
}

spec fn areas_of(groups: [Group]) -> Int { groups.sum(group => area_of(group)) }

spec fn is_share_of(group: Group, whole: Curve) -> Bool {
  if group.curve is some(lorenz) {
    group.holders.is_ratio(lorenz.weight(), whole.weight())
      and group.share.is_ratio(lorenz.total(), whole.total())
  } else {
    true
  }
}

spec fn are_areas(parts: GiniParts, whole: Curve, groups: [Group], leveled: Curve) -> Bool {
  unit = whole.weight() * whole.total()
  if leveled.weight() * leveled.total() != unit { return true }
  parts.within.is_ratio(areas_of(groups), unit)
    and parts.between.is_ratio(leveled.area(), unit)
    and parts.overlap.is_ratio(whole.area() - areas_of(groups) - leveled.area(), unit)
}

proof fn term_is_an_area(
  own: Fraction,
  by_holders: Fraction,
  term: Fraction,
  group: Group,
  lorenz: Curve,
  whole: Curve,
) {
  require group.holders.is_ratio(lorenz.weight(), whole.weight()),
    group.share.is_ratio(lorenz.total(), whole.total())
  require own.is_ratio(lorenz.area(), lorenz.weight() * lorenz.total())
  require by_holders.is_product(own, group.holders), term.is_product(by_holders, group.share)

  claim term.is_ratio(lorenz.area(), whole.weight() * whole.total())

  unit = lorenz.weight() * lorenz.total()
  prove lorenz.weight() > 0
  fraction.product_of_ratios(
    own,
    group.holders,
    by_holders,
    lorenz.area(),
    unit,
    lorenz.weight(),
    whole.weight(),
  )
  fraction.product_of_ratios(
    by_holders,
    group.share,
    term,
    lorenz.area() * lorenz.weight(),
    unit * whole.weight(),
    lorenz.total(),
    whole.total(),
  )
}

proof fn one_more_mean(means: [Block], sum: Block, masses: [Mass], labels: [Text], label: Text) {
  require block_sums(means) == sums_of(by_label(masses, labels))
  require sum.x() == weight_of(in_group(masses, label)),
    sum.y() == total_of(in_group(masses, label))

  claim block_sums(means + [sum]) == sums_of(by_label(masses, labels + [label]))
}

proof fn means_add_up(means: [Block], groups: [[Mass]]) {
  require block_sums(means) == sums_of(groups)

  claim means.sum(block => block.x()) == weight_of(textbook.joined(groups))
  claim means.sum(block => block.y()) == total_of(textbook.joined(groups))

  if groups.size > 0 {
    last = groups.size - 1
    means_add_up(means[..last], groups[..last])
  }
}

proof fn leveled_has_the_mean_gaps(
  leveled: Curve,
  means: [Block],
  unsorted: [Block],
  masses: [Mass],
  labels: [Text],
) {
  require leveled.is_made_of(means), curve.means_rise(means), is_permutation(means, unsorted)
  require block_sums(unsorted) == sums_of(by_label(masses, labels))
  require all_have_weight(masses), are_labels_of(labels, masses)

  claim leveled.weight() == weight_of(masses) and leveled.total() == total_of(masses)
  claim 2 * leveled.area() == gaps_between(by_label(masses, labels))

  curve.rises_are_mean_gaps(means)
  textbook.order_of_means_is_ignored(block_sums(means), block_sums(unsorted))
  textbook.groups_make_the_whole(masses, labels)
  means_add_up(unsorted, by_label(masses, labels))
}

proof fn area_is_the_gaps(group: Group, masses: [Mass]) {
  require is_group_of(group, masses), are_valid(masses)

  claim 2 * area_of(group) == all_gaps(in_group(masses, group.label))

  textbook.gaps_are_bounded(in_group(masses, group.label))
}

proof fn areas_are_gaps_within(groups: [Group], masses: [Mass]) {
  require every group in groups { is_group_of(group, masses) }, are_valid(masses)

  claim 2 * areas_of(groups) == gaps_within(by_label(masses, labels_of(groups)))

  if groups.last() is some(last) {
    earlier = groups[..groups.size - 1]
    areas_are_gaps_within(earlier, masses)
    area_is_the_gaps(last, masses)
  }
}

proof fn parts_are_right(
  parts: GiniParts,
  whole: Curve,
  groups: [Group],
  leveled: Curve,
  masses: [Mass],
) {
  spec members = by_label(masses, labels_of(groups))

  require describes(whole, masses),
    all_have_weight(masses),
    are_labels_of(labels_of(groups), masses)
  require are_areas(parts, whole, groups, leveled), 2 * areas_of(groups) == gaps_within(members)
  require leveled.weight() == weight_of(masses), leveled.total() == total_of(masses)
  require 2 * leveled.area() == gaps_between(members)

  claim are_parts_of(parts, masses, members)

  unit = whole.weight() * whole.total()
  prove whole.weight() > 0
  textbook.groups_make_the_whole(masses, labels_of(groups))
  textbook.parts_fit_in_the_whole(members)
  fraction.ratio_has_its_sign(parts.overlap, whole.area() - areas_of(groups) - leveled.area(), unit)
}

proof fn kept_have_the_same_parts(kept: [Mass], masses: [Mass], labels: [Text]) {
  require textbook.are_kept_from(kept, masses)

  claim gaps_within(by_label(kept, labels)) == gaps_within(by_label(masses, labels))
  claim sums_of(by_label(kept, labels)) == sums_of(by_label(masses, labels))

  prove every label in labels {
    textbook.are_alike(in_group(kept, label), in_group(masses, label))
  } by {
    textbook.groups_are_kept(kept, masses, label)
  }
}

internal proof fn parts_add_up(
  found: Split,
  apart: Fraction,
  sum: Fraction,
  gini: Fraction,
  whole: Curve,
  masses: [Mass],
) {
  spec parts = found.gini

  require is_split_of(found, masses),
    describes(whole, masses),
    gini.is_ratio(whole.area(), whole.weight() * whole.total())
  require apart.is_sum(parts.within, parts.between), sum.is_sum(apart, parts.overlap)

  claim sum.is_ratio(gini.top(), gini.bottom())

  members = by_label(masses, labels_of(found.groups))
  unit = 2 * weight_of(masses) * total_of(masses)
  prove whole.weight() > 0
  fraction.sum_over_one_bottom(
    parts.within,
    parts.between,
    apart,
    gaps_within(members),
    gaps_between(members),
    unit,
  )
  fraction.sum_over_one_bottom(
    apart,
    parts.overlap,
    sum,
    gaps_within(members) + gaps_between(members),
    all_gaps(masses) - gaps_within(members) - gaps_between(members),
    unit,
  )
  prove (sum.top() * gini.bottom() - gini.top() * sum.bottom()) * unit == 0
}
