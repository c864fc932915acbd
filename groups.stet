// Splitting a population's inequality among its groups.

part proofs/groups, proofs/parts

import big { Integer }
import math
import ./curve { Block, Curve, are_blocks_of, block_sums, describes, sorted_by_mean }
import ./fraction { Fraction, is_quotient_if_any }
import ./textbook {
  Level, Mass, Sums, all_gaps, all_have_weight, are_valid, by_label, gaps_between, gaps_within,
  in_group, is_rising, mean_gaps, sums_of, total_of, weight_of,
}
import ./units { Units }

// The holders who have one label.
pub type Group {
  pub label: Text,
  // Their share of the population.
  pub holders: Fraction,
  // Their share of the total.
  pub share: Fraction,
  // The group's own curve, or none if it holds nothing.
  pub readonly curve: Curve?,
  sum: Block,
  units: Units,
}

// These five are the same as a population's, for the group's own rows.
pub fn Group.weight(self) -> Fraction { @units.weight_of(@sum) }
pub fn Group.total(self) -> Fraction { @units.total_of(@sum) }
pub fn Group.mean(self) -> Fraction { @units.mean_of(@sum) }

pub fn Group.percentile(self, p: Fraction) -> Fraction {
  require p.is_share()

  claim every masses: [Mass] {
    if are_valid(masses) and is_group_of(self, masses) {
      @units.is_percentile(result, in_group(masses, @label), p)
    }
  }

  amount = if @curve is some(lorenz) { lorenz.tie_at(p).amount } else { Integer.from_int(0) }
  found = @units.amount_of(amount)
  prove every masses: [Mass] {
    if are_valid(masses) and is_group_of(self, masses) {
      @units.is_percentile(found, in_group(masses, @label), p)
    }
  } by {
    tie_has_the_percentile(self, masses, p, Level { amount: amount.value() })
  }

  found
}

pub fn Group.percentile_ratio(self, p: Fraction, q: Fraction) -> Fraction? {
  require p.is_share(), q.is_share()

  claim is_quotient_if_any(result, @percentile(p), @percentile(q))

  @percentile(p).checked_div(@percentile(q))
}

// The three parts add up to exactly the population's Gini index.
pub data GiniParts {
  // Each group's own index, times its share of the population and its share of the total.
  within: Fraction,
  // The index if everyone had their group's mean.
  between: Fraction,
  // The rest, which comes from members of a poorer group who have more than members of a richer
  // one.
  overlap: Fraction,
}

// The two parts add up to the population's index, apart from rounding.
pub data TheilParts {
  // The mean of the groups' own indexes. The T index weights them by their shares of the total, and
  // the mean log deviation by their shares of the population.
  within: F64,
  // The index if everyone had their group's mean.
  between: F64,
}

pub data Split {
  // In order of label, by its bytes.
  groups: List<Group>,
  gini: GiniParts,
  theil: TheilParts,
  // This is none if anyone holds nothing.
  mean_log_deviation: TheilParts?,
}

// `members` has the blocks that make up `whole`, by label, and in order of amount for each label.
internal fn split(
  whole: Curve,
  members: Map<Text, List<Block>>,
  units: Units,
  masses: ProofOnly<[Mass]>,
) -> Split {
  proved require describes(whole, masses),
    is_rising(masses),
    all_have_weight(masses),
    are_valid(masses)
  proved require are_members(members, masses)

  claim is_split_of(result, masses) and are_in_units(result.groups, units)

  end = whole.as_block()
  labels = members.keys().sorted()
  prove are_labels_of(labels, masses)
  var groups = List<Group>(), means = List<Block>()
  for at, label in labels {
    invariant labels_of(groups) == labels[..at]
    invariant are_in_units(groups, units)
    invariant every group in groups { is_group_of(group, masses) }
    invariant block_sums(means) == sums_of(by_label(masses, labels[..at]))
    invariant every mean in means { mean.x() > 0 }

    blocks = members[label]
    sum = Block.sum(blocks)
    group = Group {
      label,
      holders: Fraction.of_big(sum.weight, end.weight),
      share: Fraction.of_big(sum.total, end.total),
      curve: Curve.of_blocks(blocks),
      sum,
      units,
    }

    proof blocks_make_a_group(group, blocks, masses)
    proof curve.sums_of_blocks(blocks, in_group(masses, label))
    proof one_more_mean(means, sum, masses, labels[..at], label)
    prove labels[..at + 1] == labels[..at] + [label]
    groups.push(group)
    means.push(sum)
  }

  rising = sorted_by_mean(means)
  leveled = Curve.of_blocks(rising) else panic("the groups hold what the population does")
  prove every group in groups { is_share_of(group, whole) } by { unfold is_group_of(group, masses) }
  gini = gini_parts(whole, groups, leveled)
  proof leveled_has_the_mean_gaps(leveled, rising, means, masses, labels)
  proof areas_are_gaps_within(groups, masses)
  proof parts_are_right(gini, whole, groups, leveled, masses)
  Split {
    gini,
    theil: theil_parts(groups, leveled),
    mean_log_deviation: log_deviation_parts(groups, leveled),
    groups,
  }
}

// In these three, `leveled` is the curve if everyone had their group's mean.
fn gini_parts(whole: Curve, groups: [Group], leveled: Curve) -> GiniParts {
  proved require every group in groups { is_share_of(group, whole) }

  claim are_areas(result, whole, groups, leveled)

  var within = Fraction(0)
  for at, group in groups {
    invariant within.is_ratio(areas_of(groups[..at]), whole.weight() * whole.total())

    lorenz = group.curve else continue
    own = lorenz.gini()
    by_holders = own.mul(group.holders)
    term = by_holders.mul(group.share)
    proof term_is_an_area(own, by_holders, term, group, lorenz, whole)
    sum = within.add(term)
    proof fraction.sum_over_one_bottom(
      within,
      term,
      sum,
      areas_of(groups[..at]),
      lorenz.area(),
      whole.weight() * whole.total(),
    )
    within = sum
  }

  between = leveled.gini()
  all = whole.gini()
  across = all.sub(within)
  overlap = across.sub(between)
  spec unit = whole.weight() * whole.total()
  proof fraction.difference_over_one_bottom(
    all,
    within,
    across,
    whole.area(),
    areas_of(groups),
    unit,
  )
  proof if leveled.weight() * leveled.total() == unit {
    fraction.difference_over_one_bottom(
      across,
      between,
      overlap,
      whole.area() - areas_of(groups),
      leveled.area(),
      unit,
    )
  }

  GiniParts { within, between, overlap }
}

fn theil_parts(groups: [Group], leveled: Curve) -> TheilParts {
  terms = groups.filter_map(group => (try group.curve).theil() * group.share.to_float())
  TheilParts { within: math.exact_sum(terms), between: leveled.theil() }
}

fn log_deviation_parts(groups: [Group], leveled: Curve) -> TheilParts? {
  var within = math.ExactSum.new()
  for group in groups {
    curve = try group.curve
    within.add_product(try curve.mean_log_deviation(), group.holders.to_float())
  }

  TheilParts { within: within.value(), between: try leveled.mean_log_deviation() }
}

// The claims above are written in terms of these definitions, which are never compiled.

pub spec fn is_split_of(found: Split, masses: [Mass]) -> Bool {
  are_labels_of(labels_of(found.groups), masses)
    and every group in found.groups { is_group_of(group, masses) }
    and are_parts_of(found.gini, masses, by_label(masses, labels_of(found.groups)))
}

// Whether each part is what its definition says, and isn't negative.
spec fn are_parts_of(parts: GiniParts, masses: [Mass], groups: [[Mass]]) -> Bool {
  unit = 2 * weight_of(masses) * total_of(masses)
  parts.within.is_ratio(gaps_within(groups), unit)
    and parts.between.is_ratio(gaps_between(groups), unit)
    and parts.overlap.is_ratio(all_gaps(masses) - gaps_within(groups) - gaps_between(groups), unit)
    and parts.within.top() >= 0
    and parts.between.top() >= 0
    and parts.overlap.top() >= 0
}

internal spec fn are_in_units(groups: [Group], units: Units) -> Bool {
  every group in groups { identical(group.units, units) }
}

spec fn labels_of(groups: [Group]) -> [Text] { groups.map(group => group.label) }

// Whether no label is repeated, and no holder's is missing.
spec fn are_labels_of(labels: [Text], masses: [Mass]) -> Bool {
  labels.all_distinct(label => label)
    and every mass in masses { mass.weight == 0 or labels.has(mass.group) }
}

// Whether the group has some holders, and the sums, shares and curve of those with its label.
internal spec fn is_group_of(group: Group, masses: [Mass]) -> Bool {
  opaque

  own = in_group(masses, group.label)
  weight_of(own) > 0
    and group.sum.x() == weight_of(own)
    and group.sum.y() == total_of(own)
    and group.holders.is_ratio(weight_of(own), weight_of(masses))
    and group.share.is_ratio(total_of(own), total_of(masses))
    and if group.curve is some(lorenz) { describes(lorenz, own) } else { total_of(own) == 0 }
}
