// Splitting a population's inequality among its groups.

part proofs/groups

import math
import ./curve { Block, Curve, are_blocks_of, describes }
import ./fraction { Fraction }
import ./textbook { Mass, all_have_weight, in_group, is_rising, total_of, weight_of }

// The holders who have one label.
pub data Group {
  label: Text,
  // Their share of the population.
  holders: Fraction,
  // Their share of the total.
  share: Fraction,
  // The group's own curve, or none if it holds nothing.
  curve: Curve?,
}

// The three parts add up to exactly the population's Gini index.
pub data GiniParts {
  // Each group's own index, times its share of the population and its share of the total.
  within: Fraction,
  // The index if everyone had their group's mean.
  between: Fraction,
  // The rest, which comes from members of a poorer group who have more than members of a richer
  // one.
  overlap: Fraction,
}

// The two parts add up to the population's index, apart from rounding.
pub data TheilParts {
  // The mean of the groups' own indexes. The T index weights them by their shares of the total, and
  // the mean log deviation by their shares of the population.
  within: F64,
  // The index if everyone had their group's mean.
  between: F64,
}

pub data Split {
  // In order of label, by its bytes.
  groups: List<Group>,
  gini: GiniParts,
  theil: TheilParts,
  // This is none if anyone holds nothing.
  mean_log_deviation: TheilParts?,
}

// `members` has the blocks that make up `whole`, by label, and in order of amount for each label.
internal fn split(
  whole: Curve,
  members: Map<Text, List<Block>>,
  masses: ProofOnly<[Mass]>,
) -> Split {
  proved require describes(whole, masses), is_rising(masses), all_have_weight(masses)
  proved require are_members(members, masses)

  claim is_split_of(result, masses)

  end = whole.as_block()
  labels = members.keys().sorted()
  prove are_labels_of(labels, masses)
  var groups = List<Group>(), means = List<Block>()
  for at, label in labels {
    invariant labels_of(groups) == labels[..at]
    invariant every group in groups { is_group_of(group, masses) }

    blocks = members[label]
    sum = Block.sum(blocks)
    group = Group {
      label,
      holders: Fraction.of_big(sum.weight, end.weight),
      share: Fraction.of_big(sum.total, end.total),
      curve: Curve.of_blocks(blocks),
    }

    proof blocks_make_a_group(group, blocks, masses)
    groups.push(group)
    means.push(sum)
  }

  means.sort_with((a, b) => a.is_poorer_than(b))
  leveled = Curve.of_blocks(means) else panic("the groups hold what the population does")
  Split {
    gini: gini_parts(whole, groups, leveled),
    theil: theil_parts(groups, leveled),
    mean_log_deviation: log_deviation_parts(groups, leveled),
    groups,
  }
}

// In these three, `leveled` is the curve if everyone had their group's mean.
fn gini_parts(whole: Curve, groups: [Group], leveled: Curve) -> GiniParts {
  var within = Fraction(0)
  for group in groups {
    curve = group.curve else continue
    within = within.add(curve.gini().mul(group.holders).mul(group.share))
  }

  between = leveled.gini()
  GiniParts { overlap: whole.gini().sub(within).sub(between), within, between }
}

fn theil_parts(groups: [Group], leveled: Curve) -> TheilParts {
  terms = groups.filter_map(group => (try group.curve).theil() * group.share.to_float())
  TheilParts { within: math.exact_sum(terms), between: leveled.theil() }
}

fn log_deviation_parts(groups: [Group], leveled: Curve) -> TheilParts? {
  var within = math.ExactSum.new()
  for group in groups {
    curve = try group.curve
    within.add_product(try curve.mean_log_deviation(), group.holders.to_float())
  }

  TheilParts { within: within.value(), between: try leveled.mean_log_deviation() }
}

// The claims above are written in terms of these definitions, which are never compiled.

pub spec fn is_split_of(found: Split, masses: [Mass]) -> Bool {
  are_labels_of(labels_of(found.groups), masses)
    and every group in found.groups { is_group_of(group, masses) }
}

spec fn labels_of(groups: [Group]) -> [Text] { groups.map(group => group.label) }

// Whether no label is repeated, and no holder's is missing.
spec fn are_labels_of(labels: [Text], masses: [Mass]) -> Bool {
  labels.all_distinct(label => label)
    and every mass in masses { mass.weight == 0 or labels.has(mass.group) }
}

// Whether the group has some holders, and the shares and the curve of those with its label.
spec fn is_group_of(group: Group, masses: [Mass]) -> Bool {
  opaque

  own = in_group(masses, group.label)
  weight_of(own) > 0
    and group.holders.is_ratio(weight_of(own), weight_of(masses))
    and group.share.is_ratio(total_of(own), total_of(masses))
    and if group.curve is some(lorenz) { describes(lorenz, own) } else { total_of(own) == 0 }
}
