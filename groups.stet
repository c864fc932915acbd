// Splitting a population's inequality among its groups.

import math
import ./curve { Block, Curve }
import ./fraction { Fraction }

// The holders who have one label.
pub data Group {
  label: Text,
  // Their share of the population.
  holders: Fraction,
  // Their share of the total.
  share: Fraction,
  // The group's own curve, or none if it holds nothing.
  curve: Curve?,
}

// The three parts add up to exactly the population's Gini index.
pub data GiniParts {
  // Each group's own index, times its share of the population and its share of the total.
  within: Fraction,
  // The index if everyone had their group's mean.
  between: Fraction,
  // The rest, which comes from members of a poorer group who have more than members of a richer
  // one.
  overlap: Fraction,
}

// The two parts add up to the population's index, apart from rounding.
pub data TheilParts {
  // The mean of the groups' own indexes. The T index weights them by their shares of the total, and
  // the mean log deviation by their shares of the population.
  within: F64,
  // The index if everyone had their group's mean.
  between: F64,
}

pub data Split {
  // In order of label, by its bytes.
  groups: List<Group>,
  gini: GiniParts,
  theil: TheilParts,
  // This is none if anyone holds nothing.
  mean_log_deviation: TheilParts?,
}

// `members` has the blocks that make up `whole`, by label, and in order of amount for each label.
internal fn split(whole: Curve, members: Map<Text, List<Block>>) -> Split {
  end = whole.as_block()
  var groups = List<Group>(), means = List<Block>()
  for label, blocks in members {
    sum = Block.sum(blocks)
    groups.push(Group {
      label,
      holders: Fraction.of_big(sum.weight, end.weight),
      share: Fraction.of_big(sum.total, end.total),
      curve: Curve.of_blocks(blocks),
    })

    means.push(sum)
  }

  groups.sort_with((a, b) => a.label < b.label)
  means.sort_with((a, b) => a.is_poorer_than(b))
  leveled = Curve.of_blocks(means) else panic("the groups hold what the population does")
  Split {
    gini: gini_parts(whole, groups, leveled),
    theil: theil_parts(groups, leveled),
    mean_log_deviation: log_deviation_parts(groups, leveled),
    groups,
  }
}

// In these three, `leveled` is the curve if everyone had their group's mean.
fn gini_parts(whole: Curve, groups: [Group], leveled: Curve) -> GiniParts {
  var within = Fraction(0)
  for group in groups {
    curve = group.curve else continue
    within = within.add(curve.gini().mul(group.holders).mul(group.share))
  }

  between = leveled.gini()
  GiniParts { overlap: whole.gini().sub(within).sub(between), within, between }
}

fn theil_parts(groups: [Group], leveled: Curve) -> TheilParts {
  terms = groups.filter_map(group => (try group.curve).theil() * group.share.to_float())
  TheilParts { within: math.exact_sum(terms), between: leveled.theil() }
}

fn log_deviation_parts(groups: [Group], leveled: Curve) -> TheilParts? {
  var within = math.ExactSum.new()
  for group in groups {
    curve = try group.curve
    within.add_product(try curve.mean_log_deviation(), group.holders.to_float())
  }

  TheilParts { within: within.value(), between: try leveled.mean_log_deviation() }
}
