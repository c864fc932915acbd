// Why each group of a split is the one that its rows call for.

part of groups

// Whether `members` has the blocks of the masses, by label.
internal spec fn are_members(members: Map<Text, List<Block>>, masses: [Mass]) -> Bool {
  (every label, blocks in members {
    blocks.size > 0 and are_blocks_of(blocks, in_group(masses, label))
  }) and every mass in masses { members.has(mass.group) }
}

internal proof fn one_more_member(
  before: Map<Text, List<Block>>,
  after: Map<Text, List<Block>>,
  masses: [Mass],
  mass: Mass,
  block: Block,
) {
  require are_members(before, masses), are_blocks_of([block], [mass])
  require after.get(mass.group) is some(blocks)
    and identical(
      blocks[..],
      if before.get(mass.group) is some(earlier) { earlier + [block] } else { [block] },
    )
  require every label: Text {
    label == mass.group or identical(after.get(label), before.get(label))
  }

  claim are_members(after, masses + [mass])
}

proof fn blocks_make_a_group(group: Group, blocks: [Block], masses: [Mass]) {
  require is_rising(masses), all_have_weight(masses)
  require blocks.size > 0, are_blocks_of(blocks, in_group(masses, group.label))
  require group.sum.x() == blocks.sum(block => block.x()),
    group.sum.y() == blocks.sum(block => block.y())
  require group.holders.is_ratio(blocks.sum(block => block.x()), weight_of(masses))
  require group.share.is_ratio(blocks.sum(block => block.y()), total_of(masses))
  require if group.curve is some(lorenz) {
    lorenz.is_made_of(blocks)
  } else {
    blocks.sum(block => block.y()) == 0
  }

  claim is_group_of(group, masses)

  own = in_group(masses, group.label)
  curve.sums_of_blocks(blocks, own)
  textbook.groups_rise_too(masses, group.label)
  if group.curve is some(lorenz) { curve.blocks_describe(lorenz, blocks, own) }
}

internal proof fn kept_split_alike(found: Split, kept: [Mass], masses: [Mass]) {
  require is_split_of(found, kept), textbook.are_kept_from(kept, masses)

  claim is_split_of(found, masses)

  textbook.kept_are_alike(kept, masses)
  kept_have_the_same_parts(kept, masses, labels_of(found.groups))
  prove every group in found.groups { is_group_of(group, masses) } by {
    textbook.groups_are_kept(kept, masses, group.label)
    if group.curve is some(lorenz) {
      curve.alike_share_a_curve(lorenz, in_group(kept, group.label), in_group(masses, group.label))
    }
  }
}

proof fn tie_has_the_percentile(group: Group, masses: [Mass], p: Fraction, level: Level) {
  spec own = in_group(masses, group.label)

  require are_valid(masses), is_group_of(group, masses), 0 <= p.top() <= p.bottom()
  require if group.curve is some(lorenz) {
    if describes(lorenz, own) {
      textbook.is_first_to_reach(own, p.top(), p.bottom(), level.amount)
    } else {
      true
    }
  } else {
    level.amount == 0
  }

  claim textbook.is_percentile(own, p.top(), p.bottom(), level.amount)

  if group.curve is none { textbook.nothing_is_held(own) }
  textbook.first_is_the_percentile(own, p.top(), p.bottom(), level.amount)
}
