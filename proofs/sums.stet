// Why any data that fits the brackets has the sums of their blocks.

part of brackets

spec fn has_holders(bracket: Bracket) -> Bool { bracket.count > 0 }
spec fn has_members(group: [Mass]) -> Bool { group.size > 0 }

// The groups at the indexes of a table's blocks and extremes, which leave out its empty brackets.
spec fn Filling.nonempty(self) -> [[Mass]] {
  opaque

  @groups.filter(has_members)
}

spec fn are_bracket_sums(blocks: [Block], brackets: [Bracket]) -> Bool {
  blocks.size == brackets.size and every at, bracket in brackets {
    blocks[at].x() == bracket.count and blocks[at].y() == bracket.total
  }
}

spec fn are_sums_of(blocks: [Block], filling: Filling) -> Bool {
  filling.per_count > 0
    and filling.per_amount > 0
    and filling.nonempty().size == blocks.size
    and are_apart(filling.nonempty())
    and every at, block in blocks {
      block.x() > 0 and has_sums(filling.nonempty()[at], block.x(), block.y(), filling)
    }
}

proof fn empty_groups_add_nothing(groups: [[Mass]]) {
  claim joined(groups.filter(has_members)) == joined(groups)

  if groups.size > 0 { empty_groups_add_nothing(groups[..groups.size - 1]) }
}

proof fn the_same_are_left_out(brackets: [Bracket], groups: [[Mass]], filling: Filling) {
  require filling.per_count > 0, groups.size == brackets.size
  require every at, bracket in brackets {
    has_sums(groups[at], bracket.count, bracket.total, filling)
  }

  spec kept = groups.filter(has_members)

  claim kept.size == brackets.filter(has_holders).size
  claim every at, bracket in brackets.filter(has_holders) {
    has_sums(kept[at], bracket.count, bracket.total, filling)
  }

  if brackets.size > 0 {
    last = brackets.size - 1
    the_same_are_left_out(brackets[..last], groups[..last], filling)
  }
}

proof fn sums_of_a_prefix(blocks: [Block], filling: Filling, count: Int) {
  require are_sums_of(blocks, filling), 0 <= count <= blocks.size

  spec masses = joined(filling.nonempty()[..count])

  claim weight_of(masses) == blocks[..count].sum(block => block.x()) * filling.per_count
  claim total_of(masses)
    == blocks[..count].sum(block => block.y()) * filling.per_count * filling.per_amount

  if count > 0 {
    sums_of_a_prefix(blocks, filling, count - 1)
    prove masses == joined(filling.nonempty()[..count - 1]) + filling.nonempty()[count - 1]
  }
}

proof fn table_has_the_sums(bounded: Brackets, filling: Filling) {
  require fits(filling, bounded.listed)

  spec masses = joined(filling.groups)

  claim are_sums_of(bounded.blocks, filling) and joined(filling.nonempty()) == masses
  claim weight_of(masses) == bounded.most_equal.weight() * filling.per_count
  claim total_of(masses) == bounded.most_equal.total() * filling.per_count * filling.per_amount
  claim bounded.most_equal.weight() > 0 and weight_of(masses) > 0 and total_of(masses) > 0
  claim are_all_valid(filling.nonempty()) and are_valid(masses)

  unfold filling.nonempty()
  the_same_are_left_out(bounded.listed, filling.groups, filling)
  empty_groups_add_nothing(filling.groups)
  sums_of_a_prefix(bounded.blocks, filling, bounded.blocks.size)
  textbook.joining_keeps_valid(filling.nonempty())
}
