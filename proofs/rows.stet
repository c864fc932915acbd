// Why the curve of sorted holders is the one that their rows call for.

part of curve

internal spec fn are_blocks_of(blocks: [Block], masses: [Mass]) -> Bool {
  blocks.size == masses.size and every at, mass in masses {
    blocks[at].x() == mass.weight and blocks[at].y() == mass.amount * mass.weight
  }
}

internal proof fn rises_are_gaps(blocks: [Block], masses: [Mass]) {
  require are_blocks_of(blocks, masses), is_rising(masses)

  claim 2 * rises(blocks) == all_gaps(masses)
  claim blocks.sum(block => block.x()) == weight_of(masses)
  claim blocks.sum(block => block.y()) == total_of(masses)

  if masses.size > 0 {
    last = masses.size - 1
    rises_are_gaps(blocks[..last], masses[..last])
    textbook.gaps_from_the_top(masses[last], masses[..last])
    textbook.gaps_after_push(masses[..last], masses[last])
    prove masses[..last] + [masses[last]] == masses
  }
}

internal proof fn blocks_rise_too(blocks: [Block], masses: [Mass]) {
  require are_blocks_of(blocks, masses), is_rising(masses), every mass in masses { mass.weight > 0 }

  claim are_in_order(blocks)

  prove every at in 1..masses.size {
    blocks[at - 1].y() * blocks[at].x() <= blocks[at].y() * blocks[at - 1].x()
  }
}
