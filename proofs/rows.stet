// Why the curve of sorted holders is the one that their rows call for.

part of curve

internal spec fn are_blocks_of(blocks: [Block], masses: [Mass]) -> Bool {
  blocks.size == masses.size and every at, mass in masses {
    blocks[at].x() == mass.weight and blocks[at].y() == mass.amount * mass.weight
  }
}

proof fn rises_are_gaps(blocks: [Block], masses: [Mass]) {
  require are_blocks_of(blocks, masses), is_rising(masses)

  claim 2 * rises(blocks) == all_gaps(masses)

  if masses.size > 0 {
    last = masses.size - 1
    rises_are_gaps(blocks[..last], masses[..last])
    sums_of_blocks(blocks[..last], masses[..last])
    textbook.gaps_from_the_top(masses[last], masses[..last])
    textbook.gaps_after_push(masses[..last], masses[last])
    prove masses[..last] + [masses[last]] == masses
  }
}

proof fn blocks_rise_too(blocks: [Block], masses: [Mass]) {
  require are_blocks_of(blocks, masses), is_rising(masses), all_have_weight(masses)

  claim are_in_order(blocks)

  prove every at in 1..masses.size {
    blocks[at - 1].y() * blocks[at].x() <= blocks[at].y() * blocks[at - 1].x()
  }
}

proof fn run_is_spanned(from: Corner, to: Corner, blocks: [Block], start: Int, end: Int) {
  require 0 <= start < end <= blocks.size, is_run(blocks, start, end)
  require from.is_sum_of(blocks[..start]), to.is_sum_of(blocks[..end])

  claim spans_a_run(from, to, blocks)
}

proof fn bends_are_steps(blocks: [Block], masses: [Mass], at: Int) {
  require are_blocks_of(blocks, masses), all_have_weight(masses)

  claim if 0 < at < masses.size {
    is_bend(blocks, at) == (masses[at - 1].amount < masses[at].amount)
  }

  if 0 < at < masses.size {
    positive_factor(
      masses[at].amount - masses[at - 1].amount,
      masses[at].weight * masses[at - 1].weight,
    )
  }
}

proof fn run_is_level(blocks: [Block], masses: [Mass], start: Int, last: Int) {
  require are_blocks_of(blocks, masses), all_have_weight(masses)
  require 0 <= start <= last < masses.size,
    every at in start + 1..last + 1 { not is_bend(blocks, at) }

  claim masses[last].amount <= masses[start].amount

  if last > start {
    run_is_level(blocks, masses, start, last - 1)
    bends_are_steps(blocks, masses, last)
  }
}

internal proof fn sums_of_blocks(blocks: [Block], masses: [Mass]) {
  require are_blocks_of(blocks, masses)

  claim blocks.sum(block => block.x()) == weight_of(masses)
  claim blocks.sum(block => block.y()) == total_of(masses)

  if masses.size > 0 {
    sums_of_blocks(blocks[..masses.size - 1], masses[..masses.size - 1])
  }
}

proof fn run_is_an_amount(
  from: Corner,
  to: Corner,
  blocks: [Block],
  masses: [Mass],
  start: Int,
  end: Int,
) {
  require are_blocks_of(blocks, masses), is_rising(masses), all_have_weight(masses)
  require 0 <= start < end <= blocks.size, is_run(blocks, start, end)
  require from.is_sum_of(blocks[..start]), to.is_sum_of(blocks[..end])

  claim spans_an_amount(from, to, masses)

  level = Level { amount: masses[start].amount }
  bends_are_steps(blocks, masses, start)
  run_is_level(blocks, masses, start, end - 1)
  textbook.below_is_a_prefix(masses, start, level.amount)
  textbook.below_is_a_prefix(masses, end, level.amount + 1)
  sums_of_blocks(blocks[..start], masses[..start])
  sums_of_blocks(blocks[..end], masses[..end])
}

proof fn runs_are_amounts(from: Corner, to: Corner, blocks: [Block], masses: [Mass]) {
  require are_blocks_of(blocks, masses), is_rising(masses), all_have_weight(masses)
  require spans_a_run(from, to, blocks)

  claim spans_an_amount(from, to, masses)

  prove every start in 0..blocks.size {
    every end in start + 1..blocks.size + 1 {
      if is_run(blocks, start, end)
          and from.is_sum_of(blocks[..start])
          and to.is_sum_of(blocks[..end]) {
        spans_an_amount(from, to, masses)
      }
    }
  } by {
    run_is_an_amount(from, to, blocks, masses, start, end)
  }
}

internal proof fn blocks_describe(lorenz: Curve, blocks: [Block], masses: [Mass]) {
  require are_blocks_of(blocks, masses), is_rising(masses), all_have_weight(masses)
  require lorenz.is_made_of(blocks)

  claim describes(lorenz, masses)

  rises_are_gaps(blocks, masses)
  blocks_rise_too(blocks, masses)
  prove every at in 1..lorenz.corners.size {
    spans_an_amount(lorenz.corners[at - 1], lorenz.corners[at], masses)
  } by {
    runs_are_amounts(lorenz.corners[at - 1], lorenz.corners[at], blocks, masses)
  }
}

internal proof fn alike_share_a_curve(lorenz: Curve, a: [Mass], b: [Mass]) {
  require describes(lorenz, a), are_alike(a, b)

  claim describes(lorenz, b)

  prove every at in 1..lorenz.corners.size {
    spans_an_amount(lorenz.corners[at - 1], lorenz.corners[at], b)
  }
}
