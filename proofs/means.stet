// Why the area under a curve of sorted blocks gives the gaps between their means.

part of curve

internal spec fn block_sums(blocks: [Block]) -> [Sums] {
  blocks.map(block => Sums { weight: block.x(), total: block.y() })
}

spec fn Block.is_below(self, other: Block) -> Bool { @y() * other.x() < other.y() * @x() }

internal spec fn means_rise(blocks: [Block]) -> Bool {
  every j in 0..blocks.size {
    every i in 0..j { not blocks[j].is_below(blocks[i]) }
  }
}

// Whether the key is the block's mean times `weight` squared, rounded down.
spec fn Keyed.has_key(self, weight: Int) -> Bool {
  0 < @block.x() <= weight
    and 0 <= @block.y() * (weight * weight) - @key.value() * @block.x() < @block.x()
}

proof fn keys_show_the_order(a: Keyed, b: Keyed, weight: Int) {
  require a.has_key(weight), b.has_key(weight)

  claim if a.block.is_below(b.block) { a.key.value() < b.key.value() }

  if a.block.is_below(b.block) {
    scale = weight * weight
    both = a.block.x() * b.block.x()
    prove a.key.value() * both <= a.block.y() * scale * b.block.x()
    prove (b.key.value() + 1) * both > b.block.y() * scale * a.block.x()
  }
}

proof fn keys_sort_the_means(keyed: [Keyed], weight: Int) {
  require every item in keyed { item.has_key(weight) }
  require every j in 0..keyed.size {
    every i in 0..j { keyed[i].key.value() <= keyed[j].key.value() }
  }

  claim means_rise(keyed.map(item => item.block))

  prove every j in 0..keyed.size {
    every i in 0..j { not keyed[j].block.is_below(keyed[i].block) }
  } by {
    keys_show_the_order(keyed[j], keyed[i], weight)
  }
}

proof fn mean_gaps_from_the_top(top: Block, blocks: [Block]) {
  require every block in blocks { not top.is_below(block) }

  claim mean_gaps_from(Sums { weight: top.x(), total: top.y() }, block_sums(blocks))
    == blocks.sum(block => block.x()) * top.y() - top.x() * blocks.sum(block => block.y())

  if blocks.last() is some(last) {
    earlier = blocks[..blocks.size - 1]
    mean_gaps_from_the_top(top, earlier)
  }
}

internal proof fn rises_are_mean_gaps(blocks: [Block]) {
  require means_rise(blocks)

  claim are_in_order(blocks) and 2 * rises(blocks) == mean_gaps(block_sums(blocks))

  if blocks.last() is some(last) {
    earlier = blocks[..blocks.size - 1]
    sums = Sums { weight: last.x(), total: last.y() }
    rises_are_mean_gaps(earlier)
    mean_gaps_from_the_top(last, earlier)
    textbook.mean_gaps_after_push(block_sums(earlier), sums)
  }
}
