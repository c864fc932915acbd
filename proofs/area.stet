// Why dropping the corners where a curve doesn't bend leaves its area alone.

part of curve

// Whether going from one corner to another has the slope of a block.
spec fn has_slope(from: Corner, to: Corner, block: Block) -> Bool {
  (to.y() - from.y()) * block.x() == (to.x() - from.x()) * block.y()
}

proof fn same_slope(from: Corner, to: Corner, a: Block, b: Block) {
  require a.x() > 0, has_slope(from, to, a), a.y() * b.x() == b.y() * a.x()

  claim has_slope(from, to, b)
}
