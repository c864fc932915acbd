// Lorenz curves. A curve is kept as running sums in whole numbers, and is only divided into shares
// when a caller asks for one, so nothing is rounded on the way.

part definitions/curve
part ranking
part proofs/area
part proofs/crossings
part proofs/means
part proofs/meetings
part proofs/pieces
part proofs/ranking
part proofs/rows
part proofs/shares

import big { Integer }
import math
import ./entropy { divergence }
import ./fraction { Fraction }
import ./textbook {
  Cut, Cuts, Level, Mass, Sums, all_gaps, all_have_weight, are_alike, are_valid, held_under,
  is_ahead, is_bottom_share, is_cut, is_ever_ahead, is_rising, mean_gaps, mean_gaps_from,
  total_below, total_of, weight_below, weight_of,
}

// Some holders who each have the same amount: their weight, and what they hold together.
internal data Block { weight: Integer, total: Integer }

// The weight of everyone up to some place in the order, and what they hold together.
internal data Corner { weight: Integer, total: Integer }

// Everyone who has one amount, even if that's a single holder: their weight, and the weight of
// those who have less.
internal data Tie { amount: Integer, weight: Integer, below: Integer }

// A point of a curve: the bottom `holders` of the population have `share` of the total.
pub data Point { holders: Fraction, share: Fraction }

// The share of the total that's held by each bottom fraction of a population.
pub type Curve { corners: List<Corner> }
  claim is_path(@corners) and @total() > 0

// Builds a curve from blocks that are in order of amount, the lowest first. Returns none if they
// hold nothing, since then there are no shares.
internal fn Curve.of_blocks(blocks: [Block]) -> Curve? {
  require blocks.all(block => block.weight.sign() > 0 and block.total.sign() >= 0)

  claim (result is none) == (blocks.sum(block => block.y()) == 0)
  claim if result is some(curve) { curve.is_made_of(blocks) }

  spec var start = 0  // Where the run that's being added up began.
  var corners = List<Corner>()
  var reached = Corner { weight: Integer.from_int(0), total: Integer.from_int(0) }
  for at, block in blocks {
    invariant reached.y() >= 0 and (at == 0) == corners.is_empty()
    invariant if at == 0 {
      reached.x() == 0 and reached.y() == 0
    } else {
      is_path(corners + [reached])
    }

    invariant reached.x() == blocks[..at].sum(each => each.x())
    invariant reached.y() == blocks[..at].sum(each => each.y())
    invariant if are_in_order(blocks) { shoelace(corners + [reached]) == rises(blocks[..at]) }
    invariant if are_in_order(blocks) and at > 0 {
      has_slope(corners[corners.size - 1], reached, blocks[at - 1])
    }

    invariant every i in 1..corners.size { spans_a_run(corners[i - 1], corners[i], blocks) }
    invariant if at > 0 {
      0 <= start < at and corners[corners.size - 1].is_sum_of(blocks[..start])
    }

    invariant is_bend(blocks, start) and every i in start + 1..at { not is_bend(blocks, i) }

    next = Corner {
      weight: reached.weight.add(block.weight),
      total: reached.total.add(block.total),
    }

    prove rises(blocks[..at + 1]) == rises(blocks[..at]) + wedge(reached, next)

    // The curve only bends where the amount changes.
    if at == 0 or blocks[at - 1].is_poorer_than(block) {
      spec start = at
      corners.push(reached)
    } else {
      prove if are_in_order(blocks) { has_slope(corners[corners.size - 1], reached, block) } by {
        same_slope(corners[corners.size - 1], reached, blocks[at - 1], block)
      }
    }

    reached = next
  }

  if reached.total.is_zero() { return none }
  proof run_is_spanned(corners[corners.size - 1], reached, blocks, start, blocks.size)
  corners.push(reached)
  Curve { corners }
}

internal fn Block.sum(blocks: [Block]) -> Block {
  claim result.x() == blocks.sum(block => block.x())
    and result.y() == blocks.sum(block => block.y())

  var weight = Integer.from_int(0), total = Integer.from_int(0)
  for block in blocks {
    weight = weight.add(block.weight)
    total = total.add(block.total)
  }

  Block { weight, total }
}

// Two means that differ do so by at least 1 / (weight * weight), so they still differ when they're
// multiplied by that and rounded down. Sorting by the result needs no arithmetic to compare.
internal fn sorted_by_mean(blocks: [Block]) -> List<Block> {
  proved require every block in blocks { block.x() > 0 }

  claim is_permutation(result, blocks) and means_rise(result)

  weight = Block.sum(blocks).weight
  scale = weight.mul(weight)
  var keyed = List<Keyed>()
  for at, block in blocks {
    invariant keyed.map(item => item.block) == blocks[..at]
    invariant every item in keyed { item.has_key(weight.value()) }

    division =
      block.total.mul(scale).div_rem_floor(block.weight) else panic("a block has some weight")
    prove block.x() <= weight.value()
    keyed.push(Keyed { key: division.quotient, block })
  }

  keyed.sort_with((a, b) => a.key.compare(b.key) < 0)
  proof keys_sort_the_means(keyed, weight.value())
  keyed.map(item => item.block)
}

data Keyed { key: Integer, block: Block }

fn Block.is_poorer_than(self, other: Block) -> Bool {
  @total.mul(other.weight).compare(other.total.mul(@weight)) < 0
}

// Returns the points where the curve bends, with (0, 0) first and (1, 1) last. It's straight
// between them.
pub fn Curve.points(self) -> List<Point> {
  claim @has_points(result)

  var points = List<Point>()
  for corner in @corners { points.push(corner.as_point(@end())) }
  points
}

fn Corner.as_point(self, end: Corner) -> Point {
  claim result.is_at(@x(), @y(), end.x(), end.y())

  Point { holders: Fraction.of_big(@weight, end.weight), share: Fraction.of_big(@total, end.total) }
}

// Returns the share of the total that the bottom `holders` of the population have.
pub fn Curve.bottom_share(self, holders: Fraction) -> Fraction {
  require holders.is_share()

  claim @has_share(holders.top(), holders.bottom(), result.top(), result.bottom())

  // Weights are counted in slices of 1 / `slices`, which makes the cut a whole number.
  end = @end()
  slices = holders.denominator
  cut = holders.numerator.mul(end.weight)
  at = @segment_at(cut, slices)
  from = @corners[at]
  block = @corners[at + 1].since(from)
  sliced = block.weight.mul(slices)
  held = from.total.mul(sliced).add(block.total.mul(cut.sub(from.weight.mul(slices))))
  prove held.value()
    == line_height(from, @corners[at + 1], holders.top() * @weight(), holders.bottom())
  prove end.y() == @total()
  share = Fraction.of_big(held, sliced.mul(end.total))
  prove @has_share_on(at, holders.top(), holders.bottom(), share.top(), share.bottom())
  share
}

// Returns the lowest tie that reaches the bottom `holders` of the population.
internal fn Curve.tie_at(self, holders: Fraction) -> Tie {
  require holders.is_share()

  claim every masses: [Mass] {
    if describes(self, masses) { result.is_at(masses, holders.top(), holders.bottom()) }
  }

  at = @segment_at(holders.numerator.mul(@end().weight), holders.denominator)
  block = @corners[at + 1].since(@corners[at])
  division = block.total.div_rem_floor(block.weight) else panic("a curve always moves right")
  spec remainder = division.remainder.value()
  tie = Tie { amount: division.quotient, weight: block.weight, below: @corners[at].weight }
  prove every masses: [Mass] {
    if describes(self, masses) { tie.is_at(masses, holders.top(), holders.bottom()) }
  } by {
    segment_is_a_tie(self, masses, at, tie, remainder, holders)
  }

  tie
}

// Returns the first corner whose segment reaches the weight `cut / slices`.
fn Curve.segment_at(self, cut: Integer, slices: Integer) -> Size {
  proved require slices.value() > 0, 0 <= cut.value() <= @weight() * slices.value()

  claim is_on_segment(@corners, result, cut.value(), slices.value())

  var low = 0, high = @corners.size - 1
  while low + 1 < high {
    invariant low == 0 or @corners[low].x() * slices.value() < cut.value()
    invariant cut.value() <= @corners[high].x() * slices.value()

    middle = (low + high) / 2
    if @corners[middle].weight.mul(slices).compare(cut) < 0 { low = middle } else { high = middle }
  }

  low
}

// Returns the share of the total that the top `holders` of the population have.
pub fn Curve.top_share(self, holders: Fraction) -> Fraction {
  require holders.is_share()

  // It's what the others don't have.
  claim @has_share(
    holders.bottom() - holders.top(),
    holders.bottom(),
    result.bottom() - result.top(),
    result.bottom(),
  )

  @bottom_share(holders.rest()).rest()
}

// Returns the Gini index, which is 0 if all have the same, and nears 1 as one holder gets it all.
pub fn Curve.gini(self) -> Fraction {
  claim result.is_ratio(@area(), @weight() * @total())

  end = @end()
  Fraction.of_big(@measure_area(), end.weight.mul(end.total))
}

// Works out what the claims call `area`, by the shoelace formula. That's twice the area between the
// curve and its diagonal. It's also the sum, over all pairs of holders, of the gap between their
// amounts times both weights.
fn Curve.measure_area(self) -> Integer {
  claim result.value() == @area()

  var sum = Integer.from_int(0)
  for at in 1..@corners.size {
    from = @corners[at - 1]
    to = @corners[at]
    sum = sum.add(from.weight.mul(to.total).sub(to.weight.mul(from.total)))
  }

  sum
}

// Returns Theil's T index, in natural logarithms. It's 0 if all have the same, and ln(n) if one
// holder in n has it all.
pub fn Curve.theil(self) -> F64 { @sum_by_block(divergence) }

// Returns the mean log deviation, which is Theil's L index. Returns none if anyone holds nothing,
// since it's then infinite.
pub fn Curve.mean_log_deviation(self) -> F64? {
  if @corners[1].total.is_zero() { return none }
  @sum_by_block((share, holders, whole) => divergence(holders, share, whole))
}

// Adds up a term for each straight part of the curve. `term` gets that part's share of the total
// and of the holders, as two numerators and their common denominator.
fn Curve.sum_by_block(self, term: fn(Integer, Integer, Integer) -> F64) -> F64 {
  end = @end()
  whole = end.weight.mul(end.total)
  var sum = math.ExactSum.new()
  for at in 1..@corners.size {
    block = @corners[at].since(@corners[at - 1])
    sum.add(term(block.total.mul(end.weight), block.weight.mul(end.total), whole))
  }

  sum.value()
}

fn Corner.since(self, earlier: Corner) -> Block {
  Block { weight: @weight.sub(earlier.weight), total: @total.sub(earlier.total) }
}

internal fn Curve.as_block(self) -> Block { @end().since(@corners[0]) }

// Returns the last corner, which has the whole weight and the whole total.
fn Curve.end(self) -> read Corner { @corners[@corners.size - 1] }
