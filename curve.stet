// Lorenz curves. A curve is kept as running sums in whole numbers, and is only divided into shares
// when a caller asks for one, so nothing is rounded on the way.

part ranking

import big { Integer }
import math
import ./entropy { divergence }
import ./fraction { Fraction }

// Some holders who each have the same amount: their weight, and what they hold together.
internal data Block { weight: Integer, total: Integer }

// The weight of everyone up to some place in the order, and what they hold together.
internal data Corner { weight: Integer, total: Integer }

// A point of a curve: the bottom `holders` of the population have `share` of the total.
pub data Point { holders: Fraction, share: Fraction }

// The share of the total that's held by each bottom fraction of a population.
pub type Curve { corners: List<Corner> }

// Builds a curve from blocks that are in order of amount, the lowest first. Each must have some
// weight. Returns none if they hold nothing, since then there are no shares.
internal fn Curve.of_blocks(blocks: [Block]) -> Curve? {
  var corners = List<Corner>()
  var reached = Corner { weight: Integer.from_int(0), total: Integer.from_int(0) }
  for at, block in blocks {
    next = Corner {
      weight: reached.weight.add(block.weight),
      total: reached.total.add(block.total),
    }

    // The curve only bends where the amount changes.
    if at == 0 or blocks[at - 1].is_poorer_than(block) { corners.push(reached) }
    reached = next
  }

  if reached.total.is_zero() { return none }
  corners.push(reached)
  Curve { corners }
}

internal fn Block.sum(blocks: [Block]) -> Block {
  var weight = Integer.from_int(0), total = Integer.from_int(0)
  for block in blocks {
    weight = weight.add(block.weight)
    total = total.add(block.total)
  }

  Block { weight, total }
}

internal fn Block.is_poorer_than(self, other: Block) -> Bool {
  @total.mul(other.weight).compare(other.total.mul(@weight)) < 0
}

// Returns the points where the curve bends, with (0, 0) first and (1, 1) last. It's straight
// between them.
pub fn Curve.points(self) -> List<Point> { @corners.map(corner => corner.as_point(@end())) }

fn Corner.as_point(self, end: Corner) -> Point {
  Point { holders: Fraction.of_big(@weight, end.weight), share: Fraction.of_big(@total, end.total) }
}

// Returns the share of the total that the bottom `holders` of the population have.
pub fn Curve.bottom_share(self, holders: Fraction) -> Fraction {
  require holders.is_share()

  end = @end()
  weight = holders.mul(Fraction.whole(end.weight))
  passed =
    @corners[1..].partition_point(corner => Fraction.whole(corner.weight).compare(weight) < 0)
  from = @corners[passed]
  block = @corners[passed + 1].since(from)
  amount = Fraction.of_big(block.total, block.weight)
  held = Fraction.whole(from.total).add(amount.mul(weight.sub(Fraction.whole(from.weight))))
  held.div(Fraction.whole(end.total))
}

// Returns the share of the total that the top `holders` of the population have.
pub fn Curve.top_share(self, holders: Fraction) -> Fraction {
  require holders.is_share()

  @bottom_share(holders.rest()).rest()
}

// Returns the Gini index, which is 0 if all have the same, and nears 1 as one holder gets it all.
pub fn Curve.gini(self) -> Fraction {
  end = @end()
  Fraction.of_big(@spread(), end.weight.mul(end.total))
}

// Returns twice the area between the curve and its diagonal, by the shoelace formula. That's also
// the sum, over all pairs of holders, of the gap between their amounts times both weights.
fn Curve.spread(self) -> Integer {
  var sum = Integer.from_int(0)
  for at in 1..@corners.size {
    from = @corners[at - 1]
    to = @corners[at]
    sum = sum.add(from.weight.mul(to.total).sub(to.weight.mul(from.total)))
  }

  sum
}

// Returns Theil's T index, in natural logarithms. It's 0 if all have the same, and ln(n) if one
// holder in n has it all.
pub fn Curve.theil(self) -> F64 { @sum_by_block(divergence) }

// Returns the mean log deviation, which is Theil's L index. Returns none if anyone holds nothing,
// since it's then infinite.
pub fn Curve.mean_log_deviation(self) -> F64? {
  if @corners[1].total.is_zero() { return none }
  @sum_by_block((share, holders, whole) => divergence(holders, share, whole))
}

// Adds up a term for each straight part of the curve. `term` gets that part's share of the total
// and of the holders, as two numerators and their common denominator.
fn Curve.sum_by_block(self, term: fn(Integer, Integer, Integer) -> F64) -> F64 {
  end = @end()
  whole = end.weight.mul(end.total)
  var sum = math.ExactSum.new()
  for at in 1..@corners.size {
    block = @corners[at].since(@corners[at - 1])
    sum.add(term(block.total.mul(end.weight), block.weight.mul(end.total), whole))
  }

  sum.value()
}

fn Corner.since(self, earlier: Corner) -> Block {
  Block { weight: @weight.sub(earlier.weight), total: @total.sub(earlier.total) }
}

internal fn Curve.as_block(self) -> Block { @end().since(@corners[0]) }

// Returns the last corner, which has the whole weight and the whole total.
fn Curve.end(self) -> read Corner { @corners[@corners.size - 1] }
