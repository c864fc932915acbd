// What a curve's corners stand for, in the terms that the claims use. None of this is compiled.

part of curve

internal spec fn Corner.x(self) -> Int { @weight.value() }
internal spec fn Corner.y(self) -> Int { @total.value() }

// The population's whole weight, and all that it holds.
pub spec fn Curve.weight(self) -> Int {
  if @corners.last() is some(end) { end.x() } else { 0 }
}

pub spec fn Curve.total(self) -> Int {
  if @corners.last() is some(end) { end.y() } else { 0 }
}

// Whether this is the Lorenz curve of the masses. Each segment takes in all who have one amount,
// and since a curve always moves right, that leaves no choice of corners.
pub spec fn describes(lorenz: Curve, masses: [Mass]) -> Bool {
  lorenz.weight() == weight_of(masses)
    and lorenz.total() == total_of(masses)
    and 2 * lorenz.area() == all_gaps(masses)
    and every at in 1..lorenz.corners.size {
      spans_an_amount(lorenz.corners[at - 1], lorenz.corners[at], masses)
    }
}

spec fn spans_an_amount(from: Corner, to: Corner, masses: [Mass]) -> Bool {
  any level: Level {
    from.is_below(level.amount, masses) and to.is_below(level.amount + 1, masses)
  }
}

// Whether the corner counts just those who have less than an amount.
spec fn Corner.is_below(self, amount: Int, masses: [Mass]) -> Bool {
  @x() == weight_below(masses, amount) and @y() == total_below(masses, amount)
}

// Whether this is the tie of the percentile at n / d.
internal spec fn Tie.is_at(self, masses: [Mass], n: Int, d: Int) -> Bool {
  amount = @amount.value()
  textbook.is_first_to_reach(masses, n, d, amount)
    and @below.value() == weight_below(masses, amount)
    and @weight.value() == weight_below(masses, amount + 1) - weight_below(masses, amount)
}

// Whether the point is at a weight and a total, as shares of a whole weight and a whole total.
pub spec fn Point.is_at(
  self,
  weight: Int,
  total: Int,
  whole_weight: Int,
  whole_total: Int,
) -> Bool {
  @holders.is_ratio(weight, whole_weight) and @share.is_ratio(total, whole_total)
}

// Whether the point counts just those who have less than an amount.
spec fn Point.is_below(self, amount: Int, masses: [Mass]) -> Bool {
  @is_at(
    weight_below(masses, amount),
    total_below(masses, amount),
    weight_of(masses),
    total_of(masses),
  )
}

pub spec fn Curve.has_points(self, points: [Point]) -> Bool {
  points.size == @corners.size and every at, corner in @corners {
    points[at].is_at(corner.x(), corner.y(), @weight(), @total())
  }
}

// Whether the points go from (0, 0) to (1, 1), and each step takes in all who have one amount.
pub spec fn are_lorenz_points(points: [Point], masses: [Mass]) -> Bool {
  points.size >= 2
    and points[0].is_at(0, 0, 1, 1)
    and points[points.size - 1].is_at(1, 1, 1, 1)
    and every at in 1..points.size { is_step(points[at - 1], points[at], masses) }
}

spec fn is_step(from: Point, to: Point, masses: [Mass]) -> Bool {
  any level: Level {
    from.is_below(level.amount, masses)
      and to.is_below(level.amount + 1, masses)
      and weight_below(masses, level.amount) < weight_below(masses, level.amount + 1)
  }
}

// Whether the corners start at (0, 0) and always move right.
spec fn is_path(corners: [Corner]) -> Bool {
  corners.size >= 2 and corners[0].x() == 0 and corners[0].y() == 0 and every j in 0..corners.size {
    every i in 0..j { corners[i].x() < corners[j].x() }
  }
}

// Whether n / d is on the segment that starts at corner `at`. A corner belongs to the segment that
// ends there, and the origin to the first.
spec fn is_on_segment(corners: [Corner], at: Int, n: Int, d: Int) -> Bool {
  d > 0
    and 0 <= at < corners.size - 1
    and (corners[at].x() * d < n or (at == 0 and n == 0))
    and n <= corners[at + 1].x() * d
}

// The height at n / d of the line through two corners, times d and the width between them.
spec fn line_height(from: Corner, to: Corner, n: Int, d: Int) -> Int {
  from.y() * (to.x() - from.x()) * d + (to.y() - from.y()) * (n - from.x() * d)
}

// Whether the curve says that the bottom n / d of the population has top / bottom of the total.
pub spec fn Curve.has_share(self, n: Int, d: Int, top: Int, bottom: Int) -> Bool {
  any at in 0..@corners.size { @has_share_on(at, n, d, top, bottom) }
}

spec fn Curve.has_share_on(self, at: Int, n: Int, d: Int, top: Int, bottom: Int) -> Bool {
  if bottom <= 0 or not is_on_segment(@corners, at, n * @weight(), d) { return false }
  from = @corners[at]
  to = @corners[at + 1]
  top * ((to.x() - from.x()) * d * @total()) == line_height(from, to, n * @weight(), d) * bottom
}

pub spec fn Curve.passes_through(self, point: Point) -> Bool {
  @has_share(point.holders.top(), point.holders.bottom(), point.share.top(), point.share.bottom())
}

pub spec fn Crossing.is_on(self, lorenz: Curve) -> Bool {
  lorenz.passes_through(@from) and lorenz.passes_through(@to)
}

// The bottom n / d of two populations, and the segment of each one's curve that it's on.
pub spec data Place { n: Int, d: Int, first: Int, second: Int }

spec fn Place.is_on(self, a: Curve, b: Curve) -> Bool {
  is_on_segment(a.corners, @first, @n * a.weight(), @d)
    and is_on_segment(b.corners, @second, @n * b.weight(), @d)
}

// Whether this curve is above the other anywhere, at a corner or between corners.
pub spec fn Curve.is_ever_above(self, other: Curve) -> Bool {
  any place: Place { @side_at(other, place) > 0 }
}

pub spec fn Curve.is_ever_below(self, other: Curve) -> Bool {
  any place: Place { @side_at(other, place) < 0 }
}

// This is 1 if this curve is the higher one at a place, and -1 if the other is. It's 0 if they meet
// there, or if the place names the wrong segments.
spec fn Curve.side_at(self, other: Curve, place: Place) -> Int {
  own_cut = place.n * @weight()
  other_cut = place.n * other.weight()
  if not is_on_segment(@corners, place.first, own_cut, place.d) { return 0 }
  if not is_on_segment(other.corners, place.second, other_cut, place.d) { return 0 }
  own = line_height(@corners[place.first], @corners[place.first + 1], own_cut, place.d)
  others =
    line_height(other.corners[place.second], other.corners[place.second + 1], other_cut, place.d)
  own_unit = width(@corners, place.first) * @total()
  other_unit = width(other.corners, place.second) * other.total()
  sign_of(own * other_unit - others * own_unit)
}

// The bottom n / d of a population.
spec data Spot { n: Int, d: Int }

spec fn Place.spot(self) -> Spot { Spot { n: @n, d: @d } }
spec fn Point.spot(self) -> Spot { Spot { n: @holders.top(), d: @holders.bottom() } }

// This is -1, 0 or 1, as `a` is to the left of `b`, at it or to its right.
spec fn order(a: Spot, b: Spot) -> Int {
  opaque

  claim -1 <= result <= 1

  sign_of(a.n * b.d - b.n * a.d)
}

// The side that a crossing says the first curve is on, near it.
spec fn Crossing.side_at(self, spot: Spot) -> Int {
  side = if @was_higher { 1 } else { -1 }
  if order(spot, @from.spot()) < 0 {
    side
  } else if order(spot, @to.spot()) <= 0 {
    0
  } else {
    -side
  }
}

// Whether the curves are apart just before the crossing, together all along it, and apart the other
// way just after it.
pub spec fn Curve.changes_sides_at(self, other: Curve, crossing: Crossing) -> Bool {
  order(crossing.from.spot(), crossing.to.spot()) <= 0 and any before: Place {
    any after: Place { @crosses_between(other, crossing, before, after) }
  }
}

spec fn Curve.crosses_between(
  self,
  other: Curve,
  crossing: Crossing,
  before: Place,
  after: Place,
) -> Bool {
  before.is_on(self, other)
    and after.is_on(self, other)
    and crossing.is_between(before.spot(), after.spot())
    and every place: Place {
      if place.is_on(self, other)
          and order(before.spot(), place.spot()) <= 0
          and order(place.spot(), after.spot()) <= 0 {
        @side_at(other, place) == crossing.side_at(place.spot())
      }
    }
}

spec fn Crossing.is_between(self, left: Spot, right: Spot) -> Bool {
  order(left, @from.spot()) < 0 and order(@to.spot(), right) < 0
}

// Whether there's a crossing between any two places where the curves are on opposite sides.
pub spec fn Curve.only_crosses_at(self, other: Curve, crossings: [Crossing]) -> Bool {
  every left: Place {
    every right: Place {
      if @is_swapped(other, left, right) { has_one_between(crossings, left.spot(), right.spot()) }
    }
  }
}

spec fn Curve.is_swapped(self, other: Curve, left: Place, right: Place) -> Bool {
  order(left.spot(), right.spot()) < 0
    and @side_at(other, left) != 0
    and @side_at(other, right) == -@side_at(other, left)
}

spec fn has_one_between(crossings: [Crossing], left: Spot, right: Spot) -> Bool {
  any crossing in crossings { crossing.is_between(left, right) }
}

// Whether each crossing ends before the next one begins, so that none is listed twice.
pub spec fn are_left_to_right(crossings: [Crossing]) -> Bool {
  every at in 1..crossings.size {
    order(crossings[at - 1].to.spot(), crossings[at].from.spot()) < 0
  }
}

spec fn width(corners: [Corner], at: Int) -> Int {
  if 0 <= at < corners.size - 1 { corners[at + 1].x() - corners[at].x() } else { 0 }
}

spec fn sign_of(n: Int) -> Int {
  if n > 0 { 1 } else if n < 0 { -1 } else { 0 }
}

internal spec fn Block.x(self) -> Int { @weight.value() }
internal spec fn Block.y(self) -> Int { @total.value() }

// Twice the area between the curve and its diagonal, times the whole weight and the whole total.
pub spec fn Curve.area(self) -> Int { shoelace(@corners) }

spec fn shoelace(corners: [Corner]) -> Int {
  if corners.size < 2 { return 0 }
  shoelace(corners[..corners.size - 1])
    + wedge(corners[corners.size - 2], corners[corners.size - 1])
}

spec fn wedge(from: Corner, to: Corner) -> Int { from.x() * to.y() - to.x() * from.y() }

internal spec fn are_in_order(blocks: [Block]) -> Bool {
  every at in 1..blocks.size {
    blocks[at - 1].y() * blocks[at].x() <= blocks[at].y() * blocks[at - 1].x()
  }
}

// Adds up how far each block's amount is above each earlier one's, times both weights.
internal spec fn rises(blocks: [Block]) -> Int {
  last = blocks.last() else return 0
  earlier = blocks[..blocks.size - 1]
  rises(earlier)
    + earlier.sum(block => block.x()) * last.y()
    - last.x() * earlier.sum(block => block.y())
}

// Whether the curve adds up the blocks, with one segment for each run that has the same amount.
internal spec fn Curve.is_made_of(self, blocks: [Block]) -> Bool {
  @weight() == blocks.sum(block => block.x())
    and @total() == blocks.sum(block => block.y())
    and (not are_in_order(blocks) or @area() == rises(blocks))
    and every at in 1..@corners.size { spans_a_run(@corners[at - 1], @corners[at], blocks) }
}

spec fn spans_a_run(from: Corner, to: Corner, blocks: [Block]) -> Bool {
  opaque

  any start in 0..blocks.size {
    any end in start + 1..blocks.size + 1 {
      is_run(blocks, start, end) and from.is_sum_of(blocks[..start]) and to.is_sum_of(blocks[..end])
    }
  }
}

spec fn is_run(blocks: [Block], start: Int, end: Int) -> Bool {
  is_bend(blocks, start)
    and is_bend(blocks, end)
    and every at in start + 1..end { not is_bend(blocks, at) }
}

// Whether a run ends just before the block at `at`, or starts with it.
spec fn is_bend(blocks: [Block], at: Int) -> Bool {
  at <= 0
    or at >= blocks.size
    or blocks[at - 1].y() * blocks[at].x() < blocks[at].y() * blocks[at - 1].x()
}

spec fn Corner.is_sum_of(self, blocks: [Block]) -> Bool {
  @x() == blocks.sum(block => block.x()) and @y() == blocks.sum(block => block.y())
}
