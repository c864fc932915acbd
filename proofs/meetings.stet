// Why the points of a crossing lie on both curves.

part of curve

// Whether two lists of corners are paths with the same end.
spec fn are_matched(first: [Corner], second: [Corner]) -> Bool {
  is_path(first)
    and is_path(second)
    and first[first.size - 1].x() == second[second.size - 1].x()
    and first[first.size - 1].y() == second[second.size - 1].y()
    and first[first.size - 1].y() > 0
}

proof fn scaling_matches(a: Curve, b: Curve, first: [Corner], second: [Corner]) {
  require is_scaled(first, a, b), is_scaled(second, b, a)

  claim are_matched(first, second)

  scaling_keeps_paths(first, a, b)
}

spec fn Stretch.start(self, first: [Corner], second: [Corner]) -> Int {
  if not overlap(first, second, @first, @second) { return 0 }
  max(first[@first].x(), second[@second].x())
}

spec fn Stretch.end(self, first: [Corner], second: [Corner]) -> Int {
  if not overlap(first, second, @first, @second) { return 0 }
  min(first[@first + 1].x(), second[@second + 1].x())
}

spec fn Stretch.start_lead(self, first: [Corner], second: [Corner]) -> Int {
  opaque

  if not overlap(first, second, @first, @second) { return 0 }
  first_lead(first[@first], first[@first + 1], second[@second], second[@second + 1])
}

// Whether the stretch starts where the earlier ones end, and with the lead that they end with.
spec fn Stretch.follows(self, earlier: [Stretch], first: [Corner], second: [Corner]) -> Bool {
  last = earlier.last() else return @start(first, second) == 0 and @start_lead(first, second) == 0
  @start(first, second) == last.end(first, second) and @start_lead(first, second) == last.lead
}

spec fn are_joined(stretches: [Stretch], first: [Corner], second: [Corner]) -> Bool {
  every at, stretch in stretches { stretch.follows(stretches[..at], first, second) }
}

// Whether the point is on the segment that starts at corner `at`.
spec fn Point.is_on(self, corners: [Corner], at: Int) -> Bool {
  opaque

  end = corners.last() else return false
  n = @holders.top() * end.x()
  d = @holders.bottom()
  is_on_segment(corners, at, n, d)
    and @share.top() * (width(corners, at) * d * end.y())
      == line_height(corners[at], corners[at + 1], n, d) * @share.bottom()
}

spec fn Stretch.has_meeting(self, point: Point, first: [Corner], second: [Corner]) -> Bool {
  point.is_on(first, @first) and point.is_on(second, @second)
}

spec fn Point.is_shared(self, first: [Corner], second: [Corner]) -> Bool {
  (any i in 0..first.size { @is_on(first, i) }) and (any j in 0..second.size { @is_on(second, j) })
}

// A point that's on a segment stays there when its fractions are put in lowest terms.
proof fn reducing_keeps_a_point(
  corners: [Corner],
  at: Int,
  x: Int,
  y: Int,
  scale: Int,
  point: Point,
) {
  require is_path(corners), is_on_segment(corners, at, x, scale)
  require y * width(corners, at) == line_height(corners[at], corners[at + 1], x, scale)
  require point.is_at(
    x,
    y,
    corners[corners.size - 1].x() * scale,
    corners[corners.size - 1].y() * scale,
  )

  claim point.is_on(corners, at)

  end = corners[corners.size - 1]
  n = point.holders.top() * end.x()
  d = point.holders.bottom()
  same_ratio_compares_alike(x, scale, n, d, corners[at].x())
  same_ratio_compares_alike(x, scale, n, d, corners[at + 1].x())
  height = line_height(corners[at], corners[at + 1], n, d)
  prove height * scale == y * width(corners, at) * d
  prove point.share.top() * (width(corners, at) * d * end.y()) == height * point.share.bottom()
}

proof fn same_ratio_compares_alike(x: Int, scale: Int, n: Int, d: Int, limit: Int) {
  require scale > 0, d > 0, n * scale == x * d

  claim sign_of(n - limit * d) == sign_of(x - limit * scale)
}

proof fn corner_is_a_meeting(
  stretch: Stretch,
  first: [Corner],
  second: [Corner],
  corner: Corner,
  point: Point,
) {
  require are_matched(first, second), stretch.is_right(first, second), stretch.lead == 0
  require corner.x() == stretch.end(first, second)
  require corner.y()
    == if first[stretch.first + 1].x() <= second[stretch.second + 1].x() {
      first[stretch.first + 1].y()
    } else {
      second[stretch.second + 1].y()
    }

  require point.is_at(corner.x(), corner.y(), first[first.size - 1].x(), first[first.size - 1].y())

  claim stretch.has_meeting(point, first, second)

  reducing_keeps_a_point(first, stretch.first, corner.x(), corner.y(), 1, point)
  reducing_keeps_a_point(second, stretch.second, corner.x(), corner.y(), 1, point)
}

// Where the gap has opposite signs at a stretch's ends, it has them at the first segment's ends
// too.
proof fn clearances_are_leads(a: Corner, b: Corner, c: Corner, e: Corner) {
  require max(a.x(), c.x()) < min(b.x(), e.x())
  require last_lead(a, b, c, e) != 0, first_lead(a, b, c, e) == -last_lead(a, b, c, e)

  claim sign_of(clearance(a, c, e)) == first_lead(a, b, c, e)
  claim sign_of(clearance(b, c, e)) == last_lead(a, b, c, e)

  start = max(a.x(), c.x())
  end = min(b.x(), e.x())
  leads_are_gaps(a, b, c, e, 1)
  gap_moves_evenly(a, b, c, e, start, 1, end, 1)
  gap_moves_evenly(a, b, c, e, a.x(), 1, start, 1)
  gap_moves_evenly(a, b, c, e, end, 1, b.x(), 1)
  prove gap(a, b, c, e, a.x(), 1) == clearance(a, c, e) * (b.x() - a.x())
  prove gap(a, b, c, e, b.x(), 1) == clearance(b, c, e) * (b.x() - a.x())
}

// How fast the gap grows.
spec fn drift(a: Corner, b: Corner, c: Corner, e: Corner) -> Int {
  (b.y() - a.y()) * (e.x() - c.x()) - (e.y() - c.y()) * (b.x() - a.x())
}

// Whether a line can go from one sign to another, if `trend` is the sign of its change.
spec fn can_move(from: Int, to: Int, trend: Int) -> Bool {
  if trend == 0 { from == to } else if trend > 0 { from < 0 or to > 0 } else { from > 0 or to < 0 }
}

// Returns the sign of a product, from the signs of its factors.
spec fn product_sign(a: Int, b: Int) -> Int {
  if a == 0 or b == 0 { 0 } else if (a > 0) == (b > 0) { 1 } else { -1 }
}

proof fn line_moves_evenly(from: Int, d: Int, to: Int, k: Int, slope: Int, step: Int) {
  require d > 0, k > 0, to * d - from * k == slope * step

  claim can_move(sign_of(from), sign_of(to), product_sign(slope, step))
}

proof fn gap_moves_evenly(
  a: Corner,
  b: Corner,
  c: Corner,
  e: Corner,
  n: Int,
  d: Int,
  m: Int,
  k: Int,
) {
  require d > 0, k > 0

  claim can_move(
    sign_of(gap(a, b, c, e, n, d)),
    sign_of(gap(a, b, c, e, m, k)),
    product_sign(drift(a, b, c, e), m * d - n * k),
  )

  line_moves_evenly(
    gap(a, b, c, e, n, d),
    d,
    gap(a, b, c, e, m, k),
    k,
    drift(a, b, c, e),
    m * d - n * k,
  )
}

proof fn cut_is_on_both_lines(a: Corner, b: Corner, c: Corner, e: Corner, before: Int, after: Int) {
  require max(a.x(), c.x()) < min(b.x(), e.x())
  require last_lead(a, b, c, e) != 0, first_lead(a, b, c, e) == -last_lead(a, b, c, e)
  require before == max(clearance(a, c, e), -clearance(a, c, e))
  require after == max(clearance(b, c, e), -clearance(b, c, e))

  spec x = b.x() * before + a.x() * after
  spec y = b.y() * before + a.y() * after
  spec scale = before + after

  claim scale > 0 and max(a.x(), c.x()) * scale < x < min(b.x(), e.x()) * scale
  claim y * (b.x() - a.x()) == line_height(a, b, x, scale)
  claim y * (e.x() - c.x()) == line_height(c, e, x, scale)

  start = max(a.x(), c.x())
  end = min(b.x(), e.x())
  clearances_are_leads(a, b, c, e)
  prove clearance(b, c, e) * before + clearance(a, c, e) * after == 0
  prove gap(a, b, c, e, x, scale) == 0
  leads_are_gaps(a, b, c, e, 1)
  gap_moves_evenly(a, b, c, e, start, 1, x, scale)
  gap_moves_evenly(a, b, c, e, x, scale, end, 1)
}

proof fn cut_is_a_meeting(
  stretch: Stretch,
  first: [Corner],
  second: [Corner],
  before: Int,
  after: Int,
  x: Int,
  y: Int,
  point: Point,
) {
  require are_matched(first, second), stretch.is_right(first, second)
  require stretch.lead != 0, stretch.start_lead(first, second) == -stretch.lead

  spec a = first[stretch.first]
  spec b = first[stretch.first + 1]
  spec c = second[stretch.second]
  spec e = second[stretch.second + 1]
  spec end = first[first.size - 1]

  require before == max(clearance(a, c, e), -clearance(a, c, e))
  require after == max(clearance(b, c, e), -clearance(b, c, e))
  require x == b.x() * before + a.x() * after, y == b.y() * before + a.y() * after
  require point.is_at(x, y, end.x() * (before + after), end.y() * (before + after))

  claim stretch.has_meeting(point, first, second)

  cut_is_on_both_lines(a, b, c, e, before, after)
  reducing_keeps_a_point(first, stretch.first, x, y, before + after, point)
  reducing_keeps_a_point(second, stretch.second, x, y, before + after, point)
}

proof fn scaling_keeps_points(
  scaled: [Corner],
  lorenz: Curve,
  other: Curve,
  at: Int,
  point: Point,
) {
  require is_scaled(scaled, lorenz, other), point.is_on(scaled, at)

  claim lorenz.passes_through(point)

  n = point.holders.top() * lorenz.weight()
  d = point.holders.bottom()
  end = scaled[scaled.size - 1]
  prove point.holders.top() * end.x() == n * other.weight()
    and end.y() == lorenz.total() * other.total()
  scaling_keeps_segments(scaled, lorenz, other, at, n, d)
  height = line_height(lorenz.corners[at], lorenz.corners[at + 1], n, d)
  miss = point.share.top() * (width(lorenz.corners, at) * d * lorenz.total())
    - height * point.share.bottom()
  positive_factor(miss, other.weight() * other.total())
  prove lorenz.has_share_on(at, point.holders.top(), d, point.share.top(), point.share.bottom())
}

proof fn shared_is_on_both(a: Curve, b: Curve, first: [Corner], second: [Corner], point: Point) {
  require is_scaled(first, a, b), is_scaled(second, b, a), point.is_shared(first, second)

  claim a.passes_through(point) and b.passes_through(point)

  prove every i in 0..first.size {
    if point.is_on(first, i) { a.passes_through(point) }
  } by {
    scaling_keeps_points(first, a, b, i, point)
  }
}

proof fn crossings_are_on_both(
  a: Curve,
  b: Curve,
  first: [Corner],
  second: [Corner],
  crossings: [Crossing],
) {
  require is_scaled(first, a, b), is_scaled(second, b, a)
  require every crossing in crossings {
    crossing.from.is_shared(first, second) and crossing.to.is_shared(first, second)
  }

  claim every crossing in crossings { crossing.is_on(a) and crossing.is_on(b) } by {
    shared_is_on_both(a, b, first, second, crossing.from)
  }
}
