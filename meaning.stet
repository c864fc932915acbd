// What a curve's corners stand for, in the terms that the claims use. None of this is compiled.

part of curve

internal spec fn Corner.x(self) -> Int { @weight.value() }
internal spec fn Corner.y(self) -> Int { @total.value() }

// The population's whole weight, and all that it holds.
pub spec fn Curve.weight(self) -> Int {
  if @corners.last() is some(end) { end.x() } else { 0 }
}

pub spec fn Curve.total(self) -> Int {
  if @corners.last() is some(end) { end.y() } else { 0 }
}

// Whether the corners start at (0, 0) and always move right.
spec fn is_path(corners: [Corner]) -> Bool {
  corners.size >= 2 and corners[0].x() == 0 and corners[0].y() == 0 and every j in 0..corners.size {
    every i in 0..j { corners[i].x() < corners[j].x() }
  }
}

// Whether n / d is on the segment that starts at corner `at`. A corner belongs to the segment that
// ends there, and the origin to the first.
spec fn is_on_segment(corners: [Corner], at: Int, n: Int, d: Int) -> Bool {
  d > 0
    and 0 <= at < corners.size - 1
    and (corners[at].x() * d < n or (at == 0 and n == 0))
    and n <= corners[at + 1].x() * d
}

// The height at n / d of the line through two corners, times d and the width between them.
spec fn line_height(from: Corner, to: Corner, n: Int, d: Int) -> Int {
  from.y() * (to.x() - from.x()) * d + (to.y() - from.y()) * (n - from.x() * d)
}

// Whether the curve says that the bottom n / d of the population has top / bottom of the total.
pub spec fn Curve.has_share(self, n: Int, d: Int, top: Int, bottom: Int) -> Bool {
  any at in 0..@corners.size { @has_share_on(at, n, d, top, bottom) }
}

spec fn Curve.has_share_on(self, at: Int, n: Int, d: Int, top: Int, bottom: Int) -> Bool {
  if bottom <= 0 or not is_on_segment(@corners, at, n * @weight(), d) { return false }
  from = @corners[at]
  to = @corners[at + 1]
  top * ((to.x() - from.x()) * d * @total()) == line_height(from, to, n * @weight(), d) * bottom
}
