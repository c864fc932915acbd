// Why the leads at the ends of the stretches decide a ranking.

part of curve

// Whether `scaled` is what `curve.scaled_to_match(other)` returns.
spec fn is_scaled(scaled: [Corner], curve: Curve, other: Curve) -> Bool {
  scaled.size == curve.corners.size and every at in 0..scaled.size {
    scaled[at].x() == curve.corners[at].x() * other.weight()
      and scaled[at].y() == curve.corners[at].y() * other.total()
  }
}

// Whether the segments that start at corners i and j have a stretch in common.
spec fn overlap(first: [Corner], second: [Corner], i: Int, j: Int) -> Bool {
  0 <= i < first.size - 1
    and 0 <= j < second.size - 1
    and first[i].x() < second[j + 1].x()
    and second[j].x() < first[i + 1].x()
}

spec fn clearance(corner: Corner, from: Corner, to: Corner) -> Int {
  (corner.y() - from.y()) * (to.x() - from.x()) - (to.y() - from.y()) * (corner.x() - from.x())
}

// The leads at the two ends of the stretch that segments a to b and c to e have in common.
spec fn first_lead(a: Corner, b: Corner, c: Corner, e: Corner) -> Int {
  if a.x() >= c.x() { sign_of(clearance(a, c, e)) } else { -sign_of(clearance(c, a, b)) }
}

spec fn last_lead(a: Corner, b: Corner, c: Corner, e: Corner) -> Int {
  if b.x() <= e.x() { sign_of(clearance(b, c, e)) } else { -sign_of(clearance(e, a, b)) }
}

// A positive multiple of how far the first of those segments is above the second, at n / d.
spec fn gap(a: Corner, b: Corner, c: Corner, e: Corner, n: Int, d: Int) -> Int {
  line_height(a, b, n, d) * (e.x() - c.x()) - line_height(c, e, n, d) * (b.x() - a.x())
}

spec fn has_lead(stretches: [Stretch], lead: Int) -> Bool {
  lead == 0 or any stretch in stretches { stretch.lead == lead }
}

// Whether the stretches have both leads of two segments, if those overlap.
spec fn has_leads(stretches: [Stretch], first: [Corner], second: [Corner], i: Int, j: Int) -> Bool {
  if not overlap(first, second, i, j) { return true }
  has_lead(stretches, first_lead(first[i], first[i + 1], second[j], second[j + 1]))
    and has_lead(stretches, last_lead(first[i], first[i + 1], second[j], second[j + 1]))
}

spec fn Stretch.is_right(self, first: [Corner], second: [Corner]) -> Bool {
  overlap(first, second, @first, @second)
    and @lead == last_lead(first[@first], first[@first + 1], second[@second], second[@second + 1])
}

internal proof fn positive_factor(n: Int, factor: Int) {
  require factor > 0

  claim sign_of(n * factor) == sign_of(n)
}

// Where both curves have a corner, the lead is just which corner is higher.
proof fn clearance_at_an_end(corner: Corner, from: Corner, to: Corner) {
  require from.x() < to.x()

  claim if corner.x() == from.x() {
    sign_of(clearance(corner, from, to)) == sign_of(corner.y() - from.y())
  }

  claim if corner.x() == to.x() {
    sign_of(clearance(corner, from, to)) == sign_of(corner.y() - to.y())
  }

  positive_factor(corner.y() - from.y(), to.x() - from.x())
}

proof fn leads_are_gaps(a: Corner, b: Corner, c: Corner, e: Corner, d: Int) {
  require a.x() < b.x(), c.x() < e.x(), d > 0

  claim first_lead(a, b, c, e) == sign_of(gap(a, b, c, e, max(a.x(), c.x()) * d, d))
  claim last_lead(a, b, c, e) == sign_of(gap(a, b, c, e, min(b.x(), e.x()) * d, d))

  own = (b.x() - a.x()) * d
  others = (e.x() - c.x()) * d
  prove gap(a, b, c, e, a.x() * d, d) == clearance(a, c, e) * own
  prove gap(a, b, c, e, b.x() * d, d) == clearance(b, c, e) * own
  prove gap(a, b, c, e, c.x() * d, d) == -(clearance(c, a, b) * others)
  prove gap(a, b, c, e, e.x() * d, d) == -(clearance(e, a, b) * others)
  positive_factor(clearance(a, c, e), own)
  positive_factor(clearance(b, c, e), own)
  positive_factor(clearance(c, a, b), others)
  positive_factor(clearance(e, a, b), others)
}

// The gap is linear along a stretch, so it can't have a sign that neither end has.
proof fn no_lead_hides_inside(a: Corner, b: Corner, c: Corner, e: Corner, n: Int, d: Int) {
  require d > 0, max(a.x(), c.x()) < min(b.x(), e.x())
  require max(a.x(), c.x()) * d <= n <= min(b.x(), e.x()) * d

  claim [0, first_lead(a, b, c, e), last_lead(a, b, c, e)].has(sign_of(gap(a, b, c, e, n, d)))

  from = max(a.x(), c.x()) * d
  to = min(b.x(), e.x()) * d
  leads_are_gaps(a, b, c, e, d)
  gap_is_linear(a, b, c, e, from, n, to, d)
}

proof fn gap_is_linear(
  a: Corner,
  b: Corner,
  c: Corner,
  e: Corner,
  from: Int,
  n: Int,
  to: Int,
  d: Int,
) {
  claim gap(a, b, c, e, n, d) * (to - from)
    == gap(a, b, c, e, from, d) * (to - n) + gap(a, b, c, e, to, d) * (n - from)
}

// `side_at`, for curves that have been scaled to the same end.
spec fn scaled_side(first: [Corner], second: [Corner], i: Int, j: Int, n: Int, d: Int) -> Int {
  if not is_on_segment(first, i, n, d) or not is_on_segment(second, j, n, d) { return 0 }
  sign_of(gap(first[i], first[i + 1], second[j], second[j + 1], n, d))
}

proof fn scaling_keeps_paths(scaled: [Corner], curve: Curve, other: Curve) {
  require is_scaled(scaled, curve, other)

  claim is_path(scaled) and scaled[scaled.size - 1].x() == curve.weight() * other.weight()
}

proof fn scaling_keeps_segments(
  scaled: [Corner],
  curve: Curve,
  other: Curve,
  at: Int,
  n: Int,
  d: Int,
) {
  require is_scaled(scaled, curve, other)

  claim is_on_segment(scaled, at, n * other.weight(), d) == is_on_segment(curve.corners, at, n, d)
  claim if 0 <= at < scaled.size - 1 {
    line_height(scaled[at], scaled[at + 1], n * other.weight(), d)
        == line_height(curve.corners[at], curve.corners[at + 1], n, d) * other.weight()
          * other.total()
      and width(scaled, at) == width(curve.corners, at) * other.weight()
  }

  prove other.weight() > 0
}

proof fn scaling_keeps_sides(a: Curve, b: Curve, first: [Corner], second: [Corner], place: Place) {
  require is_scaled(first, a, b), is_scaled(second, b, a)

  claim a.side_at(b, place) == scaled_side(
    first,
    second,
    place.first,
    place.second,
    place.n * a.weight() * b.weight(),
    place.d,
  )

  i = place.first
  j = place.second
  n = place.n * a.weight() * b.weight()
  scaling_keeps_segments(first, a, b, i, place.n * a.weight(), place.d)
  scaling_keeps_segments(second, b, a, j, place.n * b.weight(), place.d)
  if is_on_segment(first, i, n, place.d) and is_on_segment(second, j, n, place.d) {
    own = line_height(a.corners[i], a.corners[i + 1], place.n * a.weight(), place.d)
    others = line_height(b.corners[j], b.corners[j + 1], place.n * b.weight(), place.d)
    plain = own * (width(b.corners, j) * b.total()) - others * (width(a.corners, i) * a.total())
    prove gap(first[i], first[i + 1], second[j], second[j + 1], n, place.d)
      == plain * (a.weight() * b.weight())
    positive_factor(plain, a.weight() * b.weight())
  }
}

proof fn every_side_is_a_lead(
  stretches: [Stretch],
  first: [Corner],
  second: [Corner],
  i: Int,
  j: Int,
  n: Int,
  d: Int,
) {
  require is_path(first), is_path(second), has_leads(stretches, first, second, i, j)

  claim has_lead(stretches, scaled_side(first, second, i, j, n, d))

  if is_on_segment(first, i, n, d) and is_on_segment(second, j, n, d) {
    no_lead_hides_inside(first[i], first[i + 1], second[j], second[j + 1], n, d)
  }
}

proof fn every_lead_is_a_side(
  a: Curve,
  b: Curve,
  first: [Corner],
  second: [Corner],
  stretch: Stretch,
) {
  require is_scaled(first, a, b), is_scaled(second, b, a), stretch.is_right(first, second)

  claim any place: Place { a.side_at(b, place) == stretch.lead }

  i = stretch.first
  j = stretch.second
  n = min(first[i + 1].x(), second[j + 1].x())
  d = a.weight() * b.weight()

  // Both scaled curves are still paths.
  scaling_keeps_paths(first, a, b)
  leads_are_gaps(first[i], first[i + 1], second[j], second[j + 1], d)
  prove is_on_segment(first, i, n * d, d) and is_on_segment(second, j, n * d, d)
  place = Place { n, d, first: i, second: j }
  scaling_keeps_sides(a, b, first, second, place)
}

proof fn leads_decide(a: Curve, b: Curve, first: [Corner], second: [Corner], stretches: [Stretch]) {
  require is_scaled(first, a, b), is_scaled(second, b, a)
  require every stretch in stretches { stretch.is_right(first, second) }
  require every i in 0..first.size {
    every j in 0..second.size { has_leads(stretches, first, second, i, j) }
  }

  claim a.is_ever_above(b) == any stretch in stretches { stretch.lead > 0 }
  claim a.is_ever_below(b) == any stretch in stretches { stretch.lead < 0 }

  // Both scaled curves are still paths.
  scaling_keeps_paths(first, a, b)
  scaling_keeps_paths(second, b, a)
  prove every place: Place { has_lead(stretches, a.side_at(b, place)) } by {
    scaling_keeps_sides(a, b, first, second, place)
    every_side_is_a_lead(
      stretches,
      first,
      second,
      place.first,
      place.second,
      place.n * a.weight() * b.weight(),
      place.d,
    )
  }

  prove every stretch in stretches {
    (stretch.lead <= 0 or a.is_ever_above(b)) and (stretch.lead >= 0 or a.is_ever_below(b))
  } by {
    every_lead_is_a_side(a, b, first, second, stretch)
  }
}

internal proof fn shares_show_sides(
  a: Curve,
  b: Curve,
  p: Fraction,
  own: Fraction,
  others: Fraction,
) {
  require a.has_share(p.top(), p.bottom(), own.top(), own.bottom())
  require b.has_share(p.top(), p.bottom(), others.top(), others.bottom())

  claim own.top() * others.bottom() <= others.top() * own.bottom() or a.is_ever_above(b)
  claim own.top() * others.bottom() >= others.top() * own.bottom() or a.is_ever_below(b)

  n = p.top()
  d = p.bottom()
  side = sign_of(own.top() * others.bottom() - others.top() * own.bottom())
  prove every i in 0..a.corners.size {
    every j in 0..b.corners.size {
      if a.has_share_on(i, n, d, own.top(), own.bottom())
          and b.has_share_on(j, n, d, others.top(), others.bottom()) {
        (side <= 0 or a.is_ever_above(b)) and (side >= 0 or a.is_ever_below(b))
      }
    }
  } by {
    side_of_shares(a, b, Place { n, d, first: i, second: j }, own, others)
  }
}

proof fn side_of_shares(a: Curve, b: Curve, place: Place, own: Fraction, others: Fraction) {
  require a.has_share_on(place.first, place.n, place.d, own.top(), own.bottom())
  require b.has_share_on(place.second, place.n, place.d, others.top(), others.bottom())

  claim a.side_at(b, place) == sign_of(own.top() * others.bottom() - others.top() * own.bottom())

  i = place.first
  j = place.second
  equal_ratios_compare_alike(
    own.top(),
    own.bottom(),
    line_height(a.corners[i], a.corners[i + 1], place.n * a.weight(), place.d),
    width(a.corners, i) * a.total(),
    others.top(),
    others.bottom(),
    line_height(b.corners[j], b.corners[j + 1], place.n * b.weight(), place.d),
    width(b.corners, j) * b.total(),
    place.d,
  )
}

// If p / q is h / (u d), and r / s is k / (v d), then the two pairs compare alike.
proof fn equal_ratios_compare_alike(
  p: Int,
  q: Int,
  h: Int,
  u: Int,
  r: Int,
  s: Int,
  k: Int,
  v: Int,
  d: Int,
) {
  require q > 0, s > 0, u > 0, v > 0, d > 0, p * u * d == h * q, r * v * d == k * s

  claim sign_of(h * v - k * u) == sign_of(p * s - r * q)
}
