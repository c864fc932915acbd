// Why the points, shares and rankings that are read off a curve are right for its rows.

part of curve

internal proof fn points_fit_rows(lorenz: Curve, points: [Point], masses: [Mass]) {
  require describes(lorenz, masses), lorenz.has_points(points)

  claim are_lorenz_points(points, masses)

  prove lorenz.weight() > 0
  prove every at in 1..points.size { is_step(points[at - 1], points[at], masses) } by {
    step_fits_rows(lorenz.corners[at - 1], lorenz.corners[at], points[at - 1], points[at], masses)
  }
}

proof fn step_fits_rows(from: Corner, to: Corner, a: Point, b: Point, masses: [Mass]) {
  require spans_an_amount(from, to, masses), from.x() < to.x()
  require a.is_at(from.x(), from.y(), weight_of(masses), total_of(masses))
  require b.is_at(to.x(), to.y(), weight_of(masses), total_of(masses))

  claim is_step(a, b, masses)
}

// Returns the amount of the holders on a segment.
spec fn amount_on(from: Corner, to: Corner) -> Int {
  if from.x() < to.x() { (to.y() - from.y()) / (to.x() - from.x()) } else { 0 }
}

proof fn amount_is_the_slope(from: Corner, to: Corner, masses: [Mass]) {
  require spans_an_amount(from, to, masses), from.x() < to.x()

  claim from.is_below(amount_on(from, to), masses) and to.is_below(amount_on(from, to) + 1, masses)

  prove every level: Level {
    if from.is_below(level.amount, masses) and to.is_below(level.amount + 1, masses) {
      amount_on(from, to) == level.amount
    }
  } by {
    textbook.one_amount_between(masses, level.amount)
  }
}

spec fn Curve.cut_on(self, at: Int, n: Int, d: Int) -> Cut {
  Cut {
    n,
    d,
    amount: if 0 <= at < @corners.size - 1 { amount_on(@corners[at], @corners[at + 1]) } else { 0 },
  }
}

proof fn segment_is_a_cut(lorenz: Curve, masses: [Mass], at: Int, n: Int, d: Int) {
  require describes(lorenz, masses), is_on_segment(lorenz.corners, at, n * lorenz.weight(), d)

  claim is_cut(masses, lorenz.cut_on(at, n, d))
  claim line_height(lorenz.corners[at], lorenz.corners[at + 1], n * lorenz.weight(), d)
    == held_under(masses, lorenz.cut_on(at, n, d)) * width(lorenz.corners, at)

  amount_is_the_slope(lorenz.corners[at], lorenz.corners[at + 1], masses)
  textbook.one_amount_between(masses, lorenz.cut_on(at, n, d).amount)
}

proof fn segment_is_a_tie(
  lorenz: Curve,
  masses: [Mass],
  at: Int,
  tie: Tie,
  remainder: Int,
  p: Fraction,
) {
  require describes(lorenz, masses),
    is_on_segment(lorenz.corners, at, p.top() * lorenz.weight(), p.bottom())

  spec from = lorenz.corners[at]
  spec to = lorenz.corners[at + 1]

  require tie.below.value() == from.x(), tie.weight.value() == to.x() - from.x()
  require 0 <= remainder < tie.weight.value(),
    tie.amount.value() * tie.weight.value() + remainder == to.y() - from.y()

  claim tie.is_at(masses, p.top(), p.bottom())

  amount_is_the_slope(from, to, masses)
  textbook.one_amount_between(masses, amount_on(from, to))
  prove tie.amount.value() == amount_on(from, to)
}

internal proof fn share_fits_rows(
  lorenz: Curve,
  masses: [Mass],
  n: Int,
  d: Int,
  top: Int,
  bottom: Int,
) {
  require describes(lorenz, masses), lorenz.has_share(n, d, top, bottom)

  claim is_bottom_share(masses, n, d, top, bottom)

  prove every at in 0..lorenz.corners.size {
    if lorenz.has_share_on(at, n, d, top, bottom) { is_bottom_share(masses, n, d, top, bottom) }
  } by {
    segment_is_a_cut(lorenz, masses, at, n, d)
    cut = lorenz.cut_on(at, n, d)
    positive_factor(
      top * (total_of(masses) * d) - held_under(masses, cut) * bottom,
      width(lorenz.corners, at),
    )
  }
}

// Returns the segment that n / d is on.
spec fn segment_of(corners: [Corner], n: Int, d: Int) -> Int {
  claim if corners.size >= 2
      and d > 0
      and corners[0].x() == 0
      and 0 <= n <= corners[corners.size - 1].x() * d {
    is_on_segment(corners, result, n, d)
  }

  if corners.size <= 2 { return 0 }
  if corners[corners.size - 2].x() * d < n {
    corners.size - 2
  } else {
    segment_of(corners[..corners.size - 1], n, d)
  }
}

proof fn cut_is_on_a_segment(lorenz: Curve, masses: [Mass], cut: Cut) {
  require describes(lorenz, masses), are_valid(masses), is_cut(masses, cut)

  spec at = segment_of(lorenz.corners, cut.n * lorenz.weight(), cut.d)

  claim is_on_segment(lorenz.corners, at, cut.n * lorenz.weight(), cut.d)
  claim held_under(masses, lorenz.cut_on(at, cut.n, cut.d)) == held_under(masses, cut)

  textbook.below_is_bounded(masses, cut.amount)
  textbook.below_is_bounded(masses, cut.amount + 1)
  segment_is_a_cut(lorenz, masses, at, cut.n, cut.d)
  found = lorenz.cut_on(at, cut.n, cut.d)
  textbook.cut_holds_most(masses, cut, found.amount)
  textbook.cut_holds_most(masses, found, cut.amount)
}

proof fn side_fits_rows(a: Curve, b: Curve, own: [Mass], others: [Mass], place: Place) {
  require describes(a, own), describes(b, others), place.is_on(a, b)

  spec first = a.cut_on(place.first, place.n, place.d)
  spec second = b.cut_on(place.second, place.n, place.d)

  claim is_cut(own, first) and is_cut(others, second)
  claim a.side_at(b, place) == sign_of(
    held_under(own, first) * total_of(others) - held_under(others, second) * total_of(own)
  )

  segment_is_a_cut(a, own, place.first, place.n, place.d)
  segment_is_a_cut(b, others, place.second, place.n, place.d)
  positive_factor(
    held_under(own, first) * total_of(others) - held_under(others, second) * total_of(own),
    width(a.corners, place.first) * width(b.corners, place.second),
  )
}

proof fn above_is_ahead(a: Curve, b: Curve, own: [Mass], others: [Mass]) {
  require describes(a, own), describes(b, others), are_valid(own), are_valid(others)

  claim a.is_ever_above(b) == is_ever_ahead(own, others)

  prove every place: Place {
    if a.side_at(b, place) > 0 { is_ever_ahead(own, others) }
  } by {
    side_fits_rows(a, b, own, others, place)
    prove is_ahead(own, others, Cuts {
      n: place.n,
      d: place.d,
      own: a.cut_on(place.first, place.n, place.d).amount,
      others: b.cut_on(place.second, place.n, place.d).amount,
    })
  }

  prove every cuts: Cuts {
    if is_ahead(own, others, cuts) { a.is_ever_above(b) }
  } by {
    cut_is_on_a_segment(a, own, Cut { n: cuts.n, d: cuts.d, amount: cuts.own })
    cut_is_on_a_segment(b, others, Cut { n: cuts.n, d: cuts.d, amount: cuts.others })
    place = Place {
      n: cuts.n,
      d: cuts.d,
      first: segment_of(a.corners, cuts.n * a.weight(), cuts.d),
      second: segment_of(b.corners, cuts.n * b.weight(), cuts.d),
    }

    side_fits_rows(a, b, own, others, place)
  }
}

proof fn below_is_the_other_above(a: Curve, b: Curve) {
  claim if a.is_ever_below(b) { b.is_ever_above(a) }
  claim if a.is_ever_above(b) { b.is_ever_below(a) }

  prove every place: Place {
    (a.side_at(b, place) >= 0 or b.is_ever_above(a))
      and (a.side_at(b, place) <= 0 or b.is_ever_below(a))
  } by {
    prove b.side_at(a, Place { ..place, first: place.second, second: place.first })
      == -a.side_at(b, place)
  }
}

internal proof fn sides_fit_rows(a: Curve, b: Curve, own: [Mass], others: [Mass]) {
  require describes(a, own), describes(b, others), are_valid(own), are_valid(others)

  claim a.is_ever_above(b) == is_ever_ahead(own, others)
  claim a.is_ever_below(b) == is_ever_ahead(others, own)

  above_is_ahead(a, b, own, others)
  below_is_the_other_above(a, b)
  below_is_the_other_above(b, a)
}

// A line that's under the end of every block is under the whole curve. At a weight x, the line's
// height is (slope * x - drop) / unit.
internal spec fn is_line_under(
  blocks: [Block],
  count: Int,
  slope: Int,
  drop: Int,
  unit: Int,
) -> Bool {
  0 <= count <= blocks.size
    and slope * blocks[..count].sum(block => block.x()) - drop
      <= blocks[..count].sum(block => block.y()) * unit
}

internal proof fn line_stays_under(
  lorenz: Curve,
  blocks: [Block],
  slope: Int,
  drop: Int,
  unit: Int,
  n: Int,
  d: Int,
  top: Int,
  bottom: Int,
) {
  require lorenz.is_made_of(blocks), lorenz.has_share(n, d, top, bottom)
  require every count in 0..blocks.size + 1 { is_line_under(blocks, count, slope, drop, unit) }

  spec holds = (slope * n * lorenz.weight() - drop * d) * bottom <= top * d * lorenz.total() * unit

  claim holds

  prove every at in 0..lorenz.corners.size {
    if lorenz.has_share_on(at, n, d, top, bottom) { holds }
  } by {
    from = lorenz.corners[at]
    to = lorenz.corners[at + 1]
    cut = n * lorenz.weight()
    prove spans_a_run(from, to, blocks)
    line_is_under_a_segment(from, to, slope, drop, unit, cut, d)
    prove (slope * cut - drop * d) * (to.x() - from.x()) * bottom
      <= line_height(from, to, cut, d) * unit * bottom
    positive_factor(
      top * d * lorenz.total() * unit - (slope * cut - drop * d) * bottom,
      to.x() - from.x(),
    )
  }
}

proof fn line_is_under_a_segment(
  from: Corner,
  to: Corner,
  slope: Int,
  drop: Int,
  unit: Int,
  n: Int,
  d: Int,
) {
  require slope * from.x() - drop <= from.y() * unit, slope * to.x() - drop <= to.y() * unit
  require from.x() * d <= n <= to.x() * d

  claim (slope * n - drop * d) * (to.x() - from.x()) <= line_height(from, to, n, d) * unit

  prove (from.y() * unit - slope * from.x() + drop) * (to.x() * d - n) >= 0
}
