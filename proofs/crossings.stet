// Why a ranking lists just the places where two curves change sides.

part of curve

// Whether one of the stretches is where two segments overlap, if they do.
spec fn has_stretch(
  stretches: [Stretch],
  first: [Corner],
  second: [Corner],
  i: Int,
  j: Int,
) -> Bool {
  not overlap(first, second, i, j)
    or any stretch in stretches { stretch.first == i and stretch.second == j }
}

// Returns the last stretch before `at` that ends with the curves apart, or -1.
spec fn last_apart_before(stretches: [Stretch], at: Int) -> Int {
  claim if 0 <= at <= stretches.size {
    -1 <= result < at
      and (result < 0 or stretches[result].lead != 0)
      and every k in result + 1..at { stretches[k].lead == 0 }
  }

  if at <= 0 or at > stretches.size { return -1 }
  if stretches[at - 1].lead != 0 { at - 1 } else { last_apart_before(stretches, at - 1) }
}

// Whether the curves are the other way round at the end of this stretch.
spec fn is_turn(stretches: [Stretch], at: Int) -> Bool {
  before = last_apart_before(stretches, at)
  0 <= at < stretches.size
    and before >= 0
    and stretches[at].lead != 0
    and stretches[at].lead != stretches[before].lead
}

spec fn turns_before(stretches: [Stretch], count: Int) -> [Int] {
  claim every at in result { at < count and is_turn(stretches, at) }
  claim every k in 1..result.size { result[k - 1] < result[k] }

  if count <= 0 { return [] }
  earlier = turns_before(stretches, count - 1)
  if is_turn(stretches, count - 1) { earlier + [count - 1] } else { earlier }
}

proof fn no_turn_is_missed(stretches: [Stretch], count: Int, at: Int) {
  require at < count, is_turn(stretches, at)

  claim turns_before(stretches, count).has(at)

  if at < count - 1 { no_turn_is_missed(stretches, count - 1, at) }
}

// Returns a turn after stretch `from`, and no later than `to`, if those have opposite leads.
spec fn turn_between(stretches: [Stretch], from: Int, to: Int) -> Int {
  decreases max(to, 0)

  claim if 0 <= from < to < stretches.size
      and stretches[from].lead != 0
      and stretches[to].lead == -stretches[from].lead {
    is_turn(stretches, result) and from <= last_apart_before(stretches, result) and result <= to
  }

  if to <= 0 or to >= stretches.size or is_turn(stretches, to) { return to }
  turn_between(stretches, from, last_apart_before(stretches, to))
}

// Whether this is the crossing that `crossings_of` should make for the turn at stretch `at`.
spec fn Crossing.marks(
  self,
  stretches: [Stretch],
  first: [Corner],
  second: [Corner],
  at: Int,
) -> Bool {
  opaque

  if not is_turn(stretches, at) { return false }
  before = last_apart_before(stretches, at)
  @was_higher == (stretches[at].lead < 0)
    and stretches[before + 1].has_meeting(@from, first, second)
    and if before + 1 == at {
      stretches[at].has_meeting(@to, first, second)
    } else {
      first.last() is some(end)
        and @to.holders.is_ratio(stretches[at - 1].end(first, second), end.x())
    }
}

spec fn mark_the_turns(
  crossings: [Crossing],
  stretches: [Stretch],
  first: [Corner],
  second: [Corner],
  count: Int,
) -> Bool {
  turns = turns_before(stretches, count)
  crossings.size == turns.size
    and every k, crossing in crossings { crossing.marks(stretches, first, second, turns[k]) }
}

// The gap between the curves along this stretch.
spec fn Stretch.piece(self, first: [Corner], second: [Corner]) -> Piece {
  opaque

  if not overlap(first, second, @first, @second) {
    return Piece { start: Spot { n: 0, d: 1 }, end: Spot { n: 0, d: 1 }, slope: 0, offset: 0 }
  }

  whole = first[first.size - 1].x()
  Piece {
    start: Spot { n: @start(first, second), d: whole },
    end: Spot { n: @end(first, second), d: whole },
    slope: drift(first[@first], first[@first + 1], second[@second], second[@second + 1]) * whole,
    offset: gap(first[@first], first[@first + 1], second[@second], second[@second + 1], 0, 1),
  }
}

spec fn pieces_of(stretches: [Stretch], first: [Corner], second: [Corner]) -> [Piece] {
  stretches.map(stretch => stretch.piece(first, second))
}

proof fn piece_is_the_gap(stretch: Stretch, first: [Corner], second: [Corner], spot: Spot) {
  require is_path(first), is_path(second), overlap(first, second, stretch.first, stretch.second)

  spec i = stretch.first
  spec j = stretch.second
  spec piece = stretch.piece(first, second)
  spec n = spot.n * first[first.size - 1].x()

  claim piece.side(spot)
    == sign_of(gap(first[i], first[i + 1], second[j], second[j + 1], n, spot.d))
  claim if is_on_segment(first, i, n, spot.d) and is_on_segment(second, j, n, spot.d) {
    piece.has(spot)
  }

  prove piece.slope * spot.n + piece.offset * spot.d
    == gap(first[i], first[i + 1], second[j], second[j + 1], n, spot.d)
}

proof fn piece_has_the_leads(stretch: Stretch, first: [Corner], second: [Corner]) {
  require are_matched(first, second), stretch.is_right(first, second)

  spec piece = stretch.piece(first, second)
  spec whole = first[first.size - 1].x()

  claim piece.start == Spot { n: stretch.start(first, second), d: whole }
  claim piece.end == Spot { n: stretch.end(first, second), d: whole }
  claim whole > 0 and order(piece.start, piece.end) < 0
  claim piece.side(piece.start) == stretch.start_lead(first, second)
    and piece.lead() == stretch.lead

  prove whole > 0 and stretch.start(first, second) < stretch.end(first, second)
  piece_is_the_gap(stretch, first, second, piece.start)
  piece_is_the_gap(stretch, first, second, piece.end)
  leads_are_gaps(
    first[stretch.first],
    first[stretch.first + 1],
    second[stretch.second],
    second[stretch.second + 1],
    whole,
  )
}

// Whether the stretches are what `stretches_of` returns.
spec fn are_stretches(stretches: [Stretch], first: [Corner], second: [Corner]) -> Bool {
  are_matched(first, second)
    and are_joined(stretches, first, second)
    and (every stretch in stretches { stretch.is_right(first, second) })
    and every i in 0..first.size {
      every j in 0..second.size { has_stretch(stretches, first, second, i, j) }
    }
}

spec fn follow_the_leads(pieces: [Piece], stretches: [Stretch]) -> Bool {
  is_chain(pieces)
    and pieces.size == stretches.size
    and every at, piece in pieces { piece.lead() == stretches[at].lead }
}

proof fn stretches_are_a_chain(stretches: [Stretch], first: [Corner], second: [Corner]) {
  require are_stretches(stretches, first, second)

  claim follow_the_leads(pieces_of(stretches, first, second), stretches)

  pieces = pieces_of(stretches, first, second)
  prove every at in 0..pieces.size {
    is_link(pieces, at) and pieces[at].lead() == stretches[at].lead
  } by {
    piece_has_the_leads(stretches[at], first, second)
    if at > 0 { piece_has_the_leads(stretches[at - 1], first, second) }
  }
}

proof fn meeting_is_a_zero(stretch: Stretch, first: [Corner], second: [Corner], point: Point) {
  require are_matched(first, second),
    stretch.is_right(first, second),
    stretch.has_meeting(point, first, second)

  claim stretch.piece(first, second).is_zero_at(point.spot())

  i = stretch.first
  j = stretch.second
  n = point.holders.top() * first[first.size - 1].x()
  d = point.holders.bottom()
  piece_is_the_gap(stretch, first, second, point.spot())
  unit = point.share.top() * d * first[first.size - 1].y()
  own = line_height(first[i], first[i + 1], n, d)
  others = line_height(second[j], second[j + 1], n, d)
  prove own * point.share.bottom() == unit * width(first, i) by { unfold point.is_on(first, i) }
  prove others * point.share.bottom() == unit * width(second, j) by {
    unfold point.is_on(second, j)
  }

  prove (own * width(second, j) - others * width(first, i)) * point.share.bottom() == 0
  positive_factor(gap(first[i], first[i + 1], second[j], second[j + 1], n, d), point.share.bottom())
}

proof fn mark_fits(
  crossing: Crossing,
  stretches: [Stretch],
  first: [Corner],
  second: [Corner],
  at: Int,
) {
  require are_stretches(stretches, first, second), crossing.marks(stretches, first, second, at)

  claim crossing.fits(pieces_of(stretches, first, second), last_apart_before(stretches, at), at)

  pieces = pieces_of(stretches, first, second)
  before = last_apart_before(stretches, at)
  prove is_turn(stretches, at)
  stretches_are_a_chain(stretches, first, second)
  meeting_is_a_zero(stretches[before + 1], first, second, crossing.from)
  if before + 1 < at {
    ends_are_on_pieces(pieces, at)
    piece_has_the_leads(stretches[at - 1], first, second)
    prove order(pieces[at].start, crossing.to.spot()) == 0
    three_on_a_line(pieces[at], pieces[at].start, crossing.to.spot(), pieces[at].end)
  }
}

// Whether the pieces have the curves' side at every place.
spec fn Curve.has_sides(self, other: Curve, pieces: [Piece]) -> Bool {
  every place: Place {
    if place.is_on(self, other) {
      any k in 0..pieces.size { @has_side(other, pieces[k], place) }
    }
  }
}

spec fn Curve.has_side(self, other: Curve, piece: Piece, place: Place) -> Bool {
  piece.has(place.spot()) and piece.side(place.spot()) == @side_at(other, place)
}

proof fn place_is_on_a_piece(
  a: Curve,
  b: Curve,
  first: [Corner],
  second: [Corner],
  stretches: [Stretch],
  place: Place,
) {
  require is_scaled(first, a, b),
    is_scaled(second, b, a),
    are_stretches(stretches, first, second),
    place.is_on(a, b)

  spec pieces = pieces_of(stretches, first, second)

  claim any k in 0..pieces.size { a.has_side(b, pieces[k], place) }

  n = place.n * first[first.size - 1].x()
  scaling_keeps_paths(first, a, b)
  scaling_keeps_sides(a, b, first, second, place)
  scaling_keeps_segments(first, a, b, place.first, place.n * a.weight(), place.d)
  scaling_keeps_segments(second, b, a, place.second, place.n * b.weight(), place.d)
  prove n == place.n * a.weight() * b.weight()
  prove is_on_segment(first, place.first, n, place.d)
    and is_on_segment(second, place.second, n, place.d)
  prove overlap(first, second, place.first, place.second)
  prove has_stretch(stretches, first, second, place.first, place.second)
  if stretches.find_where(
    stretch => stretch.first == place.first and stretch.second == place.second
  ) is some(k) {
    piece_is_the_gap(stretches[k], first, second, place.spot())
  }
}

spec fn Stretch.last_place(self, first: [Corner], second: [Corner]) -> Place {
  end = @piece(first, second).end
  Place { n: end.n, d: end.d, first: @first, second: @second }
}

proof fn end_is_a_place(a: Curve, b: Curve, first: [Corner], second: [Corner], stretch: Stretch) {
  require is_scaled(first, a, b), is_scaled(second, b, a), stretch.is_right(first, second)

  claim stretch.last_place(first, second).is_on(a, b)

  place = stretch.last_place(first, second)
  scaling_matches(a, b, first, second)
  scaling_keeps_paths(first, a, b)
  piece_has_the_leads(stretch, first, second)
  prove is_on_segment(first, place.first, place.n * place.d, place.d)
    and is_on_segment(second, place.second, place.n * place.d, place.d)
  scaling_keeps_segments(first, a, b, place.first, place.n * a.weight(), place.d)
  scaling_keeps_segments(second, b, a, place.second, place.n * b.weight(), place.d)
}

proof fn crossing_is_real(
  a: Curve,
  b: Curve,
  pieces: [Piece],
  crossing: Crossing,
  before: Int,
  at: Int,
  left: Place,
  right: Place,
) {
  require is_chain(pieces), a.has_sides(b, pieces), crossing.fits(pieces, before, at)
  require left.is_on(a, b),
    left.spot() == pieces[before].end,
    right.is_on(a, b),
    right.spot() == pieces[at].end

  claim a.changes_sides_at(b, crossing)

  crossing_is_inside(crossing, pieces, before, at)
  prove every place: Place {
    every k in 0..pieces.size {
      if a.has_side(b, pieces[k], place)
          and order(left.spot(), place.spot()) <= 0
          and order(place.spot(), right.spot()) <= 0 {
        a.side_at(b, place) == crossing.side_at(place.spot())
      }
    }
  } by {
    sides_near_a_crossing(crossing, pieces, before, at, k, place.spot())
  }

  prove a.crosses_between(b, crossing, left, right)
}

spec fn fit_the_turns(crossings: [Crossing], pieces: [Piece], stretches: [Stretch]) -> Bool {
  turns = turns_before(stretches, stretches.size)
  follow_the_leads(pieces, stretches)
    and crossings.size == turns.size
    and every k, crossing in crossings {
      crossing.fits(pieces, last_apart_before(stretches, turns[k]), turns[k])
    }
}

proof fn swap_has_a_crossing(
  crossings: [Crossing],
  pieces: [Piece],
  stretches: [Stretch],
  k: Int,
  left: Spot,
  m: Int,
  right: Spot,
) {
  require fit_the_turns(crossings, pieces, stretches), 0 <= k < pieces.size, 0 <= m < pieces.size
  require pieces[k].has(left), pieces[m].has(right), order(left, right) < 0
  require pieces[k].side(left) != 0, pieces[m].side(right) == -pieces[k].side(left)

  claim has_one_between(crossings, left, right)

  a_side_shows_at_an_end(pieces, k, left)
  a_side_shows_at_an_end(pieces, m, right)
  sides_show_in_order(pieces, k, left, m, right)
  at = turn_between(stretches, piece_with_side(pieces, k, left), piece_with_side(pieces, m, right))
  no_turn_is_missed(stretches, stretches.size, at)
  if turns_before(stretches, stretches.size).find_where(turn => turn == at) is some(found) {
    crossing_is_between(
      crossings[found],
      pieces,
      last_apart_before(stretches, at),
      at,
      k,
      left,
      m,
      right,
    )
  }
}

proof fn none_is_missed(
  a: Curve,
  b: Curve,
  crossings: [Crossing],
  pieces: [Piece],
  stretches: [Stretch],
  left: Place,
  right: Place,
) {
  require fit_the_turns(crossings, pieces, stretches),
    a.has_sides(b, pieces),
    a.is_swapped(b, left, right)

  claim has_one_between(crossings, left.spot(), right.spot())

  prove every k in 0..pieces.size {
    every m in 0..pieces.size {
      if a.has_side(b, pieces[k], left) and a.has_side(b, pieces[m], right) {
        has_one_between(crossings, left.spot(), right.spot())
      }
    }
  } by {
    swap_has_a_crossing(crossings, pieces, stretches, k, left.spot(), m, right.spot())
  }
}

proof fn there_is_a_turn(stretches: [Stretch]) {
  require any stretch in stretches { stretch.lead == 1 },
    any stretch in stretches { stretch.lead == -1 }

  claim turns_before(stretches, stretches.size).size > 0
}

proof fn neighbors_are_apart(crossings: [Crossing], pieces: [Piece], stretches: [Stretch], k: Int) {
  require fit_the_turns(crossings, pieces, stretches), 1 <= k < crossings.size

  claim order(crossings[k - 1].to.spot(), crossings[k].from.spot()) < 0

  turns = turns_before(stretches, stretches.size)
  at = turns[k - 1]
  before = last_apart_before(stretches, turns[k])
  crossing_is_inside(crossings[k - 1], pieces, last_apart_before(stretches, at), at)
  pieces_are_in_order(pieces, at, crossings[k - 1].to.spot(), before + 1, crossings[k].from.spot())
}

proof fn crossings_are_exact(
  a: Curve,
  b: Curve,
  first: [Corner],
  second: [Corner],
  stretches: [Stretch],
  crossings: [Crossing],
) {
  require is_scaled(first, a, b), is_scaled(second, b, a), are_stretches(stretches, first, second)
  require mark_the_turns(crossings, stretches, first, second, stretches.size)
  require any stretch in stretches { stretch.lead > 0 },
    any stretch in stretches { stretch.lead < 0 }

  claim crossings.size > 0 and are_left_to_right(crossings) and a.only_crosses_at(b, crossings)
  claim every crossing in crossings { a.changes_sides_at(b, crossing) }

  pieces = pieces_of(stretches, first, second)
  turns = turns_before(stretches, stretches.size)
  stretches_are_a_chain(stretches, first, second)
  there_is_a_turn(stretches)
  prove every k, crossing in crossings {
    crossing.fits(pieces, last_apart_before(stretches, turns[k]), turns[k])
  } by {
    mark_fits(crossing, stretches, first, second, turns[k])
  }

  prove every place: Place {
    if place.is_on(a, b) {
      any k in 0..pieces.size { a.has_side(b, pieces[k], place) }
    }
  } by {
    place_is_on_a_piece(a, b, first, second, stretches, place)
  }

  prove every k in 1..crossings.size {
    order(crossings[k - 1].to.spot(), crossings[k].from.spot()) < 0
  } by {
    neighbors_are_apart(crossings, pieces, stretches, k)
  }

  prove every left: Place {
    every right: Place {
      if a.is_swapped(b, left, right) { has_one_between(crossings, left.spot(), right.spot()) }
    }
  } by {
    none_is_missed(a, b, crossings, pieces, stretches, left, right)
  }

  prove every k, crossing in crossings { a.changes_sides_at(b, crossing) } by {
    at = turns[k]
    before = last_apart_before(stretches, at)
    end_is_a_place(a, b, first, second, stretches[before])
    crossing_is_real(
      a,
      b,
      pieces,
      crossing,
      before,
      at,
      stretches[before].last_place(first, second),
      stretches[at].last_place(first, second),
    )
  }
}
