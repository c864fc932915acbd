// Where a function that's made of straight pieces changes its sign. For a ranking, that function is
// the gap between two curves.

part of curve

// From `start` to `end`, the function at n / d is a positive multiple of slope * n + offset * d.
spec data Piece { start: Spot, end: Spot, slope: Int, offset: Int }

spec fn Piece.side(self, spot: Spot) -> Int {
  opaque

  claim -1 <= result <= 1

  sign_of(@slope * spot.n + @offset * spot.d)
}

spec fn Piece.lead(self) -> Int { @side(@end) }

spec fn Piece.has(self, spot: Spot) -> Bool {
  spot.d > 0 and order(@start, spot) <= 0 and order(spot, @end) <= 0
}

spec fn Piece.is_zero_at(self, spot: Spot) -> Bool { @has(spot) and @side(spot) == 0 }

// Whether the pieces go from left to right with no gap or jump, starting with a value of 0.
spec fn is_chain(pieces: [Piece]) -> Bool {
  every at in 0..pieces.size { is_link(pieces, at) }
}

spec fn is_link(pieces: [Piece], at: Int) -> Bool {
  if not (0 <= at < pieces.size) { return false }
  piece = pieces[at]
  piece.start.d > 0
    and piece.end.d > 0
    and order(piece.start, piece.end) < 0
    and if at == 0 {
      piece.side(piece.start) == 0
    } else {
      piece.start == pieces[at - 1].end and piece.side(piece.start) == pieces[at - 1].lead()
    }
}

// Whether three orders could be those of a to b, b to c, and a to c.
spec fn can_chain(ab: Int, bc: Int, ac: Int) -> Bool {
  if ab == 0 { ac == bc } else { bc == -ab or ac == ab }
}

proof fn order_chains(a: Spot, b: Spot, c: Spot) {
  require a.d > 0, b.d > 0, c.d > 0

  claim can_chain(order(a, b), order(b, c), order(a, c))
  claim order(b, a) == -order(a, b) and order(c, b) == -order(b, c) and order(c, a) == -order(a, c)
}

proof fn side_moves_evenly(piece: Piece, a: Spot, b: Spot) {
  require a.d > 0, b.d > 0

  claim can_move(piece.side(a), piece.side(b), product_sign(piece.slope, -order(a, b)))
}

// All that's known of the order and the sides of three spots on one piece's line.
proof fn three_on_a_line(piece: Piece, a: Spot, b: Spot, c: Spot) {
  require a.d > 0, b.d > 0, c.d > 0

  claim can_chain(order(a, b), order(b, c), order(a, c))
  claim order(b, a) == -order(a, b) and order(c, b) == -order(b, c) and order(c, a) == -order(a, c)
  claim can_move(piece.side(a), piece.side(b), product_sign(piece.slope, -order(a, b)))
  claim can_move(piece.side(b), piece.side(c), product_sign(piece.slope, -order(b, c)))
  claim can_move(piece.side(a), piece.side(c), product_sign(piece.slope, -order(a, c)))
}

// A spot on an earlier piece isn't to the right of one on a later piece.
proof fn pieces_are_in_order(pieces: [Piece], k: Int, a: Spot, m: Int, b: Spot) {
  decreases m

  require is_chain(pieces), 0 <= k < m < pieces.size, pieces[k].has(a), pieces[m].has(b)

  claim order(a, b) <= 0 and order(b, a) == -order(a, b)
  claim if order(a, b) == 0 {
    m == k + 1 and order(a, pieces[k].end) == 0 and order(pieces[m].start, b) == 0
  }

  joint = pieces[m].start
  if m > k + 1 { pieces_are_in_order(pieces, k, a, m - 1, joint) }
}

proof fn ends_are_on_pieces(pieces: [Piece], at: Int) {
  require is_chain(pieces), 0 <= at < pieces.size

  claim is_link(pieces, at) and pieces[at].has(pieces[at].start) and pieces[at].has(pieces[at].end)
}

// Whether the pieces `before` and `at` end on opposite sides, and all between them end at 0.
spec fn is_change(pieces: [Piece], before: Int, at: Int) -> Bool {
  0 <= before < at < pieces.size
    and pieces[before].lead() != 0
    and pieces[at].lead() == -pieces[before].lead()
    and every k in before + 1..at { pieces[k].lead() == 0 }
}

spec fn Crossing.fits(self, pieces: [Piece], before: Int, at: Int) -> Bool {
  is_change(pieces, before, at)
    and @was_higher == (pieces[before].lead() > 0)
    and pieces[before + 1].is_zero_at(@from.spot())
    and pieces[at].is_zero_at(@to.spot())
}

proof fn crossing_is_inside(crossing: Crossing, pieces: [Piece], before: Int, at: Int) {
  require is_chain(pieces), crossing.fits(pieces, before, at)

  spec from = crossing.from.spot()
  spec to = crossing.to.spot()

  claim crossing.is_between(pieces[before].end, pieces[at].end) and order(from, to) <= 0
  claim if at == before + 1 {
    order(from, to) == 0
  } else {
    order(from, pieces[before + 1].end) == 0 and order(pieces[at].start, to) == 0
  }

  three_on_a_line(pieces[before + 1], pieces[before + 1].start, from, pieces[before + 1].end)
  three_on_a_line(pieces[at], pieces[at].start, to, pieces[at].end)
  if at == before + 1 {
    side_moves_evenly(pieces[at], from, to)
  } else {
    pieces_are_in_order(pieces, before + 1, from, at, to)
  }
}

proof fn sides_near_a_crossing(
  crossing: Crossing,
  pieces: [Piece],
  before: Int,
  at: Int,
  k: Int,
  spot: Spot,
) {
  require is_chain(pieces),
    crossing.fits(pieces, before, at),
    0 <= k < pieces.size,
    pieces[k].has(spot)
  require order(pieces[before].end, spot) <= 0, order(spot, pieces[at].end) <= 0

  claim pieces[k].side(spot) == crossing.side_at(spot)

  from = crossing.from.spot()
  to = crossing.to.spot()
  piece = pieces[k]
  crossing_is_inside(crossing, pieces, before, at)
  ends_are_on_pieces(pieces, before)
  ends_are_on_pieces(pieces, k)
  order_chains(spot, from, to)
  if k <= before {
    if k < before {
      pieces_are_in_order(pieces, k, spot, before, pieces[before].end)
    } else {
      side_moves_evenly(piece, spot, piece.end)
    }
  } else if k > at {
    order_chains(to, pieces[at].end, spot)
    pieces_are_in_order(pieces, at, pieces[at].end, k, spot)
  } else if k == before + 1 {
    three_on_a_line(piece, piece.start, spot, from)
    order_chains(spot, from, piece.end)
  } else if k == at {
    three_on_a_line(piece, spot, to, piece.end)
    order_chains(piece.start, spot, to)
  } else {
    three_on_a_line(piece, piece.start, spot, piece.end)
    pieces_are_in_order(pieces, before + 1, from, k, spot)
    pieces_are_in_order(pieces, k, spot, at, to)
  }
}

// Returns the piece that ends on the side that a spot is on: the spot's own, or the one before it.
spec fn piece_with_side(pieces: [Piece], k: Int, spot: Spot) -> Int {
  if 0 <= k < pieces.size and pieces[k].lead() == pieces[k].side(spot) { k } else { k - 1 }
}

proof fn a_side_shows_at_an_end(pieces: [Piece], k: Int, spot: Spot) {
  require is_chain(pieces), 0 <= k < pieces.size, pieces[k].has(spot), pieces[k].side(spot) != 0

  claim piece_with_side(pieces, k, spot) >= 0
  claim pieces[piece_with_side(pieces, k, spot)].lead() == pieces[k].side(spot)

  ends_are_on_pieces(pieces, k)
}

proof fn sides_show_in_order(pieces: [Piece], k: Int, left: Spot, m: Int, right: Spot) {
  require is_chain(pieces), 0 <= k < pieces.size, 0 <= m < pieces.size
  require pieces[k].has(left), pieces[m].has(right), order(left, right) < 0
  require pieces[k].side(left) != 0, pieces[m].side(right) == -pieces[k].side(left)

  claim piece_with_side(pieces, k, left) < piece_with_side(pieces, m, right)

  a_side_shows_at_an_end(pieces, m, right)
  if m < k { pieces_are_in_order(pieces, m, right, k, left) }
  if m == k { three_on_a_line(pieces[k], left, right, pieces[k].end) }
}

proof fn crossing_is_between(
  crossing: Crossing,
  pieces: [Piece],
  before: Int,
  at: Int,
  k: Int,
  left: Spot,
  m: Int,
  right: Spot,
) {
  require is_chain(pieces),
    crossing.fits(pieces, before, at),
    0 <= k < pieces.size,
    0 <= m < pieces.size
  require pieces[k].has(left),
    pieces[m].has(right),
    pieces[k].side(left) != 0,
    pieces[m].side(right) != 0
  require piece_with_side(pieces, k, left) <= before, at <= piece_with_side(pieces, m, right)

  claim crossing.is_between(left, right)

  from = crossing.from.spot()
  to = crossing.to.spot()
  crossing_is_inside(crossing, pieces, before, at)
  prove order(left, from) < 0 by {
    if k <= before {
      pieces_are_in_order(pieces, k, left, before + 1, from)
    } else {
      three_on_a_line(pieces[k], pieces[k].start, left, from)
    }
  }

  prove order(to, right) < 0 by {
    if at < m {
      pieces_are_in_order(pieces, at, to, m, right)
    } else {
      three_on_a_line(pieces[m], to, right, pieces[m].end)
    }
  }
}
