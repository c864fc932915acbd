// Tables, which give only each bracket's count and total. This file checks and builds one, and each
// kind of bound has a part of its own.
//
// Inequality is least if everyone in a bracket has its mean, and greatest if everyone is at one of
// its two edges. Every bound on an index or a share comes from one of those two cases.

part gini_bounds, percent_bounds, percentile_bounds, share_bounds, theil_bounds
part definitions/brackets
part proofs/equal, proofs/inside, proofs/least, proofs/limits, proofs/sums, proofs/unequal

import big { Integer }
import math
import ./curve { Block, Curve }
import ./entropy { divergence }
import ./fraction { Fraction }
import ./percent { Places, checked_places, excess, is_rounded_down, is_rounded_up }
import ./problem { Problem }
import ./textbook {
  Cut, Level, Mass, Pair, Sums, all_gaps, are_all_valid, are_apart, are_valid, gaps_within,
  held_under, is_cut, is_percentile, is_under, joined, total_of, weight_below, weight_of,
}

// `count` holders, in any unit, who have `total` between them. Each has from `low` to `high`,
// including both. An edge that's left out is taken from the brackets beside this one.
//
// The count and the total are taken as exact. If they were rounded, the truth can be outside the
// table's bounds, or the table can be refused.
pub data Bracket { count: Int, total: Int, low: Int? = none, high: Int? = none }

// The true value is from `low` to `high`, including both.
pub data Bounds { low: Fraction, high: Fraction }

// Some holders who each have the same amount, as shares of the population and of the total.
data Part { holders: Fraction, share: Fraction }

// A bracket at its most unequal, with its holders at the two edges.
data Extremes { poor: Part, rich: Part, pair: ProofOnly<Pair> }

pub type Brackets {
  // The curve if everyone had their bracket's mean. The true curve is nowhere above it.
  //
  // Ranking this curve doesn't rank the data behind the table: it can be more equal than another
  // table's where the true curves cross. To compare two tables, see if their bounds overlap.
  pub readonly most_equal: Curve,
  // These three have an item for every bracket, even an empty one. A floor and a ceiling are the
  // least and the most that a holder there can have.
  listed: List<Bracket>,
  floors: List<Fraction>,
  ceilings: List<Fraction?>,
  // These two leave out the empty brackets, so their indexes may not be those of `listed`.
  extremes: List<Extremes>,
  blocks: ProofOnly<List<Block>>,
}
  // These are for the proofs. The claims that a caller can rely on are on the functions.
  claim @most_equal.is_made_of(@blocks)
  claim are_extremes_of(@extremes, @blocks, @most_equal.weight(), @most_equal.total())
  claim straddle_all_data(@extremes, @listed)
  claim are_limits_of(@floors, @ceilings, @listed)
  claim are_bracket_sums(@blocks, @listed.filter(has_holders))

// Takes the brackets in order, the lowest first. They may share an edge, but not overlap.
pub fn Brackets.new(brackets: [Bracket]) -> Brackets fails Problem {
  claim if succeeds { result.lists(brackets) }

  for at, bracket in brackets { bracket.check(at) }
  floors = floors_of(brackets)
  ceilings = ceilings_of(brackets)

  blocks = brackets.filter(bracket => bracket.count > 0).map(bracket => bracket.block())
  if blocks.is_empty() { fail :no_holders }
  most_equal = Curve.of_blocks(blocks) else fail :nothing_held

  whole = most_equal.as_block()
  var extremes = List<Extremes>()
  for at, bracket in brackets {
    invariant are_extremes_in(extremes, brackets, at, whole.x(), whole.y())

    if bracket.count > 0 {
      next = bracket.extremes(floors[at], ceilings[at], whole)
      proof one_more_is_at_its_edges(extremes, next, brackets, at, floors[at], ceilings[at], whole)
      extremes.push(next)
    } else {
      proof an_empty_one_is_skipped(extremes, brackets, at, whole)
    }
  }

  prove are_bracket_sums(blocks, brackets.filter(has_holders))
  proof extremes_are_complete(extremes, blocks, brackets, whole)
  Brackets { most_equal, listed: brackets, floors, ceilings, extremes, blocks: proof_only(blocks) }
}

// Fails if no data could fit the bracket, since any bounds would then be made up.
fn Bracket.check(self, at: Int) fails Problem {
  if @count < 0 or @total < 0 or [@low, @high].any(edge => edge is some(n) and n < 0) {
    fail :negative(at)
  }

  if @count == 0 and @total > 0 { fail :impossible_bracket(at) }
  marks = @marks()
  for i in 1..marks.size {
    if marks[i - 1].compare(marks[i]) > 0 { fail :impossible_bracket(at) }
  }
}

// Returns the low edge, the mean and the high edge, leaving out any that the bracket doesn't have.
fn Bracket.marks(self) -> List<Fraction> {
  claim every mark in result { @has_mark(mark) }

  var marks = List<Fraction>()
  if @low is some(low) { marks.push(Fraction(low)) }
  if @count > 0 { marks.push(Fraction(@total, @count)) }
  if @high is some(high) { marks.push(Fraction(high)) }
  marks
}

// Returns the least that a holder in each bracket can have. With no low edge, that's the last mark
// below the bracket. It fails if the marks ever go down, since the bounds assume no overlap.
fn floors_of(brackets: [Bracket]) -> List<Fraction> fails Problem {
  claim if succeeds {
    result.size == brackets.size and every at, floor in result { is_floor(floor, brackets, at) }
  }

  var floors = List<Fraction>(), reached = Fraction(0)
  for at, bracket in brackets {
    invariant is_mark_before(reached, brackets, at)

    floors.push(if bracket.low is some(low) { Fraction(low) } else { reached })
    for mark in bracket.marks() {
      if mark.compare(reached) < 0 { fail :out_of_order(at) }
      reached = mark
    }
  }

  floors
}

// Returns the most that a holder in each bracket can have. With no high edge, that's the first mark
// above the bracket, or none if there's no such mark.
fn ceilings_of(brackets: [Bracket]) -> List<Fraction?> {
  claim result.size == brackets.size
    and every at, ceiling in result { is_ceiling(ceiling, brackets, at) }

  var ceilings = List<Fraction?>()
  var above: Fraction? = none
  for at, bracket in reverse brackets {
    invariant ceilings.size == brackets.size - at
    invariant every k, ceiling in ceilings { is_ceiling(ceiling, brackets, brackets.size - 1 - k) }
    invariant if above is some(mark) { is_mark_from(mark, brackets, at) }

    ceilings.push(if bracket.high is some(high) { Fraction(high) } else { above })
    if bracket.marks().first() is some(mark) { above = mark }
  }

  ceilings.reversed()
}

fn Bracket.block(self) -> Block {
  Block { weight: Integer.from_int(@count), total: Integer.from_int(@total) }
}

// With no ceiling, ever fewer holders can have all that's above the floor. The rich part is then
// the limit of that: a share of the total, with no share of the population.
fn Bracket.extremes(self, floor: Fraction, ceiling: Fraction?, whole: Block) -> Extremes {
  claim result.shows(whole.x(), whole.y()) and result.pair.adds_up_to(@count, @total)
  claim is_at_edges(result.pair, floor, ceiling)

  count = Fraction(@count)
  total = Fraction(@total)
  least = count.mul(floor)
  excess = total.sub(least)
  proof excess_is_right(self, floor, count, total, least, excess)
  rich_count = if ceiling is some(top) and top != floor {
    span = top.sub(floor)
    at_top = excess.div(span)
    proof rich_count_is_right(self, floor, top, excess, span, at_top)
    at_top
  } else {
    Fraction(0)
  }

  poor_count = count.sub(rich_count)
  poor_total = poor_count.mul(floor)
  rich_total = total.sub(poor_total)
  poor = Part.of(poor_count, poor_total, whole)
  rich = Part.of(rich_count, rich_total, whole)
  spec pair = @pair(floor, rich_count)
  proof pair_has_the_sums(self, floor, rich_count, count, total, poor_count, poor_total, rich_total)
  proof part_shows_its_sums(poor, poor_count, poor_total, pair.poor, pair.scale, whole)
  proof part_shows_its_sums(rich, rich_count, rich_total, pair.rich, pair.scale, whole)
  Extremes { poor, rich, pair: proof_only(pair) }
}

fn Part.of(count: Fraction, total: Fraction, whole: Block) -> Part {
  claim result.is_share_of(count, total, whole)

  Part {
    holders: count.div(Fraction.whole(whole.weight)),
    share: total.div(Fraction.whole(whole.total)),
  }
}

// Returns the mean amount, which a table gives exactly.
pub fn Brackets.mean(self) -> Fraction {
  claim every filling: Filling {
    if fits(filling, @listed) { has_mean(filling, result) }
  } by {
    table_has_the_sums(self, filling)
  }

  whole = @most_equal.as_block()
  Fraction.of_big(whole.total, whole.weight)
}
