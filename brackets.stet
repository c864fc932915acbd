// Bounds for a population of which only each bracket's count and total are known.
//
// Inequality is least if everyone in a bracket has its mean, and greatest if everyone is at one of
// its two edges. Every bound on an index or a share comes from one of those two cases.

part filling, percentiles, proofs/equal, proofs/inside, proofs/least, proofs/limits, proofs/unequal

import big { Integer }
import math
import ./curve { Block, Curve }
import ./entropy { divergence }
import ./fraction { Fraction }
import ./percent { Places, checked_places, excess, is_rounded_down, is_rounded_up }
import ./problem { Problem }
import ./textbook {
  Cut, Level, Mass, Pair, Sums, all_gaps, are_all_valid, are_apart, are_valid, gaps_within,
  held_under, is_cut, is_percentile, is_under, joined, total_of, weight_below, weight_of,
}

// `count` holders, in any unit, who have `total` between them. Each has from `low` to `high`,
// including both. An edge that's left out is taken from the brackets beside this one.
//
// The count and the total are taken as exact. If they were rounded, the truth can be outside the
// table's bounds, or the table can be refused.
pub data Bracket { count: Int, total: Int, low: Int? = none, high: Int? = none }

// The true value is from `low` to `high`, including both.
pub data Bounds { low: Fraction, high: Fraction }

// The same for a Theil index. `high` is none if the index could be any size.
pub data TheilBounds { low: F64, high: F64? }

// The same in percent, such as "33.3%" and "66.7%".
pub data PercentBounds { low: Text, high: Text }

// Some holders who each have the same amount, as shares of the population and of the total.
data Part { holders: Fraction, share: Fraction }

// A bracket at its most unequal, with its holders at the two edges.
data Extremes { poor: Part, rich: Part, pair: ProofOnly<Pair> }

pub type Brackets {
  // The curve if everyone had their bracket's mean. The true curve is nowhere above it.
  //
  // Ranking this curve doesn't rank the data behind the table: it can be more equal than another
  // table's where the true curves cross. To compare two tables, see if their bounds overlap.
  pub readonly most_equal: Curve,
  listed: List<Bracket>,
  // The least and the most that a holder can have, in each of the brackets that were listed.
  floors: List<Fraction>,
  ceilings: List<Fraction?>,
  extremes: List<Extremes>,
  blocks: ProofOnly<List<Block>>,
}
  claim @most_equal.is_made_of(@blocks)
  claim are_extremes_of(@extremes, @blocks, @most_equal.weight(), @most_equal.total())
  claim are_limits_of(@floors, @ceilings, @listed)
  claim are_blocks_of(@blocks, @listed.filter(has_holders))

// Takes the brackets in order, the lowest first. They may share an edge, but not overlap.
pub fn Brackets.new(brackets: [Bracket]) -> Brackets fails Problem {
  claim if succeeds { result.lists(brackets) }
  claim if succeeds {
    every filling: Filling {
      if fits(filling, brackets) { result.admits(occupied(filling)) }
    }
  }

  for at, bracket in brackets { bracket.check(at) }
  floors = floors_of(brackets)
  ceilings = ceilings_of(brackets)

  blocks = brackets.filter(bracket => bracket.count > 0).map(bracket => bracket.block())
  if blocks.is_empty() { fail :no_holders }
  most_equal = Curve.of_blocks(blocks) else fail :nothing_held

  whole = most_equal.as_block()
  var extremes = List<Extremes>()
  for at, bracket in brackets {
    invariant are_extremes_in(extremes, brackets, at, whole.x(), whole.y())

    if bracket.count > 0 {
      next = bracket.extremes(floors[at], ceilings[at], whole)
      proof one_more_is_at_its_edges(extremes, next, brackets, at, floors[at], ceilings[at], whole)
      extremes.push(next)
    } else {
      proof an_empty_one_is_skipped(extremes, brackets, at, whole)
    }
  }

  prove are_blocks_of(blocks, brackets.filter(has_holders))
  prove every filling: Filling {
    if fits(filling, brackets) { are_sums_of(blocks, occupied(filling)) }
  } by {
    blocks_are_sums(blocks, brackets, filling)
  }

  proof extremes_are_complete(extremes, blocks, brackets, whole)
  Brackets { most_equal, listed: brackets, floors, ceilings, extremes, blocks: proof_only(blocks) }
}

// Fails if no data could fit the bracket, since any bounds would then be made up.
fn Bracket.check(self, at: Int) fails Problem {
  if @count < 0 or @total < 0 or [@low, @high].any(edge => edge is some(n) and n < 0) {
    fail :negative(at)
  }

  if @count == 0 and @total > 0 { fail :impossible_bracket(at) }
  marks = @marks()
  for i in 1..marks.size {
    if marks[i - 1].compare(marks[i]) > 0 { fail :impossible_bracket(at) }
  }
}

// Returns the low edge, the mean and the high edge, leaving out any that the bracket doesn't have.
fn Bracket.marks(self) -> List<Fraction> {
  claim every mark in result { @has_mark(mark) }

  var marks = List<Fraction>()
  if @low is some(low) { marks.push(Fraction(low)) }
  if @count > 0 { marks.push(Fraction(@total, @count)) }
  if @high is some(high) { marks.push(Fraction(high)) }
  marks
}

// Returns the least that a holder in each bracket can have. With no low edge, that's the last mark
// below the bracket. It fails if the marks ever go down, since the bounds assume no overlap.
fn floors_of(brackets: [Bracket]) -> List<Fraction> fails Problem {
  claim if succeeds {
    result.size == brackets.size and every at, floor in result { is_floor(floor, brackets, at) }
  }

  var floors = List<Fraction>(), reached = Fraction(0)
  for at, bracket in brackets {
    invariant is_mark_before(reached, brackets, at)

    floors.push(if bracket.low is some(low) { Fraction(low) } else { reached })
    for mark in bracket.marks() {
      if mark.compare(reached) < 0 { fail :out_of_order(at) }
      reached = mark
    }
  }

  floors
}

// Returns the most that a holder in each bracket can have. With no high edge, that's the first mark
// above the bracket, or none if there's no such mark.
fn ceilings_of(brackets: [Bracket]) -> List<Fraction?> {
  claim result.size == brackets.size
    and every at, ceiling in result { is_ceiling(ceiling, brackets, at) }

  var ceilings = List<Fraction?>()
  var above: Fraction? = none
  for at, bracket in reverse brackets {
    invariant ceilings.size == brackets.size - at
    invariant every k, ceiling in ceilings { is_ceiling(ceiling, brackets, brackets.size - 1 - k) }
    invariant if above is some(mark) { is_mark_from(mark, brackets, at) }

    ceilings.push(if bracket.high is some(high) { Fraction(high) } else { above })
    if bracket.marks().first() is some(mark) { above = mark }
  }

  ceilings.reversed()
}

fn Bracket.block(self) -> Block {
  Block { weight: Integer.from_int(@count), total: Integer.from_int(@total) }
}

// With no ceiling, ever fewer holders can have all that's above the floor. The rich part is then
// the limit of that: a share of the total, with no share of the population.
fn Bracket.extremes(self, floor: Fraction, ceiling: Fraction?, whole: Block) -> Extremes {
  claim result.shows(whole.x(), whole.y()) and result.pair.adds_up_to(@count, @total)
  claim is_at_edges(result.pair, floor, ceiling)

  count = Fraction(@count)
  total = Fraction(@total)
  least = count.mul(floor)
  excess = total.sub(least)
  proof excess_is_right(self, floor, count, total, least, excess)
  rich_count = if ceiling is some(top) and top != floor {
    span = top.sub(floor)
    at_top = excess.div(span)
    proof rich_count_is_right(self, floor, top, excess, span, at_top)
    at_top
  } else {
    Fraction(0)
  }

  poor_count = count.sub(rich_count)
  poor_total = poor_count.mul(floor)
  rich_total = total.sub(poor_total)
  poor = Part.of(poor_count, poor_total, whole)
  rich = Part.of(rich_count, rich_total, whole)
  spec pair = @pair(floor, rich_count)
  proof pair_has_the_sums(self, floor, rich_count, count, total, poor_count, poor_total, rich_total)
  proof part_shows_its_sums(poor, poor_count, poor_total, pair.poor, pair.scale, whole)
  proof part_shows_its_sums(rich, rich_count, rich_total, pair.rich, pair.scale, whole)
  Extremes { poor, rich, pair: proof_only(pair) }
}

fn Part.of(count: Fraction, total: Fraction, whole: Block) -> Part {
  claim result.is_share_of(count, total, whole)

  Part {
    holders: count.div(Fraction.whole(whole.weight)),
    share: total.div(Fraction.whole(whole.total)),
  }
}

// Returns the mean amount, which a table gives exactly.
pub fn Brackets.mean(self) -> Fraction {
  claim every filling: Filling {
    if fits(filling, @listed) { has_mean(filling, result) }
  } by {
    table_has_the_sums(self, filling)
  }

  whole = @most_equal.as_block()
  Fraction.of_big(whole.total, whole.weight)
}

// Returns bounds on the Gini index. These are Gastwirth's, and if all the edges between brackets
// are given, no tighter ones hold.
pub fn Brackets.gini(self) -> Bounds {
  claim every filling: Filling {
    if @admits(filling) { result.has(gini_top(filling), gini_bottom(filling)) }
  }

  low = @most_equal.gini()
  proof means_give_the_least_gini(self, low)
  within = @most_gini_within(0, @extremes.size)
  high = low.add(within)
  proof edges_give_the_most_gini(self, low, within, high)
  Bounds { low, high }
}

// Returns the most that the gaps within the brackets `from..to` can add to the Gini index. The
// sum's denominator grows with each bracket, so adding by halves is much faster than one at a time.
fn Brackets.most_gini_within(self, from: Size, to: Size) -> Fraction {
  require from < to <= @extremes.size
  decreases to - from

  claim @covers_gaps_within(result, from, to)

  if from + 1 == to {
    within = @extremes[from].gini(proof_only(@most_equal))
    proof edges_cover_one_bracket(self, from, within)
    return within
  }

  middle = (from + to) / 2
  @most_gini_within(from, middle).add(@most_gini_within(middle, to))
}

// Returns what the gap between a bracket's edges adds to the Gini index of a `whole`.
fn Extremes.gini(self, whole: ProofOnly<Curve>) -> Fraction {
  proved require @shows(whole.weight(), whole.total())

  claim result.is_ratio(@pair.gap(), @pair.scale * whole.weight() * (@pair.scale * whole.total()))

  larger = @poor.holders.mul(@rich.share)
  smaller = @rich.holders.mul(@poor.share)
  gap = larger.sub(smaller)
  proof gap_of_parts(self, whole.weight(), whole.total(), larger, smaller, gap)
  gap
}

// Returns bounds on the share of the total that the bottom `holders` of the population have.
pub fn Brackets.bottom_share(self, holders: Fraction) -> Bounds {
  require holders.is_share()

  claim @is_never_more(result.low, holders.top(), holders.bottom())
  claim @is_never_less(result.high, holders.top(), holders.bottom())

  high = @most_equal.bottom_share(holders)
  proof means_give_the_most(self, holders, high)
  Bounds { low: @least_bottom_share(holders), high }
}

// Returns bounds on the share of the total that the top `holders` of the population have.
pub fn Brackets.top_share(self, holders: Fraction) -> Bounds {
  require holders.is_share()

  claim every filling: Filling {
    every cut: Cut {
      if @admits(filling)
          and cuts_at(cut, filling, holders.bottom() - holders.top(), holders.bottom()) {
        result.has(share_bottom(filling, cut) - share_top(filling, cut), share_bottom(filling, cut))
      }
    }
  }

  others = @bottom_share(holders.rest())
  Bounds { low: others.high.rest(), high: others.low.rest() }
}

fn Brackets.least_bottom_share(self, holders: Fraction) -> Fraction {
  proved require 0 <= holders.top() <= holders.bottom()

  claim @is_never_more(result, holders.top(), holders.bottom())

  var left = holders, held = Fraction(0)
  for at, each in @extremes {
    // The earlier brackets' holders have been taken from `left`, and their totals added to `held`.
    invariant @has_passed(at, Walk { holders, left, held })

    proof a_bracket_begins(self, at, Walk { holders, left, held })
    for side, part in [each.poor, each.rich] {
      invariant @has_passed_parts(at, side, Walk { holders, left, held })

      spec walk = Walk { holders, left, held }
      if part.holders.compare(left) > 0 {
        product = part.share.mul(left)
        inside = product.div(part.holders)
        share = held.add(inside)
        proof edges_give_the_least(self, at, side, walk, product, inside, share)
        return share
      }

      left = left.sub(part.holders)
      held = held.add(part.share)
      proof a_part_is_passed(self, at, side, walk, Walk { holders, left, held })
    }

    proof a_bracket_ends(self, at, Walk { holders, left, held })
  }

  proof everyone_has_it_all(self, Walk { holders, left, held })
  held
}

// Returns the bounds of `gini` in percent, with from 0 to 6 decimal places.
pub fn Brackets.gini_in_percent(self, places: Int) -> PercentBounds fails Problem {
  claim if 0 <= places <= 6 { succeeds } else { fails :bad_places }
  claim if succeeds { result.are_rounded_from(@gini(), places) }

  checked = checked_places(places)
  @gini().in_percent(checked)
}

// The same for `bottom_share`. `holders` is from 0 to 1 here too, so 10% is 1/10.
pub fn Brackets.bottom_share_in_percent(self, holders: Fraction, places: Int) -> PercentBounds
    fails Problem {
  claim if not (0 <= holders.top() <= holders.bottom()) {
    fails :bad_share
  } else if 0 <= places <= 6 {
    succeeds
  } else {
    fails :bad_places
  }

  claim if succeeds { result.are_rounded_from(@bottom_share(holders), places) }

  if not holders.is_share() { fail :bad_share }
  checked = checked_places(places)
  @bottom_share(holders).in_percent(checked)
}

// The same for `top_share`.
pub fn Brackets.top_share_in_percent(self, holders: Fraction, places: Int) -> PercentBounds
    fails Problem {
  claim if not (0 <= holders.top() <= holders.bottom()) {
    fails :bad_share
  } else if 0 <= places <= 6 {
    succeeds
  } else {
    fails :bad_places
  }

  claim if succeeds { result.are_rounded_from(@top_share(holders), places) }

  if not holders.is_share() { fail :bad_share }
  checked = checked_places(places)
  @top_share(holders).in_percent(checked)
}

// Each bound is rounded away from the other, since the nearest figure could leave the truth
// outside.
fn Bounds.in_percent(self, places: Places) -> PercentBounds {
  claim result.are_rounded_from(self, places)

  PercentBounds { low: percent.rounded_down(@low, places), high: percent.rounded_up(@high, places) }
}

// Returns bounds on Theil's T index. It has no upper bound if the top bracket has no high edge,
// unless everyone in that bracket is at its low edge.
pub fn Brackets.theil(self) -> TheilBounds {
  TheilBounds.of(@most_equal.theil(), @most_within(part => part.share, part => part.holders))
}

// Returns bounds on the mean log deviation. It has no upper bound if anyone could hold nothing. The
// result is none if someone must, since the index is then infinite.
pub fn Brackets.mean_log_deviation(self) -> TheilBounds? {
  between = try @most_equal.mean_log_deviation()
  TheilBounds.of(between, @most_within(part => part.holders, part => part.share))
}

// Some data is right at each bound, so they're moved apart by more than rounding can have moved
// them or that data's own index. Each of those is a sum of terms that have 14 digits and aren't
// negative.
fn TheilBounds.of(between: F64, most_within: F64?) -> TheilBounds {
  margin = 1e-13
  TheilBounds {
    low: between * (1.0 - margin),
    high: most_within.map(within => (between + within) * (1.0 + margin)),
  }
}

// Returns the most that a Theil index can have within the brackets, or none if there's no limit.
// Both indexes add up x ln(x / y), and differ in which of a part's two shares is x.
fn Brackets.most_within(self, x_of: fn(Part) -> Fraction, y_of: fn(Part) -> Fraction) -> F64? {
  var sum = math.ExactSum.new()
  for each in @extremes {
    bracket_x = x_of(each.poor).add(x_of(each.rich))
    bracket_y = y_of(each.poor).add(y_of(each.rich))
    for part in [each.poor, each.rich] {
      // Scaling y to the bracket's x leaves out what lies between brackets.
      sum.add(try term(x_of(part), y_of(part).mul(bracket_x).div(bracket_y)))
    }
  }

  sum.value()
}

// Returns the divergence of two shares, or none if it's infinite.
fn term(x: Fraction, y: Fraction) -> F64? {
  if x == y { return 0.0 }
  if y.numerator.is_zero() { return none }
  whole = x.denominator.mul(y.denominator)
  divergence(x.numerator.mul(y.denominator), y.numerator.mul(x.denominator), whole)
}
