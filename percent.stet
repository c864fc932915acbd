// Writing shares in percent, with a fixed number of decimal places.
//
// A step is 1 in the last place, so with 1 place, 31.6% is 316 steps of the 1,000 in the whole.

part proofs/percent

import big { Integer }
import ./fraction { Fraction }
import ./problem { Problem, max_places }

internal type Places = Int where 0 <= it <= max_places

// A share as whole steps, and `rest / per_step` of another. That isn't put in lowest terms, which
// would take far longer than the rounding.
data Measured { steps: Int, rest: Integer, per_step: Integer }

internal fn checked_places(places: Int) -> Places fails Problem {
  claim if 0 <= places <= 6 { succeeds and result == places } else { fails :bad_places }

  Places.of(places) else fail :bad_places
}

internal fn rounded_down(share: Fraction, places: Places) -> Text {
  claim is_rounded_down(result, places, share)

  figure(measure(share, places).steps, places)
}

internal fn rounded_up(share: Fraction, places: Places) -> Text {
  claim is_rounded_up(result, places, share)

  measured = measure(share, places)
  figure(if measured.rest.is_zero() { measured.steps } else { measured.steps + 1 }, places)
}

// Returns a figure for each part between two `ends`, which go up from 0 to 1. The figures add up to
// 100%, which the nearest ones may not.
internal fn rounded_parts(ends: [Fraction], places: Places) -> List<Text> {
  proved require ends.size >= 2, ends[0].is_ratio(0, 1), ends[ends.size - 1].is_ratio(1, 1)

  claim result.size == ends.size - 1 and make_a_whole(result, places)
  claim every at, text in result { is_near_part(text, places, ends[at], ends[at + 1]) }

  shares = List.filled_by(ends.size - 1, at => ends[at + 1].sub(ends[at]))
  parts = shares.map(share => measure(share, places))
  proof parts_surround_the_end(parts, shares, ends, all_steps(places), parts.size)
  given = apportion(parts, steps_in_whole(places))
  figures = given.map(steps => figure(steps, places))
  prove every at, text in figures { is_near_part(text, places, ends[at], ends[at + 1]) } by {
    part_is_near(text, places, parts[at], shares[at], ends[at], ends[at + 1])
  }

  figures
}

// Gives each part its whole steps, and one more to those with the largest rests, until they add up
// to `whole`. The sort is stable, so a tie goes to the later part, and parts that rise still do.
fn apportion(parts: [Measured], whole: Int) -> List<Int> {
  proved require least_of(parts) <= whole <= most_of(parts)

  claim result.size == parts.size and result.sum() == whole
  claim every at, part in parts { part.rounds_to(result[at]) }

  var steps = parts.map(part => part.steps), inexact = List<Size>()
  for at, part in parts {
    invariant inexact.all_distinct(each => each)
    invariant every each in inexact { each < at and parts[each].is_inexact() }

    if not part.rest.is_zero() { inexact.push(at) }
  }

  inexact.sort_with((a, b) => parts[a].has_smaller_rest(parts[b]))
  missing = whole - steps.sum()
  raised = inexact[inexact.size - missing..]
  for done, at in raised {
    // Each pass makes up one of the missing steps.
    invariant steps.size == parts.size and steps.sum() == least_of(parts) + done
    invariant every k, part in parts {
      steps[k] == part.steps + if raised[..done].has(k) { 1 } else { 0 }
    }

    steps[at] += 1
  }

  steps
}

fn Measured.has_smaller_rest(self, other: Measured) -> Bool {
  @rest.mul(other.per_step).compare(other.rest.mul(@per_step)) < 0
}

fn measure(share: Fraction, places: Places) -> Measured {
  require share.is_share()

  claim result.is_measure_of(share.top(), share.bottom(), all_steps(places))

  division = share.numerator.mul_int(steps_in_whole(places)).div_rem_floor(share.denominator)
    else panic("a denominator is never 0")
  steps = division.quotient.to_int() else panic("a share is at most the whole")
  Measured { steps, rest: division.remainder, per_step: share.denominator }
}

fn steps_in_whole(places: Places) -> Int { 100 * 10.pow(places) }

fn figure(steps: Int, places: Places) -> Text {
  require steps >= 0

  claim is_figure(result, places) and steps_in(result, places) == steps

  if places == 0 { return "{steps}%" }
  per_percent = 10.pow(places)
  "{steps / per_percent}.{(steps % per_percent).zero_pad(places)}%"
}

// The claims above are written in terms of these definitions, which are never compiled.

// Whether the text is a whole part with no padding, a point and the places if there are any, and %.
internal spec fn is_figure(text: [u8], places: Int) -> Bool {
  opaque

  whole = whole_part(text, places)
  after = decimals(text, places)
  text == whole + (if places == 0 { [] } else { ['.'] }) + after + ['%']
    and after.size == places
    and (whole.size == 1 or (whole.size > 1 and whole[0] != '0'))
    and every digit in whole + after { '0' <= digit <= '9' }
}

// The steps that a reader sees in a figure.
internal spec fn steps_in(text: [u8], places: Int) -> Int {
  opaque

  value_of_digits(whole_part(text, places), 10) * 10.power(places)
    + value_of_digits(decimals(text, places), 10)
}

spec fn whole_part(text: [u8], places: Int) -> [u8] {
  text[..max(text.size - if places <= 0 { 1 } else { places + 2 }, 0)]
}

spec fn decimals(text: [u8], places: Int) -> [u8] {
  if 0 <= places < text.size { text[text.size - 1 - places..text.size - 1] } else { [] }
}

// The steps in 100%.
internal spec fn all_steps(places: Int) -> Int { 100 * 10.power(places) }

// How many steps a figure is above top / bottom, times `bottom`.
internal spec fn excess(text: [u8], places: Int, top: Int, bottom: Int) -> Int {
  steps_in(text, places) * bottom - top * all_steps(places)
}

internal spec fn is_rounded_down(text: [u8], places: Int, share: Fraction) -> Bool {
  is_figure(text, places)
    and -share.bottom() < excess(text, places, share.top(), share.bottom()) <= 0
}

internal spec fn is_rounded_up(text: [u8], places: Int, share: Fraction) -> Bool {
  is_figure(text, places)
    and 0 <= excess(text, places, share.top(), share.bottom()) < share.bottom()
}

// Whether a figure differs from top / bottom by less than 1 in its last place.
internal spec fn is_near(text: [u8], places: Int, top: Int, bottom: Int) -> Bool {
  is_figure(text, places) and -bottom < excess(text, places, top, bottom) < bottom
}

// The same for `to` minus `from`.
internal spec fn is_near_part(text: [u8], places: Int, from: Fraction, to: Fraction) -> Bool {
  is_near(
    text,
    places,
    to.top() * from.bottom() - from.top() * to.bottom(),
    to.bottom() * from.bottom(),
  )
}

// Whether the figures add up to exactly 100%.
internal spec fn make_a_whole(figures: [Text], places: Int) -> Bool {
  figures.sum(text => steps_in(text, places)) == all_steps(places)
}

// What the parts add up to if they're all rounded down, or all up.
spec fn least_of(parts: [Measured]) -> Int { parts.sum(part => part.steps) }

spec fn most_of(parts: [Measured]) -> Int {
  least_of(parts) + parts.count(part => part.is_inexact())
}

spec fn Measured.is_inexact(self) -> Bool { @rest.value() != 0 }

spec fn Measured.rounds_to(self, steps: Int) -> Bool {
  steps == @steps or (steps == @steps + 1 and @is_inexact())
}

// Whether this is top / bottom of `whole` steps.
spec fn Measured.is_measure_of(self, top: Int, bottom: Int, whole: Int) -> Bool {
  @per_step.value() == bottom
    and 0 <= @rest.value() < bottom
    and @steps * bottom + @rest.value() == top * whole
}
