// Writing shares in percent, with a fixed number of decimal places.
//
// A step is 1 in the last place, so with 1 place, 31.6% is 316 steps of the 1,000 in the whole.

import big { Integer }
import ./fraction { Fraction }
import ./problem { Problem, max_places }

internal type Places = Int where 0 <= it <= max_places

// A share as whole steps, and `rest / per_step` of another. That isn't put in lowest terms, which
// would take far longer than the rounding.
data Measured { steps: Int, rest: Integer, per_step: Integer }

internal fn checked_places(places: Int) -> Places fails Problem {
  Places.of(places) else fail :bad_places
}

internal fn rounded_down(share: Fraction, places: Places) -> Text {
  figure(measure(share, places).steps, places)
}

internal fn rounded_up(share: Fraction, places: Places) -> Text {
  measured = measure(share, places)
  figure(if measured.rest.is_zero() { measured.steps } else { measured.steps + 1 }, places)
}

// Returns a figure for each part between two `ends`, which go up from 0 to 1. The figures add up to
// 100%, which the nearest ones may not.
internal fn rounded_parts(ends: [Fraction], places: Places) -> List<Text> {
  parts = List.filled_by(ends.size - 1, at => measure(ends[at + 1].sub(ends[at]), places))
  apportion(parts, steps_in_whole(places)).map(steps => figure(steps, places))
}

// Gives each part its whole steps, and one more to those with the largest rests, until they add up
// to `whole`. The sort is stable, so a tie goes to the later part, and parts that rise still do.
fn apportion(parts: [Measured], whole: Int) -> List<Int> {
  var steps = parts.map(part => part.steps), inexact = List<Size>()
  for at, part in parts {
    if not part.rest.is_zero() { inexact.push(at) }
  }

  inexact.sort_with((a, b) => parts[a].has_smaller_rest(parts[b]))
  missing = whole - steps.sum()
  for at in inexact[inexact.size - missing..] { steps[at] += 1 }
  steps
}

fn Measured.has_smaller_rest(self, other: Measured) -> Bool {
  @rest.mul(other.per_step).compare(other.rest.mul(@per_step)) < 0
}

fn measure(share: Fraction, places: Places) -> Measured {
  require share.is_share()

  division = share.numerator.mul_int(steps_in_whole(places)).div_rem_floor(share.denominator)
    else panic("a denominator is never 0")
  steps = division.quotient.to_int() else panic("a share is at most the whole")
  Measured { steps, rest: division.remainder, per_step: share.denominator }
}

fn steps_in_whole(places: Places) -> Int { 100 * 10.pow(places) }

fn figure(steps: Int, places: Places) -> Text {
  if places == 0 { return "{steps}%" }
  per_percent = 10.pow(places)
  "{steps / per_percent}.{(steps % per_percent).zero_pad(places)}%"
}
