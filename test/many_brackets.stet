// Measures a fine histogram with no edges, whose upper Gini bound has hundreds of thousands of
// digits.
//
// Any exact answer has to be put in lowest terms, so the time for that is the yardstick. It makes
// the limit fair on a slow machine too.

import inequality { Bracket, Brackets, Fraction }
import random
import ./timing { time_of }

const n = 20_000

fn histogram() -> Brackets {
  var rng = random.new(1)
  Brackets(List.filled_by(n, at => {
    count = 1 + rng.below(100_000)
    Bracket { count, total: count * at * 1_000_000 + rng.below(count * 1_000_000) }
  }))
}

fn main() -> u8 {
  brackets = histogram()
  high = brackets.gini().high

  // The best of three runs counts, since other work on the machine can hold up any one.
  var yardstick: Duration = forever, taken: Duration = forever
  for _ in 0..3 {
    yardstick = min(yardstick, time_of(() => Fraction.of_big(high.numerator, high.denominator)))
    taken = min(taken, time_of(() => brackets.gini()))
  }

  Log.line("the bounds took {taken}, and putting one in lowest terms took {yardstick}")
  if taken <= yardstick * 5 { 0 } else { 1 }
}
