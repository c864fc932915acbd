// Measures a fine histogram with no edges, whose upper Gini bound has hundreds of thousands of
// digits.
//
// Any exact answer has to be put in lowest terms, so the time for that is the yardstick. It makes
// the limit fair on a slow machine too.

import inequality { Bracket, Brackets, Fraction }
import random

const n = 20_000

fn histogram() -> Brackets {
  var rng = random.new(1)
  Brackets(List.filled_by(n, at => {
    count = 1 + rng.below(100_000)
    Bracket { count, total: count * at * 1_000_000 + rng.below(count * 1_000_000) }
  }))
}

// Takes the best of three runs, since other work on the machine can hold up any one.
fn time_of<T: Owned>(work: fn() -> T) -> Duration {
  var best: Duration = forever
  for _ in 0..3 {
    start = Clock.monotonic()
    _ = work()
    best = min(best, Clock.monotonic() - start)
  }

  best
}

fn main() -> u8 {
  brackets = histogram()
  high = brackets.gini().high
  yardstick = time_of(() => Fraction.of_big(high.numerator, high.denominator))
  taken = time_of(() => brackets.gini())
  Log.line("the bounds took {taken}, and putting one in lowest terms took {yardstick}")
  if taken <= yardstick * 5 { 0 } else { 1 }
}
