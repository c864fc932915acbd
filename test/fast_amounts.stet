// On a million rows in 50 groups, a hundred bands take no longer than a split, and nor do a
// thousand percentiles. Ties make a split faster and bands harder, so this tries several numbers of
// amounts.

import inequality { Fraction, Population, Row }
import random
import ./timing { time_of }

fn population_with(amounts: Int) -> Population {
  var rng = random.new(1)
  Population(List.filled_by(1_000_000, _ => Row {
    amount: 1 + rng.below(amounts),
    weight: 1 + rng.below(1000),
    group: "group {rng.below(50)}",
  }))
}

fn main() -> u8 {
  var code: u8 = 0
  for amounts in [1, 3, 100, 1_000_000_000] {
    population = population_with(amounts)

    // They take turns, and the best of each counts, since other work can hold up any one run.
    var split: Duration = forever, bands: Duration = forever, percentiles: Duration = forever
    for _ in 0..3 {
      split = min(split, time_of(() => population.split()))
      bands = min(bands, time_of(() => population.equal_bands(100)))
      percentiles = min(percentiles, time_of(() => {
        List.filled_by(1000, at => population.percentile(Fraction(at, 1000)))
      }))
    }

    Log.line("up to {amounts} amounts: split {split}, bands {bands}, percentiles {percentiles}")
    if bands > split or percentiles > split { code = 1 }
  }

  code
}
