// A million rows in 3,000 groups, with 40% of them at one amount, give 100,000 bands in under 2 GB
// and 10 seconds.

import inequality { Band, Fraction, Population, Row }
import tasks
import unix { Process }

const n = 1_000_000
const tied = 400_000
const max_memory = 2_000_000_000

// Each row's amount is its index, except that the tied ones all have that of the `first` of them.
fn with_tie_from(first: Int) -> Population {
  Population(List.filled_by(n, at => Row {
    amount: if first <= at < first + tied { first } else { at },
    weight: 1 + at % 7,
    group: "g{at % 3000}",
  }))
}

fn check(name: Str, is_right: Bool) -> Bool {
  if not is_right { Log.line("wrong: {name}") }
  is_right
}

fn spans(band: Band, lowest: Int, highest: Int) -> Bool {
  band.lowest == Fraction(lowest) and band.highest == Fraction(highest)
}

// The tied rows weigh 1,599,997, and those of g0 weigh 533.
fn has_idle_makeup(band: Band) -> Bool {
  band.makeup.size == 3000
    and band.makeup[0].label == "g0"
    and band.makeup[0].share == Fraction(533, 1_599_997)
}

fn timed(name: Str, work: fn() -> List<Band> fails inequality.Problem) -> (List<Band>, Bool) {
  start = Clock.monotonic()
  bands = work()
  taken = Clock.monotonic() - start
  Log.line("{name} took {taken}")
  (bands, check("the time of {name}", taken < 10s))
}

fn has_right_equal_bands() -> Bool {
  population = with_tie_from(0)
  (bands, is_in_time) = timed("equal bands", () => population.equal_bands(100_000))
  last = bands[99_999]
  is_in_time
    and check(
      "idle bands",
      bands[..39_999].all(band => spans(band, 0, 0) and has_idle_makeup(band)),
    )
    and check("the next band", spans(bands[39_999], 0, 400_000))
    and check("the last band", spans(last, 999_990, 999_999) and last.makeup.size == 10)
}

// No two of these bands are as wide as each other. The tie is at the top, where they're widest.
fn has_right_uneven_bands() -> Bool {
  population = with_tie_from(n - tied)
  cuts = List.filled_by(99_999, at => Fraction((at + 1).pow(2), 100_000.pow(2)))
  (bands, is_in_time) = timed("uneven bands", () => population.bands(cuts))
  is_in_time
    and check(
      "tied bands",
      bands[77_500..].all(band => spans(band, n - tied, n - tied) and band.makeup.size == 3000),
    )
}

fn main() -> u8 {
  // The cap is loose, and only keeps a failing run from taking all of the machine's memory.
  limits = tasks.Limits { memory: max_memory }
  are_right = tasks.isolated(limits, () => has_right_equal_bands() and has_right_uneven_bands())

  :ok(_, _, peak) = Process.resource_usage() else panic("a process can read its own usage")
  Log.line("the most memory was {peak / 1_000_000} MB")
  if are_right and check("memory", peak < max_memory) { 0 } else { 1 }
}
