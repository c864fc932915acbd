// Times each call on generated data. The argument is the number of rows.

import inequality { Bracket, Brackets, FloatRow, Fraction, Population, Row }
import random

fn timed<T: Owned>(name: Str, work: fn() -> T fails inequality.Problem) -> T {
  start = Clock.monotonic()
  answer = work()
  Console.print("{name.pad_end(28)}{(Clock.monotonic() - start).ms()} ms")
  answer
}

fn random_rows(count: Int, seed: u64, groups: Int) -> List<Row> {
  var rng = random.new(seed)
  List.filled_by(count, _ => Row {
    amount: 1 + rng.below(1_000_000) * rng.below(1_000_000),
    weight: 1 + rng.below(1000),
    group: "group {rng.below(groups)}",
  })
}

fn time_rows(count: Int) {
  rows = random_rows(count, 1, 50)
  population = timed("build", () => Population(rows))
  curve = population.curve
  _ = timed("gini", () => curve.gini())
  _ = timed("theil", () => curve.theil())
  _ = timed("points", () => curve.points())
  _ = timed("1,000 shares", () => List.filled_by(1000, at => curve.top_share(Fraction(at, 1000))))
  _ = timed("split among 50 groups", () => population.split())
  _ = timed(
    "1,000 percentiles",
    () => List.filled_by(1000, at => population.percentile(Fraction(at, 1000))),
  )
  _ = timed("100 bands", () => population.equal_bands(100))
  _ = timed("100,000 bands", () => population.equal_bands(100_000))
  _ = timed("100,000 bands in percent", () => population.equal_bands_in_percent(100_000, 6))

  other = Population(random_rows(count, 2, count / 10))
  _ = timed("split into groups of 10", () => other.split())
  _ = timed("rank", () => curve.rank(other.curve))
}

fn time_floats(count: Int) {
  var rng = random.new(3)
  rows =
    List.filled_by(count, _ => FloatRow { amount: (20.0 * rng.float()).exp(), weight: rng.float() })
  _ = timed("build from floats", () => Population.of_floats(rows))
}

// Each bracket has another width, which gives the upper Gini bound a huge denominator.
fn time_brackets(count: Int) {
  var rng = random.new(4), listed = List<Bracket>(), low = 1
  for _ in 0..count {
    width = 2 + rng.below(1_000_000)
    listed.push(Bracket {
      count: 1000,
      total: 1000 * low + rng.below(1000 * width),
      low,
      high: low + width,
    })

    low += width
  }

  brackets = timed("{count} brackets", () => Brackets(listed))
  _ = timed("  gini", () => brackets.gini())
  _ = timed("  gini in percent", () => brackets.gini_in_percent(6))
  _ = timed("  theil", () => brackets.theil())
  _ = timed("  top share", () => brackets.top_share(Fraction(1, 100)))
  _ = timed("  percentile", () => brackets.percentile(Fraction(99, 100)))
}

fn main() -> u8 {
  count = Env.args().first()?.to_int() else 0
  if count < 100 {
    Log.line("usage: bench ROWS, with at least 100 rows")
    return 2
  }

  time_rows(count)
  time_floats(count)
  time_brackets(count / 100)
  0
}
