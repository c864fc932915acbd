// Measures a million different amounts, 1 to n out of order, whose answers have closed forms.

import inequality { Band, Fraction, GroupShare, Population, Row }

const n = 1_000_000

fn band_of_ten(at: Int) -> Band {
  Band {
    from: Fraction(10 * at, n),
    to: Fraction(10 * at + 10, n),
    lowest: Fraction(10 * at + 1),
    highest: Fraction(10 * at + 10),
    mean: Fraction(20 * at + 11, 2),
    share: Fraction(200 * at + 110, n * (n + 1)),
    makeup: Frozen.of([
      GroupShare { label: if 10 * at < n / 2 { "low" } else { "high" }, share: Fraction(1) },
    ]),
  }
}

// With 6 places, the band at `at` has `(200 * at + 110) * 100 / (n + 1)` in its last place.
fn are_shares_of_ten(figures: [Text]) -> Bool {
  steps = figures.filter_map(figure => figure.replace(".", "").replace("%", "").to_int())
  for at, found in steps {
    if (found * (n + 1) - (200 * at + 110) * 100).abs() >= n + 1 { return false }
  }

  steps.size == n / 10 and steps.sum() == 100_000_000
}

fn main() -> u8 {
  amounts = List.filled_by(n, at => at * 7919 % n + 1)
  population = Population(amounts.map(amount => Row {
    amount,
    group: if amount <= n / 2 { "low" } else { "high" },
  }))

  curve = population.curve
  split = population.split()
  raised = Population.of_amounts(amounts.map(amount => amount + 1)).curve
  bands = population.equal_bands(100_000)
  checks = [
    ("Gini", curve.gini() == Fraction(n - 1, 3 * n)),
    ("Theil", curve.theil().is_near(2.0.ln() - 0.5, 1e-6)),
    ("bottom half", curve.bottom_share(Fraction(1, 2)) == Fraction(n + 2, 4 * (n + 1))),
    ("between", split.gini.between == Fraction(n, 4 * (n + 1))),
    ("overlap", split.gini.overlap == Fraction(0)),
    ("ranking", raised.rank(curve) is :more_equal),
    ("mean", population.mean() == Fraction(n + 1, 2)),
    ("median", population.percentile(Fraction(1, 2)) == Fraction(n / 2)),
    ("high group's median", split.groups[0].percentile(Fraction(1, 2)) == Fraction(3 * n / 4)),
    ("bands", bands == List.filled_by(100_000, band_of_ten)),
    ("bands in percent", are_shares_of_ten(population.equal_bands_in_percent(100_000, 6))),
  ]

  for (name, is_right) in checks {
    if not is_right { Log.line("wrong: {name}") }
  }

  if checks.all(((_, is_right)) => is_right) { 0 } else { 1 }
}
