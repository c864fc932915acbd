// Measures a million different amounts, 1 to n out of order, whose answers have closed forms.

import inequality { Fraction, Population, Row }

const n = 1_000_000

fn main() -> u8 {
  amounts = List.filled_by(n, at => at * 7919 % n + 1)
  population = Population(amounts.map(amount => Row {
    amount,
    group: if amount <= n / 2 { "low" } else { "high" },
  }))

  curve = population.curve
  split = population.split()
  raised = Population.of_amounts(amounts.map(amount => amount + 1)).curve
  checks = [
    ("Gini", curve.gini() == Fraction(n - 1, 3 * n)),
    ("Theil", curve.theil().is_near(2.0.ln() - 0.5, 1e-6)),
    ("bottom half", curve.bottom_share(Fraction(1, 2)) == Fraction(n + 2, 4 * (n + 1))),
    ("between", split.gini.between == Fraction(n, 4 * (n + 1))),
    ("overlap", split.gini.overlap == Fraction(0)),
    ("ranking", raised.rank(curve) is :more_equal),
  ]

  for (name, is_right) in checks {
    if not is_right { Log.line("wrong: {name}") }
  }

  if checks.all(((_, is_right)) => is_right) { 0 } else { 1 }
}
