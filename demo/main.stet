// Measures the incomes of two towns, and of a county that only publishes brackets.

import inequality { Bracket, Brackets, Fraction, Population, Row }

fn percent(share: Fraction) -> Text { "{(100.0 * share.to_float()).to_fixed(1)}%" }

fn describe(name: Str, town: Population) {
  curve = town.curve
  Console.print("{name}: Gini {curve.gini()}, Theil {curve.theil().to_fixed(3)}")
  Console.print("  The top tenth has {percent(curve.top_share(Fraction(1, 10)))}.")
  Console.print("  The mean is {town.mean()}, and the median {town.percentile(Fraction(1, 2))}.")
  if town.percentile_ratio(Fraction(9, 10), Fraction(1, 10)) is some(ratio) {
    Console.print("  P90/P10 is {ratio}.")
  }

  for band in town.bands([Fraction(1, 2), Fraction(9, 10)]) {
    makeup = band.makeup.map(part => "{percent(part.share)} {part.label}").join(", ")
    Console.print("  From {band.from} to {band.to}: mean {band.mean}, {makeup}")
  }

  split = town.split()
  for group in split.groups {
    Console.print(
      "  {group.label}: {percent(group.holders)} of people, {percent(group.share)} of income"
    )
  }

  gini = split.gini
  Console.print("  Gini: {gini.within} within, {gini.between} between, {gini.overlap} overlap")
}

fn main() {
  ashford = Population([
    Row { amount: 10_000, weight: 30, group: "farms" },
    Row { amount: 50_000, weight: 20, group: "farms" },
    Row { amount: 40_000, weight: 30, group: "mills" },
    Row { amount: 75_000, weight: 20, group: "mills" },
  ])

  brook = Population([
    Row { amount: 25_000, weight: 80, group: "harbor" },
    Row { amount: 150_000, weight: 20, group: "hill" },
  ])

  describe("Ashford", ashford)
  describe("Brook", brook)

  match ashford.curve.rank(brook.curve) {
    :same => Console.print("Income is spread alike in both.")
    :more_equal => Console.print("Ashford is more equal.")
    :less_equal => Console.print("Brook is more equal.")
    :crossing(crossings) => for crossing in crossings {
      point = crossing.from
      Console.print("They can't be ranked: in both, the bottom {point.holders} has {point.share}.")
    }
  }

  county = Brackets([
    Bracket { count: 400, total: 5_000_000, high: 20_000 },
    Bracket { count: 450, total: 15_000_000, high: 50_000 },
    Bracket { count: 150, total: 14_000_000 },
  ])

  bounds = county.gini_in_percent(1)
  Console.print("The county's Gini index is from {bounds.low} to {bounds.high}.")

  median = county.percentile(Fraction(1, 2))
  if median.high is some(high) { Console.print("Its median is from {median.low} to {high}.") }
}
