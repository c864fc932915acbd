import inequality { FloatRow, Fraction, Group, Population, Row, Split }
import ./helpers/fixtures { idle_and_busy, north_and_south }
import ./helpers/generators { Exponent, Label, Sample }
import ./helpers/model {
  all_gaps, is_close, mean, people, plain_log_deviation, plain_percentile, plain_points,
  plain_theil, power_of_ten,
}

fn split_of(a: [Int], b: [Int]) -> Split {
  rows = b.map(amount => Row { amount, group: "b" }) + a.map(amount => Row { amount, group: "a" })
  Population(rows).split()
}

fn gini_parts(a: [Int], b: [Int]) -> Text {
  parts = split_of(a, b).gini
  "{parts.within} + {parts.between} + {parts.overlap}"
}

// Groups that are apart have no overlap, and groups with one mean have nothing between them.
expect gini_parts([1, 2], [3, 4]) == "1/20 + 1/5 + 0"
expect gini_parts([1, 4], [2, 3]) == "1/10 + 0 + 3/20"
expect gini_parts([1, 2, 3, 4], []) == "1/4 + 0 + 0"

test "a group that holds nothing has no curve, and still counts" {
  split = split_of([0, 0], [1, 3])
  expect split.groups.map(g => "{g.label} {g.holders} {g.share}") == ["a 1/2 0", "b 1/2 1"]
  expect split.groups[0].curve is none
  expect split.gini.between == Fraction(1, 2)
  expect is_close(split.theil.between, 2.0.ln())
  expect split.mean_log_deviation is none
}

test "rows of floats keep their labels, and a label with no weight is left out" {
  population = Population.of_floats([
    FloatRow { amount: 9.0, weight: 0.0, group: "gone" },
    FloatRow { amount: 0.5, weight: 1.5, group: "a" },
    FloatRow { amount: 0.25, weight: 3.0 },
  ])

  groups = population.split().groups
  expect groups.map(g => "{g.label}: {g.holders} {g.share}") == [": 2/3 1/2", "a: 1/3 1/2"]
}

test "labels are compared exactly, and listed in order of their bytes" {
  // The last two are one letter with an accent, spelled in two ways.
  labels: List<Text> = ["", " north", "North", "north", "north ", "ze\u{301}", "z\u{e9}"]
  rows = labels.reversed().map(group => Row { amount: 1, group })
  expect Population(rows).split().groups.map(g => g.label) == labels

  float_rows = labels.reversed().map(group => FloatRow { amount: 1.0, group })
  expect Population.of_floats(float_rows).split().groups.map(g => g.label) == labels
}

test "a group's curve is that of its own rows" (sample: Sample) {
  groups = Population(sample.rows()).split().groups
  for label in Label.all {
    amounts = people(sample.rows().filter(row => row.group == label.name))
    expect groups.count(g => g.label == label.name) == min(amounts.size, 1)
    group = groups.first_where(g => g.label == label.name) else continue
    expect (group.curve is none) == (amounts.sum() == 0)
    if group.curve is some(curve) { expect curve.points() == plain_points(amounts) }
  }
}

// Lists the amounts of each group that has any people.
fn people_by_group(rows: [Row]) -> List<List<Int>> {
  Label.all
    .map(label => people(rows.filter(row => row.group == label.name)))
    .filter(amounts => not amounts.is_empty())
}

test "the Gini parts follow their definitions, and add up" (sample: Sample) {
  all = people(sample.rows())
  groups = people_by_group(sample.rows())
  scale = 2 * all.size * all.sum()
  between = groups.sum(a => groups.sum(b => (a.sum() * b.size - b.sum() * a.size).abs()))
  split = Population(sample.rows()).split()
  parts = split.gini

  expect parts.within == Fraction(groups.sum(amounts => all_gaps(amounts)), scale)
  expect parts.between == Fraction(between, scale)
  expect parts.within.add(parts.between).add(parts.overlap) == Fraction(all_gaps(all), scale)
  expect parts.overlap.is_share()
  expect split.groups.map(g => g.holders) == groups.map(g => Fraction(g.size, all.size))
  expect split.groups.map(g => g.share) == groups.map(g => Fraction(g.sum(), all.sum()))
}

test "the Theil parts follow their definitions, and add up" (sample: Sample) {
  all = people(sample.rows())
  var theil_within = 0.0, deviation_within = 0.0
  for group in people_by_group(sample.rows()) {
    holders = F64(group.size) / F64(all.size)
    theil_within += plain_theil(group) * holders * mean(group) / mean(all)
    deviation_within += plain_log_deviation(group) * holders
  }

  split = Population(sample.rows()).split()
  expect is_close(split.theil.within, theil_within)
  expect is_close(split.theil.within + split.theil.between, plain_theil(all))
  expect split.theil.within >= 0.0 and split.theil.between >= 0.0
  expect (split.mean_log_deviation is none) == all.has(0)
  if split.mean_log_deviation is some(parts) {
    expect is_close(parts.within, deviation_within)
    expect is_close(parts.within + parts.between, plain_log_deviation(all))
    expect parts.within >= 0.0 and parts.between >= 0.0
  }
}

fn amounts_of(group: Group) -> Text {
  median = group.percentile(Fraction(1, 2))
  "{group.label}: {group.weight()} have {group.total()}, mean {group.mean()}, median {median}"
}

test "a group gives the amounts of its own rows" {
  population = north_and_south()
  expect population.percentile_ratio(Fraction(9, 10), Fraction(1, 10)) is none
  expect amounts_of(population.split().groups[0]) == "north: 3 have 100, mean 100/3, median 50"
}

test "so does a group that holds nothing" {
  idle = idle_and_busy().split().groups[1]
  expect amounts_of(idle) == "idle: 3 have 0, mean 0, median 0"
  expect idle.percentile_ratio(Fraction(9, 10), Fraction(1, 10)) is none
}

test "a group's amounts follow their definitions, in its rows' units" (
  sample: Sample,
  a: Exponent,
  w: Exponent,
  p: u8,
  q: u8,
) {
  (population, amount_unit, weight_unit) = each(
    (Population(sample.rows()), Fraction(1), Fraction(1)),
    (Population.of_floats(sample.float_rows(a, w)), power_of_ten(a), power_of_ten(w)),
  )

  for group in population.split().groups {
    amounts = people(sample.rows().filter(row => row.group == group.label))
    expect group.weight() == Fraction(amounts.size).mul(weight_unit)
    expect group.total() == Fraction(amounts.sum()).mul(amount_unit).mul(weight_unit)
    expect group.mean() == Fraction(amounts.sum(), amounts.size).mul(amount_unit)

    top = plain_percentile(amounts, p, 255)
    bottom = plain_percentile(amounts, q, 255)
    ratio: Fraction? = if bottom == 0 { none } else { Fraction(top, bottom) }
    expect group.percentile(Fraction(p, 255)) == Fraction(top).mul(amount_unit)
    expect group.percentile_ratio(Fraction(p, 255), Fraction(q, 255)) == ratio
  }
}
