import inequality { Band, Fraction, GroupShare, Population, Row }
import random
import ./helpers/fixtures { decimals, idle_and_busy, north_and_south, tens }
import ./helpers/generators { BandCount, Exponent, Label, Sample }
import ./helpers/model { people, power_of_ten }

fn describe(band: Band) -> Text {
  "{band.from} to {band.to}: {band.lowest} to {band.highest}, mean {band.mean}, share {band.share}"
}

test "a cut may fall inside a row" {
  expect tens().bands([Fraction(1, 2), Fraction(9, 10)]).map(describe) == [
    "0 to 1/2: 10 to 20, mean 15, share 3/10",
    "1/2 to 9/10: 30 to 40, mean 135/4, share 27/50",
    "9/10 to 1: 40 to 40, mean 40, share 4/25",
  ]

  expect north_and_south().equal_bands(2).map(describe)
    == ["0 to 1/2: 0 to 50, mean 25, share 1/3", "1/2 to 1: 50 to 50, mean 50, share 2/3"]
}

test "a band may hold nothing" {
  expect idle_and_busy().bands([Fraction(3, 4)]).map(describe)
    == ["0 to 3/4: 0 to 0, mean 0, share 0", "3/4 to 1: 8 to 8, mean 8, share 1"]
}

fn makeup(band: Band) -> Text {
  band.makeup.map(part => "{part.share} '{part.label}'").join(", ")
}

expect tens().bands([Fraction(1, 2), Fraction(9, 10)]).map(makeup) == ["1 ''", "1 ''", "1 ''"]

test "a cut among equal amounts divides each group in the same proportion" {
  expect north_and_south().equal_bands(2).map(makeup)
    == ["5/6 'north', 1/6 'south'", "2/3 'north', 1/3 'south'"]
}

test "bands inside one tie have its makeup, and those that reach past it have their own" {
  population = Population([
    Row { amount: 0, group: "a" },
    Row { amount: 5, weight: 2, group: "a" },
    Row { amount: 5, weight: 4, group: "b" },
    Row { amount: 9, group: "c" },
  ])

  bands = population.bands([Fraction(1, 4), Fraction(3, 8), Fraction(3, 4)])
  expect bands.map(makeup)
    == ["2/3 'a', 1/3 'b'", "1/3 'a', 2/3 'b'", "1/3 'a', 2/3 'b'", "1/6 'a', 1/3 'b', 1/2 'c'"]
  expect bands[1].share == Fraction(5, 39) and bands[2].share == Fraction(5, 13)
}

test "bands in two ties have each one's makeup, and a band across them has some of both" {
  population = Population([
    Row { amount: 2, weight: 3, group: "a" },
    Row { amount: 6, weight: 1, group: "a" },
    Row { amount: 2, weight: 1, group: "b" },
    Row { amount: 6, weight: 3, group: "b" },
  ])

  quarters = population.equal_bands(4)
  expect quarters.map(makeup)
    == ["3/4 'a', 1/4 'b'", "3/4 'a', 1/4 'b'", "1/4 'a', 3/4 'b'", "1/4 'a', 3/4 'b'"]
  expect quarters.map(band => "{band.share}") == ["1/8", "1/8", "3/8", "3/8"]

  middle = population.equal_bands(3)[1]
  expect describe(middle) == "1/3 to 2/3: 2 to 6, mean 4, share 1/3"
  expect makeup(middle) == "1/2 'a', 1/2 'b'"
}

test "a group with no weight in a band isn't listed there" {
  expect idle_and_busy().bands([Fraction(3, 4)]).map(makeup) == ["1 'idle'", "1 'busy'"]
}

test "a makeup is in a split's order" {
  labels: List<Text> = ["z\u{e9}", "north", "", "North", "ze\u{301}", "north "]
  population = Population(List.filled_by(labels.size, at => Row { amount: at, group: labels[at] }))
  expect population.bands([])[0].makeup.map(part => part.label)
    == population.split().groups.map(group => group.label)
}

test "no cuts give one band" {
  expect decimals().bands([]).map(describe) == ["0 to 1: 1/10 to 1200, mean 24011/100, share 1"]
  expect decimals().equal_bands(1) == decimals().bands([])
}

// The model cuts at twelfths of the weight, so each band has a whole number of twelfths of people.
type Twelfth = Int where 1 <= it <= 11

fn rising(cuts: [Twelfth]) -> List<Int> { Set.of(cuts.map(cut => Int(cut))).keys().sorted() }
fn as_shares(cuts: [Twelfth]) -> List<Fraction> { rising(cuts).map(cut => Fraction(cut, 12)) }

// Each slice belongs to the groups as the weight of all who have its amount does.
fn plain_makeup(rows: [Row], slices: [Int]) -> List<GroupShare> {
  var parts = List<GroupShare>()
  for label in Label.all {
    var share = Fraction(0)
    for amount in Set.of(slices) {
      tied = rows.filter(row => row.amount == amount)
      own = tied.filter(row => row.group == label.name)
      inside = Fraction(slices.count(slice => slice == amount), slices.size)
      share = share.add(inside.mul(Fraction(people(own).size, people(tied).size)))
    }

    if share != Fraction(0) { parts.push(GroupShare { label: label.name, share }) }
  }

  parts
}

// Lines up twelve slices of each person, and takes those between two cuts.
fn plain_band(rows: [Row], from: Int, to: Int) -> Band {
  amounts = people(rows)
  slices = amounts.flat_map(amount => List.filled(12, amount))
  inside = slices[from * amounts.size..to * amounts.size]
  Band {
    from: Fraction(from, 12),
    to: Fraction(to, 12),
    lowest: Fraction(inside[0]),
    highest: Fraction(inside[inside.size - 1]),
    mean: Fraction(inside.sum(), inside.size),
    share: Fraction(inside.sum(), slices.sum()),
    makeup: Frozen.of(plain_makeup(rows, inside)),
  }
}

fn plain_bands(rows: [Row], cuts: [Int]) -> List<Band> {
  ends = [0] + cuts + [12]
  List.filled_by(ends.size - 1, at => plain_band(rows, ends[at], ends[at + 1]))
}

test "bands follow their definition" (sample: Sample, cuts: List<Twelfth>) {
  expect Population(sample.rows()).bands(as_shares(cuts))
    == plain_bands(sample.rows(), rising(cuts))
}

test "so do equal bands" (sample: Sample) {
  for count in [1, 2, 3, 4, 6, 12] {
    cuts = List.filled_by(count - 1, at => (at + 1) * 12 / count)
    expect Population(sample.rows()).equal_bands(count) == plain_bands(sample.rows(), cuts)
  }
}

fn times(band: Band, factor: Fraction) -> Band {
  Band {
    ..band,
    lowest: band.lowest.mul(factor),
    highest: band.highest.mul(factor),
    mean: band.mean.mul(factor),
  }
}

type Factor = Int where 1 <= it <= 1 << 59

test "multiplying all amounts multiplies a band's, and changes nothing else" (
  sample: Sample,
  count: BandCount,
  factor: Factor,
  a: Exponent,
  w: Exponent,
) {
  bands = Population(sample.rows()).equal_bands(count)
  scaled = Population(sample.rows().map(row => Row { ..row, amount: row.amount * factor }))
  expect scaled.equal_bands(count) == bands.map(band => times(band, Fraction(factor)))

  unit = power_of_ten(a)
  floats = Population.of_floats(sample.float_rows(a, w))
  expect floats.equal_bands(count) == bands.map(band => times(band, unit))
}

test "bands add up exactly" (sample: Sample, count: BandCount) {
  population = Population(sample.rows())
  var shares = Fraction(0), holders = Map<Text, Fraction>()
  for band in population.equal_bands(count) {
    shares = shares.add(band.share)
    for part in band.makeup {
      edit sum = holders.get_or_insert(part.label, Fraction(0))
      sum = sum.add(part.share.mul(band.to.sub(band.from)))
    }
  }

  expect shares == Fraction(1)
  expect holders == Map.of(population.split().groups, group => (group.label, group.holders))
}

test "the order of the rows never changes a band" (sample: Sample, count: BandCount, seed: u64) {
  var rows = sample.rows(), rng = random.new(seed)
  rng.shuffle(edit rows)
  expect Population(rows).equal_bands(count) == Population(sample.rows()).equal_bands(count)
}
