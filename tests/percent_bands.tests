// Bands' shares in percent.

import inequality { Band, FloatRow, Fraction, Population, Row }
import random
import ./helpers/figures { last_place, shown }
import ./helpers/fixtures { tens }
import ./helpers/generators { BandCount, Exponent, Places, Positive, Sample }
import ./helpers/model { held_by_slices, people }

test "a share that fits in the places is given exactly" {
  cuts = [Fraction(1, 2), Fraction(9, 10)]
  expect tens().bands_in_percent(cuts, 1) == ["30.0%", "54.0%", "16.0%"]
  expect tens().bands_in_percent(cuts, 0) == ["30%", "54%", "16%"]
  expect tens().bands_in_percent([], 0) == ["100%"]

  floats = Population.of_floats([FloatRow { amount: 0.1 }, FloatRow { amount: 199.9 }])
  expect floats.equal_bands_in_percent(2, 2) == ["0.05%", "99.95%"]
}

test "one that doesn't is rounded" {
  doubling = Population.of_amounts([1, 2, 4])
  expect doubling.equal_bands_in_percent(3, 1) == ["14.3%", "28.6%", "57.1%"]
  expect doubling.equal_bands_in_percent(3, 0) == ["14%", "29%", "57%"]

  weighted = Population([Row { amount: 0 }, Row { amount: 50, weight: 3 }])
  expect weighted.equal_bands_in_percent(2, 6) == ["33.333333%", "66.666667%"]
  expect weighted.bands_in_percent([Fraction(1, 4)], 2) == ["0.00%", "100.00%"]
}

test "the figures add up to 100%, even where the nearest ones don't" {
  // The nearest add up to 99% here, and to 101% next.
  expect Population.of_amounts([204, 303, 493]).equal_bands_in_percent(3, 0)
    == ["21%", "30%", "49%"]
  expect Population.of_amounts([207, 306, 487]).equal_bands_in_percent(3, 0)
    == ["21%", "30%", "49%"]
}

test "a band's figure can change with the other cuts" {
  population = Population.of_amounts([103, 203, 694])
  expect population.equal_bands_in_percent(3, 0) == ["10%", "20%", "70%"]
  expect population.bands_in_percent([Fraction(2, 3)], 0) == ["31%", "69%"]
}

test "a tie goes to the richer band" {
  even = Population.of_amounts([5])
  expect even.equal_bands_in_percent(3, 1) == ["33.3%", "33.3%", "33.4%"]
  expect even.equal_bands_in_percent(200, 0).join("") == "0%".repeat(100) + "1%".repeat(100)
  expect Population.of_amounts([0, 1, 199]).equal_bands_in_percent(3, 0) == ["0%", "0%", "100%"]
}

test "a difference that's too small for a float still counts" {
  tiny = Fraction(1, Int.max_value()).mul(Fraction(1, Int.max_value()))
  even = Population.of_amounts([5])
  expect even.bands_in_percent([Fraction(1, 200).add(tiny)], 0) == ["1%", "99%"]
  expect even.bands_in_percent([Fraction(1, 200).sub(tiny)], 0) == ["0%", "100%"]
}

// Hands out the whole, 1% at a time, to whichever band is owed the most.
fn plain_percents(amounts: [Int], count: Int) -> List<Text> {
  under = List.filled_by(count + 1, at => held_by_slices(amounts, count, at * amounts.size))
  var owed = List.filled_by(count, at => 100 * (under[at + 1] - under[at]))
  var given = List.filled(count, 0)
  for _ in 0..100 {
    most = owed.max()
    at = owed.find_last_where(each => each == most) else panic("there's a band")
    owed[at] -= count * amounts.sum()
    given[at] += 1
  }

  given.map(percent => "{percent}%")
}

test "the bands that are owed the most are rounded up" (sample: Sample, count: BandCount) {
  expect Population(sample.rows()).equal_bands_in_percent(count, 0)
    == plain_percents(people(sample.rows()), count)
}

fn are_right(figures: [Text], bands: [Band], places: Places) -> Bool {
  if figures.size != bands.size { return false }
  values = figures.map(figure => shown(figure, places))
  step = last_place(places)
  var sum = Fraction(0)
  for at, band in bands {
    value = values[at]
    if value.sub(band.share).compare(step) >= 0 or band.share.sub(value).compare(step) >= 0 {
      return false
    }

    // A larger share never shows as a smaller one, and nor does the same share of a richer band.
    for earlier in 0..at {
      order = bands[earlier].share.compare(band.share)
      shown_order = values[earlier].compare(value)
      if (order <= 0 and shown_order > 0) or (order > 0 and shown_order < 0) { return false }
    }

    sum = sum.add(value)
  }

  sum == Fraction(1)
}

test "the figures are near the shares, keep their order and add up" (
  sample: Sample,
  count: BandCount,
  places: Places,
) {
  population = Population(sample.rows())
  figures = population.equal_bands_in_percent(count, places)
  expect are_right(figures, population.equal_bands(count), places)
}

test "so they do for floats and cuts of any size" (
  drawn: List<(u32, Exponent, Exponent)>,
  ratios: List<(Positive, Positive)>,
  places: Places,
) {
  rows = drawn.first_items(5).map(((digits, amount, weight)) => FloatRow {
    amount: F64.from_decimal(digits, amount - 9),
    weight: F64.from_decimal(7, weight),
  })

  population = Population.of_floats(rows + [FloatRow { amount: 0.3 }])
  var cuts = ratios.first_items(8).map(((a, b)) => Fraction(a).div(Fraction(a).add(Fraction(b))))
  cuts.sort_with((a, b) => a.compare(b) < 0)
  cuts.dedup()
  expect are_right(population.bands_in_percent(cuts, places), population.bands(cuts), places)
}

test "neither the unit nor the order of the rows changes a figure" (
  sample: Sample,
  count: BandCount,
  places: Places,
  a: Exponent,
  w: Exponent,
  seed: u64,
) {
  var rows = sample.float_rows(a, w), rng = random.new(seed)
  rng.shuffle(edit rows)
  expect Population.of_floats(rows).equal_bands_in_percent(count, places)
    == Population(sample.rows()).equal_bands_in_percent(count, places)
}
