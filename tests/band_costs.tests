// Bands cost a fixed amount for each row and for each band, and never one for each pair of them.
// This counts all the memory that a call asks for, even if it's freed, so it also catches work
// that's done again for each band.

import inequality { Fraction, Population, Row }
import sim

// A band with one group asks for about 4 KB. Each other group asks for under 1 KB, and a row can be
// in three different makeups: where its tie begins, inside the tie, and where it ends.
const bytes_per_row = 4000
const bytes_per_band = 6000

type Hundreds = Int where 0 <= it <= 2

// Some rows that have one amount: 1, 101 or 201 of them, each in a group of its own.
data Tie { hundreds: Hundreds, is_heavy: Bool, shares_labels: Bool }

type Ties = List<Tie> where 1 <= it.size <= 4

fn rows_of(ties: [Tie], lowest: u8) -> List<Row> {
  var rows = List<Row>()
  for at, tie in ties {
    for member in 0..=100 * tie.hundreds {
      rows.push(Row {
        amount: Int(lowest) + at,
        weight: (1 + member % 7) * if tie.is_heavy { 1000 } else { 1 },
        group: if tie.shares_labels { "{member}" } else { "{member} of {at}" },
      })
    }
  }

  rows + [Row { amount: 1000 }]
}

type ManyBands = Int where 100 <= it <= 300

test "bands cost no more than their rows and their number" (
  ties: Ties,
  lowest: u8,
  count: ManyBands,
) {
  rows = rows_of(ties, lowest)
  population = Population(rows)
  limit = bytes_per_row * rows.size + bytes_per_band * count
  expect sim.bytes_allocated(() => { _ = population.equal_bands(count) }) <= limit

  uneven = List.filled_by(count - 1, at => Fraction((at + 1).pow(2), count.pow(2)))
  expect sim.bytes_allocated(() => { _ = population.bands(uneven) }) <= limit
}
