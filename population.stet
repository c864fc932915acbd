// Populations whose amounts are all known.

part proofs/population

import big { Integer }
import ./curve { Block, Curve }
import ./groups { Split }
import ./problem { Problem }

// An amount that each of `weight` holders has. A row whose weight is 0 counts for nothing.
pub data Row { amount: Int, weight: Int = 1, group: Text = "" }

// A row whose numbers needn't be whole, as a survey's weights seldom are.
pub data FloatRow { amount: F64, weight: F64 = 1.0, group: Text = "" }

// A row that has been checked, and has some weight.
data Holder { amount: Integer, weight: Integer, group: Text }

// The holders are in order of amount.
pub type Population { holders: List<Holder>, pub readonly curve: Curve }

// Takes the rows in any order.
pub fn Population.new(rows: [Row]) -> Population fails Problem {
  claim fails
    == (rows.any(row => row.amount < 0 or row.weight < 0) or total_of(masses_of(rows)) == 0)
  claim if succeeds { describes(result.curve, masses_of(rows)) }

  var holders = List<Holder>()
  for at, row in rows {
    invariant held_masses(holders) == masses_of(rows[..at]).filter(has_weight)

    if row.amount < 0 or row.weight < 0 { fail :negative(at) }
    if row.weight == 0 { continue }
    holders.push(Holder {
      amount: Integer.from_int(row.amount),
      weight: Integer.from_int(row.weight),
      group: row.group,
    })
  }

  proof weightless_is_ignored(masses_of(rows))
  Population.of_holders(holders)
}

// Takes one amount for each holder.
pub fn Population.of_amounts(amounts: [Int]) -> Population fails Problem {
  Population.new(amounts.map(amount => Row { amount }))
}

// Takes each float as the decimal that it prints as, so 0.1 is exactly a tenth. Its binary value
// would make the curve of 0.1, 0.2 and 0.3 differ from that of 1, 2 and 3.
pub fn Population.of_floats(rows: [FloatRow]) -> Population fails Problem {
  for at, row in rows {
    if not row.amount.is_finite() or not row.weight.is_finite() { fail :not_finite(at) }
    if row.amount < 0.0 or row.weight < 0.0 { fail :negative(at) }
  }

  counted = rows.filter(row => row.weight > 0.0)
  amounts = in_common_unit(counted.map(row => row.amount))
  weights = in_common_unit(counted.map(row => row.weight))
  Population.of_holders(List.filled_by(counted.size, at => Holder {
    amount: amounts[at],
    weight: weights[at],
    group: counted[at].group,
  }))
}

// Multiplies finite numbers by one power of ten that makes them all whole. That loses nothing,
// since no result of this package depends on the unit.
fn in_common_unit(numbers: [F64]) -> List<Integer> {
  decimals = numbers.map(number => number.decimal_digits() else panic("the numbers are finite"))
  lowest = decimals.map(((_, exponent)) => exponent).min() else return []
  var powers = Map<Int, Integer>()
  decimals.map(((digits, exponent)) => {
    power = powers.get_or_insert_by(exponent, () => Integer.from_int(10).pow(exponent - lowest))
    power.mul_int(digits)
  })
}

fn Population.of_holders(take holders: List<Holder>) -> Population fails Problem {
  require holders.all(holder => holder.weight.sign() > 0)

  claim fails == (total_of(held_masses(old holders)) == 0)
  claim if succeeds { describes(result.curve, held_masses(old holders)) }

  if holders.is_empty() { fail :no_holders }
  holders.sort_with((a, b) => a.amount.compare(b.amount) < 0)
  blocks = holders.map(holder => holder.block())
  proof order_is_ignored(held_masses(holders), held_masses(old holders))
  prove is_rising(held_masses(holders))
  proof rises_are_gaps(blocks, held_masses(holders))
  proof blocks_rise_too(blocks, held_masses(holders))
  Population { holders, curve: Curve.of_blocks(blocks) else fail :nothing_held }
}

// Says how much of each index lies within the groups, and how much between them.
pub fn Population.split(self) -> Split {
  var members = Map<Text, List<Block>>()
  for holder in @holders { members.get_or_insert(holder.group, []).push(holder.block()) }
  groups.split(@curve, members)
}

fn Holder.block(self) -> Block { Block { weight: @weight, total: @amount.mul(@weight) } }

// The claims above are written in terms of these definitions, which are never compiled.

pub spec data Mass { amount: Int, weight: Int }

pub spec fn masses_of(rows: [Row]) -> [Mass] {
  rows.map(row => Mass { amount: row.amount, weight: row.weight })
}

pub spec fn weight_of(masses: [Mass]) -> Int { masses.sum(mass => mass.weight) }
pub spec fn total_of(masses: [Mass]) -> Int { masses.sum(mass => mass.amount * mass.weight) }

// The gap between two amounts, times both weights, added up over all ordered pairs.
pub spec fn all_gaps(masses: [Mass]) -> Int { masses.sum(one => gaps_from(one, masses)) }
pub spec fn gaps_from(one: Mass, masses: [Mass]) -> Int { masses.sum(other => gap(one, other)) }

pub spec fn gap(a: Mass, b: Mass) -> Int {
  a.weight * b.weight * max(a.amount - b.amount, b.amount - a.amount)
}

// Whether a curve has the weight, the total and the area that these masses should give it.
pub spec fn describes(lorenz: Curve, masses: [Mass]) -> Bool {
  lorenz.weight() == weight_of(masses)
    and lorenz.total() == total_of(masses)
    and 2 * lorenz.area() == all_gaps(masses)
}
