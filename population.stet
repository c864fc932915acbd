// Populations whose amounts are all known.

part bands, makeup, percent_bands
part definitions/bands
part proofs/bands, proofs/figures, proofs/makeup, proofs/totals

import big { Integer }
import ./curve { Block, Curve, Tie, are_blocks_of, describes }
import ./fraction { Fraction, is_quotient_if_any }
import ./groups { Split, is_split_of }
import ./percent { checked_places }
import ./problem { Problem, max_equal_bands }
import ./textbook {
  Cut, Level, Mass, all_have_weight, are_kept_from, are_valid, cut_at, has_weight, held_between,
  held_under, in_group, is_lowest_above, is_percentile, is_rising, slices_of, weight_at,
  weight_below, weight_inside, weight_under, total_of, weight_of,
}
import ./units { Units }

// An amount that each of `weight` holders has. A row whose weight is 0 counts for nothing.
pub data Row { amount: Int, weight: Int = 1, group: Text = "" }

// A row whose numbers needn't be whole, as a survey's weights seldom are.
pub data FloatRow { amount: F64, weight: F64 = 1.0, group: Text = "" }

// A row that has been checked, and has some weight.
data Holder { amount: Integer, weight: Integer, group: Text }

// The holders are in order of amount.
pub type Population { holders: List<Holder>, units: Units, pub readonly curve: Curve }
  claim is_rising(@masses()) and all_have_weight(@masses()) and are_valid(@masses())
  claim describes(@curve, @masses())

// Takes the rows in any order.
pub fn Population.new(rows: [Row]) -> Population fails Problem {
  claim fails
    == (rows.any(row => row.amount < 0 or row.weight < 0) or total_of(masses_of(rows)) == 0)
  claim if rows.find_where(is_negative) is some(at) {
    fails :negative(found) and found == at
  } else if rows.all(row => row.weight == 0) {
    fails :no_holders
  } else {
    succeeds or fails :nothing_held
  }

  claim if succeeds { describes(result.curve, masses_of(rows)) }
  claim if succeeds {
    are_kept_from(result.masses(), masses_of(rows)) and result.is_whole()
  }

  var holders = List<Holder>()
  for at, row in rows {
    invariant held_masses(holders) == masses_of(rows[..at]).filter(has_weight)

    if row.amount < 0 or row.weight < 0 { fail :negative(at) }
    if row.weight == 0 { continue }
    holders.push(Holder {
      amount: Integer.from_int(row.amount),
      weight: Integer.from_int(row.weight),
      group: row.group,
    })
  }

  proof textbook.kept_are_alike(held_masses(holders), masses_of(rows))
  one = Fraction.whole(Integer.from_int(1))
  population = Population.of_holders(holders, Units { amount: one, weight: one })
  proof textbook.kept_are_alike(population.masses(), masses_of(rows))
  proof curve.alike_share_a_curve(population.curve, population.masses(), masses_of(rows))
  population
}

// Takes one amount for each holder.
pub fn Population.of_amounts(amounts: [Int]) -> Population fails Problem {
  spec rows = amounts.map(amount => Row { amount, weight: 1, group: "" })

  claim fails == (amounts.any(amount => amount < 0) or total_of(masses_of(rows)) == 0)
  claim if amounts.find_where(amount => amount < 0) is some(at) {
    fails :negative(found) and found == at
  } else if amounts.is_empty() {
    fails :no_holders
  } else {
    succeeds or fails :nothing_held
  }

  claim if succeeds { describes(result.curve, masses_of(rows)) }
  claim if succeeds {
    are_kept_from(result.masses(), masses_of(rows)) and result.is_whole()
  }

  Population.new(amounts.map(amount => Row { amount }))
}

// Takes each float as the decimal that it prints as, so 0.1 is exactly a tenth. Its binary value
// would make the curve of 0.1, 0.2 and 0.3 differ from that of 1, 2 and 3.
pub fn Population.of_floats(rows: [FloatRow]) -> Population fails Problem {
  // Every row is checked, whatever its weight, and the first bad one is named.
  claim if rows.find_where(row => not is_finite(row) or row.amount < 0.0 or row.weight < 0.0)
      is some(at) {
    if is_finite(rows[at]) {
      fails :negative(found) and found == at
    } else {
      fails :not_finite(found) and found == at
    }
  } else if rows.all(row => row.weight == 0.0) {
    fails :no_holders
  } else {
    succeeds or fails :nothing_held
  }

  for at, row in rows {
    if not row.amount.is_finite() or not row.weight.is_finite() { fail :not_finite(at) }
    if row.amount < 0.0 or row.weight < 0.0 { fail :negative(at) }
  }

  counted = rows.filter(row => row.weight > 0.0)
  (amounts, amount_unit) = in_common_unit(counted.map(row => row.amount))
  (weights, weight_unit) = in_common_unit(counted.map(row => row.weight))
  holders = List.filled_by(counted.size, at => Holder {
    amount: amounts[at],
    weight: weights[at],
    group: counted[at].group,
  })

  Population.of_holders(holders, Units { amount: amount_unit, weight: weight_unit })
}

// Returns finite numbers as whole multiples of one power of ten, and that power.
fn in_common_unit(numbers: [F64]) -> (List<Integer>, Fraction) {
  decimals = numbers.map(number => number.decimal_digits() else panic("the numbers are finite"))
  lowest = decimals.map(((_, exponent)) => exponent).min() else return ([], Fraction(1))
  var powers = Map<Int, Integer>()
  multiples = decimals.map(((digits, exponent)) => {
    power = powers.get_or_insert_by(exponent, () => power_of_ten(exponent - lowest))
    power.mul_int(digits)
  })

  (multiples, Fraction.of_big(power_of_ten(max(lowest, 0)), power_of_ten(max(-lowest, 0))))
}

fn power_of_ten(exponent: Size) -> Integer { Integer.from_int(10).pow(exponent) }

fn Population.of_holders(take holders: List<Holder>, take units: Units) -> Population
    fails Problem {
  require holders.all(holder => holder.weight.sign() > 0 and holder.amount.sign() >= 0)

  claim fails == (total_of(held_masses(old holders)) == 0)
  claim if (old holders).is_empty() { fails :no_holders } else { succeeds or fails :nothing_held }
  claim if succeeds { is_permutation(result.masses(), held_masses(old holders)) }
  claim if succeeds { identical(result.units, old units) }

  if holders.is_empty() { fail :no_holders }
  holders.sort_with((a, b) => a.amount.compare(b.amount) < 0)
  blocks = holders.map(holder => holder.block())
  prove is_permutation(held_masses(holders), held_masses(old holders))
  prove is_rising(held_masses(holders))
  proof curve.sums_of_blocks(blocks, held_masses(holders))
  lorenz = Curve.of_blocks(blocks) else fail :nothing_held
  proof curve.blocks_describe(lorenz, blocks, held_masses(holders))
  Population { holders, units, curve: lorenz }
}

// Returns the sum of the weights.
pub fn Population.weight(self) -> Fraction {
  claim @units.is_weight(result, weight_of(@masses()))

  @units.weight_of(@curve.as_block())
}

// Returns the sum of each amount times its weight.
pub fn Population.total(self) -> Fraction {
  claim @units.is_total(result, total_of(@masses()))

  @units.total_of(@curve.as_block())
}

pub fn Population.mean(self) -> Fraction {
  claim @units.is_amount(result, total_of(@masses()), weight_of(@masses()))

  @units.mean_of(@curve.as_block())
}

// Returns the least amount that anyone has, such that those with that much or less have at least
// `p` of the weight. Nothing is interpolated.
pub fn Population.percentile(self, p: Fraction) -> Fraction {
  require p.is_share()

  claim @units.is_percentile(result, @masses(), p)

  amount = @curve.tie_at(p).amount
  proof textbook.first_is_the_percentile(@masses(), p.top(), p.bottom(), amount.value())
  @units.amount_of(amount)
}

// Returns the percentile at `p` divided by that at `q`, or none if that's 0.
pub fn Population.percentile_ratio(self, p: Fraction, q: Fraction) -> Fraction? {
  require p.is_share(), q.is_share()

  claim is_quotient_if_any(result, @percentile(p), @percentile(q))

  @percentile(p).checked_div(@percentile(q))
}

// Says how much of each index lies within the groups, and how much between them.
pub fn Population.split(self) -> Split {
  claim is_split_of(result, @masses()) and groups.are_in_units(result.groups, @units)

  var members = Map<Text, List<Block>>()
  for at, holder in @holders {
    invariant groups.are_members(members, @masses()[..at])

    spec before = members
    block = holder.block()
    spec added = block
    members.get_or_insert(holder.group, []).push(block)
    proof groups.one_more_member(before, members, @masses()[..at], holder.mass(), added)
  }

  groups.split(@curve, members, @units, proof_only(@masses()))
}

fn Holder.block(self) -> Block { Block { weight: @weight, total: @amount.mul(@weight) } }

spec fn is_negative(row: Row) -> Bool { row.amount < 0 or row.weight < 0 }
spec fn is_finite(row: FloatRow) -> Bool { row.amount.is_finite() and row.weight.is_finite() }

// The rows, in the terms that the claims use.
pub spec fn masses_of(rows: [Row]) -> [Mass] {
  rows.map(row => Mass { amount: row.amount, weight: row.weight, group: row.group })
}

internal spec fn Population.masses(self) -> [Mass] { held_masses(@holders) }

// Whether the amounts and weights were whole numbers as they were given.
internal spec fn Population.is_whole(self) -> Bool { @units.are_ones() }

spec fn held_masses(holders: [Holder]) -> [Mass] { holders.map(holder => holder.mass()) }

spec fn Holder.mass(self) -> Mass {
  Mass { amount: @amount.value(), weight: @weight.value(), group: @group }
}
