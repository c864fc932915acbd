// Populations whose amounts are all known.

import big { Integer }
import ./curve { Block, Curve }
import ./problem { Problem }

// An amount that each of `weight` holders has. A row whose weight is 0 counts for nothing.
pub data Row { amount: Int, weight: Int = 1 }

// A row that has been checked, and has some weight.
data Holder { amount: Integer, weight: Integer }

pub type Population { pub readonly curve: Curve }

// Takes the rows in any order.
pub fn Population.new(rows: [Row]) -> Population fails Problem {
  var holders = List<Holder>()
  for at, row in rows {
    if row.amount < 0 or row.weight < 0 { fail :negative(at) }
    if row.weight == 0 { continue }
    holders.push(Holder {
      amount: Integer.from_int(row.amount),
      weight: Integer.from_int(row.weight),
    })
  }

  Population.of_holders(holders)
}

// Takes one amount for each holder.
pub fn Population.of_amounts(amounts: [Int]) -> Population fails Problem {
  Population.new(amounts.map(amount => Row { amount }))
}

fn Population.of_holders(take holders: List<Holder>) -> Population fails Problem {
  if holders.is_empty() { fail :no_holders }
  holders.sort_with((a, b) => a.amount.compare(b.amount) < 0)
  curve = Curve.of_blocks(holders.map(holder => holder.block())) else fail :nothing_held
  Population { curve }
}

fn Holder.block(self) -> Block { Block { weight: @weight, total: @amount.mul(@weight) } }
