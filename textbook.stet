// The textbook definitions that the claims judge the code by. They take rows in any order, and know
// nothing of curves. None of this is compiled.

part proofs/textbook

// An amount that each of `weight` holders has.
pub spec data Mass { amount: Int, weight: Int }

pub spec fn weight_of(masses: [Mass]) -> Int { masses.sum(mass => mass.weight) }
pub spec fn total_of(masses: [Mass]) -> Int { masses.sum(mass => mass.amount * mass.weight) }

// The gap between two amounts, times both weights, added up over all ordered pairs.
pub spec fn all_gaps(masses: [Mass]) -> Int { masses.sum(one => gaps_from(one, masses)) }
pub spec fn gaps_from(one: Mass, masses: [Mass]) -> Int { masses.sum(other => gap(one, other)) }

pub spec fn gap(a: Mass, b: Mass) -> Int {
  a.weight * b.weight * max(a.amount - b.amount, b.amount - a.amount)
}

// The weight of everyone who has less than an amount, and what they hold together.
pub spec fn weight_below(masses: [Mass], amount: Int) -> Int {
  masses.sum(mass => if mass.amount < amount { mass.weight } else { 0 })
}

pub spec fn total_below(masses: [Mass], amount: Int) -> Int {
  masses.sum(mass => if mass.amount < amount { mass.amount * mass.weight } else { 0 })
}

// An amount of any size, for an `any` or an `every` to range over.
pub spec data Level { amount: Int }
