// The textbook definitions that the claims judge the code by. They take rows in any order, and know
// nothing of curves. None of this is compiled.

part proofs/apart, proofs/cuts, proofs/edges, proofs/gaps, proofs/percentile, proofs/textbook

// An amount that each of `weight` holders has, and their label.
pub spec data Mass { amount: Int, weight: Int, group: Text }

// Whether no amount or weight is negative.
internal spec fn are_valid(masses: [Mass]) -> Bool {
  every mass in masses { mass.weight >= 0 and mass.amount >= 0 }
}

internal spec fn has_weight(mass: Mass) -> Bool { mass.weight != 0 }

internal spec fn all_have_weight(masses: [Mass]) -> Bool {
  every mass in masses { mass.weight > 0 }
}

// Whether `kept` has the masses that have some weight, in any order.
internal spec fn are_kept_from(kept: [Mass], masses: [Mass]) -> Bool {
  is_permutation(kept, masses.filter(has_weight))
}

// Whether the masses are in order of amount, the lowest first.
internal spec fn is_rising(masses: [Mass]) -> Bool {
  every j in 0..masses.size {
    every i in 0..j { masses[i].amount <= masses[j].amount }
  }
}

pub spec fn in_group(masses: [Mass], label: Text) -> [Mass] {
  masses.filter(mass => mass.group == label)
}

pub spec fn by_label(masses: [Mass], labels: [Text]) -> [[Mass]] {
  labels.map(label => in_group(masses, label))
}

pub spec fn joined(groups: [[Mass]]) -> [Mass] {
  last = groups.last() else return []
  joined(groups[..groups.size - 1]) + last
}

// Whether nobody in a group has more than anyone in a later one.
pub spec fn are_apart(groups: [[Mass]]) -> Bool {
  every j in 0..groups.size {
    every i in 0..j { is_under(groups[i], groups[j]) }
  }
}

pub spec fn is_under(lower: [Mass], upper: [Mass]) -> Bool {
  every a in lower {
    every b in upper { a.amount <= b.amount }
  }
}

pub spec fn weight_of(masses: [Mass]) -> Int { masses.sum(mass => mass.weight) }
pub spec fn total_of(masses: [Mass]) -> Int { masses.sum(mass => mass.amount * mass.weight) }

// The gap between two amounts, times both weights, added up over all ordered pairs.
pub spec fn all_gaps(masses: [Mass]) -> Int { masses.sum(one => gaps_from(one, masses)) }
pub spec fn gaps_from(one: Mass, masses: [Mass]) -> Int { masses.sum(other => gap(one, other)) }

pub spec fn gap(a: Mass, b: Mass) -> Int {
  a.weight * b.weight * max(a.amount - b.amount, b.amount - a.amount)
}

// The gaps between members of the same group.
pub spec fn gaps_within(groups: [[Mass]]) -> Int { groups.sum(group => all_gaps(group)) }

// What `all_gaps` would be if everyone had their group's mean.
pub spec fn gaps_between(groups: [[Mass]]) -> Int { mean_gaps(sums_of(groups)) }

pub spec data Sums { weight: Int, total: Int }

pub spec fn sums_of(groups: [[Mass]]) -> [Sums] {
  groups.map(group => Sums { weight: weight_of(group), total: total_of(group) })
}

pub spec fn mean_gaps(sums: [Sums]) -> Int { sums.sum(one => mean_gaps_from(one, sums)) }

pub spec fn mean_gaps_from(one: Sums, sums: [Sums]) -> Int {
  sums.sum(other => mean_gap(one, other))
}

// The gap between two means, times both weights.
pub spec fn mean_gap(a: Sums, b: Sums) -> Int {
  max(a.total * b.weight - b.total * a.weight, b.total * a.weight - a.total * b.weight)
}

// The weight of everyone who has less than an amount, and what they hold together.
pub spec fn weight_below(masses: [Mass], amount: Int) -> Int {
  masses.sum(mass => if mass.amount < amount { mass.weight } else { 0 })
}

pub spec fn total_below(masses: [Mass], amount: Int) -> Int {
  masses.sum(mass => if mass.amount < amount { mass.amount * mass.weight } else { 0 })
}

// An amount of any size, for an `any` or an `every` to range over.
pub spec data Level { amount: Int }

// Whether this is the least amount that anyone has, such that those with that much or less have at
// least n / d of the weight.
pub spec fn is_percentile(masses: [Mass], n: Int, d: Int, amount: Int) -> Bool {
  d > 0 and anyone_has(masses, amount) and reaches(masses, n, d, amount) and every mass in masses {
    if mass.weight > 0 and mass.amount < amount { not reaches(masses, n, d, mass.amount) }
  }
}

pub spec fn anyone_has(masses: [Mass], amount: Int) -> Bool {
  any mass in masses { mass.weight > 0 and mass.amount == amount }
}

spec fn reaches(masses: [Mass], n: Int, d: Int, amount: Int) -> Bool {
  weight_below(masses, amount + 1) * d >= n * weight_of(masses)
}

// The bottom n / d of a population, and the amount of the holder whom that cuts through.
pub spec data Cut { n: Int, d: Int, amount: Int }

// Whether the cut takes all who have less than its amount, and nobody who has more.
pub spec fn is_cut(masses: [Mass], cut: Cut) -> Bool {
  cut.d > 0
    and weight_below(masses, cut.amount) * cut.d
      <= cut.n * weight_of(masses)
      <= weight_below(masses, cut.amount + 1) * cut.d
}

// What those under the cut hold, times d.
pub spec fn held_under(masses: [Mass], cut: Cut) -> Int {
  total_below(masses, cut.amount) * cut.d
    + cut.amount * (cut.n * weight_of(masses) - weight_below(masses, cut.amount) * cut.d)
}

// The cut at n / d, through the percentile there.
pub spec fn cut_at(masses: [Mass], n: Int, d: Int) -> Cut {
  opaque

  claim result.n == n and result.d == d

  found = masses.find_where(mass => is_percentile(masses, n, d, mass.amount))
  Cut { n, d, amount: if found is some(at) { masses[at].amount } else { 0 } }
}

// What those between two cuts hold, times each cut's d.
pub spec fn held_between(masses: [Mass], from: Cut, to: Cut) -> Int {
  held_under(masses, to) * from.d - held_under(masses, from) * to.d
}

// The weight that `own`, some of the masses, have between two cuts, times the slices of each.
pub spec fn weight_inside(own: [Mass], masses: [Mass], from: Cut, to: Cut) -> Int {
  opaque

  weight_under(own, masses, to) * slices_of(masses, from)
    - weight_under(own, masses, from) * slices_of(masses, to)
}

// The weight that they have under a cut, times its slices. Of those who have the cut's amount, it
// takes the same proportion from `own` as from all the masses.
pub spec fn weight_under(own: [Mass], masses: [Mass], cut: Cut) -> Int {
  taken = cut.n * weight_of(masses) - weight_below(masses, cut.amount) * cut.d
  weight_below(own, cut.amount) * slices_of(masses, cut) + weight_at(own, cut.amount) * taken
}

pub spec fn slices_of(masses: [Mass], cut: Cut) -> Int { weight_at(masses, cut.amount) * cut.d }

pub spec fn weight_at(masses: [Mass], amount: Int) -> Int {
  weight_below(masses, amount + 1) - weight_below(masses, amount)
}

// Whether this is the lowest amount that has any weight above a cut.
pub spec fn is_lowest_above(masses: [Mass], cut: Cut, amount: Int) -> Bool {
  weight_below(masses, amount) * cut.d
    <= cut.n * weight_of(masses)
    < weight_below(masses, amount + 1) * cut.d
}

// Whether the bottom n / d of the population has top / bottom of the total.
pub spec fn is_bottom_share(masses: [Mass], n: Int, d: Int, top: Int, bottom: Int) -> Bool {
  any cut: Cut {
    cut.n == n
      and cut.d == d
      and is_cut(masses, cut)
      and top * (total_of(masses) * d) == held_under(masses, cut) * bottom
  }
}

// The bottom n / d of two populations, and the amount at that cut in each.
pub spec data Cuts { n: Int, d: Int, own: Int, others: Int }

// Whether some bottom fraction of `a` has a larger share than the same fraction of `b`.
pub spec fn is_ever_ahead(a: [Mass], b: [Mass]) -> Bool {
  any cuts: Cuts { is_ahead(a, b, cuts) }
}

pub spec fn is_ahead(a: [Mass], b: [Mass], cuts: Cuts) -> Bool {
  own = Cut { n: cuts.n, d: cuts.d, amount: cuts.own }
  others = Cut { n: cuts.n, d: cuts.d, amount: cuts.others }
  is_cut(a, own)
    and is_cut(b, others)
    and held_under(a, own) * total_of(b) > held_under(b, others) * total_of(a)
}
