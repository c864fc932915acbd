// Ranking two populations by their curves.

part of curve

// How one population stands to another.
pub type Ranking =
  // The curves are the same everywhere.
  | same
  // Its curve is nowhere lower, and somewhere higher.
  | more_equal
  // Its curve is nowhere higher, and somewhere lower.
  | less_equal
  // Each curve is higher somewhere, so they can't be ranked.
  | crossing

// A stretch over which both curves are straight, and the corner that each one is coming from.
// `lead` is 1, 0 or -1, as the first curve is above, on or below the second at the stretch's end.
data Stretch { first: Size, second: Size, lead: Int }

// Ranks this curve's population against the other's. Nothing is rounded, so any gap counts.
pub fn Curve.rank(self, other: Curve) -> Ranking {
  first = @scaled_by(other.end())
  second = other.scaled_by(@end())
  stretches = stretches_of(first, second)
  is_ever_higher = stretches.any(stretch => stretch.lead > 0)
  is_ever_lower = stretches.any(stretch => stretch.lead < 0)
  match (is_ever_higher, is_ever_lower) {
    (false, false) => :same
    (true, false) => :more_equal
    (false, true) => :less_equal
    (true, true) => :crossing
  }
}

// Two curves that are each scaled by the other's end have the same end, so their corners compare.
fn Curve.scaled_by(self, factors: Corner) -> List<Corner> {
  @corners.map(corner => Corner {
    weight: corner.weight.mul(factors.weight),
    total: corner.total.mul(factors.total),
  })
}

// Cuts two curves with the same end at every corner of either. The gap between them changes evenly
// along a stretch, so the leads at the ends show all that happens.
fn stretches_of(first: [Corner], second: [Corner]) -> List<Stretch> {
  var stretches = List<Stretch>(), i = 0, j = 0
  while i + 1 < first.size and j + 1 < second.size {
    order = first[i + 1].weight.compare(second[j + 1].weight)
    lead = if order <= 0 {
      first[i + 1].height_over(second[j], second[j + 1]).sign()
    } else {
      -second[j + 1].height_over(first[i], first[i + 1]).sign()
    }

    stretches.push(Stretch { first: i, second: j, lead })
    if order <= 0 { i += 1 }
    if order >= 0 { j += 1 }
  }

  stretches
}

// Returns how far this corner is above the line through two others, times the width between them.
fn Corner.height_over(self, from: Corner, to: Corner) -> Integer {
  rise = @total.sub(from.total).mul(to.weight.sub(from.weight))
  rise.sub(to.total.sub(from.total).mul(@weight.sub(from.weight)))
}
