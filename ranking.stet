// Ranking two populations by their curves.

part of curve

// How one population stands to another.
pub type Ranking =
  // The curves are the same everywhere.
  | same
  // Its curve is nowhere lower, and somewhere higher.
  | more_equal
  // Its curve is nowhere higher, and somewhere lower.
  | less_equal
  // Each curve is higher somewhere, so they can't be ranked. This has every crossing, in order.
  | crossing(List<Crossing>)

// A place where two curves change sides. They meet at `from` and part at `to`, which is the same
// point unless they run together for a while. Curves that touch and keep their sides don't cross.
pub data Crossing {
  from: Point,
  to: Point,
  // True if the curve that `rank` was called on is the higher one just before they meet.
  was_higher: Bool,
}

// A stretch over which both curves are straight, and the corner that each one is coming from.
// `lead` is 1, 0 or -1, as the first curve is above, on or below the second at the stretch's end.
data Stretch { first: Size, second: Size, lead: Int }

// Ranks this curve's population against the other's. Nothing is rounded, so any gap counts.
pub fn Curve.rank(self, other: Curve) -> Ranking {
  claim (result is :more_equal) == (@is_ever_above(other) and not @is_ever_below(other))
  claim (result is :less_equal) == (@is_ever_below(other) and not @is_ever_above(other))
  claim (result is :crossing(_)) == (@is_ever_above(other) and @is_ever_below(other))
  claim if result is :crossing(crossings) {
    every crossing in crossings { crossing.is_on(self) and crossing.is_on(other) }
  }

  // The list has the places where the curves change sides, each of them once, and nothing else.
  claim if result is :crossing(crossings) {
    crossings.size > 0
      and are_left_to_right(crossings)
      and @only_crosses_at(other, crossings)
      and every crossing in crossings { @changes_sides_at(other, crossing) }
  }

  first = @scaled_to_match(other)
  second = other.scaled_to_match(self)
  stretches = stretches_of(first, second)
  proof leads_decide(self, other, first, second, stretches)
  proof scaling_matches(self, other, first, second)
  is_ever_higher = stretches.any(stretch => stretch.lead > 0)
  is_ever_lower = stretches.any(stretch => stretch.lead < 0)
  match (is_ever_higher, is_ever_lower) {
    (false, false) => :same
    (true, false) => :more_equal
    (false, true) => :less_equal
    (true, true) => {
      crossings = crossings_of(first, second, stretches)
      proof crossings_are_on_both(self, other, first, second, crossings)
      proof crossings_are_exact(self, other, first, second, stretches, crossings)
      :crossing(crossings)
    }
  }
}

// Two curves that are each scaled by the other's end have the same end, so their corners compare.
fn Curve.scaled_to_match(self, other: Curve) -> List<Corner> {
  claim is_scaled(result, self, other)

  factors = other.end()
  @corners.map(corner => Corner {
    weight: corner.weight.mul(factors.weight),
    total: corner.total.mul(factors.total),
  })
}

// Cuts two curves with the same end at every corner of either. The gap between them changes evenly
// along a stretch, so the leads at the ends show all that happens.
fn stretches_of(first: [Corner], second: [Corner]) -> List<Stretch> {
  proved require is_path(first), is_path(second)
  proved require first[first.size - 1].x() == second[second.size - 1].x()

  claim every stretch in result { stretch.is_right(first, second) }
  claim are_joined(result, first, second)
  claim every p in 0..first.size {
    every q in 0..second.size { has_stretch(result, first, second, p, q) }
  }

  claim every p in 0..first.size {
    every q in 0..second.size { has_leads(result, first, second, p, q) }
  }

  var stretches = List<Stretch>(), i = 0, j = 0
  while i + 1 < first.size and j + 1 < second.size {
    invariant (i + 1 == first.size and j + 1 == second.size)
      or (overlap(first, second, i, j)
        and Stretch { first: i, second: j, lead: 0 }.follows(stretches, first, second))
    invariant are_joined(stretches, first, second)
    invariant every p in 0..first.size {
      every q in 0..second.size {
        (p >= i and q >= j) or has_stretch(stretches, first, second, p, q)
      }
    }

    invariant every p in 0..first.size {
      every q in 0..second.size {
        (p >= i and q >= j) or has_leads(stretches, first, second, p, q)
      }
    }

    order = first[i + 1].weight.compare(second[j + 1].weight)
    lead = if order <= 0 {
      first[i + 1].height_over(second[j], second[j + 1]).sign()
    } else {
      -second[j + 1].height_over(first[i], first[i + 1]).sign()
    }

    prove lead == last_lead(first[i], first[i + 1], second[j], second[j + 1])
    stretches.push(Stretch { first: i, second: j, lead })
    prove has_leads(stretches, first, second, i, j)
    prove has_stretch(stretches, first, second, i, j)
    prove if order == 0 and j + 2 < second.size {
      sign_of(clearance(first[i + 1], second[j + 1], second[j + 2])) == lead
    } by {
      clearance_at_an_end(first[i + 1], second[j], second[j + 1])
    }

    if order <= 0 { i += 1 }
    if order >= 0 { j += 1 }
  }

  stretches
}

fn crossings_of(first: [Corner], second: [Corner], stretches: [Stretch]) -> List<Crossing> {
  proved require are_matched(first, second), are_joined(stretches, first, second)
  proved require every stretch in stretches { stretch.is_right(first, second) }

  claim every crossing in result {
    crossing.from.is_shared(first, second) and crossing.to.is_shared(first, second)
  }

  claim mark_the_turns(result, stretches, first, second, stretches.size)

  var crossings = List<Crossing>()
  var last_apart: Size? = none
  for at, stretch in stretches {
    invariant (last_apart else -1) == last_apart_before(stretches, at)

    // There's one crossing for each time that the lead has changed sides so far.
    invariant mark_the_turns(crossings, stretches, first, second, at)

    if stretch.lead == 0 { continue }
    if last_apart is some(before) and stretches[before].lead != stretch.lead {
      was_higher = stretch.lead < 0
      if before + 1 == at {
        point = stretch.intersection(first, second)
        crossings.push(Crossing { from: point, to: point, was_higher })
      } else {
        from = stretches[before + 1].shared_end(first, second)
        to = stretches[at - 1].shared_end(first, second)
        crossings.push(Crossing { from, to, was_higher })
      }
    }

    last_apart = at
  }

  crossings
}

// Returns the point inside a stretch where the curves change sides.
fn Stretch.intersection(self, first: [Corner], second: [Corner]) -> Point {
  proved require are_matched(first, second), @is_right(first, second)
  proved require @lead != 0, @start_lead(first, second) == -@lead

  claim @has_meeting(result, first, second)

  from = first[@first]
  to = first[@first + 1]

  // The first curve's segment is cut in the ratio of its ends' distances from the second's line.
  before = from.height_over(second[@second], second[@second + 1]).abs()
  after = to.height_over(second[@second], second[@second + 1]).abs()
  cut = to.times(before).plus(from.times(after))
  point = cut.as_point(first[first.size - 1].times(before.add(after)))
  proof cut_is_a_meeting(
    self,
    first,
    second,
    before.value(),
    after.value(),
    cut.x(),
    cut.y(),
    point,
  )
  point
}

// Returns the end of a stretch whose lead is 0, which is on both curves.
fn Stretch.shared_end(self, first: [Corner], second: [Corner]) -> Point {
  proved require are_matched(first, second), @is_right(first, second), @lead == 0

  claim @has_meeting(result, first, second)
  claim result.holders.is_ratio(@end(first, second), first[first.size - 1].x())

  a = first[@first + 1]
  b = second[@second + 1]
  end = first[first.size - 1]
  corner = if a.weight.compare(b.weight) <= 0 { a } else { b }
  point = corner.as_point(end)
  proof corner_is_a_meeting(self, first, second, corner, point)
  point
}

fn Corner.times(self, factor: Integer) -> Corner {
  Corner { weight: @weight.mul(factor), total: @total.mul(factor) }
}

fn Corner.plus(self, other: Corner) -> Corner {
  Corner { weight: @weight.add(other.weight), total: @total.add(other.total) }
}

// Returns how far this corner is above the line through two others, times the width between them.
fn Corner.height_over(self, from: Corner, to: Corner) -> Integer {
  claim result.value() == clearance(self, from, to)

  rise = @total.sub(from.total).mul(to.weight.sub(from.weight))
  rise.sub(to.total.sub(from.total).mul(@weight.sub(from.weight)))
}
