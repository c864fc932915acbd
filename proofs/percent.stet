// Why figures in percent are near the shares that they stand for.

part of percent

// A figure that's beyond a share is beyond whatever the share is.
internal proof fn stays_on_its_side(
  text: [u8],
  places: Int,
  share: Fraction,
  top: Int,
  bottom: Int,
) {
  spec own = excess(text, places, share.top(), share.bottom())
  spec other = excess(text, places, top, bottom)

  claim if own <= 0 and share.is_at_most(top, bottom) { other <= 0 }
  claim if own >= 0 and share.is_at_least(top, bottom) { other >= 0 }

  gap = share.top() * bottom - top * share.bottom()
  prove other * share.bottom() == own * bottom + gap * all_steps(places)
}

// The first `count` parts, all rounded down or all up, are on either side of where they end.
proof fn parts_surround_the_end(
  parts: [Measured],
  shares: [Fraction],
  ends: [Fraction],
  whole: Int,
  count: Int,
) {
  require 0 <= count <= parts.size, shares.size == parts.size, ends.size == parts.size + 1
  require ends[0].is_ratio(0, 1)
  require every at, share in shares {
    share.is_difference(ends[at + 1], ends[at])
      and parts[at].is_measure_of(share.top(), share.bottom(), whole)
  }

  decreases count

  claim is_between(ends[count], whole, least_of(parts[..count]), most_of(parts[..count]))

  if count > 0 {
    last = count - 1
    part = parts[last]
    parts_surround_the_end(parts, shares, ends, whole, last)
    bounds_are_added(
      ends[last],
      shares[last],
      ends[count],
      whole,
      least_of(parts[..last]),
      most_of(parts[..last]),
      part.steps,
      if part.is_inexact() { part.steps + 1 } else { part.steps },
    )
  }
}

// Whether a share of `whole` steps is from `low` to `high` of them.
spec fn is_between(share: Fraction, whole: Int, low: Int, high: Int) -> Bool {
  low * share.bottom() <= share.top() * whole <= high * share.bottom()
}

proof fn bounds_are_added(
  from: Fraction,
  share: Fraction,
  to: Fraction,
  whole: Int,
  low: Int,
  high: Int,
  least: Int,
  most: Int,
) {
  require share.is_difference(to, from)
  require is_between(from, whole, low, high), is_between(share, whole, least, most)

  claim is_between(to, whole, low + least, high + most)

  gaps_are_added(from, share, to, whole, low, least)
  gaps_are_added(from, share, to, whole, high, most)
}

proof fn gaps_are_added(from: Fraction, share: Fraction, to: Fraction, whole: Int, a: Int, b: Int) {
  spec first = from.top() * whole - a * from.bottom()
  spec second = share.top() * whole - b * share.bottom()
  spec both = to.top() * whole - (a + b) * to.bottom()

  require share.is_difference(to, from)

  claim if first >= 0 and second >= 0 { both >= 0 }
  claim if first <= 0 and second <= 0 { both <= 0 }

  sum_has_the_sign(both, first, second, from.bottom(), share.bottom(), to.bottom())
}

proof fn sum_has_the_sign(sum: Int, a: Int, b: Int, d: Int, k: Int, m: Int) {
  require d > 0, k > 0, m > 0, sum * (d * k) == (a * k + b * d) * m

  claim if a >= 0 and b >= 0 { sum >= 0 }
  claim if a <= 0 and b <= 0 { sum <= 0 }
}

proof fn part_is_near(
  text: [u8],
  places: Int,
  part: Measured,
  share: Fraction,
  from: Fraction,
  to: Fraction,
) {
  require share.is_difference(to, from)
  require part.is_measure_of(share.top(), share.bottom(), all_steps(places))
  require is_figure(text, places), part.rounds_to(steps_in(text, places))

  claim is_near_part(text, places, from, to)

  equals_are_as_near(
    text,
    places,
    share,
    to.top() * from.bottom() - from.top() * to.bottom(),
    to.bottom() * from.bottom(),
  )
}

internal proof fn equals_are_as_near(
  text: [u8],
  places: Int,
  share: Fraction,
  top: Int,
  bottom: Int,
) {
  require share.is_ratio(top, bottom), bottom > 0

  claim is_near(text, places, share.top(), share.bottom()) == is_near(text, places, top, bottom)

  prove excess(text, places, top, bottom) * share.bottom()
    == excess(text, places, share.top(), share.bottom()) * bottom
}
