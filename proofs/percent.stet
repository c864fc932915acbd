// Why figures in percent are near the shares that they stand for.

part of percent

// A figure that's beyond a share is beyond whatever the share is.
internal proof fn stays_on_its_side(
  text: [u8],
  places: Int,
  share: Fraction,
  top: Int,
  bottom: Int,
) {
  spec own = excess(text, places, share.top(), share.bottom())
  spec other = excess(text, places, top, bottom)

  claim if own <= 0 and share.is_at_most(top, bottom) { other <= 0 }
  claim if own >= 0 and share.is_at_least(top, bottom) { other >= 0 }

  gap = share.top() * bottom - top * share.bottom()
  prove other * share.bottom() == own * bottom + gap * all_steps(places)
}
