// Which groups a band is made of.
//
// A band lies inside one tie, or goes across from one tie to another. A tie may have very many
// groups and very many bands, so it's tallied once, and the bands inside it share one makeup.

part of population

// A group's share of a band's weight.
pub data GroupShare { label: Text, share: Fraction }

// The weight of some holders, by label.
type Tally = Map<Text, Integer>

// The groups in one tie. Their makeup is none until a band needs it, since few ties have a band
// inside them.
data TiedGroups { weights: Tally, makeup: Frozen<List<GroupShare>>? = none }

fn Population.groups_tied_at(self, boundary: Boundary) -> TiedGroups {
  proved require boundary.is_in(@masses())

  claim result.are_at(@masses(), boundary.cut().amount)

  spec amount = boundary.cut().amount
  proof slice_is_tallied(self, boundary.start, boundary.end, amount, amount + 1)
  TiedGroups { weights: tally(@holders[boundary.start..boundary.end]) }
}

// Returns the makeup of the band between two boundaries, and moves `tied` on from the tie where the
// band begins to the one where it ends.
fn Population.next_makeup(
  self,
  from: Boundary,
  to: Boundary,
  edit tied: TiedGroups,
) -> Frozen<List<GroupShare>> {
  proved require from.is_in(@masses()), to.is_in(@masses()), from.holders.is_below(to.holders)
  proved require tied.are_at(@masses(), from.cut().amount)

  claim is_makeup_of(result, @masses(), from.cut(), to.cut())
  claim tied.are_at(@masses(), to.cut().amount)

  if from.start == to.start {
    makeup = tied.makeup else Frozen.of(makeup_inside(from.tie, tied.weights))
    proof inside_has_the_ties_makeup(makeup, @masses(), from, to)
    tied.makeup = makeup
    return makeup
  }

  lower = replace(edit tied, @groups_tied_at(to))
  Frozen.of(@makeup_across(from, to, lower.weights, tied.weights))
}

// A band inside a tie takes the same proportion of each group there, so it has the tie's makeup.
fn makeup_inside(tie: Tie, weights: Tally) -> List<GroupShare> {
  claim every masses: [Mass] {
    if is_tally_of_tie(weights, tie, masses) { is_makeup_at(result, masses, tie.amount.value()) }
  }

  labels = weights.keys().sorted()
  makeup =
    labels.map(label => GroupShare { label, share: Fraction.of_big(weights[label], tie.weight) })
  proof each_label_is_listed_once(makeup, labels, weights)
  makeup
}

// A band across ties has some of the `lower` one, all the holders in the middle, and some of the
// `upper` one. Only their groups are looked at, since there may be very many others.
fn Population.makeup_across(
  self,
  from: Boundary,
  to: Boundary,
  lower: Tally,
  upper: Tally,
) -> List<GroupShare> {
  proved require from.is_in(@masses()), to.is_in(@masses()), from.start != to.start
  proved require is_tally_at(lower, @masses(), from.cut().amount)
  proved require is_tally_at(upper, @masses(), to.cut().amount)

  claim is_makeup_of(result, @masses(), from.cut(), to.cut())

  middle = tally(@holders[from.end..to.start])
  proof slice_is_tallied(self, from.end, to.start, from.cut().amount + 1, to.cut().amount)
  prove is_tally_of(middle, @masses(), from.cut().amount + 1, to.cut().amount)

  labels = Set.of(lower.keys() + middle.keys() + upper.keys()).keys().sorted()
  prove labels.all_distinct(label => label)
  prove every label: Text {
    labels.has(label) == (lower.has(label) or middle.has(label) or upper.has(label))
  }

  portions = Portions.between(from, to)
  middle_weight = to.tie.below.sub(from.tie.below).sub(from.tie.weight)
  whole = portions.weigh(from.tie.weight, middle_weight, to.tie.weight)
  proof weight_is_inside(@masses(), @masses(), from, to, portions)

  zero = Integer.from_int(0)
  var makeup = List<GroupShare>()
  for at, label in labels {
    invariant is_makeup_among(makeup, labels[..at], @masses(), from.cut(), to.cut())

    weight = portions.weigh(
      lower.get(label) else zero,
      middle.get(label) else zero,
      upper.get(label) else zero,
    )

    proof weight_is_inside(in_group(@masses(), label), @masses(), from, to, portions)
    prove weight.value()
      == weight_inside(in_group(@masses(), label), @masses(), from.cut(), to.cut())
    prove labels[..at + 1] == labels[..at] + [label] and not labels[..at].has(label)
    spec before = makeup
    if not weight.is_zero() {
      makeup.push(GroupShare { label, share: Fraction.of_big(weight, whole) })
    }

    proof one_more_label(before, makeup, labels[..at], label, @masses(), from.cut(), to.cut())
  }

  proof others_have_no_weight(makeup, labels, lower, middle, upper, @masses(), from, to, portions)
  makeup
}

// How much of a holder's weight is in a band across ties, by where the holder is. These are the
// numerators of three fractions with one denominator, which cancels in a share.
data Portions { lower: Integer, middle: Integer, upper: Integer }

fn Portions.between(from: Boundary, to: Boundary) -> Portions {
  claim result.are_between(from, to)

  Portions {
    lower: from.slices.sub(from.taken).mul(to.slices),
    middle: from.slices.mul(to.slices),
    upper: to.taken.mul(from.slices),
  }
}

// Returns the weight in the band of some holders, from what they weigh in each of the three places.
fn Portions.weigh(self, lower: Integer, middle: Integer, upper: Integer) -> Integer {
  claim result.value() == @applied_to(lower.value(), middle.value(), upper.value())

  lower.mul(@lower).add(middle.mul(@middle)).add(upper.mul(@upper))
}

fn tally(holders: [Holder]) -> Tally {
  proved require all_have_weight(held_masses(holders))

  claim is_tally(result, held_masses(holders))

  var weights = Tally()
  for at, holder in holders {
    invariant is_tally(weights, held_masses(holders)[..at])

    edit weight = weights.get_or_insert(holder.group, Integer.from_int(0))
    weight = weight.add(holder.weight)
  }

  weights
}
