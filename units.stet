// Turning a population's whole numbers back into the caller's own units.

import big { Integer }
import ./curve { Block }
import ./fraction { Fraction }
import ./textbook { Level, Mass, is_percentile }

// What an amount of 1 and a weight of 1 stand for. Both are 1 unless the rows were floats.
internal data Units { amount: Fraction, weight: Fraction }

internal fn Units.amount_of(self, amount: Integer) -> Fraction { scaled(amount, @amount) }

internal fn Units.weight_of(self, sum: Block) -> Fraction { scaled(sum.weight, @weight) }

internal fn Units.total_of(self, sum: Block) -> Fraction {
  Fraction.of_big(
    sum.total.mul(@amount.numerator).mul(@weight.numerator),
    @amount.denominator.mul(@weight.denominator),
  )
}

internal fn Units.mean_of(self, sum: Block) -> Fraction {
  Fraction.of_big(sum.total.mul(@amount.numerator), sum.weight.mul(@amount.denominator))
}

fn scaled(number: Integer, unit: Fraction) -> Fraction {
  Fraction.of_big(number.mul(unit.numerator), unit.denominator)
}

// The claims are written in terms of these definitions, which are never compiled.

internal spec fn Units.are_ones(self) -> Bool {
  @amount.top() == 1 and @amount.bottom() == 1 and @weight.top() == 1 and @weight.bottom() == 1
}

// Whether a fraction is the amount n / d, in the caller's unit.
internal spec fn Units.is_amount(self, found: Fraction, n: Int, d: Int) -> Bool {
  found.is_ratio(n * @amount.top(), d * @amount.bottom())
}

internal spec fn Units.is_weight(self, found: Fraction, weight: Int) -> Bool {
  found.is_ratio(weight * @weight.top(), @weight.bottom())
}

internal spec fn Units.is_total(self, found: Fraction, total: Int) -> Bool {
  found.is_ratio(total * @amount.top() * @weight.top(), @amount.bottom() * @weight.bottom())
}

internal spec fn Units.is_percentile(self, found: Fraction, masses: [Mass], p: Fraction) -> Bool {
  any level: Level {
    is_percentile(masses, p.top(), p.bottom(), level.amount) and @is_amount(found, level.amount, 1)
  }
}
