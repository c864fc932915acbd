// Turning a population's whole numbers back into the caller's own units.

import big { Integer }
import ./curve { Block }
import ./fraction { Fraction }

// What an amount of 1 and a weight of 1 stand for. Both are 1 unless the rows were floats.
internal data Units { amount: Fraction, weight: Fraction }

internal fn Units.amount_of(self, amount: Integer) -> Fraction { scaled(amount, @amount) }

internal fn Units.weight_of(self, sum: Block) -> Fraction { scaled(sum.weight, @weight) }

internal fn Units.total_of(self, sum: Block) -> Fraction {
  Fraction.of_big(
    sum.total.mul(@amount.numerator).mul(@weight.numerator),
    @amount.denominator.mul(@weight.denominator),
  )
}

internal fn Units.mean_of(self, sum: Block) -> Fraction {
  Fraction.of_big(sum.total.mul(@amount.numerator), sum.weight.mul(@amount.denominator))
}

fn scaled(number: Integer, unit: Fraction) -> Fraction {
  Fraction.of_big(number.mul(unit.numerator), unit.denominator)
}
