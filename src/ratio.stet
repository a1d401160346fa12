// Rational numbers for claims. None of this runs, and it shares nothing with the code's arithmetic.

pub spec data Ratio { numerator: Int, denominator: Int } where denominator > 0

pub spec fn Ratio.whole(number: Int) -> Ratio { Ratio { numerator: number, denominator: 1 } }

pub spec fn Ratio.plus(self, other: Ratio) -> Ratio {
  Ratio {
    numerator: @numerator * other.denominator + other.numerator * @denominator,
    denominator: @denominator * other.denominator,
  }
}

pub spec fn Ratio.times(self, factor: Int) -> Ratio {
  Ratio { numerator: @numerator * factor, denominator: @denominator }
}

pub spec fn Ratio.over(self, divisor: Int) -> Ratio {
  require divisor > 0

  Ratio { numerator: @numerator, denominator: @denominator * divisor }
}

// Both denominators are positive, so two ratios are compared by cross-multiplying.
pub spec fn Ratio.is_below(self, other: Ratio) -> Bool {
  @numerator * other.denominator < other.numerator * @denominator
}

pub spec fn Ratio.equals(self, other: Ratio) -> Bool {
  not @is_below(other) and not other.is_below(self)
}

pub proof fn cancels(reduced: Ratio, scaled: Ratio, factor: Int) {
  require scaled.numerator == reduced.numerator * factor
  require scaled.denominator == reduced.denominator * factor
  claim reduced.equals(scaled)
}
