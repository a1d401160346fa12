// Exact numbers, for limits, coefficients and converted values.
import big { Integer }
import ./ratio { Ratio }

// It isn't kept in lowest terms, so use `compare` and not `==`.
pub data Fraction { numerator: Integer, denominator: Integer } where denominator.sign() > 0

pub spec fn Fraction.ratio(self) -> Ratio {
  Ratio { numerator: @numerator.value(), denominator: @denominator.value() }
}

// This is well past a 64-bit float's range. Without it, a few characters could ask for a number
// that fills the memory.
pub const max_exponent = 999

const shown_digits = 10

fn power_of_ten(exponent: Size) -> Integer { Integer.from_int(10).pow(exponent) }

pub fn Fraction.whole(number: i128) -> Fraction {
  Fraction { numerator: Integer.from_i128(number), denominator: Integer.from_int(1) }
}

fn Fraction.times_power_of_ten(self, exponent: Int) -> Fraction {
  scale = power_of_ten(exponent.abs())
  if exponent >= 0 {
    Fraction { numerator: @numerator.mul(scale), denominator: @denominator }
  } else {
    Fraction { numerator: @numerator, denominator: @denominator.mul(scale) }
  }
}

// Reads a decimal number, such as -40, 0.25 or 1.5e-6.
pub fn Fraction.parse(word: Str) -> Fraction? {
  lower = word.lower_ascii()
  (mantissa, exponent_digits) = lower.cut('e')
  exponent = try (exponent_digits else "0").to_int()
  if exponent < -max_exponent or exponent > max_exponent { return none }

  (whole_digits, after_point) = mantissa.cut('.')
  places = after_point else ""
  if not places.bytes.all(byte => byte.is_digit()) { return none }

  numerator = try Integer.parse_decimal("{whole_digits}{places}")
  digits = Fraction { numerator, denominator: Integer.from_int(1) }
  digits.times_power_of_ten(exponent - places.size)
}

// Returns -1, 0 or 1, as this is less than, equal to or greater than `other`.
pub fn Fraction.compare(self, other: Fraction) -> Int {
  claim result
    == if @ratio().is_below(other.ratio()) {
      -1
    } else if other.ratio().is_below(@ratio()) {
      1
    } else {
      0
    }

  @numerator.mul(other.denominator).compare(other.numerator.mul(@denominator))
}

// Writes `digits` × 10^-`places`, with no zeros at the end of its fractional part.
fn with_point(digits: Str, places: Size) -> Text {
  padded = digits.pad_start(places + 1, '0')
  point = padded.size - places
  var end = padded.size
  while end > point and padded[end - 1] == '0' { end -= 1 }
  if end == point { padded[..point] } else { "{padded[..point]}.{padded[point..end]}" }
}

// Shows ten or so significant digits, and all of the whole part. A number that had to be rounded
// begins with "about", so that it can't be taken to equal a limit that it only comes close to.
pub Fraction is Shown {
  fn text(self) -> Text {
    magnitude = @numerator.magnitude.decimal().size - @denominator.decimal().size
    places = max(shown_digits - magnitude, 0)
    scaled = @numerator.mul(power_of_ten(places))
    rounded = scaled.div_rounded(@denominator, :half_even) else panic("a denominator is positive")
    hedge = if rounded.mul(@denominator) == scaled { "" } else { "about " }
    sign = if rounded.negative { "-" } else { "" }
    "{hedge}{sign}{with_point(rounded.magnitude.decimal(), places)}"
  }
}
