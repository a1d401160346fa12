// Where a field sits in its packet, and which integers fit in it.
import ./raws { Raw, Span }

pub const max_width = 64

pub type Bit = Int where 0 <= it

// Signed fields are in two's complement.
pub type Encoding = unsigned | signed

// Both ends are included.
pub data Layout { first: Bit, last: Bit, encoding: Encoding } where 0 <= last - first < max_width

pub spec fn Layout.fits(self, number: Int) -> Bool {
  width = @last - @first + 1
  match @encoding {
    :unsigned => 0 <= number < 1 << width
    :signed => -(1 << (width - 1)) <= number < 1 << (width - 1)
  }
}

pub fn Layout.raws(self) -> Span {
  claim every number: i128 { @fits(number) == (result.first <= number <= result.last) }

  half = i128(u64(1) << (@last - @first))
  match @encoding {
    :unsigned => Span { first: 0, last: 2 * half - 1 }
    :signed => Span { first: -half, last: half - 1 }
  }
}

pub spec fn Layout.uses(self, bit: Int) -> Bool { @first <= bit <= @last }

pub fn Layout.shared_with(self, other: Layout) -> Span? {
  claim every bit: Bit {
    (result is some(shared) and shared.has(bit)) == (@uses(bit) and other.uses(bit))
  }

  Span { first: @first, last: @last }.overlap(Span { first: other.first, last: other.last })
}
