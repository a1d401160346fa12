// Polynomials with whole coefficients, and the exact raw values at which one is positive.
//
// A field can have 2^64 values, so they can't all be tried. But p(x + 1) - p(x) is a polynomial of
// lower degree, whose sign says where p rises. That splits the values into stretches in which p
// goes one way, and in each of those a binary search finds where p crosses zero.
import big { Integer }
import ./raws { Raw, RawSet, Span }

part proofs/polynomial

// The constant comes first, then the coefficient of x, and so on.
pub data Polynomial { coefficients: List<Integer> }

pub spec fn value_of(coefficients: [Integer], x: Int) -> Int {
  if coefficients.size == 0 { return 0 }
  coefficients[0].value() + x * value_of(coefficients[1..], x)
}

pub spec fn Polynomial.value(self, x: Int) -> Int { value_of(@coefficients, x) }

pub fn Polynomial.at(self, raw: Raw) -> Integer {
  claim result.value() == @value(raw)

  x = Integer.from_i128(raw)
  var total = Integer.from_int(0)
  for power in reverse 0..@coefficients.size { total = total.mul(x).add(@coefficients[power]) }

  total
}

pub fn Polynomial.times(self, factor: Integer) -> Polynomial {
  claim every raw: Raw { result.value(raw) == @value(raw) * factor.value() }

  coefficients = @coefficients.map(number => number.mul(factor))
  prove every raw: Raw { value_of(coefficients, raw) == @value(raw) * factor.value() } by {
    scales(@coefficients, coefficients, factor.value(), raw)
  }

  Polynomial { coefficients }
}

pub fn Polynomial.plus(take self, number: Integer) -> Polynomial {
  claim every raw: Raw { result.value(raw) == (old self).value(raw) + number.value() }

  if @coefficients.is_empty() { return Polynomial { coefficients: [number] } }
  var coefficients = take @coefficients
  coefficients[0] = coefficients[0].add(number)
  Polynomial { coefficients }
}

fn sum_of(longer: [Integer], shorter: [Integer]) -> List<Integer> {
  require shorter.size <= longer.size
  claim result.size == longer.size
  claim every raw: Raw {
    value_of(result, raw) == value_of(longer, raw) + value_of(shorter, raw)
  }

  sum = List.filled_by(longer.size, i => if i < shorter.size {
    longer[i].add(shorter[i])
  } else {
    copy longer[i]
  })

  prove every raw: Raw {
    value_of(sum, raw) == value_of(longer, raw) + value_of(shorter, raw)
  } by {
    adds(longer, shorter, sum, raw)
  }

  sum
}

// Returns the coefficients of p(x + 1) - p(x). If p(x) is c + x q(x), and q's own step is s(x),
// that's x s(x) + s(x) + q(x).
fn step_of(coefficients: [Integer]) -> List<Integer> {
  claim result.size == max(coefficients.size - 1, 0)
  claim every raw: Raw {
    value_of(result, raw) == value_of(coefficients, raw + 1) - value_of(coefficients, raw)
  }

  if coefficients.size <= 1 { return [] }
  rest = coefficients[1..]
  step = step_of(rest)
  var x_times_step = copy step
  x_times_step.insert(0, Integer.from_int(0))
  sum_of(sum_of(x_times_step, step), rest)
}

// Whether the polynomial rises at each step from the span's values, or at none of them.
pub spec fn Polynomial.rises(self, span: Span, is_rising: Bool) -> Bool {
  every x in span.first..=span.last { (@value(x) < @value(x + 1)) == is_rising }
}

pub spec fn Polynomial.goes_one_way(self, span: Span) -> Bool {
  @rises(span, true) or @rises(span, false)
}

// Splits a span into stretches, in order. The polynomial goes only one way from each stretch's
// first value to the next one's.
pub fn Polynomial.stretches(self, span: Span) -> List<Span> {
  claim raws.tiles(result, span)
  claim every stretch in result { @goes_one_way(stretch) }
  decreases (@coefficients.size, 0)

  if @coefficients.size <= 1 { return [span] }
  rising = Polynomial { coefficients: step_of(@coefficients) }.positive_in(span)

  var stretches = List<Span>(), first = span.first
  loop {
    invariant every stretch in stretches { @goes_one_way(stretch) }
    invariant if stretches.is_empty() {
      first == span.first
    } else {
      span.first < first <= span.last
        and raws.tiles(stretches, Span { first: span.first, last: first - 1 })
    }

    run = rising.run_from(first)
    stretch = Span { first, last: min(run.last, span.last) }
    prove @rises(stretch, run.is_inside)
    stretches.push(stretch)
    if stretch.last == span.last { return stretches }
    first = stretch.last + 1
  }
}

fn Polynomial.is_positive(self, raw: Raw) -> Bool {
  claim result == (@value(raw) > 0)

  @at(raw).sign() > 0
}

// Returns the part of a stretch in which the polynomial is positive.
fn Polynomial.positive_part(self, stretch: Span) -> Span? {
  proved require @goes_one_way(stretch)
  claim every raw: Raw {
    (result is some(span) and span.has(raw)) == (stretch.has(raw) and @value(raw) > 0)
  }

  starts_positive = @is_positive(stretch.first)
  if starts_positive == @is_positive(stretch.last) {
    proof keeps_sign(self, stretch, stretch.first, stretch.last)
    return if starts_positive { stretch } else { none }
  }

  var before = stretch.first, after = stretch.last
  while after - before > 1 {
    // The search stays inside the stretch, where the sign changes only once.
    invariant stretch.first <= before < after <= stretch.last

    // The sign changes somewhere between the two.
    invariant (@value(before) > 0) == starts_positive and (@value(after) > 0) != starts_positive

    middle = before + (after - before) / 2
    if @is_positive(middle) == starts_positive { before = middle } else { after = middle }
  }

  proof keeps_sign(self, stretch, stretch.first, before)
  proof keeps_sign(self, stretch, after, stretch.last)
  if starts_positive {
    Span { first: stretch.first, last: before }
  } else {
    Span { first: after, last: stretch.last }
  }
}

pub fn Polynomial.positive_in(self, span: Span) -> RawSet {
  claim every raw: Raw { result.holds(raw) == (span.has(raw) and @value(raw) > 0) }
  decreases (@coefficients.size, 1)

  var positive = RawSet.empty()
  stretches = @stretches(span)
  for at, stretch in stretches {
    invariant every raw: Raw {
      positive.holds(raw)
        == (at > 0 and span.first <= raw <= stretches[at - 1].last and @value(raw) > 0)
    }

    if @positive_part(stretch) is some(found) { positive.push(found) }
  }

  positive
}
