part of polynomial

proof fn scales(from: [Integer], scaled: [Integer], factor: Int, x: Int) {
  require scaled.size == from.size
  require every i in 0..from.size { scaled[i].value() == from[i].value() * factor }
  claim value_of(scaled, x) == value_of(from, x) * factor

  if from.size > 0 { scales(from[1..], scaled[1..], factor, x) }
}

proof fn adds(longer: [Integer], shorter: [Integer], sum: [Integer], x: Int) {
  require shorter.size <= longer.size and sum.size == longer.size
  require every i in 0..shorter.size { sum[i].value() == longer[i].value() + shorter[i].value() }
  require every i in shorter.size..longer.size { sum[i].value() == longer[i].value() }
  claim value_of(sum, x) == value_of(longer, x) + value_of(shorter, x)

  if shorter.size > 0 { adds(longer[1..], shorter[1..], sum[1..], x) }
}

proof fn keeps_going(p: Polynomial, stretch: Span, is_rising: Bool, low: Int, high: Int) {
  require p.rises(stretch, is_rising), stretch.first <= low <= high <= stretch.last
  claim if is_rising { p.value(low) <= p.value(high) } else { p.value(low) >= p.value(high) }
  decreases high - low

  if low < high { keeps_going(p, stretch, is_rising, low, high - 1) }
}

proof fn keeps_sign(p: Polynomial, stretch: Span, low: Int, high: Int) {
  require p.goes_one_way(stretch), stretch.first <= low <= high <= stretch.last
  require (p.value(low) > 0) == (p.value(high) > 0)
  claim every x in low..=high { (p.value(x) > 0) == (p.value(low) > 0) }

  is_rising = p.rises(stretch, true)
  prove every x in low..=high { (p.value(x) > 0) == (p.value(low) > 0) } by {
    // The value at x lies between those at the two ends.
    keeps_going(p, stretch, is_rising, low, x)
    keeps_going(p, stretch, is_rising, x, high)
  }
}
