part of curve

spec fn is_scaled(coefficients: [Fraction], scaled: [Integer], denominator: Int, raw: Int) -> Bool {
  written = polynomial_value(coefficients, raw)
  polynomial.value_of(scaled, raw) * written.denominator == written.numerator * denominator
}

proof fn scales_value(coefficients: [Fraction], scaled: [Integer], denominator: Int, raw: Int) {
  require denominator > 0, scaled.size == coefficients.size
  require every i in 0..scaled.size {
    scaled[i].value() * coefficients[i].denominator.value()
      == coefficients[i].numerator.value() * denominator
  }

  claim is_scaled(coefficients, scaled, denominator, raw)

  if scaled.size > 0 {
    scales_value(coefficients[1..], scaled[1..], denominator, raw)
  }
}

proof fn linear_value(coefficients: [Integer], raw: Int) {
  require coefficients.size == 2
  claim polynomial.value_of(coefficients, raw)
    == coefficients[0].value() + raw * coefficients[1].value()
}

spec fn line_value(start: Point, end: Point, raw: Int) -> Ratio {
  require start.raw < end.raw

  y0 = start.value.numerator.value() * end.value.denominator.value()
  y1 = end.value.numerator.value() * start.value.denominator.value()
  Ratio {
    numerator: y0 * end.raw - y1 * start.raw + raw * (y1 - y0),
    denominator: start.value.denominator.value() * end.value.denominator.value()
      * (end.raw - start.raw),
  }
}

proof fn line_value_is_on_line(start: Point, end: Point, raw: Int) {
  require start.raw < end.raw
  claim is_on_line(start, end, raw, line_value(start, end, raw))

  value = line_value(start, end, raw)
  rise = end.value.ratio().plus(start.value.ratio().times(-1))
  written = start.value.ratio().plus(rise.times(raw - start.raw).over(end.raw - start.raw))
  prove written.numerator == value.numerator * start.value.ratio().denominator
  prove written.denominator == value.denominator * start.value.ratio().denominator
  ratio.cancels(value, written, start.value.ratio().denominator)
}

spec fn is_increasing(points: [Point]) -> Bool {
  every j in 0..points.size {
    every i in 0..j { points[i].raw < points[j].raw }
  }
}

proof fn increases(points: [Point]) {
  require every at in 1..points.size { points[at - 1].raw < points[at].raw }
  claim is_increasing(points)
}

proof fn meets_ends(start: Point, end: Point, value: Ratio) {
  claim if is_on_line(start, end, start.raw, value) { value.equals(start.value.ratio()) }
  claim if is_on_line(start, end, end.raw, value) { value.equals(end.value.ratio()) }

  if start.raw < end.raw {
    (y0, y1, run) = (start.value.ratio(), end.value.ratio(), end.raw - start.raw)
    rise = y1.plus(y0.times(-1))
    ratio.cancels(y0, y0.plus(rise.times(0).over(run)), rise.denominator * run)
    ratio.cancels(y1, y0.plus(rise.times(run).over(run)), y0.denominator * y0.denominator * run)
    ratio.equals_in_turn(value, y0.plus(rise.times(0).over(run)), y0)
    ratio.equals_in_turn(value, y0.plus(rise.times(run).over(run)), y1)
  }
}

proof fn passes_through(points: [Point], ends: Ends, at: Int, value: Ratio) {
  require is_increasing(points), 0 <= at < points.size
  require table_gives(points, ends, points[at].raw, value)
  claim value.equals(points[at].value.ratio())

  meets_ends(points[max(at, 1) - 1], points[max(at, 1)], value)
}
