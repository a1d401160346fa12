part of curve

spec fn is_scaled(coefficients: [Fraction], scaled: [Integer], denominator: Int, raw: Int) -> Bool {
  written = polynomial_value(coefficients, raw)
  polynomial.value_of(scaled, raw) * written.denominator == written.numerator * denominator
}

proof fn scales_value(coefficients: [Fraction], scaled: [Integer], denominator: Int, raw: Int) {
  require denominator > 0, scaled.size == coefficients.size
  require every i in 0..scaled.size {
    scaled[i].value() * coefficients[i].denominator.value()
      == coefficients[i].numerator.value() * denominator
  }

  claim is_scaled(coefficients, scaled, denominator, raw)

  if scaled.size > 0 {
    scales_value(coefficients[1..], scaled[1..], denominator, raw)
  }
}

proof fn linear_value(coefficients: [Integer], raw: Int) {
  require coefficients.size == 2
  claim polynomial.value_of(coefficients, raw)
    == coefficients[0].value() + raw * coefficients[1].value()
}

spec fn line_value(start: Point, end: Point, raw: Int) -> Ratio {
  require start.raw < end.raw

  y0 = start.value.numerator.value() * end.value.denominator.value()
  y1 = end.value.numerator.value() * start.value.denominator.value()
  Ratio {
    numerator: y0 * end.raw - y1 * start.raw + raw * (y1 - y0),
    denominator: start.value.denominator.value() * end.value.denominator.value()
      * (end.raw - start.raw),
  }
}

proof fn line_value_is_on_line(start: Point, end: Point, raw: Int) {
  require start.raw < end.raw
  claim is_on_line(start, end, raw, line_value(start, end, raw))
}

spec fn is_increasing(points: [Point]) -> Bool {
  every j in 0..points.size {
    every i in 0..j { points[i].raw < points[j].raw }
  }
}

proof fn meets_ends(start: Point, end: Point, value: Ratio) {
  claim if is_on_line(start, end, start.raw, value) { value.equals(start.value.ratio()) }
  claim if is_on_line(start, end, end.raw, value) { value.equals(end.value.ratio()) }

  if start.raw < end.raw {
    (y0, y1, run) = (start.value.ratio(), end.value.ratio(), end.raw - start.raw)
    rise = y1.plus(y0.times(-1))
    ratio.cancels(y0, y0.plus(rise.times(0).over(run)), rise.denominator * run)
    ratio.cancels(y1, y0.plus(rise.times(run).over(run)), y0.denominator * y0.denominator * run)
  }
}

proof fn passes_through(points: [Point], ends: Ends, at: Int, value: Ratio) {
  require is_increasing(points), 0 <= at < points.size
  require table_gives(points, ends, points[at].raw, value)
  claim value.equals(points[at].value.ratio())

  meets_ends(points[max(at, 1) - 1], points[max(at, 1)], value)
}

pub proof fn lies_between(value: Ratio, side: Side, third: Ratio, limit: Ratio) {
  claim if lies_beyond(value, side, limit) {
    lies_beyond(value, side, third) or lies_beyond(third, side, limit)
  }
}

proof fn follows_numerator(curve: Curve, piece: Piece, stretch: Span, last: Int) {
  require curve.pieces.has(piece), piece.formula.numerator.goes_one_way(stretch)
  require piece.span.first <= stretch.first <= last <= min(stretch.last + 1, piece.span.last)
  claim curve.goes_one_way(stretch.first, last)

  numerator = piece.formula.numerator
  prove every raw in stretch.first..last {
    curve.value(raw).is_below(curve.value(raw + 1))
      == (numerator.value(raw) < numerator.value(raw + 1))
  } by {
    scaling_keeps_order(
      numerator.value(raw),
      numerator.value(raw + 1),
      piece.formula.denominator.value(),
    )
  }
}

proof fn joins(curve: Curve, left: [Point], right: [Point], first: Int, middle: Int, last: Int) {
  require curve.is_outlined_by(left, first, middle - 1), curve.is_outlined_by(right, middle, last)
  claim curve.is_outlined_by(left + right, first, last)
}

// A curve only gets to one side of where it was by moving that way.
proof fn has_to_move(curve: Curve, side: Side, first: Int, last: Int) {
  require first <= last, not curve.moves(side, first, last)
  claim not lies_beyond(curve.value(last), side, curve.value(first))
  decreases last - first

  if first < last { has_to_move(curve, side, first, last - 1) }
}

proof fn stays_within_outline(
  curve: Curve,
  points: [Point],
  span: Span,
  side: Side,
  limit: Ratio,
  end: Int,
  raw: Int,
) {
  require curve.is_outlined_by(points, span.first, span.last), 0 <= end < points.size
  require every i in 0..points.size { not lies_beyond(points[i].value.ratio(), side, limit) }
  require span.first <= raw <= points[end].raw
  claim not lies_beyond(curve.value(raw), side, limit)
  decreases end

  if end > 0 and raw <= points[end - 1].raw {
    stays_within_outline(curve, points, span, side, limit, end - 1, raw)
  } else if end > 0 {
    stays_within_ends(curve, points[end - 1].raw, points[end].raw, side, limit, raw)
  }
}

proof fn stays_within_ends(
  curve: Curve,
  first: Int,
  last: Int,
  side: Side,
  limit: Ratio,
  raw: Int,
) {
  require curve.goes_one_way(first, last), first <= raw <= last
  require not lies_beyond(curve.value(first), side, limit),
    not lies_beyond(curve.value(last), side, limit)
  claim not lies_beyond(curve.value(raw), side, limit)

  if curve.moves(side, first, last) {
    has_to_move(curve, side.opposite(), raw, last)
    lies_between(curve.value(raw), side, curve.value(last), limit)
  } else {
    lies_between(curve.value(raw), side, curve.value(first), limit)
  }
}

pub proof fn Curve.ends_show_direction(self, first: Int, last: Int) {
  require @goes_one_way(first, last)
  claim @moves(:above, first, last) == @value(first).is_below(@value(last))
  claim @moves(:below, first, last) == @value(last).is_below(@value(first))

  if not @moves(:above, first, last) {
    has_to_move(self, :above, first, last)
    if @moves(:below, first, last) { gets_there(self, :below, first, last) }
  }

  // The same again, the other way up.
  if not @moves(:below, first, last) {
    has_to_move(self, :below, first, last)
    if @moves(:above, first, last) { gets_there(self, :above, first, last) }
  }
}

proof fn gets_there(curve: Curve, side: Side, first: Int, last: Int) {
  require curve.moves(side, first, last), not curve.moves(side.opposite(), first, last)
  claim lies_beyond(curve.value(last), side, curve.value(first))
  decreases last - first

  if lies_beyond(curve.value(last), side, curve.value(last - 1)) {
    has_to_move(curve, side.opposite(), first, last - 1)
  } else {
    gets_there(curve, side, first, last - 1)
  }
}
