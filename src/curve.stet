// Conversion curves. A polynomial and a table both become a list of pieces, each with a formula.
import big { Integer }
import ./fraction { Fraction }
import ./polynomial { Polynomial }
import ./ratio { Ratio }
import ./raws { Raw, RawSet, Span, every_raw, highest_raw, lowest_raw }

part proofs/curve

// The side of its limit on which a value sets off an alarm.
pub type Side = below | above

pub spec fn Side.opposite(self) -> Side {
  if self is :below { :above } else { :below }
}

pub data Formula { numerator: Polynomial, denominator: Integer } where denominator.sign() > 0

pub spec fn lies_beyond(value: Ratio, side: Side, limit: Ratio) -> Bool {
  match side {
    :below => value.is_below(limit)
    :above => limit.is_below(value)
  }
}

pub spec fn Formula.value(self, raw: Int) -> Ratio {
  Ratio { numerator: @numerator.value(raw), denominator: @denominator.value() }
}

pub spec fn Formula.is_beyond(self, raw: Raw, side: Side, limit: Fraction) -> Bool {
  lies_beyond(@value(raw), side, limit.ratio())
}

// C0 + C1 × raw + C2 × raw² ...
pub spec fn polynomial_value(coefficients: [Fraction], raw: Int) -> Ratio {
  if coefficients.size == 0 { return Ratio.whole(0) }
  coefficients[0].ratio().plus(polynomial_value(coefficients[1..], raw).times(raw))
}

// The constant comes first.
fn Formula.of(coefficients: [Fraction]) -> Formula {
  claim every raw: Raw {
    result.value(raw).equals(polynomial_value(coefficients, raw))
  }

  var denominator = Integer.from_int(1)
  for coefficient in coefficients {
    if exact_quotient(denominator, coefficient.denominator) is none {
      denominator = denominator.mul(coefficient.denominator)
    }
  }

  scaled = coefficients.map(coefficient => {
    factor =
      exact_quotient(denominator, coefficient.denominator) else panic("it's a common multiple")
    coefficient.numerator.mul(factor)
  })

  prove every raw: Raw { is_scaled(coefficients, scaled, denominator.value(), raw) } by {
    scales_value(coefficients, scaled, denominator.value(), raw)
  }

  Formula { numerator: Polynomial { coefficients: scaled }, denominator }
}

fn exact_quotient(dividend: Integer, divisor: Integer) -> Integer? {
  claim if result is some(quotient) { quotient.value() * divisor.value() == dividend.value() }

  division = try dividend.div_rem_truncated(divisor)
  if division.remainder.is_zero() { division.quotient } else { none }
}

pub data Point { raw: Raw, value: Fraction }

// Whether a value is on the straight line through two points: y0 + (y1 - y0) × (raw - x0) / (x1 -
// x0).
pub spec fn is_on_line(start: Point, end: Point, raw: Int, value: Ratio) -> Bool {
  opaque
  if start.raw >= end.raw { return false }
  rise = end.value.ratio().plus(start.value.ratio().times(-1))
  value.equals(start.value.ratio().plus(rise.times(raw - start.raw).over(end.raw - start.raw)))
}

// The straight line through two points: (y0 (x1 - x) + y1 (x - x0)) / (x1 - x0).
fn Formula.line(start: Point, end: Point) -> Formula {
  require start.raw < end.raw
  claim every raw: Raw { is_on_line(start, end, raw, result.value(raw)) }

  (x0, x1) = (Integer.from_i128(start.raw), Integer.from_i128(end.raw))
  y0 = start.value.numerator.mul(end.value.denominator)
  y1 = end.value.numerator.mul(start.value.denominator)
  line = Formula {
    numerator: Polynomial { coefficients: [y0.mul(x1).sub(y1.mul(x0)), y1.sub(y0)] },
    denominator: start.value.denominator.mul(end.value.denominator).mul(x1.sub(x0)),
  }

  prove every raw: Raw { is_on_line(start, end, raw, line.value(raw)) } by {
    linear_value(line.numerator.coefficients, raw)
    line_value_is_on_line(start, end, raw)
  }

  line
}

fn Formula.beyond(self, span: Span, side: Side, limit: Fraction) -> RawSet {
  claim every raw: Raw {
    result.holds(raw) == (span.has(raw) and @is_beyond(raw, side, limit))
  }

  bound = limit.numerator.mul(@denominator)
  excess = match side {
    :below => @numerator.times(limit.denominator.neg()).plus(bound)
    :above => @numerator.times(limit.denominator).plus(bound.neg())
  }

  excess.positive_in(span)
}

pub data Piece { span: Span, formula: Formula }

pub type Curve { pub readonly domain: Span, pub readonly pieces: List<Piece> }
  // Each raw value in the domain is in exactly one piece.
  claim every raw: Raw {
    @domain.has(raw) == any piece in @pieces { piece.span.has(raw) }
  }
  claim every j in 0..@pieces.size {
    every i in 0..j { @pieces[i].span.last < @pieces[j].span.first }
  }
  // The pieces follow one another, from one end of the domain to the other.
  claim @pieces.size > 0
    and @pieces[0].span.first == @domain.first
    and @pieces[@pieces.size - 1].span.last == @domain.last
  claim every i in 1..@pieces.size { @pieces[i].span.first == @pieces[i - 1].span.last + 1 }

// What a raw value converts to. This means nothing outside the domain.
pub spec fn Curve.value(self, raw: Int) -> Ratio {
  opaque

  claim every piece in @pieces {
    if piece.span.first <= raw <= piece.span.last { result == piece.formula.value(raw) }
  }

  at = @pieces.find_where(piece => piece.span.first <= raw <= piece.span.last)
    else return Ratio.whole(0)
  @pieces[at].formula.value(raw)
}

// Whether a raw value converts to something beyond the limit.
pub spec fn Curve.is_beyond(self, raw: Raw, side: Side, limit: Fraction) -> Bool {
  claim result == (@domain.has(raw) and lies_beyond(@value(raw), side, limit.ratio()))

  any piece in @pieces {
    piece.span.has(raw) and piece.formula.is_beyond(raw, side, limit)
  }
}

fn Curve.of(span: Span, take formula: Formula) -> Curve {
  claim result.domain == span
  claim every raw in span.first..=span.last { result.value(raw) == (old formula).value(raw) }

  Curve { domain: span, pieces: [Piece { span, formula }] }
}

// Continues the curve with another formula, if it doesn't already reach `last`.
fn Curve.continue_to(edit self, last: Raw, take formula: Formula) {
  claim @domain.first == old @domain.first and @domain.last == max(old @domain.last, last)
  claim every raw in @domain.first..=@domain.last {
    @value(raw)
      == if raw <= old @domain.last { (old self).value(raw) } else { (old formula).value(raw) }
  }

  if last <= @domain.last { return }
  @pieces.push(Piece { span: Span { first: @domain.last + 1, last }, formula })
  @domain = Span { first: @domain.first, last }
}

// The constant comes first.
pub fn Curve.polynomial(coefficients: [Fraction]) -> Curve {
  claim result.domain == every_raw
  claim every raw: Raw {
    result.value(raw).equals(polynomial_value(coefficients, raw))
  }

  Curve.of(every_raw, Formula.of(coefficients))
}

pub fn Curve.identity() -> Curve {
  claim result.domain == every_raw
  claim every raw: Raw { result.value(raw).equals(Ratio.whole(raw)) }

  Curve.polynomial([Fraction.whole(0), Fraction.whole(1)])
}

// What a table gives for the raw values before its first point and after its last.
pub type Ends = undefined | clamp | extend

// Two neighboring points of a table, whose raw values don't increase.
pub data OutOfOrder { earlier: Raw, later: Raw }

// Whether a table gives this value for a raw value that it covers.
pub spec fn table_gives(points: [Point], ends: Ends, raw: Int, value: Ratio) -> Bool {
  if points.size < 2 { return false }
  last = points.size - 1
  if raw <= points[0].raw {
    if ends is :extend {
      is_on_line(points[0], points[1], raw, value)
    } else {
      value.equals(points[0].value.ratio())
    }
  } else if raw > points[last].raw {
    if ends is :extend {
      is_on_line(points[last - 1], points[last], raw, value)
    } else {
      value.equals(points[last].value.ratio())
    }
  } else {
    any at in 1..points.size {
      points[at - 1].raw < raw <= points[at].raw
        and is_on_line(points[at - 1], points[at], raw, value)
    }
  }
}

// Joins the points with straight lines.
pub fn Curve.table(points: [Point], ends: Ends) -> Curve {
  require points.size >= 2
  claim fails == any at in 1..points.size { points[at - 1].raw >= points[at].raw }
  claim if fails OutOfOrder { earlier, later } {
    earlier >= later
      and any at in 1..points.size { points[at - 1].raw == earlier and points[at].raw == later }
  }

  claim if succeeds {
    if ends is :undefined {
      result.domain.first == points[0].raw and result.domain.last == points[points.size - 1].raw
    } else {
      result.domain == every_raw
    }
  }

  claim if succeeds {
    every raw in result.domain.first..=result.domain.last {
      table_gives(points, ends, raw, result.value(raw))
    }
  }

  // The curve passes through every point that was measured.
  claim if succeeds {
    every point in points { result.value(point.raw).equals(point.value.ratio()) }
  }

  for at in 1..points.size {
    (earlier, later) = (points[at - 1].raw, points[at].raw)
    if earlier >= later { fail OutOfOrder { earlier, later } }
  }

  prove is_increasing(points)
  (start, end) = (points[0], points[points.size - 1])
  lead_in = Span { first: if ends is :undefined { start.raw } else { lowest_raw }, last: start.raw }
  var curve = Curve.of(
    lead_in,
    if ends is :extend { Formula.line(start, points[1]) } else { Formula.of([start.value]) },
  )
  for at in 1..points.size {
    invariant curve.domain.first == lead_in.first and curve.domain.last == points[at - 1].raw
    invariant every raw in curve.domain.first..=curve.domain.last {
      table_gives(points, ends, raw, curve.value(raw))
    }

    spec before = curve
    curve.continue_to(points[at].raw, Formula.line(points[at - 1], points[at]))
    prove every raw in curve.domain.first..=curve.domain.last {
      table_gives(points, ends, raw, curve.value(raw))
    }
  }

  match ends {
    :undefined => {}
    :clamp => curve.continue_to(highest_raw, Formula.of([end.value]))
    :extend => curve.continue_to(highest_raw, Formula.line(points[points.size - 2], end))
  }

  prove every at, point in points { curve.value(point.raw).equals(point.value.ratio()) } by {
    passes_through(points, ends, at, curve.value(point.raw))
  }

  curve
}

// Maps a limit back onto the raw values: returns those in the span that convert to beyond it.
pub fn Curve.beyond(self, span: Span, side: Side, limit: Fraction) -> RawSet {
  claim every raw: Raw {
    result.holds(raw) == (span.has(raw) and @is_beyond(raw, side, limit))
  }

  var found = RawSet.empty()
  for at, piece in @pieces {
    invariant every raw: Raw {
      found.holds(raw)
        == (span.has(raw) and any done in @pieces[..at] {
          done.span.has(raw) and done.formula.is_beyond(raw, side, limit)
        })
    }

    common = piece.span.overlap(span) else continue
    found.append(piece.formula.beyond(common, side, limit))
  }

  found
}

pub spec fn Curve.has(self, point: Point) -> Bool {
  @domain.has(point.raw) and @value(point.raw) == point.value.ratio()
}

// Whether the curve goes to one side at some step on its way from `first` to `last`.
pub spec fn Curve.moves(self, side: Side, first: Int, last: Int) -> Bool {
  any raw in first..last { lies_beyond(@value(raw + 1), side, @value(raw)) }
}

pub spec fn Curve.goes_one_way(self, first: Int, last: Int) -> Bool {
  first <= last and not (@moves(:below, first, last) and @moves(:above, first, last))
}

// Whether the points are on the curve and in order, and it goes only one way from each to the next.
pub spec fn Curve.is_outlined_by(self, points: [Point], first: Int, last: Int) -> Bool {
  points.size > 0
    and points[0].raw == first
    and points[points.size - 1].raw == last
    and (every point in points { first <= point.raw <= last and @has(point) })
    and every i in 1..points.size { @goes_one_way(points[i - 1].raw, points[i].raw) }
}

// Returns points of the curve, in order, between which it goes only one way. They include both ends
// of the span, and so its highest and lowest values and every turn.
pub fn Curve.landmarks(self, span: Span) -> List<Point> {
  proved require @domain.covers(span)
  claim @is_outlined_by(result, span.first, span.last)

  var landmarks = List<Point>()
  for at, piece in @pieces {
    invariant if at == 0 or @pieces[at - 1].span.last < span.first {
      landmarks.is_empty()
    } else {
      @is_outlined_by(landmarks, span.first, min(@pieces[at - 1].span.last, span.last))
    }

    common = piece.span.overlap(span) else continue
    found = @landmarks_in(piece, common)
    proof if not landmarks.is_empty() {
      joins(self, landmarks, found, span.first, common.first, common.last)
    }

    landmarks.append(found)
  }

  landmarks
}

fn Curve.landmarks_in(self, piece: Piece, span: Span) -> List<Point> {
  proved require @pieces.has(piece) and piece.span.covers(span)
  claim @is_outlined_by(result, span.first, span.last)

  formula = piece.formula
  stretches = formula.numerator.stretches(span)
  raws = stretches.map(stretch => stretch.first) + [span.last]
  prove every i in 1..raws.size { @goes_one_way(raws[i - 1], raws[i]) } by {
    follows_numerator(self, piece, stretches[i - 1], raws[i])
  }

  raws.map(raw => Point {
    raw,
    value: Fraction { numerator: formula.numerator.at(raw), denominator: formula.denominator },
  })
}

// Returns the span's point that's furthest to one side, which is its lowest or its highest.
pub fn Curve.extreme(self, span: Span, side: Side) -> Point {
  require @domain.covers(span)
  claim span.has(result.raw) and @has(result)
  claim every raw in span.first..=span.last {
    not lies_beyond(@value(raw), side, result.value.ratio())
  }

  landmarks = @landmarks(span)
  var best = 0
  for at, point in landmarks {
    // No earlier landmark is beyond the best.
    invariant every i in 0..at {
      not lies_beyond(landmarks[i].value.ratio(), side, landmarks[best].value.ratio())
    }

    order = point.value.compare(landmarks[best].value)
    if order == if side is :above { 1 } else { -1 } { best = at }
  }

  prove every raw in span.first..=span.last {
    not lies_beyond(@value(raw), side, landmarks[best].value.ratio())
  } by {
    stays_within_outline(
      self,
      landmarks,
      span,
      side,
      landmarks[best].value.ratio(),
      landmarks.size - 1,
      raw,
    )
  }

  landmarks[best]
}
