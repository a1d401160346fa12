// Conversion curves. A polynomial and a table both become a list of pieces, each with a formula.
import big { Integer }
import ./fraction { Fraction }
import ./polynomial { Polynomial }
import ./raws { Raw, RawSet, Span, every_raw, highest_raw, lowest_raw }

// The side of its limit on which a value sets off an alarm.
pub type Side = below | above

pub data Formula { numerator: Polynomial, denominator: Integer } where denominator.sign() > 0

// Both denominators are positive, so the two fractions are compared by cross-multiplying.
pub spec fn Formula.is_beyond(self, raw: Raw, side: Side, limit: Fraction) -> Bool {
  value = @numerator.value(raw) * limit.denominator.value()
  bound = limit.numerator.value() * @denominator.value()
  match side {
    :below => value < bound
    :above => value > bound
  }
}

// The constant comes first.
fn Formula.of(coefficients: [Fraction]) -> Formula {
  var denominator = Integer.from_int(1)
  for coefficient in coefficients {
    if exact_quotient(denominator, coefficient.denominator) is none {
      denominator = denominator.mul(coefficient.denominator)
    }
  }

  scaled = coefficients.map(coefficient => {
    factor =
      exact_quotient(denominator, coefficient.denominator) else panic("it's a common multiple")
    coefficient.numerator.mul(factor)
  })

  Formula { numerator: Polynomial { coefficients: scaled }, denominator }
}

fn exact_quotient(dividend: Integer, divisor: Integer) -> Integer? {
  division = try dividend.div_rem_truncated(divisor)
  if division.remainder.is_zero() { division.quotient } else { none }
}

pub data Point { raw: Raw, value: Fraction }

// The straight line through two points: (y0 (x1 - x) + y1 (x - x0)) / (x1 - x0).
fn Formula.line(start: Point, end: Point) -> Formula {
  require start.raw < end.raw

  (x0, x1) = (Integer.from_i128(start.raw), Integer.from_i128(end.raw))
  y0 = start.value.numerator.mul(end.value.denominator)
  y1 = end.value.numerator.mul(start.value.denominator)
  Formula {
    numerator: Polynomial { coefficients: [y0.mul(x1).sub(y1.mul(x0)), y1.sub(y0)] },
    denominator: start.value.denominator.mul(end.value.denominator).mul(x1.sub(x0)),
  }
}

fn Formula.beyond(self, span: Span, side: Side, limit: Fraction) -> RawSet {
  claim every raw: Raw {
    result.holds(raw) == (span.has(raw) and @is_beyond(raw, side, limit))
  }

  bound = limit.numerator.mul(@denominator)
  excess = match side {
    :below => @numerator.times(limit.denominator.neg()).plus(bound)
    :above => @numerator.times(limit.denominator).plus(bound.neg())
  }

  excess.positive_in(span)
}

pub data Piece { span: Span, formula: Formula }

pub type Curve { pub readonly domain: Span, pub readonly pieces: List<Piece> }
  // Each raw value in the domain is in exactly one piece.
  claim every raw: Raw {
    @domain.has(raw) == any piece in @pieces { piece.span.has(raw) }
  }
  claim every j in 0..@pieces.size {
    every i in 0..j { @pieces[i].span.last < @pieces[j].span.first }
  }

// Whether a raw value converts to something beyond the limit.
pub spec fn Curve.is_beyond(self, raw: Raw, side: Side, limit: Fraction) -> Bool {
  any piece in @pieces {
    piece.span.has(raw) and piece.formula.is_beyond(raw, side, limit)
  }
}

fn Curve.of(span: Span, take formula: Formula) -> Curve {
  Curve { domain: span, pieces: [Piece { span, formula }] }
}

// Continues the curve with another formula, if it doesn't already reach `last`.
fn Curve.continue_to(edit self, last: Raw, take formula: Formula) {
  if last <= @domain.last { return }
  @pieces.push(Piece { span: Span { first: @domain.last + 1, last }, formula })
  @domain = Span { first: @domain.first, last }
}

// The constant comes first.
pub fn Curve.polynomial(coefficients: [Fraction]) -> Curve {
  Curve.of(every_raw, Formula.of(coefficients))
}

pub fn Curve.identity() -> Curve { Curve.polynomial([Fraction.whole(0), Fraction.whole(1)]) }

// What a table gives for the raw values before its first point and after its last.
pub type Ends = undefined | clamp | extend

// Two neighboring points of a table, whose raw values don't increase.
pub data OutOfOrder { earlier: Raw, later: Raw }

// Joins the points with straight lines.
pub fn Curve.table(points: [Point], ends: Ends) -> Curve {
  require points.size >= 2

  for at in 1..points.size {
    (earlier, later) = (points[at - 1].raw, points[at].raw)
    if earlier >= later { fail OutOfOrder { earlier, later } }
  }

  (start, end) = (points[0], points[points.size - 1])
  lead_in = Span { first: if ends is :undefined { start.raw } else { lowest_raw }, last: start.raw }
  var curve = Curve.of(
    lead_in,
    if ends is :extend { Formula.line(start, points[1]) } else { Formula.of([start.value]) },
  )
  for at in 1..points.size {
    curve.continue_to(points[at].raw, Formula.line(points[at - 1], points[at]))
  }

  match ends {
    :undefined => {}
    :clamp => curve.continue_to(highest_raw, Formula.of([end.value]))
    :extend => curve.continue_to(highest_raw, Formula.line(points[points.size - 2], end))
  }

  curve
}

// Maps a limit back onto the raw values: returns those in the span that convert to beyond it.
pub fn Curve.beyond(self, span: Span, side: Side, limit: Fraction) -> RawSet {
  claim every raw: Raw {
    result.holds(raw) == (span.has(raw) and @is_beyond(raw, side, limit))
  }

  var found = RawSet.empty()
  for at, piece in @pieces {
    invariant every raw: Raw {
      found.holds(raw)
        == (span.has(raw) and any done in @pieces[..at] {
          done.span.has(raw) and done.formula.is_beyond(raw, side, limit)
        })
    }

    common = piece.span.overlap(span) else continue
    found.append(piece.formula.beyond(common, side, limit))
  }

  found
}

// Returns points of the curve, in order, between which it goes only one way. They include both ends
// of the span, and so its highest and lowest values and every turn.
pub fn Curve.landmarks(self, span: Span) -> List<Point> {
  var landmarks = List<Point>()
  for piece in @pieces {
    common = piece.span.overlap(span) else continue
    formula = piece.formula
    starts = formula.numerator.stretches(common).map(stretch => stretch.first)
    for raw in starts + [common.last] {
      value = Fraction { numerator: formula.numerator.at(raw), denominator: formula.denominator }
      landmarks.push(Point { raw, value })
    }
  }

  landmarks
}

// Returns the span's point that's furthest to one side, which is its lowest or its highest.
pub fn Curve.extreme(self, span: Span, side: Side) -> Point {
  require @domain.covers(span)

  landmarks = @landmarks(span)
  var best = 0
  for at, point in landmarks {
    order = point.value.compare(landmarks[best].value)
    if order == if side is :above { 1 } else { -1 } { best = at }
  }

  landmarks[best]
}
