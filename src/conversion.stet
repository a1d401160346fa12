// A field's conversion, and what can be wrong with it.
import ./curve { Curve, OutOfOrder, Point }
import ./fraction { Fraction }
import ./raws { RawSet, Span }

// A table that's out of order has no curve. It's kept so that the satellites which use it are
// named.
pub type Conversion = curve(Curve) | out_of_order(OutOfOrder)

pub type Fault =
  | out_of_order(OutOfOrder)
  | undefined(RawSet)
  | flat(Fraction)  // Every raw value gives this.
  | peak(Point)     // It rises to here, and then falls.
  | trough(Point)

// Returns the curve if it gives a value for all of `raws`. If not, there's no knowing what the
// ground software makes of the rest, so nothing can be said about the field's alarms.
pub fn Conversion.curve_over(self, raws: Span) -> read Curve? {
  claim if result is some(found) {
    self is :curve(curve) and curve == found and found.domain.covers(raws)
  }

  claim if self is :curve(curve) and curve.domain.covers(raws) { result is not none }

  if self is :curve(curve) and curve.domain.covers(raws) { curve } else { none }
}

// Only the field's own raw values count, so a curve may turn outside them, or between two of them.
pub fn Conversion.fault(self, raws: Span) -> Fault? {
  match self {
    :out_of_order(points) => :out_of_order(points)
    :curve(curve) if curve.domain.covers(raws) => fault_of_shape(curve.landmarks(raws))
    :curve(curve) => :undefined(RawSet.of(raws).difference(RawSet.of(curve.domain)))
  }
}

fn fault_of_shape(landmarks: [Point]) -> Fault? {
  var direction = 0, furthest = 0
  for at, point in landmarks {
    step = point.value.compare(landmarks[furthest].value)
    if step == 0 { continue }
    if step == -direction {
      return if direction > 0 { :peak(landmarks[furthest]) } else { :trough(landmarks[furthest]) }
    }

    direction = step
    furthest = at
  }

  if direction == 0 { :flat(landmarks[0].value) } else { none }
}
