// A field's conversion, and what can be wrong with it.
import ./curve { Curve, OutOfOrder, Point, Side }
import ./fraction { Fraction }
import ./raws { Raw, RawSet, Span }

part proofs/conversion

// A table that's out of order has no curve. It's kept so that the satellites which use it are
// named.
pub type Conversion = curve(Curve) | out_of_order(OutOfOrder)

// What a `convert` line says. It's accepted if its owners have reviewed it, faults and all.
pub data Calibration { conversion: Conversion, is_accepted: Bool }

pub type ConversionFault =
  | out_of_order(OutOfOrder)
  | undefined(RawSet)
  | flat(Fraction)  // Every raw value gives this.
  | peak(Point)     // It rises to here, and then falls.
  | trough(Point)

// Returns the curve if it gives a value for all of `raws`. If not, there's no knowing what the
// ground software makes of the rest, so nothing can be said about the field's alarms.
pub fn Conversion.curve_over(self, raws: Span) -> read Curve? {
  claim if result is some(found) {
    self is :curve(curve) and curve == found and found.domain.covers(raws)
  }

  claim if self is :curve(curve) and curve.domain.covers(raws) { result is not none }

  if self is :curve(curve) and curve.domain.covers(raws) { curve } else { none }
}

// A sound conversion gives every raw value a result, and either rises or falls, but not both.
pub spec fn Conversion.is_sound(self, raws: Span) -> Bool {
  self is :curve(curve)
    and curve.domain.covers(raws)
    and curve.moves(:above, raws.first, raws.last) != curve.moves(:below, raws.first, raws.last)
}

// Whether the curve moves only to one side as far as the point, and next moves to the other.
spec fn turns_at(curve: Curve, raws: Span, point: Point, side: Side) -> Bool {
  curve.has(point)
    and curve.moves(side, raws.first, point.raw)
    and not curve.moves(side.opposite(), raws.first, point.raw)
    and any later in point.raw..=raws.last {
      curve.moves(side.opposite(), point.raw, later) and not curve.moves(side, point.raw, later)
    }
}

// Whether all that a fault says is true of this conversion.
pub spec fn Conversion.has(self, fault: ConversionFault, raws: Span) -> Bool {
  match (self, fault) {
    (:out_of_order(points), :out_of_order(quoted)) => quoted == points
    (:curve(curve), :undefined(missing)) => every raw: Raw {
      missing.holds(raw) == (raws.has(raw) and not curve.domain.has(raw))
    }
    (:curve(curve), :flat(value)) => every raw in raws.first..=raws.last {
      curve.value(raw).equals(value.ratio())
    }
    (:curve(curve), :peak(point)) => turns_at(curve, raws, point, :above)
    (:curve(curve), :trough(point)) => turns_at(curve, raws, point, :below)
    else => false
  }
}

// Only the field's own raw values count, so a curve may turn outside them, or between two of them.
pub fn Conversion.fault(self, raws: Span) -> ConversionFault? {
  claim (result is none) == @is_sound(raws)
  claim if result is some(fault) { @has(fault, raws) }

  // For just these two, the report says that the limits weren't checked, or may hide a fault.
  claim (result is some(:out_of_order(_) | :undefined(_))) == (@curve_over(raws) is none)

  match self {
    :out_of_order(points) => :out_of_order(points)
    :curve(curve) if curve.domain.covers(raws) => fault_of_shape(curve, raws)
    :curve(curve) => :undefined(RawSet.of(raws).difference(RawSet.of(curve.domain)))
  }
}

fn fault_of_shape(curve: Curve, raws: Span) -> ConversionFault? {
  proved require curve.domain.covers(raws)
  claim (result is none) == Conversion.curve(curve).is_sound(raws)
  claim if result is some(fault) {
    fault is :flat(_) | :peak(_) | :trough(_) and Conversion.curve(curve).has(fault, raws)
  }

  landmarks = curve.landmarks(raws)
  var direction = 0, furthest = 0
  for at, point in landmarks {
    spec reached = landmarks[max(at - 1, 0)].raw

    invariant 0 <= furthest < landmarks.size and -1 <= direction <= 1
    invariant landmarks[furthest].raw <= reached
      and is_level(curve, landmarks[furthest].raw, reached)
    invariant curve.moves(:above, raws.first, landmarks[furthest].raw) == (direction > 0)
    invariant curve.moves(:below, raws.first, landmarks[furthest].raw) == (direction < 0)

    proof splits(curve, raws.first, landmarks[furthest].raw, point.raw)

    // The curve is level as far as `reached`, so any move since the furthest point comes after it.
    proof splits(curve, landmarks[furthest].raw, reached, point.raw)
    proof curve.ends_show_direction(landmarks[furthest].raw, point.raw)
    step = point.value.compare(landmarks[furthest].value)
    if step == 0 { continue }
    if step == -direction {
      return if direction > 0 { :peak(landmarks[furthest]) } else { :trough(landmarks[furthest]) }
    }

    direction = step
    furthest = at
  }

  prove every raw in raws.first..=raws.last {
    if direction == 0 { curve.value(raw).equals(curve.value(raws.first)) }
  } by {
    curve.ends_show_direction(raws.first, raw)
  }

  if direction == 0 { :flat(landmarks[0].value) } else { none }
}
