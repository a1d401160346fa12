// Works out what's wrong with a conversion and with limits, and explains it. This sees what the
// lines say and not where they are, so one answer serves all the satellites whose lines agree.
import ./accepted { may_hide_fault }
import ./alarms { Alarm, Limits, Mapping, all_alarms, can_fire, is_masked, is_normal, wider_alarm }
import ./conversion { Conversion, ConversionFault }
import ./curve { Curve, Side }
import ./fraction { Fraction }
import ./layout { Layout }
import ./raws { Raw }
import ./report { FaultKind }

part proofs/flaws

// Which raw values a field has, and how its converted ones are written.
pub data Scale { layout: Layout, unit: Text? }

pub fn Scale.with_unit(self, value: Fraction) -> Text {
  if @unit is some(unit) { "{value} {unit}" } else { "{value}" }
}

// One thing that's wrong with a mode's limits, with the alarms whose lines are to be cited for it.
pub data Flaw { kind: FaultKind, explanation: Text, cited: List<Alarm> }

// Remembers its answers about one `convert` line, since each takes a pass over the whole table. It
// keeps flaws and not verdicts, whose sets of raw values can each be as long as the table.
pub type Examiner {
  pub readonly conversion: read Conversion,
  pub readonly is_accepted: Bool,
  known_explanations: Map<Scale, Text?>,
  known_flaws: Map<(Scale, Limits), List<Flaw>>,
}
  claim every scale, known in @known_explanations {
    (known is none) == @conversion.is_sound(scale.layout.raws())
  }
  claim every key, known in @known_flaws {
    are_flaws_of(known, key.0.layout, @conversion, @is_accepted, key.1)
  }

pub fn Examiner.new(conversion: Conversion, is_accepted: Bool) -> Examiner {
  Examiner { conversion, is_accepted, known_explanations: Map(), known_flaws: Map() }
}

// Says what's wrong with a conversion that isn't accepted, or returns none if it's sound.
pub fn Examiner.explanation(edit self, scale: Scale) -> Text? {
  claim (result is none) == @conversion.is_sound(scale.layout.raws())

  if @known_explanations.get(scale) is some(known) { return known }
  explanation = explain_conversion(scale, @conversion)
  @known_explanations[scale] = explanation
  explanation
}

pub fn Examiner.flaws(edit self, take scale: Scale, take limits: Limits) -> List<Flaw> {
  claim are_flaws_of(result, old scale.layout, @conversion, @is_accepted, old limits)

  key = (scale, limits)
  if @known_flaws.get(key) is some(known) { return known }
  flaws = find_flaws(key.0, @conversion, @is_accepted, key.1)
  @known_flaws[key] = flaws
  flaws
}

fn explain_conversion(scale: Scale, conversion: Conversion) -> Text? {
  claim (result is none) == conversion.is_sound(scale.layout.raws())

  fault = try conversion.fault(scale.layout.raws())
  if fault is :out_of_order(_) | :undefined(_) {
    "{describe(scale, fault)} The limits weren't checked."
  } else {
    describe(scale, fault)
  }
}

fn describe(scale: Scale, fault: ConversionFault) -> Text {
  match fault {
    :out_of_order(points) => "Raw {points.later} follows raw {points.earlier} in the table, whose raw values must increase."
    :undefined(raws) => "The table has no value for raw {raws}."
    :flat(value) => "Every raw value in {scale.layout.raws()} converts to {scale.with_unit(value)}."
    :peak(point) => "It rises to {scale.with_unit(point.value)} at raw {point.raw}, and then falls."
    :trough(point) =>
      "It falls to {scale.with_unit(point.value)} at raw {point.raw}, and then rises."
  }
}

fn find_flaws(
  scale: Scale,
  conversion: Conversion,
  is_accepted: Bool,
  limits: Limits,
) -> List<Flaw> {
  claim are_flaws_of(result, scale.layout, conversion, is_accepted, limits)

  if conversion.curve_over(scale.layout.raws()) is some(curve) {
    flaws_on_curve(scale, curve, limits)
  } else if is_accepted and accepted.is_still_reported(scale.layout, conversion, limits) {
    [still_reported(scale, conversion, limits)]
  } else {
    []  // A table that isn't accepted is reported by itself, without its limits.
  }
}

// Puts each part of the verdict on some limits into words.
fn flaws_on_curve(scale: Scale, curve: Curve, limits: Limits) -> List<Flaw> {
  proved require curve.domain.covers(scale.layout.raws())
  claim every kind: FaultKind {
    every cited: Alarm? {
      has_flaw(result, kind, cited) == is_flaw_on(scale.layout, curve, limits, kind, cited)
    }
  }

  verdict = alarms.judge(scale.layout, curve, limits)
  proof alarms.mapping_decides(verdict.mapping, scale.layout, curve, limits, :below)
  proof alarms.mapping_decides(verdict.mapping, scale.layout, curve, limits, :above)
  var flaws = List<Flaw>()
  for at, alarm in verdict.unreachable {
    invariant every kind: FaultKind {
      every cited: Alarm? {
        has_flaw(flaws, kind, cited)
          == (kind is :unreachable(done)
            and verdict.unreachable[..at].has(done)
            and is_flaw_on(scale.layout, curve, limits, kind, cited))
      }
    }

    flaws.push(unreachable(scale, curve, limits, alarm))
  }

  if not verdict.has_normal_range { flaws.push(never_normal(scale, limits, verdict.mapping)) }

  for at, side in verdict.masked {
    invariant every kind: FaultKind {
      every cited: Alarm? {
        has_flaw(flaws, kind, cited)
          == ((if kind is :masked(done) { verdict.masked[..at].has(done) } else { true })
            and is_flaw_on(scale.layout, curve, limits, kind, cited))
      }
    }

    flaws.push(masked(scale, limits, side, verdict.mapping))
  }

  flaws
}

fn quote(scale: Scale, limits: Limits, alarm: Alarm) -> Text {
  scale.with_unit(limits.get(alarm) else panic("only an alarm that has a limit is reported"))
}

fn unreachable(scale: Scale, curve: Curve, limits: Limits, alarm: Alarm) -> Flaw {
  claim result.kind == :unreachable(alarm) and result.cited == [alarm]

  nearest = curve.extreme(scale.layout.raws(), alarm.side())
  extreme = if alarm.side() is :above { "highest" } else { "lowest" }
  Flaw {
    kind: :unreachable(alarm),
    explanation: "The limit is {quote(scale, limits, alarm)}, but the {extreme} value is {scale.with_unit(nearest.value)}, at raw {nearest.raw}.",
    cited: [alarm],
  }
}

// A limit that nothing sets off plays no part, so it isn't cited. Nor is the narrower of a side's
// two.
fn never_normal(scale: Scale, limits: Limits, mapping: Mapping) -> Flaw {
  claim result.kind is :no_normal_range
  claim every alarm: Alarm {
    result.cited.has(alarm)
      == (alarm == mapping.wider(alarm.side()) and not mapping.firing(alarm).is_empty())
  }

  cited =
    Side.all.map(side => mapping.wider(side)).filter(alarm => not mapping.firing(alarm).is_empty())
  parts = cited.map(
    alarm => "{mapping.firing(alarm)} is {alarm.side().name} {quote(scale, limits, alarm)}"
  )
  Flaw { kind: :no_normal_range, explanation: "Raw {parts.join(", and raw ")}.", cited }
}

fn masked(scale: Scale, limits: Limits, side: Side, mapping: Mapping) -> Flaw {
  claim result.kind == :masked(side) and result.cited == [:warning(side), :critical(side)]

  raws = mapping.firing(:warning(side))
  (warning, critical) =
    (quote(scale, limits, :warning(side)), quote(scale, limits, :critical(side)))
  Flaw {
    kind: :masked(side),
    explanation: "Raw {raws} is {side.name} {warning}, and also {side.name} the critical limit of {critical}.",
    cited: [:warning(side), :critical(side)],
  }
}

// The flaw of an accepted table that may hide a fault.
fn still_reported(scale: Scale, conversion: Conversion, limits: Limits) -> Flaw {
  claim result.kind is :faulty_conversion
  claim every alarm: Alarm { result.cited.has(alarm) == (limits.on(alarm) is not none) }

  fault = conversion.fault(scale.layout.raws()) else panic("values are missing")
  Flaw {
    kind: :faulty_conversion,
    explanation: "{describe(scale, fault)} It's accepted, but may hide a fault in these limits.",
    cited: all_alarms.filter(alarm => limits.get(alarm) is not none),
  }
}
