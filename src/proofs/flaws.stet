part of flaws

// With no alarm, this only says that the fault is there.
pub spec fn has_flaw(flaws: [Flaw], kind: FaultKind, cited: Alarm?) -> Bool {
  any flaw in flaws {
    flaw.kind == kind and if cited is some(alarm) { flaw.cited.has(alarm) } else { true }
  }
}

pub spec fn are_flaws_of(
  flaws: [Flaw],
  layout: Layout,
  conversion: Conversion,
  is_accepted: Bool,
  limits: Limits,
) -> Bool {
  every kind: FaultKind {
    every cited: Alarm? {
      has_flaw(flaws, kind, cited) == is_flaw(layout, conversion, is_accepted, limits, kind, cited)
    }
  }
}

// This is rules.is_limit_fault without the lines, as values.flaws_decide shows.
pub spec fn is_flaw(
  layout: Layout,
  conversion: Conversion,
  is_accepted: Bool,
  limits: Limits,
  kind: FaultKind,
  cited: Alarm?,
) -> Bool {
  if conversion is :curve(curve) and curve.domain.covers(layout.raws()) {
    is_flaw_on(layout, curve, limits, kind, cited)
  } else {
    kind is :faulty_conversion
      and is_accepted
      and may_hide_fault(layout, conversion, limits)
      and if cited is some(alarm) { limits.on(alarm) is not none } else { true }
  }
}

spec fn is_flaw_on(
  layout: Layout,
  curve: Curve,
  limits: Limits,
  kind: FaultKind,
  cited: Alarm?,
) -> Bool {
  match kind {
    :unreachable(alarm) => limits.on(alarm) is not none
      and not can_fire(layout, curve, limits, alarm)
      and (cited is none or cited == alarm)
    :no_normal_range => (every raw: Raw { not is_normal(raw, layout, curve, limits) })
      and if cited is some(alarm) {
        alarm == wider_alarm(layout, curve, limits, alarm.side())
          and can_fire(layout, curve, limits, alarm)
      } else {
        true
      }
    :masked(side) =>
      is_masked(layout, curve, limits, side) and (cited is none or cited?.side() == side)
    :shared_bits(_) | :never_sent | :faulty_conversion | :idle(_) => false
  }
}
