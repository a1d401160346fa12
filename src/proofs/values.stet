part of values

spec fn is_about_any(
  finding: Finding,
  packet_at: Size,
  field_at: Size,
  groups: [List<Satellite>],
) -> Bool {
  finding.fault.packet_at == packet_at
    and finding.fault.field_at == field_at
    and are_together(groups, finding.satellite, finding.satellite)
}

spec fn lists(cited_flaws: [CitedFlaw], kind: FaultKind, source: Source?) -> Bool {
  any flaw in cited_flaws { flaw.kind == kind and flaw.reason.cites(source) }
}

spec fn lists_in(
  by_flaw: Map<CitedFlaw, List<Mode>>,
  mode: Mode,
  kind: FaultKind,
  source: Source?,
) -> Bool {
  any flaw, modes in by_flaw {
    flaw.kind == kind and flaw.reason.cites(source) and modes.has(mode)
  }
}

proof fn has_same_limit_faults(
  field: Field,
  one: Satellite,
  mode: Mode,
  other: Satellite,
  other_mode: Mode,
  kind: FaultKind,
  source: Source?,
) {
  claim if convert_alike(field, one, other)
      and have_same_limits(field, one, mode, other, other_mode) {
    is_limit_fault(field, one, mode, kind, source)
      == is_limit_fault(field, other, other_mode, kind, source)
  }

  // The same lines give the same limits, and so the same alarms. Only the citations are left.
  if have_same_limits(field, one, mode, other, other_mode) {
    alarms.alarms_decide_limits(limits_of(field, one, mode), limits_of(field, other, other_mode))
    prove every alarm: Alarm {
      limit_line(field, one, mode, alarm) == limit_line(field, other, other_mode, alarm)
    }
  }
}

spec fn is_for(examiner: Examiner, field: Field, satellite: Satellite) -> Bool {
  identical(examiner.conversion, conversion_of(field, satellite))
    and examiner.is_accepted == accepts_conversion(field, satellite)
}

// Whether one of the flaws is of this kind, and cites this line on this satellite.
spec fn cites_for(
  flaws: [Flaw],
  field: Field,
  satellite: Satellite,
  mode: Mode,
  kind: FaultKind,
  source: Source?,
) -> Bool {
  any flaw in flaws {
    flaw.kind == kind
      and (decides_values(field, satellite, source)
        or any alarm in flaw.cited { source == limit_line(field, satellite, mode, alarm) })
  }
}

proof fn flaws_decide(
  flaws: [Flaw],
  field: Field,
  satellite: Satellite,
  mode: Mode,
  kind: FaultKind,
  source: Source?,
) {
  require layout_of(field, satellite) is some(layout)
    and are_flaws_of(
      flaws,
      layout,
      conversion_of(field, satellite),
      accepts_conversion(field, satellite),
      limits_of(field, satellite, mode),
    )
  claim is_limit_fault(field, satellite, mode, kind, source)
    == cites_for(flaws, field, satellite, mode, kind, source)

  prove cites_for(flaws, field, satellite, mode, kind, source)
    == ((has_flaw(flaws, kind, none) and decides_values(field, satellite, source))
      or any alarm: Alarm {
        has_flaw(flaws, kind, alarm) and source == limit_line(field, satellite, mode, alarm)
      })
}
