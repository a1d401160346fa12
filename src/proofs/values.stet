part of values

spec fn is_about_any(
  finding: Finding,
  packet: Size,
  field: Size,
  groups: [List<Satellite>],
) -> Bool {
  finding.fault.packet == packet
    and finding.fault.field == field
    and are_together(groups, finding.satellite, finding.satellite)
}

spec fn lists(faults: [(Problem, Reason)], problem: Problem, source: Source?) -> Bool {
  any fault in faults { fault.0 == problem and fault.1.cites(source) }
}

spec fn lists_in(
  faults: Map<(Problem, Reason), List<Mode>>,
  mode: Mode,
  problem: Problem,
  source: Source?,
) -> Bool {
  any fault, modes in faults {
    fault.0 == problem and fault.1.cites(source) and modes.has(mode)
  }
}

proof fn has_same_limit_faults(
  field: Field,
  one: Satellite,
  mode: Mode,
  other: Satellite,
  other_mode: Mode,
  problem: Problem,
  source: Source?,
) {
  claim if convert_alike(field, one, other)
      and have_same_limits(field, one, mode, other, other_mode) {
    is_limit_fault(field, one, mode, problem, source)
      == is_limit_fault(field, other, other_mode, problem, source)
  }

  // The same lines give the same limits, and so the same alarms. Only the citations are left.
  if have_same_limits(field, one, mode, other, other_mode) {
    prove identical(limits_of(field, one, mode), limits_of(field, other, other_mode))
    prove every alarm: Alarm {
      limit_line(field, one, mode, alarm) == limit_line(field, other, other_mode, alarm)
    }

    prove if convert_alike(field, one, other) {
      is_in_doubt(field, one, mode) == is_in_doubt(field, other, other_mode)
    }
  }
}

spec fn is_mapping_of(mapping: Mapping, field: Field, satellite: Satellite, mode: Mode) -> Bool {
  layout_of(field, satellite) is some(layout)
    and conversion_of(field, satellite) is :curve(own)
    and mapping.is_right(layout, own, limits_of(field, satellite, mode))
}
