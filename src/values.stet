// Checks a field's conversion and its limits, and explains what's wrong with them.
import ./alarms { Alarm, Mapping, all_alarms }
import ./curve { Side }
import ./fleet { Field }
import ./report { Fault, Finding, Problem, Reason, Report }
import ./resolved {
  Resolved, accepts_conversion, conversion_of, have_same_limits, is_in_doubt, layout_of, limits_of,
}
import ./rules {
  decides_values, is_conversion_fault, is_limit_fault, is_value_fault, is_widest_line, limit_line,
}
import ./setting { Mode, Satellite, Source, are_together }

part proofs/values

// Some satellites that all send a field in the same modes.
pub data Senders { satellites: List<Satellite>, modes: List<Mode> }

pub spec fn is_about(finding: Finding, packet: Size, field: Size, satellites: [Satellite]) -> Bool {
  finding.fault.packet == packet
    and finding.fault.field == field
    and satellites.has(finding.satellite)
}

// Whether the same lines give two satellites their bits, conversion and unit.
spec fn convert_alike(field: Field, one: Satellite, other: Satellite) -> Bool {
  field.layout.is_same_for(one, other, none)
    and field.conversion.is_same_for(one, other, none)
    and field.unit.is_same_for(one, other, none)
}

spec fn limit_alike(field: Field, modes: [Mode], one: Satellite, other: Satellite) -> Bool {
  every mode in modes { have_same_limits(field, one, mode, other, mode) }
}

// Each group is judged by its first satellite, so it has to be split by every setting that's read.
pub fn check(field: Field, packet: Size, position: Size, senders: Senders, edit report: Report) {
  claim every finding: Finding {
    report.has(finding)
      == ((old report).has(finding)
        or (is_about(finding, packet, position, senders.satellites)
          and is_value_fault(field, senders.modes, finding)))
  }

  var groups: List<List<Satellite>> = [senders.satellites]
  field.layout.split(edit groups)
  field.conversion.split(edit groups)
  field.unit.split(edit groups)
  for at, group in groups {
    invariant every finding: Finding {
      report.has(finding)
        == ((old report).has(finding)
          or (is_about_any(finding, packet, position, groups[..at])
            and finding.mode is none
            and is_value_fault(field, senders.modes, finding)))
    }

    prove every satellite in group { are_together(groups, group[0], satellite) }
    check_conversion(field, packet, position, group, edit report)
  }

  spec before = report
  split_by_limits(field, senders.modes, edit groups)
  for at, group in groups {
    invariant every finding: Finding {
      report.has(finding)
        == (before.has(finding)
          or (is_about_any(finding, packet, position, groups[..at])
            and finding.mode is not none
            and is_value_fault(field, senders.modes, finding)))
    }

    prove every satellite in group { are_together(groups, group[0], satellite) }
    check_limits(field, packet, position, group, senders.modes, edit report)
  }
}

fn split_by_limits(field: Field, modes: [Mode], edit groups: List<List<Satellite>>) {
  claim every one: Satellite {
    every other: Satellite {
      are_together(groups, one, other)
        == (are_together(old groups, one, other) and limit_alike(field, modes, one, other))
    }
  }

  each_mode = modes.map(mode => some(mode))
  field.below.split(edit groups, each_mode)
  field.above.split(edit groups, each_mode)
  field.critical_below.split(edit groups, each_mode)
  field.critical_above.split(edit groups, each_mode)
}

fn check_conversion(
  field: Field,
  packet: Size,
  position: Size,
  group: [Satellite],
  edit report: Report,
) {
  proved require every satellite in group { convert_alike(field, group[0], satellite) }
  claim every finding: Finding {
    report.has(finding)
      == ((old report).has(finding)
        or (is_about(finding, packet, position, group)
          and finding.mode is none
          and finding.fault.problem is :faulty_conversion
          and not accepts_conversion(field, finding.satellite)
          and is_conversion_fault(field, finding.satellite, finding.source)))
  }

  prove every satellite in group {
    every source: Source? {
      is_conversion_fault(field, satellite, source) == is_conversion_fault(field, group[0], source)
    }
  }

  resolved = Resolved { field, satellite: group[0] }
  if not resolved.is_accepted() and conversion_reason(resolved) is some(reason) {
    report.add(Fault { packet, field: position, problem: :faulty_conversion }, reason, group)
  }
}

fn check_limits(
  field: Field,
  packet: Size,
  position: Size,
  group: [Satellite],
  modes: [Mode],
  edit report: Report,
) {
  proved require every satellite in group {
    convert_alike(field, group[0], satellite) and limit_alike(field, modes, group[0], satellite)
  }

  claim every finding: Finding {
    report.has(finding)
      == ((old report).has(finding)
        or (is_about(finding, packet, position, group)
          and finding.mode is not none
          and is_value_fault(field, modes, finding)))
  }

  faults = limit_faults(Resolved { field, satellite: group[0] }, modes)
  for (problem, reason), faulty_in in faults {
    report.add(Fault { packet, field: position, problem }, reason, group, faulty_in)
  }

  prove every finding: Finding {
    report.has(finding)
      == ((old report).has(finding)
        or (is_about(finding, packet, position, group)
          and finding.mode is some(mode)
          and lists_in(faults, mode, finding.fault.problem, finding.source)))
  }

  prove every finding: Finding {
    if group.has(finding.satellite) and finding.mode is some(mode) and modes.has(mode) {
      is_limit_fault(field, finding.satellite, mode, finding.fault.problem, finding.source)
        == is_limit_fault(field, group[0], mode, finding.fault.problem, finding.source)
    }
  } by {
    if finding.mode is some(mode) {
      has_same_limit_faults(
        field,
        group[0],
        mode,
        finding.satellite,
        mode,
        finding.fault.problem,
        finding.source,
      )
    }
  }
}

fn conversion_reason(field: Resolved) -> Reason? {
  claim every source: Source? {
    (result is some(reason) and reason.cites(source))
      == is_conversion_fault(field.field, field.satellite, source)
  }

  Reason { explanation: try explain_conversion(field), sources: field.value_sources() }
}

// Returns none if the conversion is sound.
fn explain_conversion(field: Resolved) -> Text? {
  claim (result is none) == field.conversion().is_sound(field.raws())

  limits = if field.is_accepted() {
    "It's accepted, but may hide a fault in these limits."
  } else {
    "The limits weren't checked."
  }

  match try field.conversion().fault(field.raws()) {
    :out_of_order(points) => "Raw {points.later} follows raw {points.earlier} in the table, whose raw values must increase. {limits}"
    :undefined(raws) => "The table has no value for raw {raws}. {limits}"
    :flat(value) => "Every raw value in {field.raws()} converts to {field.with_unit(value)}."
    :peak(point) => "It rises to {field.with_unit(point.value)} at raw {point.raw}, and then falls."
    :trough(point) =>
      "It falls to {field.with_unit(point.value)} at raw {point.raw}, and then rises."
  }
}

// Returns each fault of the field's limits, with the modes that have it.
fn limit_faults(field: Resolved, modes: [Mode]) -> Map<(Problem, Reason), List<Mode>> {
  claim every _, faulty_in in result { faulty_in.size > 0 }
  claim every mode: Mode {
    every problem: Problem {
      every source: Source? {
        lists_in(result, mode, problem, source)
          == (modes.has(mode)
            and is_limit_fault(field.field, field.satellite, mode, problem, source))
      }
    }
  }

  var found = Map<(Problem, Reason), List<Mode>>()
  groups = field.group_modes(modes)
  for at, alike in groups {
    invariant every mode: Mode {
      every problem: Problem {
        every source: Source? {
          lists_in(found, mode, problem, source)
            == ((any done in groups[..at] { done.has(mode) })
              and is_limit_fault(field.field, field.satellite, mode, problem, source))
        }
      }
    }

    prove every mode in alike {
      every problem: Problem {
        every source: Source? {
          is_limit_fault(field.field, field.satellite, mode, problem, source)
            == is_limit_fault(field.field, field.satellite, alike[0], problem, source)
        }
      }
    } by {
      has_same_limit_faults(
        field.field,
        field.satellite,
        alike[0],
        field.satellite,
        mode,
        problem,
        source,
      )
    }

    add_modes(edit found, faults_in(field, alike[0]), alike)
  }

  found
}

fn add_modes(
  edit found: Map<(Problem, Reason), List<Mode>>,
  faults: [(Problem, Reason)],
  modes: [Mode],
) {
  proved require modes.size > 0 and every _, faulty_in in found { faulty_in.size > 0 }
  claim every _, faulty_in in found { faulty_in.size > 0 }
  claim every mode: Mode {
    every problem: Problem {
      every source: Source? {
        lists_in(found, mode, problem, source)
          == (lists_in(old found, mode, problem, source)
            or (modes.has(mode) and lists(faults, problem, source)))
      }
    }
  }

  for fault in faults { found.get_or_insert(fault, []).extend(modes) }
}

fn faults_in(field: Resolved, mode: Mode) -> List<(Problem, Reason)> {
  claim every problem: Problem {
    every source: Source? {
      lists(result, problem, source)
        == is_limit_fault(field.field, field.satellite, mode, problem, source)
    }
  }

  // Accepting a conversion mustn't let a faulty limit pass as clean.
  if field.is_accepted() and field.may_hide_fault(mode) {
    return [(:faulty_conversion, hiding_reason(field, mode))]
  }

  // Any fault that this could hide is reported as a faulty conversion.
  verdict = field.judge(mode) else return []
  var faults = List<(Problem, Reason)>()
  for at, alarm in verdict.unreachable {
    invariant every problem: Problem {
      every source: Source? {
        lists(faults, problem, source)
          == (problem is :unreachable(done)
            and verdict.unreachable[..at].has(done)
            and is_limit_fault(field.field, field.satellite, mode, problem, source))
      }
    }

    faults.push((:unreachable(alarm), unreachable_reason(field, mode, alarm)))
  }

  if not verdict.has_normal_range {
    faults.push((:no_normal_range, never_normal_reason(field, mode, verdict.mapping)))
  }

  for at, side in verdict.masked {
    invariant every problem: Problem {
      every source: Source? {
        lists(faults, problem, source)
          == ((if problem is :masked(done) { verdict.masked[..at].has(done) } else { true })
            and is_limit_fault(field.field, field.satellite, mode, problem, source))
      }
    }

    faults.push((:masked(side), masked_reason(field, mode, side, verdict.mapping)))
  }

  faults
}

fn cited_limit(field: Resolved, mode: Mode, alarm: Alarm) -> (Text, Source) {
  (some(limit), some(source)) = (field.limit(alarm, mode), field.limit_source(alarm, mode))
    else panic("only an alarm that has a limit is reported")
  (field.with_unit(limit), source)
}

fn hiding_reason(field: Resolved, mode: Mode) -> Reason {
  claim every line: Source? {
    result.cites(line)
      == (decides_values(field.field, field.satellite, line) or any alarm: Alarm {
        limits_of(field.field, field.satellite, mode).on(alarm) is not none
          and line == limit_line(field.field, field.satellite, mode, alarm)
      })
  }

  limited = all_alarms.filter(alarm => field.limit(alarm, mode) is not none)
  prove every alarm: Alarm {
    limited.has(alarm) == (limits_of(field.field, field.satellite, mode).on(alarm) is not none)
  }

  Reason {
    explanation: explain_conversion(field) else panic("only a faulty table hides anything"),
    sources: sources_with(field, mode, limited),
  }
}

// The lines that decide the field's values, and then those of some of its limits.
fn sources_with(field: Resolved, mode: Mode, cited: [Alarm]) -> List<Source> {
  claim every line: Source {
    result.has(line)
      == (decides_values(field.field, field.satellite, line) or any alarm in cited {
        line == limit_line(field.field, field.satellite, mode, alarm)
      })
  }

  field.value_sources() + cited.filter_map(alarm => field.limit_source(alarm, mode))
}

fn unreachable_reason(field: Resolved, mode: Mode, alarm: Alarm) -> Reason {
  claim every line: Source? {
    result.cites(line)
      == (decides_values(field.field, field.satellite, line)
        or line == limit_line(field.field, field.satellite, mode, alarm))
  }

  curve = field.conversion().curve_over(field.raws()) else panic("its limits were judged")
  nearest = curve.extreme(field.raws(), alarm.side())
  (limit, source) = cited_limit(field, mode, alarm)
  extreme = if alarm.side() is :above { "highest" } else { "lowest" }
  Reason {
    explanation: "The limit is {limit}, but the {extreme} value is {field.with_unit(nearest.value)}, at raw {nearest.raw}.",
    sources: field.value_sources() + [source],
  }
}

// A limit that nothing sets off plays no part, so it isn't cited. Nor is the narrower of a side's
// two.
fn never_normal_reason(field: Resolved, mode: Mode, mapping: Mapping) -> Reason {
  proved require is_mapping_of(mapping, field.field, field.satellite, mode)
  claim every line: Source? {
    result.cites(line)
      == (decides_values(field.field, field.satellite, line) or any side: Side {
        is_widest_line(field.field, field.satellite, mode, side, line)
      })
  }

  var parts = List<Text>(), sources = field.value_sources()
  for side in Side.all {
    proof if layout_of(field.field, field.satellite) is some(layout)
        and conversion_of(field.field, field.satellite) is :curve(own) {
      alarms.mapping_decides(
        mapping,
        layout,
        own,
        limits_of(field.field, field.satellite, mode),
        side,
      )
    }

    alarm = mapping.wider(side)
    raws = mapping.firing(alarm)
    if raws.is_empty() { continue }

    (limit, source) = cited_limit(field, mode, alarm)
    parts.push("{raws} is {side.name} {limit}")
    sources.push(source)
  }

  Reason { explanation: "Raw {parts.join(", and raw ")}.", sources }
}

fn masked_reason(field: Resolved, mode: Mode, side: Side, mapping: Mapping) -> Reason {
  claim every line: Source? {
    result.cites(line)
      == (decides_values(field.field, field.satellite, line)
        or line == limit_line(field.field, field.satellite, mode, :warning(side))
        or line == limit_line(field.field, field.satellite, mode, :critical(side)))
  }

  raws = mapping.firing(:warning(side))
  (warning, warning_source) = cited_limit(field, mode, :warning(side))
  (critical, critical_source) = cited_limit(field, mode, :critical(side))
  Reason {
    explanation: "Raw {raws} is {side.name} {warning}, and also {side.name} the critical limit of {critical}.",
    sources: field.value_sources() + [warning_source, critical_source],
  }
}
