// Reports the faults of a field's conversion and limits, with each satellite's own lines.
import ./alarms { Alarm }
import ./flaws { Examiner, Flaw, are_flaws_of, has_flaw }
import ./fleet { Field }
import ./report { Fault, Finding, Problem, Reason, Report }
import ./resolved {
  Resolved, accepts_conversion, conversion_of, have_same_limits, is_in_doubt, layout_of, limits_of,
}
import ./rules { decides_values, is_conversion_fault, is_limit_fault, is_value_fault, limit_line }
import ./setting { Mode, Satellite, Source, are_together }

part proofs/values

// Some satellites that all send a field in the same modes.
pub data Senders { satellites: List<Satellite>, modes: List<Mode> }

pub spec fn is_about(finding: Finding, packet: Size, field: Size, satellites: [Satellite]) -> Bool {
  finding.fault.packet == packet
    and finding.fault.field == field
    and satellites.has(finding.satellite)
}

// Whether the same lines give two satellites their bits, conversion and unit.
spec fn convert_alike(field: Field, one: Satellite, other: Satellite) -> Bool {
  field.layout.is_same_for(one, other, none)
    and field.conversion.is_same_for(one, other, none)
    and field.unit.is_same_for(one, other, none)
}

spec fn limit_alike(field: Field, modes: [Mode], one: Satellite, other: Satellite) -> Bool {
  every mode in modes { have_same_limits(field, one, mode, other, mode) }
}

pub fn check(field: Field, packet: Size, position: Size, senders: Senders, edit report: Report) {
  claim every finding: Finding {
    report.has(finding)
      == ((old report).has(finding)
        or (is_about(finding, packet, position, senders.satellites)
          and is_value_fault(field, senders.modes, finding)))
  }

  var groups: List<List<Satellite>> = [senders.satellites]
  field.conversion.split(edit groups)
  for at, group in groups {
    invariant every finding: Finding {
      report.has(finding)
        == ((old report).has(finding)
          or (is_about_any(finding, packet, position, groups[..at])
            and is_value_fault(field, senders.modes, finding)))
    }

    prove every satellite in group { are_together(groups, group[0], satellite) }
    check_converted(field, packet, position, group, senders.modes, edit report)
  }
}

// Checks satellites that have the same `convert` line. Each group of them is judged by its first
// satellite, so it has to be split by every other setting that's read or cited.
fn check_converted(
  field: Field,
  packet: Size,
  position: Size,
  satellites: [Satellite],
  modes: [Mode],
  edit report: Report,
) {
  proved require every satellite in satellites {
    field.conversion.is_same_for(satellites[0], satellite, none)
  }

  claim every finding: Finding {
    report.has(finding)
      == ((old report).has(finding)
        or (is_about(finding, packet, position, satellites)
          and is_value_fault(field, modes, finding)))
  }

  first = Resolved { field, satellite: satellites[0] }
  var examiner = Examiner.new(first.conversion(), first.is_accepted())
  var groups: List<List<Satellite>> = [satellites]
  field.layout.split(edit groups)
  field.unit.split(edit groups)
  for at, group in groups {
    invariant every finding: Finding {
      report.has(finding)
        == ((old report).has(finding)
          or (is_about_any(finding, packet, position, groups[..at])
            and finding.mode is none
            and is_value_fault(field, modes, finding)))
    }

    prove every satellite in group { are_together(groups, group[0], satellite) }
    check_conversion(field, packet, position, group, edit examiner, edit report)
  }

  spec before = report
  split_by_limits(field, modes, edit groups)
  for at, group in groups {
    invariant every finding: Finding {
      report.has(finding)
        == (before.has(finding)
          or (is_about_any(finding, packet, position, groups[..at])
            and finding.mode is not none
            and is_value_fault(field, modes, finding)))
    }

    prove every satellite in group { are_together(groups, group[0], satellite) }
    check_limits(field, packet, position, group, modes, edit examiner, edit report)
  }
}

fn split_by_limits(field: Field, modes: [Mode], edit groups: List<List<Satellite>>) {
  claim every one: Satellite {
    every other: Satellite {
      are_together(groups, one, other)
        == (are_together(old groups, one, other) and limit_alike(field, modes, one, other))
    }
  }

  each_mode = modes.map(mode => some(mode))
  field.below.split(edit groups, each_mode)
  field.above.split(edit groups, each_mode)
  field.critical_below.split(edit groups, each_mode)
  field.critical_above.split(edit groups, each_mode)
}

fn check_conversion(
  field: Field,
  packet: Size,
  position: Size,
  group: [Satellite],
  edit examiner: Examiner,
  edit report: Report,
) {
  proved require every satellite in group { is_for(examiner, field, satellite) }
  proved require every satellite in group { convert_alike(field, group[0], satellite) }
  claim every finding: Finding {
    report.has(finding)
      == ((old report).has(finding)
        or (is_about(finding, packet, position, group)
          and finding.mode is none
          and finding.fault.problem is :faulty_conversion
          and not accepts_conversion(field, finding.satellite)
          and is_conversion_fault(field, finding.satellite, finding.source)))
  }

  prove every satellite in group {
    every source: Source? {
      is_conversion_fault(field, satellite, source) == is_conversion_fault(field, group[0], source)
    }
  }

  resolved = Resolved { field, satellite: group[0] }
  if not resolved.is_accepted()
      and examiner.conversion_fault(resolved.scale()) is some(explanation) {
    reason = Reason { explanation, sources: resolved.value_sources() }
    report.add(Fault { packet, field: position, problem: :faulty_conversion }, reason, group)
  }
}

fn check_limits(
  field: Field,
  packet: Size,
  position: Size,
  group: [Satellite],
  modes: [Mode],
  edit examiner: Examiner,
  edit report: Report,
) {
  proved require every satellite in group { is_for(examiner, field, satellite) }
  proved require every satellite in group {
    convert_alike(field, group[0], satellite) and limit_alike(field, modes, group[0], satellite)
  }

  claim every finding: Finding {
    report.has(finding)
      == ((old report).has(finding)
        or (is_about(finding, packet, position, group)
          and finding.mode is not none
          and is_value_fault(field, modes, finding)))
  }

  faults = limit_faults(Resolved { field, satellite: group[0] }, modes, edit examiner)
  for (problem, reason), faulty_in in faults {
    report.add(Fault { packet, field: position, problem }, reason, group, faulty_in)
  }

  prove every finding: Finding {
    report.has(finding)
      == ((old report).has(finding)
        or (is_about(finding, packet, position, group)
          and finding.mode is some(mode)
          and lists_in(faults, mode, finding.fault.problem, finding.source)))
  }

  prove every finding: Finding {
    if group.has(finding.satellite) and finding.mode is some(mode) and modes.has(mode) {
      is_limit_fault(field, finding.satellite, mode, finding.fault.problem, finding.source)
        == is_limit_fault(field, group[0], mode, finding.fault.problem, finding.source)
    }
  } by {
    if finding.mode is some(mode) {
      has_same_limit_faults(
        field,
        group[0],
        mode,
        finding.satellite,
        mode,
        finding.fault.problem,
        finding.source,
      )
    }
  }
}

// Returns each fault of the field's limits, with the modes that have it.
fn limit_faults(
  field: Resolved,
  modes: [Mode],
  edit examiner: Examiner,
) -> Map<(Problem, Reason), List<Mode>> {
  proved require is_for(examiner, field.field, field.satellite)
  claim every _, faulty_in in result { faulty_in.size > 0 }
  claim every mode: Mode {
    every problem: Problem {
      every source: Source? {
        lists_in(result, mode, problem, source)
          == (modes.has(mode)
            and is_limit_fault(field.field, field.satellite, mode, problem, source))
      }
    }
  }

  var found = Map<(Problem, Reason), List<Mode>>()
  groups = field.group_modes(modes)
  for at, alike in groups {
    invariant every mode: Mode {
      every problem: Problem {
        every source: Source? {
          lists_in(found, mode, problem, source)
            == ((any done in groups[..at] { done.has(mode) })
              and is_limit_fault(field.field, field.satellite, mode, problem, source))
        }
      }
    }

    prove every mode in alike {
      every problem: Problem {
        every source: Source? {
          is_limit_fault(field.field, field.satellite, mode, problem, source)
            == is_limit_fault(field.field, field.satellite, alike[0], problem, source)
        }
      }
    } by {
      has_same_limit_faults(
        field.field,
        field.satellite,
        alike[0],
        field.satellite,
        mode,
        problem,
        source,
      )
    }

    add_modes(edit found, faults_in(field, alike[0], edit examiner), alike)
  }

  found
}

fn add_modes(
  edit found: Map<(Problem, Reason), List<Mode>>,
  faults: [(Problem, Reason)],
  modes: [Mode],
) {
  proved require modes.size > 0 and every _, faulty_in in found { faulty_in.size > 0 }
  claim every _, faulty_in in found { faulty_in.size > 0 }
  claim every mode: Mode {
    every problem: Problem {
      every source: Source? {
        lists_in(found, mode, problem, source)
          == (lists_in(old found, mode, problem, source)
            or (modes.has(mode) and lists(faults, problem, source)))
      }
    }
  }

  for fault in faults { found.get_or_insert(fault, []).extend(modes) }
}

fn faults_in(field: Resolved, mode: Mode, edit examiner: Examiner) -> List<(Problem, Reason)> {
  proved require is_for(examiner, field.field, field.satellite)
  claim every problem: Problem {
    every source: Source? {
      lists(result, problem, source)
        == is_limit_fault(field.field, field.satellite, mode, problem, source)
    }
  }

  flaws = examiner.flaws(field.scale(), field.limits(mode))
  prove every problem: Problem {
    every source: Source? {
      is_limit_fault(field.field, field.satellite, mode, problem, source)
        == cites_for(flaws, field.field, field.satellite, mode, problem, source)
    }
  } by {
    flaws_decide(flaws, field.field, field.satellite, mode, problem, source)
  }

  cite(field, mode, flaws)
}

fn cite(field: Resolved, mode: Mode, flaws: [Flaw]) -> List<(Problem, Reason)> {
  claim every problem: Problem {
    every source: Source? {
      lists(result, problem, source)
        == cites_for(flaws, field.field, field.satellite, mode, problem, source)
    }
  }

  flaws.map(flaw => {
    sources = sources_with(field, mode, flaw.cited)
    (flaw.problem, Reason { explanation: flaw.explanation, sources })
  })
}

// The lines that decide the field's values, and then those of some of its limits.
fn sources_with(field: Resolved, mode: Mode, cited: [Alarm]) -> List<Source> {
  claim every line: Source {
    result.has(line)
      == (decides_values(field.field, field.satellite, line) or any alarm in cited {
        line == limit_line(field.field, field.satellite, mode, alarm)
      })
  }

  field.value_sources() + cited.filter_map(alarm => field.limit_source(alarm, mode))
}
