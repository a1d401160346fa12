// Reports the faults of a field's conversion and limits, with each satellite's own lines.
//
// A limit gets from its line to the report in five steps:
// 1. A `Resolved` is a field on one satellite. It looks up the `Limits` that apply in a mode.
// 2. alarms.judge maps those onto raw values. Its `Verdict` says which alarms are unreachable or
//    masked, and whether any raw value is normal.
// 3. flaws.stet words each thing that's wrong as a `Flaw`. That has a `FaultKind`, and names alarms
//    but no lines, so it serves every satellite whose lines say the same.
// 4. This module looks up one satellite's lines for those alarms. The explanation and the lines are
//    a `Reason`, and a flaw with its reason is a `CitedFlaw`.
// 5. The report lists the reason, with its satellites and modes, under a `Fault`, which is one kind
//    of fault in one field.
//
// A `ConversionFault` is what's wrong with a conversion by itself. flaws.stet words that too, and
// it goes straight into a reason, with no modes.
//
// A `Finding` is never built when the program runs. It's how claims speak of a report: one fault on
// one satellite, with at most one mode and one cited line. rules.stet says which findings are true.
import ./alarms { Alarm, all_alarms }
import ./flaws { Examiner, Flaw, are_flaws_of, has_flaw }
import ./fleet { Field }
import ./report { Fault, Finding, FaultKind, Reason, Report }
import ./resolved {
  Resolved, accepts_conversion, conversion_of, have_same_limits, layout_of, limits_of,
}
import ./rules { decides_values, is_conversion_fault, is_limit_fault, is_value_fault, limit_line }
import ./setting { Mode, Satellite, Source, are_together }

part proofs/values

// Some satellites that all send a field in the same modes.
pub data Senders { satellites: List<Satellite>, modes: List<Mode> }

// A flaw with the lines that one satellite has for it.
data CitedFlaw { kind: FaultKind, reason: Reason }

// Whether the same lines give two satellites their bits, conversion and unit.
spec fn convert_alike(field: Field, one: Satellite, other: Satellite) -> Bool {
  field.layout.is_same_for(one, other, none)
    and field.conversion.is_same_for(one, other, none)
    and field.unit.is_same_for(one, other, none)
}

spec fn limit_alike(field: Field, modes: [Mode], one: Satellite, other: Satellite) -> Bool {
  every mode in modes { have_same_limits(field, one, mode, other, mode) }
}

pub fn check(field: Field, packet_at: Size, field_at: Size, senders: Senders, edit report: Report) {
  claim every finding: Finding {
    report.has(finding)
      == ((old report).has(finding)
        or (finding.is_about(packet_at, field_at, senders.satellites)
          and is_value_fault(field, senders.modes, finding)))
  }

  var groups: List<List<Satellite>> = [senders.satellites]
  field.conversion.split(edit groups)
  for at, group in groups {
    invariant every finding: Finding {
      report.has(finding)
        == ((old report).has(finding)
          or (is_about_any(finding, packet_at, field_at, groups[..at])
            and is_value_fault(field, senders.modes, finding)))
    }

    prove every satellite in group { are_together(groups, group[0], satellite) }
    check_same_convert_line(field, packet_at, field_at, group, senders.modes, edit report)
  }
}

// Checks satellites that have the same `convert` line. Each group of them is judged by its first
// satellite, so it has to be split by every other setting that's read or cited.
fn check_same_convert_line(
  field: Field,
  packet_at: Size,
  field_at: Size,
  satellites: [Satellite],
  modes: [Mode],
  edit report: Report,
) {
  proved require every satellite in satellites {
    field.conversion.is_same_for(satellites[0], satellite, none)
  }

  claim every finding: Finding {
    report.has(finding)
      == ((old report).has(finding)
        or (finding.is_about(packet_at, field_at, satellites)
          and is_value_fault(field, modes, finding)))
  }

  first = Resolved { field, satellite: satellites[0] }
  var examiner = Examiner.new(first.conversion(), first.is_accepted())
  var groups: List<List<Satellite>> = [satellites]
  field.layout.split(edit groups)
  field.unit.split(edit groups)
  for at, group in groups {
    invariant every finding: Finding {
      report.has(finding)
        == ((old report).has(finding)
          or (is_about_any(finding, packet_at, field_at, groups[..at])
            and finding.mode is none
            and is_value_fault(field, modes, finding)))
    }

    prove every satellite in group { are_together(groups, group[0], satellite) }
    report_faulty_conversion(field, packet_at, field_at, group, edit examiner, edit report)
  }

  spec before = report
  split_by_limits(field, modes, edit groups)
  for at, group in groups {
    invariant every finding: Finding {
      report.has(finding)
        == (before.has(finding)
          or (is_about_any(finding, packet_at, field_at, groups[..at])
            and finding.mode is not none
            and is_value_fault(field, modes, finding)))
    }

    prove every satellite in group { are_together(groups, group[0], satellite) }
    report_limit_flaws(field, packet_at, field_at, group, modes, edit examiner, edit report)
  }
}

fn split_by_limits(field: Field, modes: [Mode], edit groups: List<List<Satellite>>) {
  claim every one: Satellite {
    every other: Satellite {
      are_together(groups, one, other)
        == (are_together(old groups, one, other) and limit_alike(field, modes, one, other))
    }
  }

  each_mode = modes.map(mode => some(mode))
  for done, alarm in all_alarms {
    invariant every one: Satellite {
      every other: Satellite {
        are_together(groups, one, other)
          == (are_together(old groups, one, other) and every earlier in all_alarms[..done] {
            field.limits.on(earlier).is_same_in(each_mode, one, other)
          })
      }
    }

    field.limits.get(alarm).split(edit groups, each_mode)
  }
}

fn report_faulty_conversion(
  field: Field,
  packet_at: Size,
  field_at: Size,
  group: [Satellite],
  edit examiner: Examiner,
  edit report: Report,
) {
  proved require every satellite in group { is_for(examiner, field, satellite) }
  proved require every satellite in group { convert_alike(field, group[0], satellite) }
  claim every finding: Finding {
    report.has(finding)
      == ((old report).has(finding)
        or (finding.is_about(packet_at, field_at, group)
          and finding.mode is none
          and finding.fault.kind is :faulty_conversion
          and not accepts_conversion(field, finding.satellite)
          and is_conversion_fault(field, finding.satellite, finding.source)))
  }

  prove every satellite in group {
    every source: Source? {
      is_conversion_fault(field, satellite, source) == is_conversion_fault(field, group[0], source)
    }
  }

  resolved = Resolved { field, satellite: group[0] }
  if not resolved.is_accepted() and examiner.explanation(resolved.scale()) is some(explanation) {
    reason = Reason { explanation, sources: resolved.value_sources() }
    report.add(Fault { packet_at, field_at, kind: :faulty_conversion }, reason, group)
  }
}

fn report_limit_flaws(
  field: Field,
  packet_at: Size,
  field_at: Size,
  group: [Satellite],
  modes: [Mode],
  edit examiner: Examiner,
  edit report: Report,
) {
  proved require every satellite in group { is_for(examiner, field, satellite) }
  proved require every satellite in group {
    convert_alike(field, group[0], satellite) and limit_alike(field, modes, group[0], satellite)
  }

  claim every finding: Finding {
    report.has(finding)
      == ((old report).has(finding)
        or (finding.is_about(packet_at, field_at, group)
          and finding.mode is not none
          and is_value_fault(field, modes, finding)))
  }

  by_flaw = modes_by_cited_flaw(Resolved { field, satellite: group[0] }, modes, edit examiner)
  for flaw, faulty_in in by_flaw {
    report.add(Fault { packet_at, field_at, kind: flaw.kind }, flaw.reason, group, faulty_in)
  }

  prove every finding: Finding {
    report.has(finding)
      == ((old report).has(finding)
        or (finding.is_about(packet_at, field_at, group)
          and finding.mode is some(mode)
          and lists_in(by_flaw, mode, finding.fault.kind, finding.source)))
  }

  prove every finding: Finding {
    if group.has(finding.satellite) and finding.mode is some(mode) and modes.has(mode) {
      is_limit_fault(field, finding.satellite, mode, finding.fault.kind, finding.source)
        == is_limit_fault(field, group[0], mode, finding.fault.kind, finding.source)
    }
  } by {
    if finding.mode is some(mode) {
      has_same_limit_faults(
        field,
        group[0],
        mode,
        finding.satellite,
        mode,
        finding.fault.kind,
        finding.source,
      )
    }
  }
}

// Returns each flaw in one satellite's limits, with the modes that have it.
fn modes_by_cited_flaw(
  resolved: Resolved,
  modes: [Mode],
  edit examiner: Examiner,
) -> Map<CitedFlaw, List<Mode>> {
  proved require is_for(examiner, resolved.field, resolved.satellite)
  claim every _, faulty_in in result { faulty_in.size > 0 }
  claim every mode: Mode {
    every kind: FaultKind {
      every source: Source? {
        lists_in(result, mode, kind, source)
          == (modes.has(mode)
            and is_limit_fault(resolved.field, resolved.satellite, mode, kind, source))
      }
    }
  }

  var found = Map<CitedFlaw, List<Mode>>()
  groups = resolved.group_modes(modes)
  for at, alike in groups {
    invariant every mode: Mode {
      every kind: FaultKind {
        every source: Source? {
          lists_in(found, mode, kind, source)
            == ((any done in groups[..at] { done.has(mode) })
              and is_limit_fault(resolved.field, resolved.satellite, mode, kind, source))
        }
      }
    }

    prove every mode in alike {
      every kind: FaultKind {
        every source: Source? {
          is_limit_fault(resolved.field, resolved.satellite, mode, kind, source)
            == is_limit_fault(resolved.field, resolved.satellite, alike[0], kind, source)
        }
      }
    } by {
      has_same_limit_faults(
        resolved.field,
        resolved.satellite,
        alike[0],
        resolved.satellite,
        mode,
        kind,
        source,
      )
    }

    add_modes(edit found, cited_flaws_in(resolved, alike[0], edit examiner), alike)
  }

  found
}

fn add_modes(edit found: Map<CitedFlaw, List<Mode>>, cited_flaws: [CitedFlaw], modes: [Mode]) {
  proved require modes.size > 0 and every _, faulty_in in found { faulty_in.size > 0 }
  claim every _, faulty_in in found { faulty_in.size > 0 }
  claim every mode: Mode {
    every kind: FaultKind {
      every source: Source? {
        lists_in(found, mode, kind, source)
          == (lists_in(old found, mode, kind, source)
            or (modes.has(mode) and lists(cited_flaws, kind, source)))
      }
    }
  }

  for flaw in cited_flaws { found.get_or_insert(flaw, []).extend(modes) }
}

fn cited_flaws_in(resolved: Resolved, mode: Mode, edit examiner: Examiner) -> List<CitedFlaw> {
  proved require is_for(examiner, resolved.field, resolved.satellite)
  claim every kind: FaultKind {
    every source: Source? {
      lists(result, kind, source)
        == is_limit_fault(resolved.field, resolved.satellite, mode, kind, source)
    }
  }

  flaws = examiner.flaws(resolved.scale(), resolved.limits(mode))
  prove every kind: FaultKind {
    every source: Source? {
      is_limit_fault(resolved.field, resolved.satellite, mode, kind, source)
        == cites_for(flaws, resolved.field, resolved.satellite, mode, kind, source)
    }
  } by {
    flaws_decide(flaws, resolved.field, resolved.satellite, mode, kind, source)
  }

  cite(resolved, mode, flaws)
}

fn cite(resolved: Resolved, mode: Mode, flaws: [Flaw]) -> List<CitedFlaw> {
  claim every kind: FaultKind {
    every source: Source? {
      lists(result, kind, source)
        == cites_for(flaws, resolved.field, resolved.satellite, mode, kind, source)
    }
  }

  flaws.map(flaw => {
    sources = sources_with(resolved, mode, flaw.cited)
    CitedFlaw { kind: flaw.kind, reason: Reason { explanation: flaw.explanation, sources } }
  })
}

// The lines that decide the field's values, and then those of some of its limits.
fn sources_with(resolved: Resolved, mode: Mode, cited: [Alarm]) -> List<Source> {
  claim every line: Source {
    result.has(line)
      == (decides_values(resolved.field, resolved.satellite, line) or any alarm in cited {
        line == limit_line(resolved.field, resolved.satellite, mode, alarm)
      })
  }

  resolved.value_sources() + cited.filter_map(alarm => resolved.limit_source(alarm, mode))
}
