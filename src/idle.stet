// Finds the limits that are written for a mode in which their field isn't sent.
import ./alarms { all_alarms }
import ./condition { Condition }
import ./fleet { Fleet, Packet }
import ./fraction { Fraction }
import ./presence { is_condition_of }
import ./report { Fault, Finding, Reason, Report }
import ./rules { decides_sending, has_limit_for, limit_line }
import ./setting { Mode, Satellite, Setting, Source, are_together }

part proofs/idle

// Checks one field on satellites that lay its packet out alike, and send it in `sent_in`.
pub fn check(
  fleet: Fleet,
  packet_at: Size,
  field_at: Size,
  group: [Satellite],
  condition: Condition,
  sent_in: [Mode],
  edit report: Report,
) {
  proved require packet_at < fleet.packets.size and field_at < fleet.packets[packet_at].fields.size
  proved require group.size > 0 and sent_in.is_sorted()
  proved require is_condition_of(condition, fleet.packets[packet_at], group[0], field_at)
  claim every finding: Finding {
    report.has(finding)
      == ((old report).has(finding)
        or (finding.is_about(packet_at, field_at, group)
          and is_idle_outside(fleet.packets[packet_at], group[0], sent_in, finding)))
  }

  packet = fleet.packets[packet_at]
  for done, alarm in all_alarms {
    invariant every finding: Finding {
      report.has(finding)
        == ((old report).has(finding)
          or (finding.is_about(packet_at, field_at, group)
            and finding.fault.kind is :idle(checked)
            and all_alarms[..done].has(checked)
            and is_idle_outside(packet, group[0], sent_in, finding)))
    }

    limit = packet.fields[field_at].limits.get(alarm)
    silent_in = silent_modes(limit, sent_in)
    if silent_in.is_empty() { continue }

    sending = Reason {
      explanation: "It's sent only in {fleet.name_modes(sent_in)}.",
      sources: presence.deciding_sources(packet, group[0], field_at, condition),
    }

    fault = Fault { packet_at, field_at, kind: :idle(alarm) }
    report_limits(limit, silent_in, group, fault, sending, edit report)
  }
}

// Returns the modes that some line names, and in which the field isn't sent. Most limits have none.
fn silent_modes(limit: Setting<Fraction?>, sent_in: [Mode]) -> List<Mode> {
  proved require sent_in.is_sorted()
  claim every mode: Mode {
    result.has(mode) == (limit.named_modes.has(mode) and not sent_in.has(mode))
  }

  limit.named_modes.filter_map(mode => if is_among(mode, sent_in) { none } else { mode })
}

fn is_among(mode: Mode, modes: [Mode]) -> Bool {
  proved require modes.is_sorted()
  claim result == modes.has(mode)

  modes.get(modes.partition_point(other => other < mode)) == mode
}

// Reports each satellite's limits for these modes, with the limit's line added to the reason.
fn report_limits(
  limit: Setting<Fraction?>,
  modes: [Mode],
  group: [Satellite],
  fault: Fault,
  sending: Reason,
  edit report: Report,
) {
  claim every finding: Finding {
    report.has(finding)
      == ((old report).has(finding)
        or (finding.fault == fault
          and group.has(finding.satellite)
          and cites_limit(limit, finding.satellite, modes, sending, finding)))
  }

  var groups: List<List<Satellite>> = [group]
  limit.split(edit groups, modes.map(mode => some(mode)))
  for done, alike in groups {
    invariant every finding: Finding {
      report.has(finding)
        == ((old report).has(finding)
          or (finding.fault == fault
            and are_together(groups[..done], finding.satellite, finding.satellite)
            and cites_limit(limit, finding.satellite, modes, sending, finding)))
    }

    report_alike(limit, modes, alike, fault, sending, edit report)
  }
}

fn report_alike(
  limit: Setting<Fraction?>,
  modes: [Mode],
  group: [Satellite],
  fault: Fault,
  sending: Reason,
  edit report: Report,
) {
  proved require every satellite in group {
    every mode in modes { limit.is_same_for(group[0], satellite, mode) }
  }

  claim every finding: Finding {
    report.has(finding)
      == ((old report).has(finding)
        or (finding.fault == fault
          and group.has(finding.satellite)
          and cites_limit(limit, finding.satellite, modes, sending, finding)))
  }

  by_line = modes.group_by(mode => written_limit(limit, group[0], mode))
  for line, idle_in in by_line {
    invariant every finding: Finding {
      report.has(finding)
        == ((old report).has(finding)
          or (finding.fault == fault
            and group.has(finding.satellite)
            and cites_limit(limit, group[0], modes, sending, finding)
            and finding.mode is some(mode)
            and not _rest.has(limit.resolve(group[0], mode)?.source)))
    }

    source = line else continue
    var reason = copy sending
    reason.sources.push(source)
    report.add(fault, reason, group, idle_in)
  }
}

// Returns the line that applies in a mode, if it names that mode and doesn't turn the limit off.
fn written_limit(limit: Setting<Fraction?>, satellite: Satellite, mode: Mode) -> Source? {
  stated = try limit.resolve(satellite, mode)
  is_written = stated.content is not none and limit.names_mode(satellite, mode)
  if is_written { stated.source } else { none }
}
