// Runs every check on every satellite.
import ./condition { Condition }
import ./fleet { Field, Fleet, Packet }
import ./idle { is_idle_outside }
import ./overlap
import ./presence { are_conditions_of, is_condition_of, lay_out_alike }
import ./report { Fault, Finding, Reason, Report }
import ./rules {
  decides_sending, is_idle, is_impossible, is_overlap, is_sent_in, has_faulty_values, is_true,
  is_value_fault,
}
import ./setting { Mode, Satellite, Source, are_together }
import ./values { Senders }

part proofs/checker

// Who sends a field in which modes.
type SendersByModes = Map<List<Mode>, List<Satellite>>

pub fn check(fleet: Fleet) -> Report {
  // Each satellite is listed under just the faults that it has, with just the lines behind them.
  claim every finding: Finding { result.has(finding) == is_true(fleet, finding) }

  // Nobody is sent to edit a line that's only for other satellites, or only for other modes.
  claim every finding: Finding {
    if result.has(finding) and finding.source is some(source) {
      any field in fleet.packets[finding.fault.packet_at].fields {
        field.has_line_for(finding.satellite, finding.mode, source)
      }
    }
  } by {
    if is_true(fleet, finding) { cites_own_line(fleet, finding) }
  }

  var report = Report.new()
  for packet_at in 0..fleet.packets.size {
    invariant every finding: Finding {
      report.has(finding) == (finding.fault.packet_at < packet_at and is_true(fleet, finding))
    }

    check_packet(fleet, packet_at, edit report)
  }

  report
}

fn check_packet(fleet: Fleet, packet_at: Size, edit report: Report) {
  claim every finding: Finding {
    report.has(finding)
      == ((old report).has(finding)
        or (finding.fault.packet_at == packet_at and is_true(fleet, finding)))
  }

  packet = fleet.packets[packet_at]
  groups = group_by_layout(fleet, packet)
  var senders = List.filled(packet.fields.size, Map<List<Mode>, List<Satellite>>())
  for done, group in groups {
    invariant every finding: Finding {
      report.has(finding)
        == ((old report).has(finding)
          or (finding.fault.packet_at == packet_at
            and are_together(groups[..done], finding.satellite, finding.satellite)
            and (is_overlap(packet, finding) or has_faulty_sending(fleet, packet, finding))))
    }

    invariant every finding: Finding {
      is_due(packet, senders, finding)
        == (are_together(groups[..done], finding.satellite, finding.satellite)
          and has_faulty_values(fleet, packet, finding))
    }

    prove every other in group { are_together(groups, group[0], other) }
    conditions = presence.conditions(packet, group[0])
    overlap.check(fleet, packet_at, group, conditions, edit report)
    check_sending(fleet, packet_at, group, conditions, edit senders, edit report)
  }

  check_values(packet, packet_at, senders, edit report)
}

// Reports the fields that a group can never send. For the rest, it reports the group's idle alarms,
// and adds it to their senders.
fn check_sending(
  fleet: Fleet,
  packet_at: Size,
  group: [Satellite],
  conditions: [Condition],
  edit senders: List<SendersByModes>,
  edit report: Report,
) {
  proved require packet_at < fleet.packets.size and senders.size == conditions.size
  proved require are_conditions_of(conditions, fleet.packets[packet_at], group)
  claim senders.size == old senders.size
  claim every finding: Finding {
    report.has(finding)
      == ((old report).has(finding)
        or (finding.fault.packet_at == packet_at
          and group.has(finding.satellite)
          and has_faulty_sending(fleet, fleet.packets[packet_at], finding)))
  }

  claim every finding: Finding {
    is_due(fleet.packets[packet_at], senders, finding)
      == (is_due(fleet.packets[packet_at], old senders, finding)
        or (group.has(finding.satellite)
          and has_faulty_values(fleet, fleet.packets[packet_at], finding)))
  }

  packet = fleet.packets[packet_at]
  satellite = group[0]
  for field_at, condition in conditions {
    invariant every finding: Finding {
      report.has(finding)
        == ((old report).has(finding)
          or (finding.fault.packet_at == packet_at
            and finding.fault.field_at < field_at
            and group.has(finding.satellite)
            and has_faulty_sending(fleet, packet, finding)))
    }

    invariant every finding: Finding {
      is_due(packet, senders, finding)
        == (is_due(packet, old senders, finding)
          or (finding.fault.field_at < field_at
            and group.has(finding.satellite)
            and has_faulty_values(fleet, packet, finding)))
    }

    modes = presence.modes_of(fleet, condition)
    prove every finding: Finding {
      if finding.fault.field_at == field_at and group.has(finding.satellite) {
        follows_modes(fleet, packet, satellite, modes, finding)
      }
    } by {
      modes_decide(fleet, packet, satellite, condition, modes, finding)
    }

    if not modes.is_empty() {
      add_senders(packet, field_at, modes, group, edit senders)
      idle.check(fleet, packet_at, field_at, group, condition, modes, edit report)
    } else if not packet.fields[field_at].is_switched_off(satellite) {
      reason = impossible_reason(packet, satellite, field_at, condition)
      report.add(Fault { packet_at, field_at, kind: :never_sent }, reason, group)
    }
  }
}

fn add_senders(
  packet: Packet,
  field_at: Size,
  modes: List<Mode>,
  group: [Satellite],
  edit senders: List<SendersByModes>,
) {
  proved require field_at < packet.fields.size
  claim senders.size == old senders.size
  claim every finding: Finding {
    is_due(packet, senders, finding)
      == (is_due(packet, old senders, finding)
        or (finding.fault.field_at == field_at
          and group.has(finding.satellite)
          and is_value_fault(packet.fields[field_at], modes, finding)))
  }

  senders[field_at].get_or_insert(modes, []).extend(group)
}

fn impossible_reason(
  packet: Packet,
  satellite: Satellite,
  field_at: Size,
  condition: Condition,
) -> Reason {
  proved require is_condition_of(condition, packet, satellite, field_at)
  claim every source: Source? {
    result.cites(source) == decides_sending(packet, satellite, field_at, source)
  }

  Reason {
    explanation: presence.explain_impossible(packet, satellite, condition),
    sources: presence.deciding_sources(packet, satellite, field_at, condition),
  }
}

fn check_values(packet: Packet, packet_at: Size, senders: [SendersByModes], edit report: Report) {
  claim every finding: Finding {
    report.has(finding)
      == ((old report).has(finding)
        or (finding.fault.packet_at == packet_at and is_due(packet, senders, finding)))
  }

  for field_at, field in packet.fields {
    invariant every finding: Finding {
      report.has(finding)
        == ((old report).has(finding)
          or (finding.fault.packet_at == packet_at
            and finding.fault.field_at < field_at
            and is_due(packet, senders, finding)))
    }

    spec before = report
    by_modes = senders[field_at]
    for modes, satellites in by_modes {
      invariant every finding: Finding {
        report.has(finding)
          == (before.has(finding) or any done, listed in by_modes {
            not _rest.has(done)
              and finding.is_about(packet_at, field_at, listed)
              and is_value_fault(field, done, finding)
          })
      }

      values.check(field, packet_at, field_at, Senders { satellites, modes }, edit report)
    }
  }
}

// The satellites of one group lay the packet out alike, so the first stands for them all.
fn group_by_layout(fleet: Fleet, packet: Packet) -> List<List<Satellite>> {
  claim every one: Satellite {
    every other: Satellite {
      are_together(result, one, other)
        == (fleet.has(one) and fleet.has(other) and lay_out_alike(packet, one, other))
    }
  }

  var groups: List<List<Satellite>> = [fleet.all_satellites()]
  for at, field in packet.fields {
    invariant every one: Satellite {
      every other: Satellite {
        are_together(groups, one, other)
          == (fleet.has(one) and fleet.has(other) and every done in packet.fields[..at] {
            done.layout.is_same_for(one, other, none) and done.sending.is_same_for(one, other, none)
          })
      }
    }

    field.layout.split(edit groups)
    field.sending.split(edit groups)
  }

  groups
}
