part of checker

// Whether checking the senders' conversions and limits will give this finding.
spec fn is_due(packet: Packet, senders: [SendersByModes], finding: Finding) -> Bool {
  packet.fields.get(finding.fault.field_at) is some(field)
    and senders.get(finding.fault.field_at) is some(by_modes)
    and any modes, satellites in by_modes {
      satellites.has(finding.satellite) and is_value_fault(field, modes, finding)
    }
}

spec fn has_faulty_sending(fleet: Fleet, packet: Packet, finding: Finding) -> Bool {
  is_impossible(fleet, packet, finding) or is_idle(fleet, packet, finding)
}

// Whether a finding can be settled from the modes in which another satellite sends its field.
spec fn follows_modes(
  fleet: Fleet,
  packet: Packet,
  satellite: Satellite,
  modes: [Mode],
  finding: Finding,
) -> Bool {
  packet.fields.get(finding.fault.field_at) is some(field)
    and has_faulty_values(fleet, packet, finding)
      == (modes.size > 0 and is_value_fault(field, modes, finding))
    and is_idle(fleet, packet, finding)
      == (modes.size > 0 and is_idle_outside(packet, satellite, modes, finding))
    and is_impossible(fleet, packet, finding)
      == (modes.size == 0
        and not field.is_switched_off(satellite)
        and finding.mode is none
        and finding.fault.kind is :never_sent
        and decides_sending(packet, satellite, finding.fault.field_at, finding.source))
}

proof fn modes_decide(
  fleet: Fleet,
  packet: Packet,
  satellite: Satellite,
  condition: Condition,
  modes: [Mode],
  finding: Finding,
) {
  require finding.fault.field_at < packet.fields.size
  require is_condition_of(condition, packet, satellite, finding.fault.field_at)
  require lay_out_alike(packet, satellite, finding.satellite)
  require every mode: Mode {
    modes.has(mode) == (0 <= Int(mode) < fleet.modes.size and condition.can_hold_in(Int(mode)))
  }

  claim follows_modes(fleet, packet, satellite, modes, finding)

  field_at = finding.fault.field_at
  presence.is_sent_alike(packet, satellite, finding.satellite, field_at)
  presence.decides_alike(packet, satellite, finding.satellite, field_at, finding.source)
  prove every mode: Mode {
    modes.has(mode) == is_sent_in(fleet, packet, finding.satellite, field_at, mode)
  }

  prove if modes.size > 0 {
    is_sent_in(fleet, packet, finding.satellite, field_at, modes[0])
  }

  prove (modes.size > 0) == rules.is_ever_sent(fleet, packet, finding.satellite, field_at)
}

proof fn cites_own_line(fleet: Fleet, finding: Finding) {
  require is_true(fleet, finding)
  claim if finding.source is some(source) {
    any field in fleet.packets[finding.fault.packet_at].fields {
      field.has_line_for(finding.satellite, finding.mode, source)
    }
  }

  packet = fleet.packets[finding.fault.packet_at]
  if finding.source is some(source) {
    prove every at, field in packet.fields {
      if presence.places(packet, finding.satellite, at, source) {
        field.has_line_for(finding.satellite, finding.mode, source)
      }
    }
  }
}
