part of checker

spec fn are_conditions_of(conditions: [Condition], packet: Packet, group: [Satellite]) -> Bool {
  group.size > 0
    and (every satellite in group { lay_out_alike(packet, group[0], satellite) })
    and conditions.size == packet.fields.size
    and every field_at, condition in conditions {
      is_condition_of(condition, packet, group[0], field_at)
    }
}

spec fn is_slot_of(slot: Slot, packet: Packet, satellite: Satellite) -> Bool {
  slot.field_at < packet.fields.size
    and layout_of(packet.fields[slot.field_at], satellite) == slot.layout
    and is_condition_of(slot.condition, packet, satellite, slot.field_at)
}

// Each field has just one slot.
spec fn are_slots_of(slots: [Slot], packet: Packet, satellite: Satellite) -> Bool {
  (every slot in slots { is_slot_of(slot, packet, satellite) })
    and (every field_at in 0..packet.fields.size {
      any slot in slots { slot.field_at == field_at }
    })
    and every j in 0..slots.size {
      every i in 0..j { slots[i].field_at != slots[j].field_at }
    }
}

spec fn pairs_up(slots: [Slot], clashes: [Clash], first: Size, second: Size) -> Bool {
  any clash in clashes {
    slots.get(clash.left) is some(left)
      and slots.get(clash.right) is some(right)
      and first == min(left.field_at, right.field_at)
      and second == max(left.field_at, right.field_at)
  }
}

spec fn is_listed(
  packet: Packet,
  satellite: Satellite,
  slots: [Slot],
  clashes: [Clash],
  finding: Finding,
) -> Bool {
  finding.mode is none
    and finding.fault.kind is :shared_bits(other)
    and pairs_up(slots, clashes, finding.fault.field_at, other)
    and (decides_sending(packet, satellite, finding.fault.field_at, finding.source)
      or decides_sending(packet, satellite, other, finding.source))
}

spec fn are_clashes_of(clashes: [Clash], slots: [Slot]) -> Bool {
  (every clash in clashes { overlap.is_real(clash, slots) }) and every left in 0..slots.size {
    every right in left + 1..slots.size {
      if overlap.collide(slots[left], slots[right]) { overlap.lists(clashes, left, right) }
    }
  }
}

proof fn lists_overlaps(
  packet: Packet,
  satellite: Satellite,
  slots: [Slot],
  clashes: [Clash],
  finding: Finding,
) {
  require are_slots_of(slots, packet, satellite), are_clashes_of(clashes, slots)
  require lay_out_alike(packet, satellite, finding.satellite)
  claim is_listed(packet, satellite, slots, clashes, finding) == is_overlap(packet, finding)

  if finding.fault.kind is :shared_bits(other) {
    field_at = finding.fault.field_at
    pairs_up_collisions(packet, satellite, slots, clashes, field_at, other)
    collides_alike(packet, satellite, finding.satellite, field_at, other)

    // Both fields' lines are cited.
    decides_alike(packet, satellite, finding.satellite, field_at, finding.source)
    decides_alike(packet, satellite, finding.satellite, other, finding.source)
  }
}

proof fn pairs_up_collisions(
  packet: Packet,
  satellite: Satellite,
  slots: [Slot],
  clashes: [Clash],
  first: Size,
  second: Size,
) {
  require are_slots_of(slots, packet, satellite), are_clashes_of(clashes, slots)
  claim if pairs_up(slots, clashes, first, second) {
    first < second and collide(packet, satellite, first, second)
  }

  claim if first < second and collide(packet, satellite, first, second) {
    pairs_up(slots, clashes, first, second)
  }

  if first < second
      and collide(packet, satellite, first, second)
      and slots.find_where(slot => slot.field_at == first) is some(i)
      and slots.find_where(slot => slot.field_at == second) is some(j) {
    prove overlap.collide(slots[min(i, j)], slots[max(i, j)])
    prove overlap.lists(clashes, min(i, j), max(i, j))
  }
}

proof fn collides_alike(
  packet: Packet,
  one: Satellite,
  other: Satellite,
  first: Size,
  second: Size,
) {
  require lay_out_alike(packet, one, other)
  claim collide(packet, one, first, second) == collide(packet, other, first, second)

  presence.is_sent_alike(packet, one, other, first)
  presence.is_sent_alike(packet, one, other, second)
}

proof fn decides_alike(
  packet: Packet,
  one: Satellite,
  other: Satellite,
  field_at: Size,
  source: Source?,
) {
  require lay_out_alike(packet, one, other)
  claim decides_sending(packet, one, field_at, source)
    == decides_sending(packet, other, field_at, source)

  presence.is_sent_alike(packet, one, other, field_at)
}

// Whether checking the senders' conversions and limits will give this finding.
spec fn is_due(packet: Packet, senders: [SendersByModes], finding: Finding) -> Bool {
  packet.fields.get(finding.fault.field_at) is some(field)
    and senders.get(finding.fault.field_at) is some(by_modes)
    and any modes, satellites in by_modes {
      satellites.has(finding.satellite) and is_value_fault(field, modes, finding)
    }
}

spec fn has_faulty_sending(fleet: Fleet, packet: Packet, finding: Finding) -> Bool {
  is_impossible(fleet, packet, finding) or is_idle(fleet, packet, finding)
}

// Whether a finding can be settled from the modes in which another satellite sends its field.
spec fn follows_modes(
  fleet: Fleet,
  packet: Packet,
  satellite: Satellite,
  modes: [Mode],
  finding: Finding,
) -> Bool {
  packet.fields.get(finding.fault.field_at) is some(field)
    and has_faulty_values(fleet, packet, finding)
      == (modes.size > 0 and is_value_fault(field, modes, finding))
    and is_idle(fleet, packet, finding)
      == (modes.size > 0 and is_idle_outside(packet, satellite, modes, finding))
    and is_impossible(fleet, packet, finding)
      == (modes.size == 0
        and not field.is_switched_off(satellite)
        and finding.mode is none
        and finding.fault.kind is :never_sent
        and decides_sending(packet, satellite, finding.fault.field_at, finding.source))
}

proof fn modes_decide(
  fleet: Fleet,
  packet: Packet,
  satellite: Satellite,
  condition: Condition,
  modes: [Mode],
  finding: Finding,
) {
  require finding.fault.field_at < packet.fields.size
  require is_condition_of(condition, packet, satellite, finding.fault.field_at)
  require lay_out_alike(packet, satellite, finding.satellite)
  require every mode: Mode {
    modes.has(mode) == (0 <= Int(mode) < fleet.modes.size and condition.can_hold_in(Int(mode)))
  }

  claim follows_modes(fleet, packet, satellite, modes, finding)

  field_at = finding.fault.field_at
  presence.is_sent_alike(packet, satellite, finding.satellite, field_at)
  decides_alike(packet, satellite, finding.satellite, field_at, finding.source)
  prove every mode: Mode {
    modes.has(mode) == is_sent_in(fleet, packet, finding.satellite, field_at, mode)
  }

  prove if modes.size > 0 {
    is_sent_in(fleet, packet, finding.satellite, field_at, modes[0])
  }

  prove (modes.size > 0) == rules.is_ever_sent(fleet, packet, finding.satellite, field_at)
}

proof fn cites_own_line(fleet: Fleet, finding: Finding) {
  require is_true(fleet, finding)
  claim if finding.source is some(source) {
    any field in fleet.packets[finding.fault.packet_at].fields {
      field.has_line_for(finding.satellite, finding.mode, source)
    }
  }

  packet = fleet.packets[finding.fault.packet_at]
  if finding.source is some(source) {
    prove every at, field in packet.fields {
      if presence.places(packet, finding.satellite, at, source) {
        field.has_line_for(finding.satellite, finding.mode, source)
      }
    }
  }
}
