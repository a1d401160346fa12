part of overlap

spec fn is_slot_of(slot: Slot, packet: Packet, satellite: Satellite) -> Bool {
  slot.field_at < packet.fields.size
    and layout_of(packet.fields[slot.field_at], satellite) == slot.layout
    and is_condition_of(slot.condition, packet, satellite, slot.field_at)
}

// Each field has just one slot.
spec fn are_slots_of(slots: [Slot], packet: Packet, satellite: Satellite) -> Bool {
  (every slot in slots { is_slot_of(slot, packet, satellite) })
    and (every field_at in 0..packet.fields.size {
      any slot in slots { slot.field_at == field_at }
    })
    and every j in 0..slots.size {
      every i in 0..j { slots[i].field_at != slots[j].field_at }
    }
}

spec fn pairs_up(slots: [Slot], clashes: [Clash], first: Size, second: Size) -> Bool {
  any clash in clashes {
    slots.get(clash.left) is some(left)
      and slots.get(clash.right) is some(right)
      and first == min(left.field_at, right.field_at)
      and second == max(left.field_at, right.field_at)
  }
}

spec fn is_listed(
  packet: Packet,
  satellite: Satellite,
  slots: [Slot],
  clashes: [Clash],
  finding: Finding,
) -> Bool {
  finding.mode is none
    and finding.fault.kind is :shared_bits(other)
    and pairs_up(slots, clashes, finding.fault.field_at, other)
    and (decides_sending(packet, satellite, finding.fault.field_at, finding.source)
      or decides_sending(packet, satellite, other, finding.source))
}

spec fn are_clashes_of(clashes: [Clash], slots: [Slot]) -> Bool {
  (every clash in clashes { is_real(clash, slots) }) and every left in 0..slots.size {
    every right in left + 1..slots.size {
      if slots_collide(slots[left], slots[right]) { lists(clashes, left, right) }
    }
  }
}

proof fn lists_overlaps(
  packet: Packet,
  satellite: Satellite,
  slots: [Slot],
  clashes: [Clash],
  finding: Finding,
) {
  require are_slots_of(slots, packet, satellite), are_clashes_of(clashes, slots)
  require lay_out_alike(packet, satellite, finding.satellite)
  claim is_listed(packet, satellite, slots, clashes, finding) == is_overlap(packet, finding)

  if finding.fault.kind is :shared_bits(other) {
    field_at = finding.fault.field_at
    pairs_up_collisions(packet, satellite, slots, clashes, field_at, other)
    collides_alike(packet, satellite, finding.satellite, field_at, other)

    // Both fields' lines are cited.
    presence.decides_alike(packet, satellite, finding.satellite, field_at, finding.source)
    presence.decides_alike(packet, satellite, finding.satellite, other, finding.source)
  }
}

proof fn pairs_up_collisions(
  packet: Packet,
  satellite: Satellite,
  slots: [Slot],
  clashes: [Clash],
  first: Size,
  second: Size,
) {
  require are_slots_of(slots, packet, satellite), are_clashes_of(clashes, slots)
  claim if pairs_up(slots, clashes, first, second) {
    first < second and collide(packet, satellite, first, second)
  }

  claim if first < second and collide(packet, satellite, first, second) {
    pairs_up(slots, clashes, first, second)
  }

  if first < second
      and collide(packet, satellite, first, second)
      and slots.find_where(slot => slot.field_at == first) is some(i)
      and slots.find_where(slot => slot.field_at == second) is some(j) {
    prove slots_collide(slots[min(i, j)], slots[max(i, j)])
    prove lists(clashes, min(i, j), max(i, j))
  }
}

proof fn collides_alike(
  packet: Packet,
  one: Satellite,
  other: Satellite,
  first: Size,
  second: Size,
) {
  require lay_out_alike(packet, one, other)
  claim collide(packet, one, first, second) == collide(packet, other, first, second)

  presence.is_sent_alike(packet, one, other, first)
  presence.is_sent_alike(packet, one, other, second)
}
