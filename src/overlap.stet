// Reports the fields of a packet that share bits and can be sent together.
import ./condition { Condition, Situation }
import ./fleet { Fleet, Packet }
import ./layout { Layout }
import ./presence { are_conditions_of, depends_on, is_condition_of, lay_out_alike }
import ./report { Fault, Finding, Reason, Report }
import ./resolved { layout_of }
import ./rules { collide, decides_sending, is_overlap }
import ./setting { Satellite, Source }

part proofs/overlap

// A field as one satellite sends it.
data Slot { field_at: Size, layout: Layout, condition: Condition }

// The two are positions in the list of slots. `example` is a situation in which both are sent.
data Clash { left: Size, right: Size, example: Situation }

// Checks one packet on satellites that lay it out alike.
pub fn check(
  fleet: Fleet,
  packet_at: Size,
  group: [Satellite],
  conditions: [Condition],
  edit report: Report,
) {
  proved require packet_at < fleet.packets.size and group.size > 0
  proved require are_conditions_of(conditions, fleet.packets[packet_at], group)
  claim every finding: Finding {
    report.has(finding)
      == ((old report).has(finding)
        or (finding.fault.packet_at == packet_at
          and group.has(finding.satellite)
          and is_overlap(fleet.packets[packet_at], finding)))
  }

  packet = fleet.packets[packet_at]
  satellite = group[0]
  slots = slots_of(packet, satellite, conditions)
  clashes = find_clashes(slots)
  for done, clash in clashes {
    invariant every finding: Finding {
      report.has(finding)
        == ((old report).has(finding)
          or (finding.fault.packet_at == packet_at
            and group.has(finding.satellite)
            and is_listed(packet, satellite, slots, clashes[..done], finding)))
    }

    (left, right) = (slots[clash.left], slots[clash.right])
    (first, second) = (min(left.field_at, right.field_at), max(left.field_at, right.field_at))
    reason = reason_for(fleet, packet, satellite, left, right, clash.example)
    report.add(Fault { packet_at, field_at: first, kind: :shared_bits(second) }, reason, group)
  }

  prove every finding: Finding {
    if group.has(finding.satellite) {
      is_listed(packet, satellite, slots, clashes, finding) == is_overlap(packet, finding)
    }
  } by {
    lists_overlaps(packet, satellite, slots, clashes, finding)
  }
}

spec fn are_sent_together(left: Slot, right: Slot) -> Bool {
  any situation: Situation {
    left.condition.holds(situation) and right.condition.holds(situation)
  }
}

spec fn slots_collide(left: Slot, right: Slot) -> Bool {
  left.layout.first <= right.layout.last
    and right.layout.first <= left.layout.last
    and are_sent_together(left, right)
}

spec fn lists(clashes: [Clash], left: Int, right: Int) -> Bool {
  any clash in clashes { clash.left == left and clash.right == right }
}

spec fn is_real(clash: Clash, slots: [Slot]) -> Bool {
  clash.left < clash.right < slots.size
    and slots[clash.left].layout.first
      <= slots[clash.right].layout.first
      <= slots[clash.left].layout.last
    and slots[clash.left].condition.holds(clash.example)
    and slots[clash.right].condition.holds(clash.example)
}

// The slots are in the order of their first bits, so each is compared only with those that start
// inside it.
fn find_clashes(slots: [Slot]) -> List<Clash> {
  proved require every j in 0..slots.size {
    every i in 0..j { slots[i].layout.first <= slots[j].layout.first }
  }

  claim every clash in result { is_real(clash, slots) }
  claim every left in 0..slots.size {
    every right in left + 1..slots.size {
      if slots_collide(slots[left], slots[right]) { lists(result, left, right) }
    }
  }

  var found = List<Clash>()
  for left, slot in slots {
    for right in left + 1..slots.size {
      if slots[right].layout.first > slot.layout.last { break }
      if slot.condition.example_with(slots[right].condition) is some(example) {
        found.push(Clash { left, right, example })
      }
    }
  }

  found
}

// In the order of their first bits.
fn slots_of(packet: Packet, satellite: Satellite, conditions: [Condition]) -> List<Slot> {
  proved require conditions.size == packet.fields.size
  proved require every field_at, condition in conditions {
    is_condition_of(condition, packet, satellite, field_at)
  }

  claim are_slots_of(result, packet, satellite)
  claim every j in 0..result.size {
    every i in 0..j { result[i].layout.first <= result[j].layout.first }
  }

  var slots = List.filled_by(conditions.size, field_at => Slot {
    field_at,
    layout: packet.fields[field_at].layout_on(satellite).content,
    condition: conditions[field_at],
  })

  slots.sort_by(slot => slot.layout.first)
  slots
}

fn reason_for(
  fleet: Fleet,
  packet: Packet,
  satellite: Satellite,
  left: Slot,
  right: Slot,
  example: Situation,
) -> Reason {
  proved require is_slot_of(left, packet, satellite) and is_slot_of(right, packet, satellite)
  claim every source: Source? {
    result.cites(source)
      == (decides_sending(packet, satellite, left.field_at, source)
        or decides_sending(packet, satellite, right.field_at, source))
  }

  (first, second) = (min(left.field_at, right.field_at), max(left.field_at, right.field_at))
  bits = left.layout.shared_with(right.layout) else panic("fields that clash share a bit")
  tested =
    left.condition.and_also(right.condition).tested_fields().filter(field_at => field_at != first)
  cited = [first, second] + tested
  prove every field_at: Size {
    cited.has(field_at)
      == (field_at == left.field_at
        or field_at == right.field_at
        or depends_on(packet, satellite, left.field_at, field_at)
        or depends_on(packet, satellite, right.field_at, field_at))
  }

  Reason {
    explanation: "Both use {if bits.first == bits.last { "bit" } else { "bits" }} {bits}{describe(fleet, packet, example)}.",
    sources: presence.sources(packet, satellite, cited),
  }
}

fn describe(fleet: Fleet, packet: Packet, example: Situation) -> Text {
  var tests = List<Text>(), mode = ""
  for subject, raw in example.values {
    match subject {
      :field(at) => tests.push("{packet.fields[at].name} = {raw}")
      :mode => mode = " in {fleet.modes[Int(raw)]}"
    }
  }

  when = if tests.is_empty() { "" } else { " when {tests.sorted().join(" and ")}" }
  if example.values.is_empty() {
    ", and are always sent"
  } else {
    ", and are sent together, for example{when}{mode}"
  }
}
