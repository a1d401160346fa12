// Runs every check on every satellite.
import ./condition { Condition, Situation }
import ./fleet { Fleet, Packet }
import ./overlap { Clash, Slot }
import ./presence { depends_on, is_condition_of, lay_out_alike }
import ./report { Fault, Finding, Reason, Report }
import ./resolved { layout_of }
import ./rules { collide, decides_sending, is_overlap }
import ./setting { Mode, Satellite, Source, are_together }
import ./values { Senders }

part proofs/checker

pub fn check(fleet: Fleet) -> Report {
  var report = Report.new()
  for at in 0..fleet.packets.size { check_packet(fleet, at, edit report) }
  report
}

fn check_packet(fleet: Fleet, at: Size, edit report: Report) {
  packet = fleet.packets[at]

  groups = group_by_layout(fleet, packet)

  // For each field, who sends it in which modes.
  var senders = List.filled(packet.fields.size, Map<List<Mode>, List<Satellite>>())
  for group in groups {
    satellite = group[0]
    prove every other in group { are_together(groups, satellite, other) }
    conditions = presence.conditions(packet, satellite)
    check_bits(fleet, at, group, conditions, edit report)
    for position, condition in conditions {
      modes = presence.modes_of(fleet, condition)
      if not modes.is_empty() {
        senders[position].get_or_insert(modes, []).extend(group)
      } else if not packet.fields[position].is_switched_off(satellite) {
        reason = Reason {
          explanation: presence.explain_impossible(packet, satellite, condition),
          sources: presence.sources(packet, satellite, [position] + condition.tested_fields()),
        }

        report.add(Fault { packet: at, field: position, problem: :never_sent }, reason, group)
      }
    }
  }

  for position, field in packet.fields {
    for modes, satellites in senders[position] {
      values.check(field, at, position, Senders { satellites, modes }, edit report)
    }
  }
}

// The satellites of one group lay the packet out alike, so the first stands for them all.
fn group_by_layout(fleet: Fleet, packet: Packet) -> List<List<Satellite>> {
  claim every one: Satellite {
    every other: Satellite {
      are_together(result, one, other)
        == (fleet.has(one) and fleet.has(other) and lay_out_alike(packet, one, other))
    }
  }

  var groups: List<List<Satellite>> = [fleet.all_satellites()]
  for at, field in packet.fields {
    invariant every one: Satellite {
      every other: Satellite {
        are_together(groups, one, other)
          == (fleet.has(one) and fleet.has(other) and every done in packet.fields[..at] {
            done.layout.is_same_for(one, other, none) and done.sending.is_same_for(one, other, none)
          })
      }
    }

    field.layout.split(edit groups)
    field.sending.split(edit groups)
  }

  groups
}

fn check_bits(
  fleet: Fleet,
  at: Size,
  group: [Satellite],
  conditions: [Condition],
  edit report: Report,
) {
  proved require at < fleet.packets.size and group.size > 0
  proved require are_conditions_of(conditions, fleet.packets[at], group)
  claim every finding: Finding {
    report.has(finding)
      == ((old report).has(finding)
        or (finding.fault.packet == at
          and group.has(finding.satellite)
          and is_overlap(fleet.packets[at], finding)))
  }

  packet = fleet.packets[at]
  satellite = group[0]
  slots = slots_of(packet, satellite, conditions)
  clashes = overlap.clashes(slots)
  for done, clash in clashes {
    invariant every finding: Finding {
      report.has(finding)
        == ((old report).has(finding)
          or (finding.fault.packet == at
            and group.has(finding.satellite)
            and is_listed(packet, satellite, slots, clashes[..done], finding)))
    }

    (left, right) = (slots[clash.left], slots[clash.right])
    (first, second) = (min(left.field, right.field), max(left.field, right.field))
    reason = overlap_reason(fleet, packet, satellite, left, right, clash.example)
    report.add(Fault { packet: at, field: first, problem: :shared_bits(second) }, reason, group)
  }

  prove every finding: Finding {
    if group.has(finding.satellite) {
      is_listed(packet, satellite, slots, clashes, finding) == is_overlap(packet, finding)
    }
  } by {
    lists_overlaps(packet, satellite, slots, clashes, finding)
  }
}

// In the order of their first bits.
fn slots_of(packet: Packet, satellite: Satellite, conditions: [Condition]) -> List<Slot> {
  proved require conditions.size == packet.fields.size
  proved require every field, condition in conditions {
    is_condition_of(condition, packet, satellite, field)
  }

  claim are_slots_of(result, packet, satellite)
  claim every j in 0..result.size {
    every i in 0..j { result[i].layout.first <= result[j].layout.first }
  }

  var slots = List.filled_by(conditions.size, field => Slot {
    field,
    layout: packet.fields[field].layout_on(satellite).content,
    condition: conditions[field],
  })

  slots.sort_by(slot => slot.layout.first)
  slots
}

fn overlap_reason(
  fleet: Fleet,
  packet: Packet,
  satellite: Satellite,
  left: Slot,
  right: Slot,
  example: Situation,
) -> Reason {
  proved require is_slot_of(left, packet, satellite) and is_slot_of(right, packet, satellite)
  claim every source: Source? {
    result.cites(source)
      == (decides_sending(packet, satellite, left.field, source)
        or decides_sending(packet, satellite, right.field, source))
  }

  (first, second) = (min(left.field, right.field), max(left.field, right.field))
  bits = left.layout.shared_with(right.layout) else panic("fields that clash share a bit")
  tested = left.condition.and_also(right.condition).tested_fields().filter(field => field != first)
  cited = [first, second] + tested
  prove every field: Size {
    cited.has(field)
      == (field == left.field
        or field == right.field
        or depends_on(packet, satellite, left.field, field)
        or depends_on(packet, satellite, right.field, field))
  }

  Reason {
    explanation: "Both use {if bits.first == bits.last { "bit" } else { "bits" }} {bits}{describe(fleet, packet, example)}.",
    sources: presence.sources(packet, satellite, cited),
  }
}

fn describe(fleet: Fleet, packet: Packet, example: Situation) -> Text {
  var tests = List<Text>(), mode = ""
  for subject, raw in example.values {
    match subject {
      :field(at) => tests.push("{packet.fields[at].name} = {raw}")
      :mode => mode = " in {fleet.modes[Int(raw)]}"
    }
  }

  when = if tests.is_empty() { "" } else { " when {tests.sorted().join(" and ")}" }
  if example.values.is_empty() {
    ", and are always sent"
  } else {
    ", and are sent together, for example{when}{mode}"
  }
}
