// Runs every check on every satellite.
import ./condition { Condition, Situation }
import ./fleet { Fleet, Packet }
import ./overlap { Slot }
import ./presence
import ./raws { Span }
import ./report { Fault, Reason, Report }
import ./setting { Mode, Satellite }
import ./values { Senders }

pub fn check(fleet: Fleet) -> Report {
  var report = Report.new()
  for at in 0..fleet.packets.size { check_packet(fleet, at, edit report) }
  report
}

fn check_packet(fleet: Fleet, at: Size, edit report: Report) {
  packet = fleet.packets[at]

  // The satellites of one group lay the packet out alike, so the first stands for them all.
  var groups: List<List<Satellite>> = [fleet.all_satellites()]
  for field in packet.fields {
    field.layout.split(edit groups)
    field.sending.split(edit groups)
  }

  // For each field, who sends it in which modes.
  var senders = List.filled(packet.fields.size, Map<List<Mode>, List<Satellite>>())
  for group in groups {
    satellite = group[0]
    conditions = presence.conditions(packet, satellite)
    check_bits(fleet, at, group, conditions, edit report)
    for position, condition in conditions {
      modes = presence.modes_of(fleet, condition)
      if not modes.is_empty() {
        senders[position].get_or_insert(modes, []).extend(group)
      } else if not packet.fields[position].is_switched_off(satellite) {
        reason = Reason {
          explanation: presence.explain_impossible(packet, satellite, condition),
          sources: presence.sources(packet, satellite, [position] + condition.tested_fields()),
        }

        report.add(Fault { packet: at, field: position, problem: :never_sent }, reason, group)
      }
    }
  }

  for position, field in packet.fields {
    for modes, satellites in senders[position] {
      values.check(field, at, position, Senders { satellites, modes }, edit report)
    }
  }
}

fn check_bits(
  fleet: Fleet,
  at: Size,
  group: [Satellite],
  conditions: [Condition],
  edit report: Report,
) {
  packet = fleet.packets[at]
  satellite = group[0]
  var slots = List.filled_by(conditions.size, field => Slot {
    field,
    layout: packet.fields[field].layout_on(satellite).content,
    condition: conditions[field],
  })

  slots.sort_by(slot => slot.layout.first)

  for clash in overlap.clashes(slots) {
    (left, right) = (slots[clash.left], slots[clash.right])
    (first, second) = (min(left.field, right.field), max(left.field, right.field))
    bits = Span { first: right.layout.first, last: min(left.layout.last, right.layout.last) }
    tested =
      left.condition.and_also(right.condition).tested_fields().filter(field => field != first)
    reason = Reason {
      explanation: "Both use {if bits.first == bits.last { "bit" } else { "bits" }} {bits}{describe(fleet, packet, clash.example)}.",
      sources: presence.sources(packet, satellite, [first, second] + tested),
    }

    report.add(Fault { packet: at, field: first, problem: :shared_bits(second) }, reason, group)
  }
}

fn describe(fleet: Fleet, packet: Packet, example: Situation) -> Text {
  var tests = List<Text>(), mode = ""
  for subject, raw in example.values {
    match subject {
      :field(at) => tests.push("{packet.fields[at].name} = {raw}")
      :mode => mode = " in {fleet.modes[Int(raw)]}"
    }
  }

  when = if tests.is_empty() { "" } else { " when {tests.sorted().join(" and ")}" }
  if example.values.is_empty() {
    ", and are always sent"
  } else {
    ", and are sent together, for example{when}{mode}"
  }
}
