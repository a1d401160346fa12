// Runs every check on every satellite.
import ./fleet { Fleet }
import ./presence
import ./report { Fault, Reason, Report }
import ./setting { Mode, Satellite }
import ./values { Senders }

pub fn check(fleet: Fleet) -> Report {
  var report = Report.new()
  for at in 0..fleet.packets.size { check_packet(fleet, at, edit report) }
  report
}

fn check_packet(fleet: Fleet, at: Size, edit report: Report) {
  packet = fleet.packets[at]

  // The satellites of one group lay the packet out alike, so the first stands for them all.
  var groups: List<List<Satellite>> = [fleet.all_satellites()]
  for field in packet.fields {
    field.layout.split(edit groups)
    field.sending.split(edit groups)
  }

  // For each field, who sends it in which modes.
  var senders = List.filled(packet.fields.size, Map<List<Mode>, List<Satellite>>())
  for group in groups {
    satellite = group[0]
    conditions = presence.conditions(packet, satellite)
    for position, condition in conditions {
      modes = presence.modes_of(fleet, condition)
      if not modes.is_empty() {
        senders[position].get_or_insert(modes, []).extend(group)
      } else if not packet.fields[position].is_switched_off(satellite) {
        reason = Reason {
          explanation: presence.explain_impossible(packet, satellite, condition),
          sources: presence.sources(packet, satellite, [position] + condition.tested_fields()),
        }

        report.add(Fault { packet: at, field: position, problem: :never_sent }, reason, group)
      }
    }
  }

  for position, field in packet.fields {
    for modes, satellites in senders[position] {
      values.check(field, at, position, Senders { satellites, modes }, edit report)
    }
  }
}
