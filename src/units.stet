// Keeps a field's limits in the unit that they were written in.
import ./alarms { Alarm, all_alarms }
import ./fleet { Complaint, Field, Fleet, Packet }
import ./fraction { Fraction }
import ./setting { Mode, Satellite, Scope, Setting, Source }

// Whether no satellite has a unit other than the field's, with a limit from the field's own lines.
pub spec fn keeps_unit(fleet: Fleet, field: Field) -> Bool {
  opaque
  every satellite: Satellite {
    if changes_unit(field, satellite) {
      every mode: Mode {
        if 0 <= Int(mode) < fleet.modes.size { not keeps_limit(field, satellite, mode) }
      }
    }
  }
}

spec fn changes_unit(field: Field, satellite: Satellite) -> Bool {
  field.unit.statements.get(Scope { satellite: none, mode: none }) is some(written)
    and field.unit.resolve(satellite) is some(applied)
    and applied.content != written.content
}

spec fn keeps_limit(field: Field, satellite: Satellite, mode: Mode) -> Bool {
  any alarm: Alarm { keeps_number(field.limits.on(alarm), satellite, mode) }
}

// Whether the limit that applies has a number, and doesn't come from an override.
spec fn keeps_number(limit: Setting<Fraction?>, satellite: Satellite, mode: Mode) -> Bool {
  limit.resolve(satellite, mode) is some(stated)
    and stated.content is not none
    and every scope, _ in limit.statements {
      scope.satellite is none or not scope.covers(satellite, mode)
    }
}

// Complains of each override's `unit` line, for each satellite and limit that it leaves behind.
pub fn check(fleet: Fleet) -> List<Complaint> {
  claim result.is_empty() == every packet in fleet.packets {
    every field in packet.fields { keeps_unit(fleet, field) }
  }

  fleet.packets.flat_map(packet => check_packet(fleet, packet))
}

fn check_packet(fleet: Fleet, packet: Packet) -> List<Complaint> {
  claim result.is_empty() == every field in packet.fields { keeps_unit(fleet, field) }

  packet.fields.flat_map(field => check_field(fleet, field))
}

fn check_field(fleet: Fleet, field: Field) -> List<Complaint> {
  claim result.is_empty() == keeps_unit(fleet, field)

  written = field.unit.definition() else return []
  changed = field.unit.overridden.keys()
    .filter(satellite => field.unit.resolve(satellite)?.content != written.content)
  prove every satellite: Satellite { changed.has(satellite) == changes_unit(field, satellite) }
  if changed.is_empty() { return [] }

  left_behind(field, changed, fleet.all_modes()).map(((satellite, limit)) => {
    applied = field.unit.resolve(satellite) else panic("it has an override")
    Complaint {
      source: applied.source,
      message: "this changes the unit from {written.content} to {applied.content}, but the limit at {fleet.place_of(limit)} still applies to {fleet.satellites[Int(satellite)]}",
    }
  })
}

fn left_behind(field: Field, satellites: [Satellite], modes: [Mode]) -> List<(Satellite, Source)> {
  claim result.is_empty() == every satellite in satellites {
    every mode in modes { not keeps_limit(field, satellite, mode) }
  }

  all_alarms.flat_map(alarm => kept_limits(field.limits.get(alarm), satellites, modes))
}

// Returns the satellites that get a number from the field's own lines, each with one such line.
fn kept_limits(
  limit: Setting<Fraction?>,
  satellites: [Satellite],
  modes: [Mode],
) -> List<(Satellite, Source)> {
  claim result.is_empty() == every satellite in satellites {
    every mode in modes { not keeps_number(limit, satellite, mode) }
  }

  // Each satellite then costs no more than its own lines, however many modes there are.
  limited = modes.filter(mode => limit.definition(mode)?.content is not none)
  satellites.filter_map(satellite => {
    if limit.is_overridden(satellite) { return none }
    mode = try limited.first_where(mode => not limit.is_overridden(satellite, mode))
    (satellite, try limit.definition(mode)?.source)
  })
}
