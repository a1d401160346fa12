// Lists one satellite's definitions, with its limits mapped back onto the raw values.
import ./alarms { all_alarms }
import ./condition { Condition }
import ./fleet { Fleet }
import ./presence
import ./raws { RawSet }
import ./resolved { Resolved }
import ./setting { Mode, Satellite }

pub fn render(fleet: Fleet, satellite: Satellite) -> Text {
  var sections = List<Text>()
  for packet in fleet.packets {
    for field_at, condition in presence.conditions(packet, satellite) {
      resolved = Resolved { field: packet.fields[field_at], satellite }
      heading = "{packet.name_of(field_at)} (raw {resolved.raws()})\n"
      sections.push(
        heading + render_settings(fleet, resolved) + render_modes(fleet, resolved, condition)
      )
    }
  }

  sections.join("\n")
}

fn render_settings(fleet: Fleet, resolved: Resolved) -> Text {
  (field, satellite) = (resolved.field, resolved.satellite)
  var text = ""
  for stated in [
    field.layout.resolve(satellite)?.source,
    field.sending.resolve(satellite)?.source,
    field.conversion.resolve(satellite)?.source,
    field.unit.resolve(satellite)?.source,
  ] {
    if stated is some(source) { text.add("  {fleet.cite(source)}\n") }
  }

  text
}

fn render_modes(fleet: Fleet, resolved: Resolved, condition: Condition) -> Text {
  sent_in = presence.modes_of(fleet, condition)
  var text = ""
  for modes in resolved.group_modes(sent_in) {
    text.add("  in {fleet.name_modes(modes)}:\n{render_limits(fleet, resolved, modes[0])}")
  }

  silent_in = fleet.all_modes().filter(mode => not sent_in.has(mode))
  if not silent_in.is_empty() {
    text.add("  in {fleet.name_modes(silent_in)}:\n    not sent\n")
  }

  text
}

fn render_limits(fleet: Fleet, resolved: Resolved, mode: Mode) -> Text {
  mapping = resolved.mapping(mode) else return "    unknown, because the conversion is faulty\n"
  var text = "    normal: {name_raws(mapping.normal)}\n"
  for alarm in all_alarms {
    source = resolved.limit_source(alarm, mode) else continue
    name = "{alarm.qualifier()}{alarm.side().name}"
    row = if resolved.limit(alarm, mode) is some(limit) {
      "{name} {resolved.scale().with_unit(limit)}: {name_raws(mapping.firing(alarm))}"
    } else {
      "{name}: turned off"
    }

    text.add("    {row} ({fleet.cite(source)})\n")
  }

  text
}

fn name_raws(raws: RawSet) -> Text {
  if raws.is_empty() { "no raw value" } else { "raw {raws}" }
}
