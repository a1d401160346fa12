// When each field of a packet is sent, on one satellite.
import ./condition { Condition }
import ./fleet { Fleet, Packet }
import ./raws { RawSet }
import ./setting { Mode, Satellite, Source }

// Returns each field's whole condition. Beside what its own line says, every field that it tests
// has to be sent too, with a value that fits.
pub fn conditions(packet: Packet, satellite: Satellite) -> List<Condition> {
  var conditions = List<Condition>()
  for field in packet.fields {
    var whole = Condition.always()
    match field.sending.resolve(satellite)?.content {
      none => {}
      :switched_off => whole.restrict(:mode, RawSet.empty())
      :when(own) => {
        whole = own
        for tested in own.tested_fields() {
          whole = whole.and_also(conditions[tested])
          whole.restrict(
            :field(tested),
            RawSet.of(packet.fields[tested].layout_on(satellite).content.raws()),
          )
        }
      }
    }

    conditions.push(whole)
  }

  conditions
}

// Returns the modes in which a condition can hold.
pub fn modes_of(fleet: Fleet, condition: Condition) -> List<Mode> {
  if condition.example() is none { return [] }
  allowed = condition.allowed.get(:mode) else return fleet.all_modes()
  fleet.all_modes().filter(mode => allowed.run_from(Int(mode)).is_inside)
}

// The lines that say where and when some fields are sent.
pub fn sources(packet: Packet, satellite: Satellite, fields: [Size]) -> List<Source> {
  var sources = List<Source>()
  for position in fields {
    field = packet.fields[position]
    sources.push(field.layout_on(satellite).source)
    if field.sending.resolve(satellite) is some(stated) { sources.push(stated.source) }
  }

  sources
}

// Says why a condition can't hold.
pub fn explain_impossible(packet: Packet, satellite: Satellite, condition: Condition) -> Text {
  tested = condition.tested_fields()
  if tested.first_where(at => packet.fields[at].is_switched_off(satellite)) is some(at) {
    return "It depends on {packet.fields[at].name}, which is never sent."
  }

  if tested.first_where(at => condition.allowed[:field(at)].is_empty()) is some(at) {
    field = packet.fields[at]
    return "No value of {field.name}, which holds {field.layout_on(satellite).content.raws()}, meets all that's asked of it."
  }

  "There's no mode in which it and the fields that it tests are all sent."
}
