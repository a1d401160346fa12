// Refuses hex values that a signed field can't hold. On a byte, 0xFF was likely meant as -1, but
// would be read as 255, which never arrives.
import ./fleet { Complaint, Field, Fleet }
import ./layout { Layout }
import ./setting { Satellite, Source }
import ./syntax { Hex }

// A `sent` or `convert` line that has hex values. A definition names no satellites.
pub data HexLine {
  source: Source,
  packet_at: Size,
  field_at: Size,
  satellites: List<Satellite>,
  highest: List<(Size, Hex)>,  // Each comes after the position of the field that it's for.
}

fn is_misread(hex: Hex, layout: Layout) -> Bool {
  layout.encoding is :signed and hex.raw > layout.raws().last
}

// Complains of each line that has such a value on a satellite to which it applies.
pub fn check(fleet: Fleet, lines: [HexLine]) -> List<Complaint> {
  lines.filter_map(line => Complaint {
    source: line.source,
    message: try first_misread(fleet, line),
  })
}

fn first_misread(fleet: Fleet, line: HexLine) -> Text? {
  fields = fleet.packets[line.packet_at].fields
  for listed in setting.or_all(line.satellites) {
    for (field_at, hex) in line.highest {
      satellite = misread_on(fleet, line, listed, hex, fields[field_at]) else continue
      return explain(fleet, hex, fields[field_at], satellite)
    }
  }

  none
}

// Returns a satellite on which `field` misreads the value: the one that an override lists, or for a
// definition, the first to which its line applies.
fn misread_on(
  fleet: Fleet,
  line: HexLine,
  listed: Satellite?,
  hex: Hex,
  field: Field,
) -> Satellite? {
  if listed is some(own) {
    return if is_misread(hex, field.layout_on(own).content) { own } else { none }
  }

  // This spares most definitions a look at every satellite.
  if not field.layout.statements.any((_, bits) => is_misread(hex, bits.content)) { return none }

  fleet.all_satellites().first_where(satellite => {
    is_misread(hex, field.layout_on(satellite).content) and line.applies_to(fleet, satellite)
  })
}

fn HexLine.applies_to(self, fleet: Fleet, satellite: Satellite) -> Bool {
  field = fleet.packets[@packet_at].fields[@field_at]
  field.sending.resolve(satellite)?.source == @source
    or field.conversion.resolve(satellite)?.source == @source
}

fn explain(fleet: Fleet, hex: Hex, field: Field, satellite: Satellite) -> Text {
  bits = field.layout_on(satellite)
  "{hex.word} is above {bits.content.raws().last}, the highest value of '{field.name}', which {fleet.place_of(bits.source)} makes signed on {fleet.satellites[Int(satellite)]}"
}
