// Refuses hex values that a signed field can't hold. On a byte, 0xFF was likely meant as -1, but
// would be read as 255, which never arrives.
import ./fleet { Complaint, Field, Fleet }
import ./layout { Layout }
import ./raws { Raw }
import ./setting { Satellite, Scope, Setting }

// A raw value that's written in hex.
pub data Hex { word: Text, raw: Raw }

fn Hex.is_misread_by(self, layout: Layout) -> Bool {
  layout.encoding is :signed and @raw > layout.raws().last
}

// Complains of each line that has such a value on a satellite to which it applies.
pub fn check(fleet: Fleet) -> List<Complaint> {
  var complaints = List<Complaint>()
  for packet in fleet.packets {
    for field in packet.fields {
      for scope, stated in field.conversion.statements {
        hex = stated.content.highest_hex else continue
        satellite = misread_on(fleet, field.conversion, scope, hex, field) else continue
        message = explain(fleet, hex, field, satellite)
        complaints.push(Complaint { source: stated.source, message })
      }

      for scope, stated in field.sending.statements {
        :when(_, highest_hex) = stated.content else continue
        for field_at, hex in highest_hex {
          tested = packet.fields[field_at]
          satellite = misread_on(fleet, field.sending, scope, hex, tested) else continue
          message = explain(fleet, hex, tested, satellite)
          complaints.push(Complaint { source: stated.source, message })
        }
      }
    }
  }

  complaints
}

// Returns a satellite that gets the statement for `scope`, and on which `field` misreads its value.
fn misread_on<T: Owned>(
  fleet: Fleet,
  setting: Setting<T>,
  scope: Scope,
  hex: Hex,
  field: Field,
) -> Satellite? {
  if scope.satellite is some(own) {
    return if hex.is_misread_by(field.layout_on(own).content) { own } else { none }
  }

  // This spares most definitions a look at every satellite.
  if not field.layout.statements.any((_, bits) => hex.is_misread_by(bits.content)) { return none }

  fleet.all_satellites().first_where(satellite => {
    not setting.is_overridden(satellite) and hex.is_misread_by(field.layout_on(satellite).content)
  })
}

fn explain(fleet: Fleet, hex: Hex, field: Field, satellite: Satellite) -> Text {
  bits = field.layout_on(satellite)
  "{hex.word} is above {bits.content.raws().last}, the highest value of '{field.name}', which {fleet.place_of(bits.source)} makes signed on {fleet.satellites[Int(satellite)]}"
}
