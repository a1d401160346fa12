import ./checker
import ./lines { File }
import ./reader

// The report on one packet, p, of a fleet with satellites a, b and c, and modes day and night. The
// given lines are numbered from 2.
pub fn report_on(packet: Str) -> Text {
  fleet = reader.read_fleet([
    File { name: "fleet", text: "satellites a b c\nmodes day night" },
    File { name: "f", text: "packet p\n{packet}" },
  ])
  checker.check(fleet).render(fleet)
}
