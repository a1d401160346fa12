import server/scenarios
import ./checker
import ./curve { Curve, Ends, Point }
import ./fraction { Fraction }
import ./lines { File }
import ./main
import ./reader

// The sample has every kind of line.
pub const sample_fleet: Str = embed "../sample/fleet.tlm"
pub const sample_overrides: Str = embed "../sample/overrides.tlm"

// The report on one packet, p, of a fleet with satellites a, b and c, and modes day and night. The
// given lines are numbered from 2.
pub fn report_on(packet: Str) -> Text {
  fleet = reader.read_fleet([
    File { name: "fleet", text: "satellites a b c\nmodes day night" },
    File { name: "f", text: "packet p\n{packet}" },
  ])
  checker.check(fleet).render(fleet)
}

// The lines that are mistakes in such a packet, as in "3, 5".
pub fn blamed_in(packet: Str) -> Text {
  _ = report_on(packet) catch unusable {
    return unusable.mistakes.map(mistake => "{mistake.place?.line else 0}").join(", ")
  }

  ""
}

// Runs a scene on a simulated machine that has the real main, fleet.tlm and overrides.tlm.
pub fn with_files(fleet: Str, overrides: Str, scene: fn()) {
  files = [("fleet.tlm", fleet.bytes), ("overrides.tlm", overrides.bytes)]
  scenarios.run(main.main, autostart: false, files: files, scene)
}

pub fn table_of(points: [(Int, Int)], ends: Ends) -> Curve {
  Curve.table(points.map(((raw, value)) => Point { raw, value: Fraction.whole(value) }), ends)
}
