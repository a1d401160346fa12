import server/scenarios
import ./checker
import ./curve { Curve, Ends, Point }
import ./fleet { Fleet }
import ./fraction { Fraction }
import ./lines { File }
import ./main
import ./reader

// The sample has every kind of line.
pub const sample_fleet: Str = embed "../sample/fleet.tlm"
pub const sample_overrides: Str = embed "../sample/overrides.tlm"

// Reads some texts as files that are named f1, f2 and so on.
pub fn fleet_of(texts: [Str]) -> Fleet {
  reader.read_fleet(List.filled_by(texts.size, at => File { name: "f{at + 1}", text: texts[at] }))
}

// The mistakes in such files, as they're printed.
pub fn mistakes_in(texts: [Str]) -> List<Text> {
  _ = fleet_of(texts) catch unusable { return unusable.mistakes.map(mistake => mistake.text()) }
  []
}

const names = "satellites a b c\nmodes day night"

// The report on one packet, p, of a fleet with those names. The given lines are in f1, from line 2.
pub fn report_on(packet: Str) -> Text {
  fleet = fleet_of(["packet p\n{packet}", names])
  checker.check(fleet).render(fleet)
}

// The numbers of the lines that are mistakes in such a packet, as in "3, 5".
pub fn lines_blamed_in(packet: Str) -> Text {
  mistakes = mistakes_in(["packet p\n{packet}", names])
  mistakes.map(mistake => mistake.trim_prefix("f1:").cut(':').0).join(", ")
}

// Runs a scene on a simulated machine that has the real main, fleet.tlm and overrides.tlm.
pub fn with_files(fleet: Str, overrides: Str, scene: fn()) {
  files = [("fleet.tlm", fleet.bytes), ("overrides.tlm", overrides.bytes)]
  scenarios.run(main.main, autostart: false, files: files, scene)
}

pub fn table_of(points: [(Int, Int)], ends: Ends) -> Curve {
  Curve.table(points.map(((raw, value)) => Point { raw, value: Fraction.whole(value) }), ends)
}
