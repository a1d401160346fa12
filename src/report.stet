// Collects findings, groups the satellites that have the same fault, and words the report.
import ./alarms { Alarm }
import ./curve { Side }
import ./fleet { Fleet }
import ./setting { Mode, Satellite, Source }

pub type FaultKind =
  | shared_bits(other: Size)
  | never_sent
  | faulty_conversion
  | no_normal_range
  | unreachable(Alarm)
  | idle(Alarm)
  | masked(Side)

// What a heading of the report is about. values.stet says how a limit comes to be listed under one.
// Here and elsewhere, `packet_at` is a position in the fleet, and `field_at` is one in that packet.
pub data Fault { packet_at: Size, field_at: Size, kind: FaultKind }

// Satellites can have one fault for different reasons, as when each has its own calibration.
pub data Reason { explanation: Text, sources: List<Source> }

// No modes means that the fault isn't about modes.
data Case { reason: Reason, modes: List<Mode> }

// For claims, one thing that a report can say: that a satellite has a fault, in a mode if the fault
// is about modes. With a source, it also says that this line is cited for it.
pub data Finding { fault: Fault, satellite: Satellite, mode: Mode?, source: Source? }

pub spec fn Finding.is_about(
  self,
  packet_at: Size,
  field_at: Size,
  satellites: [Satellite],
) -> Bool {
  @fault.packet_at == packet_at and @fault.field_at == field_at and satellites.has(@satellite)
}

pub spec fn Reason.cites(self, source: Source?) -> Bool {
  if source is some(line) { @sources.has(line) } else { true }
}

pub spec fn Finding.is_covered_by(
  self,
  reason: Reason,
  satellites: [Satellite],
  modes: [Mode],
) -> Bool {
  satellites.has(@satellite)
    and reason.cites(@source)
    and if @mode is some(mode) { modes.has(mode) } else { modes.size == 0 }
}

spec fn covers(cases: Map<Case, List<Satellite>>, finding: Finding) -> Bool {
  any case, satellites in cases { finding.is_covered_by(case.reason, satellites, case.modes) }
}

pub type Report { faults: Map<Fault, Map<Case, List<Satellite>>> }
  // No fault is listed without a satellite that has it.
  claim every _, cases in @faults {
    cases.size > 0 and every _, satellites in cases { satellites.size > 0 }
  }

pub spec fn Report.has(self, finding: Finding) -> Bool {
  opaque
  @faults.get(finding.fault) is some(cases) and covers(cases, finding)
}

pub fn Report.new() -> Report {
  claim every finding: Finding { not result.has(finding) }

  Report { faults: Map() }
}

pub fn Report.add(
  edit self,
  fault: Fault,
  reason: Reason,
  satellites: [Satellite],
  modes: [Mode] = [],
) {
  proved require satellites.size > 0
  claim every finding: Finding {
    @has(finding)
      == ((old self).has(finding)
        or (finding.fault == fault and finding.is_covered_by(reason, satellites, modes)))
  }

  case = Case { reason, modes: modes.sorted() }
  @faults.get_or_insert(fault, Map()).get_or_insert(case, []).extend(satellites)
}

pub fn Report.is_clean(self) -> Bool {
  claim result == every finding: Finding { not @has(finding) }

  proof if @faults.size > 0 { has_a_finding(self) }
  @faults.is_empty()
}

proof fn has_a_finding(report: Report) {
  require report.faults.size > 0
  claim any finding: Finding { report.has(finding) }

  fault = report.faults.entry_list()[0]
  case = fault.value.entry_list()[0]
  prove report.has(Finding {
    fault: fault.key,
    satellite: case.value[0],
    mode: case.key.modes.first(),
    source: none,
  })
}

// Faults come in the order of their fields.
pub fn Report.render(self, fleet: Fleet) -> Text {
  var text = "", affected = Set<Satellite>()
  for fault in @faults.keys()
      .sorted_by(fault => (fault.packet_at, fault.field_at, fault.kind.order())) {
    var cases = @faults[fault].map((case, satellites) => (case, satellites.sorted()))
    cases.sort_by(((case, satellites)) => (satellites[0], case.modes[..]))
    satellites = Set.of(cases.flat_map(case => case.1))
    affected.add_all(satellites)

    text.add("{headline(fleet, fault)} ({share_of(fleet, satellites.size)})\n")
    for (case, listed) in cases { text.add(render_case(fleet, case, listed)) }
    text.add("\n")
  }

  fields = fleet.packets.sum(packet => packet.fields.size).with_noun("field", "fields")
  outcome = if @is_clean() {
    "no faults"
  } else {
    "{@faults.size.with_noun("fault", "faults")} on {share_of(fleet, affected.size)}"
  }

  text + "Checked {fields}: {outcome}.\n"
}

fn FaultKind.order(self) -> (Int, Int) {
  match self {
    :shared_bits(other) => (0, other)
    :never_sent => (1, 0)
    :faulty_conversion => (2, 0)
    :no_normal_range => (3, 0)
    :unreachable(:warning(side)) => (4, Int(side))
    :unreachable(:critical(side)) => (5, Int(side))
    :idle(:warning(side)) => (6, Int(side))
    :idle(:critical(side)) => (7, Int(side))
    :masked(side) => (8, Int(side))
  }
}

fn headline(fleet: Fleet, fault: Fault) -> Text {
  name = fleet.packets[fault.packet_at].name_of(fault.field_at)
  match fault.kind {
    :shared_bits(other) =>
      "shared bits: {name} overlaps {fleet.packets[fault.packet_at].name_of(other)}"
    :never_sent => "impossible condition: {name} is never sent"
    :faulty_conversion => "faulty conversion: {name}"
    :no_normal_range => "no normal range: {name} always warns"
    :unreachable(alarm) =>
      "unreachable alarm: {name} can never go {alarm.side().name} its {alarm.qualifier()}limit"
    :idle(alarm) => {
      which = if alarm.side() is :below { "a lower" } else { "an upper" }
      "idle alarm: {name} has {which} {alarm.qualifier()}limit but isn't sent"
    }
    :masked(side) => "masked warning: {name} is critical whenever it's {side.name} its limit"
  }
}

fn share_of(fleet: Fleet, count: Size) -> Text {
  "{count.with_commas()} of {fleet.satellites.size.with_noun("satellite", "satellites")}"
}

fn render_case(fleet: Fleet, case: Case, satellites: [Satellite]) -> Text {
  who = if satellites.size == fleet.satellites.size {
    "every satellite"
  } else {
    satellites.map(satellite => fleet.satellites[Int(satellite)]).join(", ")
  }

  modes = if case.modes.is_empty() { "" } else { " in {fleet.name_modes(case.modes)}" }
  var text = "  {who}{modes}:\n    {case.reason.explanation}\n"
  for source in case.reason.sources { text.add("    {fleet.cite(source)}\n") }
  text
}
