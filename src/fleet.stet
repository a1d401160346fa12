// A fleet's telemetry definitions, with every name looked up.
import ./alarms { Alarm, ByAlarm }
import ./condition { Condition }
import ./conversion { Calibration }
import ./fraction { Fraction }
import ./layout { Layout }
import ./lines { Place }
import ./setting { Mode, Satellite, Setting, Source, Stated }

// A condition tests only fields that come earlier in the packet, so there are no cycles.
pub type Sending = switched_off | when(Condition)

// A limit of none is a statement too, since it turns off a more general limit.
pub data Field {
  name: Text,
  layout: Setting<Layout> = Setting.empty(),
  sending: Setting<Sending> = Setting.empty(),
  conversion: Setting<Calibration> = Setting.empty(),
  unit: Setting<Text> = Setting.empty(),
  limits: ByAlarm<Setting<Fraction?>> = ByAlarm.of(_ => Setting.empty()),
}

pub spec fn Field.is_stated_before(self, line_count: Int) -> Bool {
  @layout.is_stated_before(line_count)
    and @sending.is_stated_before(line_count)
    and @conversion.is_stated_before(line_count)
    and @unit.is_stated_before(line_count)
    and every alarm: Alarm { @limits.on(alarm).is_stated_before(line_count) }
}

pub spec fn Field.has_line_for(self, satellite: Satellite, mode: Mode?, source: Source) -> Bool {
  @layout.has_line_for(satellite, mode, source)
    or @sending.has_line_for(satellite, mode, source)
    or @conversion.has_line_for(satellite, mode, source)
    or any alarm: Alarm { @limits.on(alarm).has_line_for(satellite, mode, source) }
}

pub fn Field.layout_on(self, satellite: Satellite) -> Stated<Layout> {
  @layout.resolve(satellite) else panic("the reader refuses a field with no bits")
}

pub fn Field.is_switched_off(self, satellite: Satellite) -> Bool {
  @sending.resolve(satellite)?.content is :switched_off
}

pub data Packet { name: Text, fields: List<Field> = [] }

pub fn Packet.name_of(self, field_at: Size) -> Text { "{@name}.{@fields[field_at].name}" }

// A line that states a setting.
pub data Citation { place: Place, is_override: Bool, quote: Text }

pub Citation is Shown {
  fn text(self) -> Text {
    "{@place}: {if @is_override { "override" } else { "definition" }}: {@quote}"
  }
}

// What's wrong with a line that's a mistake only once the overrides are applied.
pub data Complaint { source: Source, message: Text }

pub data Fleet {
  satellites: List<Text> = [],
  modes: List<Text> = [],
  packets: List<Packet> = [],
  citations: List<Citation> = [],
}

pub spec fn Fleet.has(self, satellite: Satellite) -> Bool { 0 <= Int(satellite) < @satellites.size }

pub fn Fleet.all_satellites(self) -> List<Satellite> {
  claim every satellite: Satellite { result.has(satellite) == @has(satellite) }

  List.filled_by(@satellites.size, at => Satellite(at))
}

pub fn Fleet.all_modes(self) -> List<Mode> {
  claim every mode: Mode { result.has(mode) == (0 <= Int(mode) < @modes.size) }
  claim result.is_sorted()

  List.filled_by(@modes.size, at => Mode(at))
}

pub fn Fleet.cite(self, source: Source) -> Text { "{@citations[Int(source)]}" }

pub fn Fleet.place_of(self, source: Source) -> Place { @citations[Int(source)].place }

pub fn Fleet.name_modes(self, modes: [Mode]) -> Text {
  if modes.size == @modes.size {
    "every mode"
  } else {
    modes.map(mode => @modes[Int(mode)]).join(", ")
  }
}
