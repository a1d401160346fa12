// A field as it is on one satellite, once the overrides are applied.
import ./alarms { Limits, Verdict }
import ./conversion { Conversion }
import ./curve { Curve, Side }
import ./fleet { Field }
import ./fraction { Fraction }
import ./layout { Layout }
import ./raws { Span }
import ./setting { Mode, Satellite, Source, Stated }

const no_conversion: Conversion = :curve(Curve.identity())

pub data Resolved { field: read Field, satellite: Satellite }

pub fn Resolved.layout(self) -> Layout { @field.layout_on(@satellite).content }

pub fn Resolved.raws(self) -> Span { @layout().raws() }

pub fn Resolved.conversion(self) -> read Conversion {
  if @field.conversion.resolve(@satellite) is some(stated) { stated.content } else { no_conversion }
}

// The lines that decide which values the field can have.
pub fn Resolved.value_sources(self) -> List<Source> {
  var sources: List<Source> = [@field.layout_on(@satellite).source]
  if @field.conversion.resolve(@satellite) is some(stated) { sources.push(stated.source) }
  sources
}

pub fn Resolved.with_unit(self, value: Fraction) -> Text {
  if @field.unit.resolve(@satellite) is some(unit) { "{value} {unit.content}" } else { "{value}" }
}

pub fn Resolved.limit(self, side: Side, mode: Mode) -> Fraction? {
  (try @field.limit(side).resolve(@satellite, mode)).content
}

pub fn Resolved.limit_source(self, side: Side, mode: Mode) -> Source? {
  @field.limit(side).resolve(@satellite, mode)?.source
}

// Groups the modes in which the same limits apply.
pub fn Resolved.group_modes(self, modes: [Mode]) -> List<List<Mode>> {
  modes.group_by(mode => (@limit_source(:below, mode), @limit_source(:above, mode))).values()
}

// Returns none if the conversion leaves some raw values undefined.
pub fn Resolved.judge(self, mode: Mode) -> Verdict? {
  layout = @layout()
  curve = try @conversion().curve_over(layout.raws())
  alarms.judge(layout, curve, Limits { below: @limit(:below, mode), above: @limit(:above, mode) })
}
