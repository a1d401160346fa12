// A field as it is on one satellite, once the overrides are applied.
import ./alarms { Alarm, ByAlarm, Limits, Mapping }
import ./conversion { Conversion }
import ./curve { Curve }
import ./flaws { Scale }
import ./fleet { Field }
import ./fraction { Fraction }
import ./layout { Layout }
import ./ratio { Ratio }
import ./raws { Raw, Span }
import ./setting { Mode, Satellite, Setting, Source, Stated }

const no_conversion: Conversion = :curve(Curve.identity())

// The claims use these, which look up a satellite's settings without the code below.
pub spec fn layout_of(field: Field, satellite: Satellite) -> Layout? {
  field.layout.resolve(satellite)?.content
}

pub spec fn conversion_of(field: Field, satellite: Satellite) -> Conversion {
  if field.conversion.resolve(satellite) is some(stated) {
    stated.content.conversion
  } else {
    no_conversion
  }
}

pub spec fn accepts_conversion(field: Field, satellite: Satellite) -> Bool {
  field.conversion.resolve(satellite)?.content.is_accepted == true
}

pub spec fn limits_of(field: Field, satellite: Satellite, mode: Mode) -> Limits {
  Limits {
    warning_below: number_of(field.limits.warning_below, satellite, mode),
    warning_above: number_of(field.limits.warning_above, satellite, mode),
    critical_below: number_of(field.limits.critical_below, satellite, mode),
    critical_above: number_of(field.limits.critical_above, satellite, mode),
  }
}

spec fn number_of(limit: Setting<Fraction?>, satellite: Satellite, mode: Mode) -> Fraction? {
  if limit.resolve(satellite, mode) is some(stated) { stated.content } else { none }
}

// Whether the same lines give the limits of one satellite in one mode, and of another in another.
pub spec fn have_same_limits(
  field: Field,
  one: Satellite,
  mode: Mode,
  other: Satellite,
  other_mode: Mode,
) -> Bool {
  every alarm: Alarm {
    identical(
      field.limits.on(alarm).resolve(one, mode),
      field.limits.on(alarm).resolve(other, other_mode),
    )
  }
}

// With no conversion, the value is the raw integer.
pub proof fn no_conversion_changes_nothing(raw: Raw) {
  claim no_conversion is :curve(identity)
    and identity.domain.has(raw)
    and identity.value(raw).equals(Ratio.whole(raw))
}

pub data Resolved { field: read Field, satellite: Satellite }

pub fn Resolved.layout(self) -> Layout { @field.layout_on(@satellite).content }

pub fn Resolved.raws(self) -> Span { @layout().raws() }

pub fn Resolved.conversion(self) -> read Conversion {
  if @field.conversion.resolve(@satellite) is some(stated) {
    stated.content.conversion
  } else {
    no_conversion
  }
}

pub fn Resolved.is_accepted(self) -> Bool {
  @field.conversion.resolve(@satellite) is some(stated) and stated.content.is_accepted
}

// The lines that decide which values the field can have.
pub fn Resolved.value_sources(self) -> List<Source> {
  var sources: List<Source> = [@field.layout_on(@satellite).source]
  if @field.conversion.resolve(@satellite) is some(stated) { sources.push(stated.source) }
  sources
}

pub fn Resolved.scale(self) -> Scale {
  Scale { layout: @layout(), unit: @field.unit.resolve(@satellite)?.content }
}

pub fn Resolved.limit(self, alarm: Alarm, mode: Mode) -> Fraction? {
  (try @field.limits.get(alarm).resolve(@satellite, mode)).content
}

pub fn Resolved.limits(self, mode: Mode) -> Limits {
  claim identical(result, limits_of(@field, @satellite, mode))

  Limits.of(alarm => @limit(alarm, mode))
}

pub fn Resolved.limit_source(self, alarm: Alarm, mode: Mode) -> Source? {
  @field.limits.get(alarm).resolve(@satellite, mode)?.source
}

// Groups the modes in which the same limits apply.
pub fn Resolved.group_modes(self, modes: [Mode]) -> List<List<Mode>> {
  claim every mode: Mode {
    modes.has(mode) == any group in result { group.has(mode) }
  }

  claim every group in result {
    group.size > 0 and every mode in group {
      have_same_limits(@field, @satellite, mode, @satellite, group[0])
    }
  }

  modes.group_by(mode => ByAlarm<Source?>.of(alarm => @limit_source(alarm, mode))).values()
}

// Returns none if the conversion leaves some raw values undefined.
pub fn Resolved.mapping(self, mode: Mode) -> Mapping? {
  claim layout_of(@field, @satellite) is some(bits)
    and if conversion_of(@field, @satellite) is :curve(own) and own.domain.covers(bits.raws()) {
      result is some(mapping) and mapping.is_right(bits, own, limits_of(@field, @satellite, mode))
    } else {
      result is none
    }

  layout = @layout()
  curve = try @conversion().curve_over(layout.raws())
  alarms.map_limits(layout, curve, @limits(mode))
}
