// What `check` has to report, said of one satellite at a time. None of this runs.
import ./accepted { may_hide_fault }
import ./alarms { Alarm, can_fire, is_masked, is_normal, sets_off, wider_alarm }
import ./condition { Situation }
import ./curve { Side, lies_beyond }
import ./fleet { Field, Fleet, Packet }
import ./presence { depends_on, is_sent, places }
import ./ratio { Ratio }
import ./raws { Raw }
import ./report { Fault, Finding, FaultKind }
import ./resolved { accepts_conversion, conversion_of, layout_of, limits_of }
import ./setting { Mode, Satellite, Source }

part proofs/rules

// checker.check is proved to give exactly the findings for which this holds.
pub spec fn is_true(fleet: Fleet, finding: Finding) -> Bool {
  fleet.has(finding.satellite)
    and fleet.packets.get(finding.fault.packet_at) is some(packet)
    and (is_overlap(packet, finding)
      or is_impossible(fleet, packet, finding)
      or has_faulty_values(fleet, packet, finding)
      or is_idle(fleet, packet, finding))
}

pub spec fn is_sent_in(
  fleet: Fleet,
  packet: Packet,
  satellite: Satellite,
  field_at: Size,
  mode: Mode,
) -> Bool {
  0 <= Int(mode) < fleet.modes.size and any situation: Situation {
    situation.is_in(Int(mode)) and is_sent(packet, satellite, field_at, situation)
  }
}

pub spec fn is_ever_sent(
  fleet: Fleet,
  packet: Packet,
  satellite: Satellite,
  field_at: Size,
) -> Bool {
  any mode: Mode { is_sent_in(fleet, packet, satellite, field_at, mode) }
}

// Whether a finding about an impossible condition is true.
pub spec fn is_impossible(fleet: Fleet, packet: Packet, finding: Finding) -> Bool {
  finding.mode is none
    and finding.fault.kind is :never_sent
    and packet.fields.get(finding.fault.field_at) is some(field)
    and field.sending.resolve(finding.satellite)?.content is not :switched_off
    and not is_ever_sent(fleet, packet, finding.satellite, finding.fault.field_at)
    and decides_sending(packet, finding.satellite, finding.fault.field_at, finding.source)
}

// A field's limits count in the modes in which it's sent, and its conversion if it's sent at all.
// An accepted conversion only counts in those modes in whose limits it may hide a fault.
pub spec fn has_faulty_values(fleet: Fleet, packet: Packet, finding: Finding) -> Bool {
  (satellite, field_at, kind) = (finding.satellite, finding.fault.field_at, finding.fault.kind)
  packet.fields.get(field_at) is some(field)
    and if finding.mode is some(mode) {
      is_sent_in(fleet, packet, satellite, field_at, mode)
        and is_limit_fault(field, satellite, mode, kind, finding.source)
    } else {
      kind is :faulty_conversion
        and is_ever_sent(fleet, packet, satellite, field_at)
        and is_conversion_fault(field, satellite, finding.source)
        and not accepts_conversion(field, satellite)
    }
}

// Whether a finding about an idle alarm is true.
pub spec fn is_idle(fleet: Fleet, packet: Packet, finding: Finding) -> Bool {
  (satellite, field_at) = (finding.satellite, finding.fault.field_at)
  packet.fields.get(field_at) is some(field)
    and finding.fault.kind is :idle(alarm)
    and finding.mode is some(mode)
    and has_limit_for(field, satellite, mode, alarm)
    and not is_sent_in(fleet, packet, satellite, field_at, mode)
    and is_ever_sent(fleet, packet, satellite, field_at)
    and (decides_sending(packet, satellite, field_at, finding.source)
      or finding.source == limit_line(field, satellite, mode, alarm))
}

// Whether the limit that applies in a mode comes from a line that names it, and isn't turned off.
pub spec fn has_limit_for(field: Field, satellite: Satellite, mode: Mode, alarm: Alarm) -> Bool {
  limits_of(field, satellite, mode).on(alarm) is not none
    and field.limits.on(alarm).is_written_for(satellite, mode)
}

// Whether a finding about shared bits is true. It's made under the earlier of the two fields.
pub spec fn is_overlap(packet: Packet, finding: Finding) -> Bool {
  finding.mode is none
    and finding.fault.kind is :shared_bits(other)
    and finding.fault.field_at < other
    and collide(packet, finding.satellite, finding.fault.field_at, other)
    and (decides_sending(packet, finding.satellite, finding.fault.field_at, finding.source)
      or decides_sending(packet, finding.satellite, other, finding.source))
}

pub spec fn collide(packet: Packet, satellite: Satellite, one: Size, other: Size) -> Bool {
  one < packet.fields.size
    and other < packet.fields.size
    and layout_of(packet.fields[one], satellite) is some(left)
    and layout_of(packet.fields[other], satellite) is some(right)
    and max(left.first, right.first) <= min(left.last, right.last)
    and any situation: Situation {
      is_sent(packet, satellite, one, situation) and is_sent(packet, satellite, other, situation)
    }
}

// Whether a line gives the bits or the condition of this field, or of one that it depends on.
pub spec fn decides_sending(
  packet: Packet,
  satellite: Satellite,
  field_at: Size,
  source: Source?,
) -> Bool {
  line = source else return true
  places(packet, satellite, field_at, line) or any tested: Size {
    depends_on(packet, satellite, field_at, tested) and places(packet, satellite, tested, line)
  }
}

// Whether a finding about a field's conversion or limits is true, if it's sent in these modes.
pub spec fn is_value_fault(field: Field, modes: [Mode], finding: Finding) -> Bool {
  if finding.mode is some(mode) {
    modes.has(mode)
      and is_limit_fault(field, finding.satellite, mode, finding.fault.kind, finding.source)
  } else {
    finding.fault.kind is :faulty_conversion
      and is_conversion_fault(field, finding.satellite, finding.source)
      and not accepts_conversion(field, finding.satellite)
  }
}

pub spec fn is_conversion_fault(field: Field, satellite: Satellite, source: Source?) -> Bool {
  opaque
  layout_of(field, satellite) is some(layout)
    and not conversion_of(field, satellite).is_sound(layout.raws())
    and decides_values(field, satellite, source)
}

pub spec fn is_limit_fault(
  field: Field,
  satellite: Satellite,
  mode: Mode,
  kind: FaultKind,
  source: Source?,
) -> Bool {
  opaque
  layout = layout_of(field, satellite) else return false
  conversion = conversion_of(field, satellite)
  limits = limits_of(field, satellite, mode)
  match kind {
    :unreachable(alarm) => conversion is :curve(curve)
      and curve.domain.covers(layout.raws())
      and limits.on(alarm) is not none
      and not can_fire(layout, curve, limits, alarm)
      and (decides_values(field, satellite, source)
        or source == limit_line(field, satellite, mode, alarm))
    :no_normal_range => conversion is :curve(curve)
      and curve.domain.covers(layout.raws())
      and (every raw: Raw { not is_normal(raw, layout, curve, limits) })
      and (decides_values(field, satellite, source)
        or any side: Side { is_widest_line(field, satellite, mode, side, source) })
    :masked(side) => conversion is :curve(curve)
      and curve.domain.covers(layout.raws())
      and is_masked(layout, curve, limits, side)
      and (decides_values(field, satellite, source)
        or source == limit_line(field, satellite, mode, :warning(side))
        or source == limit_line(field, satellite, mode, :critical(side)))
    :faulty_conversion => accepts_conversion(field, satellite)
      and may_hide_fault(layout, conversion, limits)
      and (decides_values(field, satellite, source) or any alarm: Alarm {
        limits.on(alarm) is not none and source == limit_line(field, satellite, mode, alarm)
      })
    :shared_bits(_) | :never_sent | :idle(_) => false
  }
}

// Whether a line gives the limit that most raw values set off on one side, if any do.
pub spec fn is_widest_line(
  field: Field,
  satellite: Satellite,
  mode: Mode,
  side: Side,
  source: Source?,
) -> Bool {
  layout = layout_of(field, satellite) else return false
  :curve(curve) = conversion_of(field, satellite) else return false
  limits = limits_of(field, satellite, mode)
  alarm = wider_alarm(layout, curve, limits, side)
  can_fire(layout, curve, limits, alarm) and source == limit_line(field, satellite, mode, alarm)
}

// A finding with no source only says that there's a fault, so any test of its source passes.
pub spec fn decides_values(field: Field, satellite: Satellite, source: Source?) -> Bool {
  source is none
    or source == field.layout.resolve(satellite)?.source
    or source == field.conversion.resolve(satellite)?.source
}

pub spec fn limit_line(field: Field, satellite: Satellite, mode: Mode, alarm: Alarm) -> Source? {
  field.limits.on(alarm).resolve(satellite, mode)?.source
}

// Nobody is told to give up on an alarm that works. `value` is the raw value's result, however it's
// written, such as by curve.polynomial_value.
pub proof fn spares_working_alarms(fleet: Fleet, finding: Finding, raw: Raw, value: Ratio) {
  require fleet.packets.get(finding.fault.packet_at) is some(packet)
    and packet.fields.get(finding.fault.field_at) is some(field)
    and finding.fault.kind is :unreachable(alarm)
    and finding.mode is some(mode)
    and layout_of(field, finding.satellite) is some(layout)
    and layout.fits(raw)
    and conversion_of(field, finding.satellite) is :curve(own)
    and own.value(raw).equals(value)
    and limits_of(field, finding.satellite, mode).on(alarm) is some(limit)
    and lies_beyond(value, alarm.side(), limit.ratio())
  claim not is_true(fleet, finding)

  field = fleet.packets[finding.fault.packet_at].fields[finding.fault.field_at]
  if finding.fault.kind is :unreachable(alarm)
      and finding.mode is some(mode)
      and conversion_of(field, finding.satellite) is :curve(own)
      and limits_of(field, finding.satellite, mode).on(alarm) is some(limit) {
    curve.lies_between(value, alarm.side(), own.value(raw), limit.ratio())
    prove if own.domain.has(raw) { own.is_beyond(raw, alarm.side(), limit) }
  }
}

// Nobody is told that an alarm is idle in a mode in which their satellite can send its field.
pub proof fn spares_sent_alarms(fleet: Fleet, finding: Finding, situation: Situation) {
  require fleet.packets.get(finding.fault.packet_at) is some(packet)
    and finding.fault.kind is :idle(_)
    and finding.mode is some(mode)
    and 0 <= Int(mode) < fleet.modes.size
    and situation.is_in(Int(mode))
    and is_sent(packet, finding.satellite, finding.fault.field_at, situation)
  claim not is_true(fleet, finding)
}

// Nobody is left to believe that a mode is watched when it isn't. In a fleet that passes as clean,
// a limit that's written for a mode can fire there, unless its field is switched off.
pub proof fn passes_only_working_alarms(
  fleet: Fleet,
  packet_at: Size,
  field_at: Size,
  satellite: Satellite,
  mode: Mode,
  alarm: Alarm,
) {
  require every finding: Finding { not is_true(fleet, finding) }
  require fleet.has(satellite)
    and fleet.packets.get(packet_at) is some(packet)
    and packet.fields.get(field_at) is some(field)
    and layout_of(field, satellite) is not none
    and not field.is_switched_off(satellite)
    and has_limit_for(field, satellite, mode, alarm)
  claim is_sent_in(fleet, fleet.packets[packet_at], satellite, field_at, mode)
  claim fleet.packets[packet_at].fields.get(field_at) is some(field)
    and layout_of(field, satellite) is some(layout)
    and conversion_of(field, satellite) is :curve(own)
    and can_fire(layout, own, limits_of(field, satellite, mode), alarm)

  prove not has_fault(fleet, packet_at, field_at, :never_sent, satellite, none)
  prove not has_fault(fleet, packet_at, field_at, :idle(alarm), satellite, mode)

  passes_only_checked_limits(fleet, packet_at, field_at, satellite, mode, alarm)
}

// Nobody is told that a warning is masked when an operator could see it by itself.
pub proof fn spares_useful_warnings(fleet: Fleet, finding: Finding, raw: Raw) {
  require fleet.packets.get(finding.fault.packet_at) is some(packet)
    and packet.fields.get(finding.fault.field_at) is some(field)
    and finding.fault.kind is :masked(side)
    and finding.mode is some(mode)
    and is_only_yellow(field, finding.satellite, mode, side, raw)
  claim not is_true(fleet, finding)

  field = fleet.packets[finding.fault.packet_at].fields[finding.fault.field_at]
  if finding.fault.kind is :masked(side)
      and finding.mode is some(mode)
      and layout_of(field, finding.satellite) is some(layout)
      and conversion_of(field, finding.satellite) is :curve(own) {
    limits = limits_of(field, finding.satellite, mode)
    prove sets_off(raw, layout, own, limits, :warning(side))
    prove not sets_off(raw, layout, own, limits, :critical(side))
  }
}

// In a fleet that passes as clean, red leaves room for yellow, wherever a field with a warning is
// sent.
pub proof fn passes_only_useful_warnings(
  fleet: Fleet,
  packet_at: Size,
  field_at: Size,
  satellite: Satellite,
  mode: Mode,
  side: Side,
) {
  require every finding: Finding { not is_true(fleet, finding) }
  require fleet.has(satellite)
    and fleet.packets.get(packet_at) is some(packet)
    and packet.fields.get(field_at) is some(field)
    and layout_of(field, satellite) is not none
    and is_sent_in(fleet, packet, satellite, field_at, mode)
    and limits_of(field, satellite, mode).on(:warning(side)) is not none
  claim any raw: Raw {
    is_only_yellow(fleet.packets[packet_at].fields[field_at], satellite, mode, side, raw)
  }

  prove not has_fault(fleet, packet_at, field_at, :faulty_conversion, satellite, none)
  prove not has_fault(fleet, packet_at, field_at, :faulty_conversion, satellite, mode)
  prove not has_fault(fleet, packet_at, field_at, :unreachable(:warning(side)), satellite, mode)
  prove not has_fault(fleet, packet_at, field_at, :masked(side), satellite, mode)
}

// Whether an integer fits the field, and converts to past one side's warning but not past its
// critical limit.
spec fn is_only_yellow(
  field: Field,
  satellite: Satellite,
  mode: Mode,
  side: Side,
  raw: Raw,
) -> Bool {
  limits = limits_of(field, satellite, mode)
  (warning, critical) = match side {
    :below => (limits.warning_below, limits.critical_below)
    :above => (limits.warning_above, limits.critical_above)
  }

  layout_of(field, satellite) is some(layout)
    and layout.fits(raw)
    and conversion_of(field, satellite) is :curve(own)
    and warning is some(yellow)
    and own.is_beyond(raw, side, yellow)
    and not (critical is some(red) and own.is_beyond(raw, side, red))
}

// Accepting a conversion lets no broken limit through. In a fleet that passes as clean, wherever a
// field is sent, each of its limits is set off by a raw value whose result is known, and another
// sets off none.
pub proof fn passes_only_checked_limits(
  fleet: Fleet,
  packet_at: Size,
  field_at: Size,
  satellite: Satellite,
  mode: Mode,
  alarm: Alarm,
) {
  require every finding: Finding { not is_true(fleet, finding) }
  require fleet.has(satellite)
    and fleet.packets.get(packet_at) is some(packet)
    and packet.fields.get(field_at) is some(field)
    and layout_of(field, satellite) is not none
    and is_sent_in(fleet, packet, satellite, field_at, mode)
    and limits_of(field, satellite, mode).on(alarm) is not none
  claim fleet.packets[packet_at].fields.get(field_at) is some(field)
    and layout_of(field, satellite) is some(layout)
    and conversion_of(field, satellite) is :curve(own)
    and (any raw: Raw {
      own.domain.has(raw) and sets_off(raw, layout, own, limits_of(field, satellite, mode), alarm)
    })
    and any raw: Raw {
      own.domain.has(raw) and is_normal(raw, layout, own, limits_of(field, satellite, mode))
    }

  prove not has_fault(fleet, packet_at, field_at, :faulty_conversion, satellite, none)
  prove not has_fault(fleet, packet_at, field_at, :faulty_conversion, satellite, mode)
  prove not has_fault(fleet, packet_at, field_at, :unreachable(alarm), satellite, mode)
  prove not has_fault(fleet, packet_at, field_at, :no_normal_range, satellite, mode)
}

// Nobody who has accepted a conversion is left to guess why it's reported. The finding names a
// mode, and some limit there has a number, and is cited.
pub proof fn says_why_accepting_failed(fleet: Fleet, finding: Finding) {
  require is_true(fleet, finding) and finding.fault.kind is :faulty_conversion
  require accepts_conversion(
    fleet.packets[finding.fault.packet_at].fields[finding.fault.field_at],
    finding.satellite,
  )
  claim finding.mode is some(mode) and any alarm: Alarm {
    field = fleet.packets[finding.fault.packet_at].fields[finding.fault.field_at]
    limits_of(field, finding.satellite, mode).on(alarm) is not none and is_true(fleet, Finding {
      ..finding,
      source: limit_line(field, finding.satellite, mode, alarm),
    })
  }
}

// Adding `accepted` to some lines, or taking it away, changes no finding of a satellite that they
// don't apply to, and no other kind of fault on any satellite.
pub proof fn accepting_changes_nothing_else(before: Fleet, after: Fleet, finding: Finding) {
  require before.satellites == after.satellites and before.modes == after.modes
  require before.packets.get(finding.fault.packet_at) is some(one)
    and after.packets.get(finding.fault.packet_at) is some(other)
    and match_but_for_accepting(one, other, finding.satellite)
    and if finding.fault.kind is :faulty_conversion {
      finding.fault.field_at < one.fields.size
        and accepts_conversion(one.fields[finding.fault.field_at], finding.satellite)
          == accepts_conversion(other.fields[finding.fault.field_at], finding.satellite)
    }

  claim is_true(before, finding) == is_true(after, finding)

  (one, other) = (before.packets[finding.fault.packet_at], after.packets[finding.fault.packet_at])
  (satellite, field_at) = (finding.satellite, finding.fault.field_at)
  sends_alike(one, other, satellite, field_at)
  cites_alike(one, other, satellite, field_at, finding.source)
  if finding.fault.kind is :shared_bits(second) { sends_alike(one, other, satellite, second) }

  prove is_overlap(one, finding) == is_overlap(other, finding)

  if field_at < one.fields.size {
    judges_alike(one.fields[field_at], other.fields[field_at], finding.mode else Mode(0), finding)
  }
}

spec fn match_but_for_accepting(one: Packet, other: Packet, satellite: Satellite) -> Bool {
  one.fields.size == other.fields.size and every at, field in one.fields {
    is_same_but_for_accepting(field, other.fields[at], satellite)
  }
}

// Whether a satellite gets the same conversion from the same line, and all else is the same too.
spec fn is_same_but_for_accepting(one: Field, other: Field, satellite: Satellite) -> Bool {
  identical(one, Field { ..other, conversion: one.conversion })
    and identical(conversion_of(one, satellite), conversion_of(other, satellite))
    and one.conversion.resolve(satellite)?.source == other.conversion.resolve(satellite)?.source
}

spec fn has_fault(
  fleet: Fleet,
  packet_at: Size,
  field_at: Size,
  kind: FaultKind,
  satellite: Satellite,
  mode: Mode?,
) -> Bool {
  is_true(fleet, Finding {
    fault: Fault { packet_at, field_at, kind },
    satellite,
    mode,
    source: none,
  })
}
