// The one exception to `accepted`. No fault is reported from the limits of a table that leaves raw
// values undefined or is out of order, so such a table is still reported where it may hide one.
import ./alarms { Alarm, Limits, all_alarms, can_fire, is_masked, is_normal }
import ./conversion { Conversion }
import ./curve { Curve, Side }
import ./layout { Layout }
import ./raws { Raw }

// Whether there's a limit, some raw values have no conversion, and the rest don't show that the
// limits work.
pub spec fn may_hide_fault(layout: Layout, conversion: Conversion, limits: Limits) -> Bool {
  opaque
  (any alarm: Alarm { limits.on(alarm) is not none }) and match conversion {
    :out_of_order(_) => true
    :curve(own) => not own.domain.covers(layout.raws()) and not are_faultless(layout, own, limits)
  }
}

// Whether every limit can fire, no warning is masked, and some raw value is normal.
spec fn are_faultless(layout: Layout, curve: Curve, limits: Limits) -> Bool {
  opaque
  (every alarm: Alarm {
    limits.on(alarm) is none or can_fire(layout, curve, limits, alarm)
  })
    and (every side: Side { not is_masked(layout, curve, limits, side) })
    and any raw: Raw { is_normal(raw, layout, curve, limits) }
}

pub fn is_still_reported(layout: Layout, conversion: Conversion, limits: Limits) -> Bool {
  claim result == may_hide_fault(layout, conversion, limits)

  all_alarms.any(alarm => limits.get(alarm) is not none) and match conversion {
    :out_of_order(_) => true
    :curve(own) => not own.domain.covers(layout.raws()) and not finds_no_fault(layout, own, limits)
  }
}

fn finds_no_fault(layout: Layout, curve: Curve, limits: Limits) -> Bool {
  claim result == are_faultless(layout, curve, limits)

  verdict = alarms.judge(layout, curve, limits)
  prove if verdict.unreachable.size > 0 { verdict.unreachable.has(verdict.unreachable[0]) }
  prove if verdict.masked.size > 0 { verdict.masked.has(verdict.masked[0]) }
  verdict.unreachable.is_empty() and verdict.masked.is_empty() and verdict.has_normal_range
}
