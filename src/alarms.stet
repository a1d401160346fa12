// Maps a field's limits back onto its raw values, and judges them.
import ./curve { Curve, Side, lies_between, lies_beyond }
import ./fraction { Fraction }
import ./layout { Layout }
import ./raws { Raw, RawSet }

part proofs/alarms

// One of the limits that a field can have. A warning is yellow, and a critical limit is red.
pub type Alarm = warning(Side) | critical(Side)

// In the order in which they're reported.
pub const all_alarms: List<Alarm> = [
  :warning(:below),
  :warning(:above),
  :critical(:below),
  :critical(:above),
]

pub fn Alarm.side(self) -> Side {
  match self {
    :warning(side) | :critical(side) => side
  }
}

// What goes before a limit's name. A warning is just "the limit".
pub fn Alarm.qualifier(self) -> Str {
  if self is :critical(_) { "critical " } else { "" }
}

// One value for each alarm. Code that's about all four goes by `Alarm`, and so can't miss one.
pub data ByAlarm<T> { warning_below: T, warning_above: T, critical_below: T, critical_above: T }

pub fn ByAlarm.of(value_for: fn(Alarm) -> T) -> ByAlarm<T> {
  ByAlarm {
    warning_below: value_for(:warning(:below)),
    warning_above: value_for(:warning(:above)),
    critical_below: value_for(:critical(:below)),
    critical_above: value_for(:critical(:above)),
  }
}

// The claims use this, and the code uses `get`, so a slip in either one fails a proof.
pub spec fn ByAlarm.on(self, alarm: Alarm) -> T {
  match alarm {
    :warning(:below) => @warning_below
    :warning(:above) => @warning_above
    :critical(:below) => @critical_below
    :critical(:above) => @critical_above
  }
}

pub fn ByAlarm.get(self, alarm: Alarm) -> edit T {
  match alarm {
    :warning(:below) => @warning_below
    :warning(:above) => @warning_above
    :critical(:below) => @critical_below
    :critical(:above) => @critical_above
  }
}

// One field's limits in one mode. Where there's no limit, there's no alarm.
pub type Limits = ByAlarm<Fraction?>

// The raw values that set off each alarm, and those that set off none.
pub data Mapping { by_alarm: ByAlarm<RawSet>, normal: RawSet }

pub fn Mapping.firing(self, alarm: Alarm) -> read RawSet { @by_alarm.get(alarm) }

// Whether an integer fits the field, and sets off this alarm.
pub spec fn sets_off(raw: Raw, layout: Layout, curve: Curve, limits: Limits, alarm: Alarm) -> Bool {
  opaque
  layout.fits(raw) and triggers(raw, curve, alarm.side(), limits.on(alarm))
}

spec fn triggers(raw: Raw, curve: Curve, side: Side, limit: Fraction?) -> Bool {
  limit is some(number) and curve.is_beyond(raw, side, number)
}

fn triggering(layout: Layout, curve: Curve, side: Side, limit: Fraction?) -> RawSet {
  claim every raw: Raw {
    result.holds(raw) == (layout.fits(raw) and triggers(raw, curve, side, limit))
  }

  if limit is some(number) { curve.beyond(layout.raws(), side, number) } else { RawSet.empty() }
}

pub fn map_limits(layout: Layout, curve: Curve, limits: Limits) -> Mapping {
  claim result.is_right(layout, curve, limits)

  // A raw value that has no conversion mustn't pass for one that sets off nothing.
  claim every raw: Raw { curve.domain.has(raw) or not result.normal.holds(raw) }

  by_alarm = ByAlarm<RawSet>.of(alarm => triggering(layout, curve, alarm.side(), limits.get(alarm)))
  var abnormal = RawSet.empty()
  for done, alarm in all_alarms {
    invariant every raw: Raw {
      abnormal.holds(raw) == any earlier in all_alarms[..done] { by_alarm.on(earlier).holds(raw) }
    }

    abnormal = abnormal.union(by_alarm.get(alarm))
  }

  normal = if layout.raws().overlap(curve.domain) is some(converted) {
    RawSet.of(converted).difference(abnormal)
  } else {
    RawSet.empty()
  }

  Mapping { by_alarm, normal }
}

pub spec fn is_normal(raw: Raw, layout: Layout, curve: Curve, limits: Limits) -> Bool {
  layout.fits(raw)
    and curve.domain.has(raw)
    and every alarm: Alarm { not sets_off(raw, layout, curve, limits, alarm) }
}

pub spec fn Mapping.is_right(self, layout: Layout, curve: Curve, limits: Limits) -> Bool {
  (every alarm: Alarm {
    every raw: Raw {
      @firing(alarm).holds(raw) == sets_off(raw, layout, curve, limits, alarm)
    }
  }) and every raw: Raw { @normal.holds(raw) == is_normal(raw, layout, curve, limits) }
}

// Of one side's two alarms, the one that more raw values set off, or the warning if they tie. One's
// raw values always include the other's, so there's no need to count them.
pub spec fn wider_alarm(layout: Layout, curve: Curve, limits: Limits, side: Side) -> Alarm {
  is_critical_wider = any raw: Raw {
    sets_off(raw, layout, curve, limits, :critical(side))
      and not sets_off(raw, layout, curve, limits, :warning(side))
  }

  if is_critical_wider { :critical(side) } else { :warning(side) }
}

// A critical limit that's called wider has all of the warning's raw values, and so has more.
pub proof fn alarms_nest(layout: Layout, curve: Curve, limits: Limits, side: Side, raw: Raw) {
  require wider_alarm(layout, curve, limits, side) is :critical(_)
  require sets_off(raw, layout, curve, limits, :warning(side))
  claim sets_off(raw, layout, curve, limits, :critical(side))

  if limits.on(:warning(side)) is some(warning) and limits.on(:critical(side)) is some(critical) {
    prove every other: Raw {
      if curve.is_beyond(other, side, critical) {
        curve.is_beyond(other, side, warning)
          or lies_beyond(warning.ratio(), side, critical.ratio())
      }
    }

    lies_between(curve.value(raw), side, critical.ratio(), warning.ratio())
  }
}

pub fn Mapping.wider(self, side: Side) -> Alarm {
  claim result.side() == side
  claim (result is :critical(_)) == any raw: Raw {
    @firing(:critical(side)).holds(raw) and not @firing(:warning(side)).holds(raw)
  }

  only_critical = @firing(:critical(side)).difference(@firing(:warning(side)))
  if only_critical.is_empty() { :warning(side) } else { :critical(side) }
}

fn Mapping.masks(self, side: Side) -> Bool {
  claim result
    == (not @firing(:warning(side)).is_empty() and every raw: Raw {
      if @firing(:warning(side)).holds(raw) { @firing(:critical(side)).holds(raw) }
    })

  (warning, critical) = (@firing(:warning(side)), @firing(:critical(side)))
  not warning.is_empty() and warning.difference(critical).is_empty()
}

pub data Verdict {
  mapping: Mapping,
  unreachable: List<Alarm>,
  masked: List<Side>,
  has_normal_range: Bool,
}

pub spec fn can_fire(layout: Layout, curve: Curve, limits: Limits, alarm: Alarm) -> Bool {
  any raw: Raw { sets_off(raw, layout, curve, limits, alarm) }
}

// Whether a side's warning can fire, but never without its critical limit.
pub spec fn is_masked(layout: Layout, curve: Curve, limits: Limits, side: Side) -> Bool {
  can_fire(layout, curve, limits, :warning(side)) and every raw: Raw {
    if sets_off(raw, layout, curve, limits, :warning(side)) {
      sets_off(raw, layout, curve, limits, :critical(side))
    }
  }
}

// Whether all that a verdict says is true of these bits, this curve and these limits.
pub spec fn Verdict.is_right(self, layout: Layout, curve: Curve, limits: Limits) -> Bool {
  (every alarm: Alarm {
    @unreachable.has(alarm)
      == (limits.on(alarm) is not none and not can_fire(layout, curve, limits, alarm))
  })
    and (every side: Side { @masked.has(side) == is_masked(layout, curve, limits, side) })
    and @has_normal_range == (any raw: Raw { is_normal(raw, layout, curve, limits) })
    and @mapping.is_right(layout, curve, limits)
}

// Only the raw values that the curve covers count. If it leaves some out, a clean verdict holds
// whatever they convert to, but a fault may not.
pub fn judge(layout: Layout, curve: Curve, limits: Limits) -> Verdict {
  claim result.is_right(layout, curve, limits)

  // Nobody is told that a field always warns when it has no alarm that could fire.
  claim if curve.domain.covers(layout.raws()) and not result.has_normal_range {
    any alarm: Alarm { can_fire(layout, curve, limits, alarm) }
  }

  mapping = map_limits(layout, curve, limits)
  unreachable =
    all_alarms.filter(alarm => limits.get(alarm) is not none and mapping.firing(alarm).is_empty())
  proof mapping_decides(mapping, layout, curve, limits, :below)
  proof mapping_decides(mapping, layout, curve, limits, :above)
  masked = Side.all.filter(side => mapping.masks(side))
  has_normal_range = not mapping.normal.is_empty()
  Verdict { mapping, unreachable, masked, has_normal_range }
}
