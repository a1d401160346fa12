// Maps a field's warning limits back onto its raw values, and judges them.
import ./curve { Curve, Side }
import ./fraction { Fraction }
import ./layout { Layout }
import ./raws { Raw, RawSet }

// One field's limits in one mode. Where there's no limit, there's no alarm.
pub data Limits { below: Fraction?, above: Fraction? }

// The raw values that set off each alarm, and those that set off neither.
pub data Mapping { below: RawSet, above: RawSet, normal: RawSet }

pub fn Mapping.warning(self, side: Side) -> read RawSet {
  match side {
    :below => @below
    :above => @above
  }
}

pub spec fn triggers(raw: Raw, curve: Curve, side: Side, limit: Fraction?) -> Bool {
  limit is some(number) and curve.is_beyond(raw, side, number)
}

fn triggering(layout: Layout, curve: Curve, side: Side, limit: Fraction?) -> RawSet {
  claim every raw: Raw {
    result.holds(raw) == (layout.fits(raw) and triggers(raw, curve, side, limit))
  }

  if limit is some(number) { curve.beyond(layout.raws(), side, number) } else { RawSet.empty() }
}

pub fn map_limits(layout: Layout, curve: Curve, limits: Limits) -> Mapping {
  // A raw value that has no conversion mustn't pass for one that sets off nothing.
  proved require curve.domain.covers(layout.raws())
  claim every raw: Raw {
    result.below.holds(raw) == (layout.fits(raw) and triggers(raw, curve, :below, limits.below))
  }

  claim every raw: Raw {
    result.above.holds(raw) == (layout.fits(raw) and triggers(raw, curve, :above, limits.above))
  }

  claim every raw: Raw {
    result.normal.holds(raw)
      == (layout.fits(raw)
        and not triggers(raw, curve, :below, limits.below)
        and not triggers(raw, curve, :above, limits.above))
  }

  below = triggering(layout, curve, :below, limits.below)
  above = triggering(layout, curve, :above, limits.above)
  normal = RawSet.of(layout.raws()).difference(below.union(above))
  Mapping { below, above, normal }
}

pub data Verdict { mapping: Mapping, unreachable: List<Side>, has_normal_range: Bool }

pub spec fn can_fire(layout: Layout, curve: Curve, side: Side, limit: Fraction?) -> Bool {
  any raw: Raw { layout.fits(raw) and triggers(raw, curve, side, limit) }
}

pub spec fn Limits.on(self, side: Side) -> Fraction? {
  if side is :below { @below } else { @above }
}

pub spec fn is_normal(raw: Raw, layout: Layout, curve: Curve, limits: Limits) -> Bool {
  layout.fits(raw)
    and not triggers(raw, curve, :below, limits.below)
    and not triggers(raw, curve, :above, limits.above)
}

// Whether all that a verdict says is true of these bits, this curve and these limits.
pub spec fn Verdict.is_right(self, layout: Layout, curve: Curve, limits: Limits) -> Bool {
  (every side: Side {
    @unreachable.has(side)
      == (limits.on(side) is not none and not can_fire(layout, curve, side, limits.on(side)))
  })
    and @has_normal_range == (any raw: Raw { is_normal(raw, layout, curve, limits) })
    and every raw: Raw {
      @mapping.below.holds(raw) == (layout.fits(raw) and triggers(raw, curve, :below, limits.below))
        and @mapping.above.holds(raw)
          == (layout.fits(raw) and triggers(raw, curve, :above, limits.above))
        and @mapping.normal.holds(raw) == is_normal(raw, layout, curve, limits)
    }
}

pub fn judge(layout: Layout, curve: Curve, limits: Limits) -> Verdict {
  proved require curve.domain.covers(layout.raws())
  claim result.unreachable.has(:below)
    == (limits.below is not none and not can_fire(layout, curve, :below, limits.below))
  claim result.unreachable.has(:above)
    == (limits.above is not none and not can_fire(layout, curve, :above, limits.above))
  claim result.has_normal_range == any raw: Raw {
    layout.fits(raw)
      and not triggers(raw, curve, :below, limits.below)
      and not triggers(raw, curve, :above, limits.above)
  }

  claim result.is_right(layout, curve, limits)

  // Nobody is told that a field always warns when it has no alarm that could fire.
  claim if not result.has_normal_range {
    can_fire(layout, curve, :below, limits.below) or can_fire(layout, curve, :above, limits.above)
  }

  mapping = map_limits(layout, curve, limits)
  var unreachable = List<Side>()
  if limits.below is not none and mapping.below.is_empty() { unreachable.push(:below) }
  if limits.above is not none and mapping.above.is_empty() { unreachable.push(:above) }
  has_normal_range = not mapping.normal.is_empty()
  Verdict { mapping, unreachable, has_normal_range }
}
