part of alarms

// A mapping that's right settles every question about a side's two alarms.
pub proof fn mapping_decides(
  mapping: Mapping,
  layout: Layout,
  curve: Curve,
  limits: Limits,
  side: Side,
) {
  require mapping.is_right(layout, curve, limits)
  claim mapping.masks(side) == is_masked(layout, curve, limits, side)
  claim mapping.wider(side) == wider_alarm(layout, curve, limits, side)
  claim mapping.firing(mapping.wider(side)).is_empty()
    != can_fire(layout, curve, limits, wider_alarm(layout, curve, limits, side))

  prove every raw: Raw {
    mapping.firing(:warning(side)).holds(raw)
      == sets_off(raw, layout, curve, limits, :warning(side))
  }

  prove every raw: Raw {
    mapping.firing(:critical(side)).holds(raw)
      == sets_off(raw, layout, curve, limits, :critical(side))
  }
}
