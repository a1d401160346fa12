part of alarms

// A mapping that's right settles every question about a side's two alarms.
pub proof fn mapping_decides(
  mapping: Mapping,
  layout: Layout,
  curve: Curve,
  limits: Limits,
  side: Side,
) {
  require mapping.is_right(layout, curve, limits)
  claim mapping.masks(side) == is_masked(layout, curve, limits, side)
  claim mapping.wider(side) == wider_alarm(layout, curve, limits, side)
  claim mapping.firing(mapping.wider(side)).is_empty()
    != can_fire(layout, curve, limits, wider_alarm(layout, curve, limits, side))

  prove every raw: Raw {
    mapping.firing(:warning(side)).holds(raw)
      == sets_off(raw, layout, curve, limits, :warning(side))
  }

  prove every raw: Raw {
    mapping.firing(:critical(side)).holds(raw)
      == sets_off(raw, layout, curve, limits, :critical(side))
  }
}

// There's nothing to some limits but each alarm's number.
pub proof fn alarms_decide_limits(one: Limits, other: Limits) {
  require every alarm: Alarm { identical(one.on(alarm), other.on(alarm)) }
  claim identical(one, other)

  prove identical(one.on(:warning(:below)), other.on(:warning(:below)))
  prove identical(one.on(:warning(:above)), other.on(:warning(:above)))
  prove identical(one.on(:critical(:below)), other.on(:critical(:below)))
  prove identical(one.on(:critical(:above)), other.on(:critical(:above)))
}
