// When each field of a packet is sent, on one satellite.
import ./condition { Condition, Situation }
import ./fleet { Fleet, Packet }
import ./raws { RawSet }
import ./resolved { layout_of }
import ./rules { decides_sending }
import ./setting { Mode, Satellite, Source }

part proofs/presence

// Whether the same lines say where and when each field is sent, on two satellites.
pub spec fn lay_out_alike(packet: Packet, one: Satellite, other: Satellite) -> Bool {
  every field in packet.fields {
    field.layout.is_same_for(one, other, none) and field.sending.is_same_for(one, other, none)
  }
}

// A field is sent when its own condition holds, and each field that this tests is sent with a value
// that fits.
pub spec fn is_sent(
  packet: Packet,
  satellite: Satellite,
  field_at: Int,
  situation: Situation,
) -> Bool {
  decreases field_at

  if field_at < 0 or field_at >= packet.fields.size { return false }
  match packet.fields[field_at].sending.resolve(satellite)?.content {
    none => true
    :switched_off => false
    :when(own) => own.holds(situation) and every tested in 0..field_at {
      if own.tests(tested) {
        is_sent(packet, satellite, tested, situation) and fits(packet, satellite, tested, situation)
      }
    }
  }
}

spec fn fits(packet: Packet, satellite: Satellite, field_at: Size, situation: Situation) -> Bool {
  packet.fields.get(field_at) is some(tested)
    and layout_of(tested, satellite) is some(layout)
    and situation.values.get(:field(field_at)) is some(raw)
    and layout.fits(raw)
}

// Whether a field's condition tests another, directly or through the fields that it tests.
pub spec fn depends_on(packet: Packet, satellite: Satellite, field_at: Int, other: Size) -> Bool {
  decreases field_at

  0 <= field_at < packet.fields.size
    and packet.fields[field_at].sending.resolve(satellite)?.content is :when(own)
    and any tested in 0..field_at {
      own.tests(tested) and (tested == other or depends_on(packet, satellite, tested, other))
    }
}

pub spec fn is_condition_of(
  condition: Condition,
  packet: Packet,
  satellite: Satellite,
  field_at: Int,
) -> Bool {
  (every situation: Situation {
    condition.holds(situation) == is_sent(packet, satellite, field_at, situation)
  })
    and every other: Size {
      condition.tests(other) == depends_on(packet, satellite, field_at, other)
    }
}

pub spec fn are_conditions_of(conditions: [Condition], packet: Packet, group: [Satellite]) -> Bool {
  group.size > 0
    and (every satellite in group { lay_out_alike(packet, group[0], satellite) })
    and conditions.size == packet.fields.size
    and every field_at, condition in conditions {
      is_condition_of(condition, packet, group[0], field_at)
    }
}

// Returns each field's whole condition. Beside what its own line says, every field that it tests
// has to be sent too, with a value that fits.
pub fn conditions(packet: Packet, satellite: Satellite) -> List<Condition> {
  claim result.size == packet.fields.size
  claim every field_at, condition in result {
    is_condition_of(condition, packet, satellite, field_at)
  }

  var conditions = List<Condition>()
  for _ in packet.fields {
    conditions.push(next_condition(packet, satellite, conditions))
  }

  conditions
}

// `earlier` has the whole conditions of the fields above this one.
fn next_condition(packet: Packet, satellite: Satellite, earlier: [Condition]) -> Condition {
  proved require every field_at, condition in earlier {
    is_condition_of(condition, packet, satellite, field_at)
  }

  claim is_condition_of(result, packet, satellite, earlier.size)

  var whole = Condition.always()
  match packet.fields[earlier.size].sending.resolve(satellite)?.content {
    none => {}
    :switched_off => whole.restrict(:mode, RawSet.empty())
    :when(own) => {
      whole = own
      tested_fields = own.tested_fields()
      for at, tested in tested_fields {
        invariant every i in 0..at { tested_fields[i] < earlier.size }
        invariant every situation: Situation {
          whole.holds(situation)
            == (own.holds(situation) and every done in tested_fields[..at] {
              is_sent(packet, satellite, done, situation)
                and fits(packet, satellite, done, situation)
            })
        }

        invariant every other: Size {
          whole.tests(other)
            == (own.tests(other)
              or any done in tested_fields[..at] { depends_on(packet, satellite, done, other) })
        }

        whole = whole.and_also(earlier[tested])
        whole.restrict(
          :field(tested),
          RawSet.of(packet.fields[tested].layout_on(satellite).content.raws()),
        )
      }
    }
  }

  whole
}

// Returns the modes in which a condition can hold.
pub fn modes_of(fleet: Fleet, condition: Condition) -> List<Mode> {
  claim every mode: Mode {
    result.has(mode) == (0 <= Int(mode) < fleet.modes.size and condition.can_hold_in(Int(mode)))
  }

  claim result.is_sorted()

  example = condition.example() else return []
  prove every mode in 0..fleet.modes.size {
    condition.can_hold_in(mode)
      == (condition.allowed.get(:mode) is none
        or condition.allowed.get(:mode) is some(modes) and modes.holds(mode))
  } by {
    condition.holds_in_allowed_modes(example, mode)
  }

  allowed = condition.allowed.get(:mode) else return fleet.all_modes()
  fleet.all_modes().filter(mode => allowed.run_from(Int(mode)).is_inside)
}

// Whether this is the line that gives a field its bits, or the one that says when it's sent.
pub spec fn places(packet: Packet, satellite: Satellite, field_at: Size, source: Source) -> Bool {
  packet.fields.get(field_at) is some(placed)
    and (placed.layout.resolve(satellite)?.source == source
      or placed.sending.resolve(satellite)?.source == source)
}

// The lines that say where and when some fields are sent.
pub fn sources(packet: Packet, satellite: Satellite, positions: [Size]) -> List<Source> {
  claim every source: Source {
    result.has(source) == any field_at in positions { places(packet, satellite, field_at, source) }
  }

  var sources = List<Source>()
  for field_at in positions {
    field = packet.fields[field_at]
    sources.push(field.layout_on(satellite).source)
    if field.sending.resolve(satellite) is some(stated) { sources.push(stated.source) }
  }

  sources
}

// The lines that say where and when a field is sent, and then those of the fields that it tests.
pub fn deciding_sources(
  packet: Packet,
  satellite: Satellite,
  field_at: Size,
  condition: Condition,
) -> List<Source> {
  proved require is_condition_of(condition, packet, satellite, field_at)
  claim every source: Source {
    result.has(source) == decides_sending(packet, satellite, field_at, source)
  }

  sources(packet, satellite, [field_at] + condition.tested_fields())
}

// Says why a condition can't hold.
pub fn explain_impossible(packet: Packet, satellite: Satellite, condition: Condition) -> Text {
  tested = condition.tested_fields()
  if tested.first_where(at => packet.fields[at].is_switched_off(satellite)) is some(at) {
    return "It depends on {packet.fields[at].name}, which is never sent."
  }

  if tested.first_where(at => condition.allowed[:field(at)].is_empty()) is some(at) {
    field = packet.fields[at]
    return "No value of {field.name}, which holds {field.layout_on(satellite).content.raws()}, meets all that's asked of it."
  }

  "There's no mode in which it and the fields that it tests are all sent."
}
