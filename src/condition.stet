// The conditions under which a field is sent, and whether they can hold.
import ./raws { Raw, RawSet }

// What a condition tests: the operating mode, or the raw value of another field in the same packet.
// Both are known by their positions, so a mode's value is its place in the fleet's list.
pub type Subject = mode | field(Size)

// A value for each of some subjects, as in one packet that a satellite sends.
pub data Situation { values: Map<Subject, Raw> }

pub spec fn Situation.passes(self, subject: Subject, allowed: RawSet) -> Bool {
  @values.get(subject) is some(raw) and allowed.holds(raw)
}

// One that names no mode stands for any.
pub spec fn Situation.is_in(self, mode: Int) -> Bool {
  @values.get(:mode) is none or @values.get(:mode) is some(raw) and raw == mode
}

// It holds when every subject that it names has one of the allowed values.
pub type Condition { pub readonly allowed: Map<Subject, RawSet> }

pub spec fn Condition.holds(self, situation: Situation) -> Bool {
  every subject, allowed in @allowed { situation.passes(subject, allowed) }
}

pub spec fn Condition.can_hold_in(self, mode: Int) -> Bool {
  any situation: Situation { @holds(situation) and situation.is_in(mode) }
}

pub spec fn Condition.tests(self, field_at: Size) -> Bool { @allowed.has(:field(field_at)) }

pub fn Condition.always() -> Condition {
  claim every field_at: Size { not result.tests(field_at) }
  claim every situation: Situation { result.holds(situation) }

  Condition { allowed: Map() }
}

// In the packet's order.
pub fn Condition.tested_fields(self) -> List<Size> {
  claim every field_at: Size { result.has(field_at) == @tests(field_at) }

  @allowed.filter_map((subject, _) => if subject is :field(at) { at } else { none }).sorted()
}

pub fn Condition.restrict(edit self, subject: Subject, allowed: RawSet) {
  claim every situation: Situation {
    @holds(situation) == ((old self).holds(situation) and situation.passes(subject, allowed))
  }

  claim every field_at: Size {
    @tests(field_at) == ((old self).tests(field_at) or subject == :field(field_at))
  }

  @allowed[subject] = if @allowed.get(subject) is some(so_far) {
    so_far.intersection(allowed)
  } else {
    allowed
  }
}

pub fn Condition.and_also(self, other: Condition) -> Condition {
  claim every situation: Situation {
    result.holds(situation) == (@holds(situation) and other.holds(situation))
  }

  claim every field_at: Size {
    result.tests(field_at) == (@tests(field_at) or other.tests(field_at))
  }

  var both = copy self
  for subject, allowed in other.allowed {
    invariant every field_at: Size {
      both.tests(field_at)
        == (@tests(field_at) or (other.tests(field_at) and not _rest.has(:field(field_at))))
    }

    both.restrict(subject, allowed)
  }

  both
}

// Returns a situation in which the condition holds, or none if there's no such thing.
pub fn Condition.example(self) -> Situation? {
  claim if result is some(situation) {
    @holds(situation) and situation.values.has(:mode) == @allowed.has(:mode)
  } else {
    every situation: Situation { not @holds(situation) }
  }

  var values = Map<Subject, Raw>()
  for subject, allowed in @allowed { values[subject] = try allowed.lowest() }
  Situation { values }
}

// The mode can be chosen apart from the fields' values.
pub proof fn Condition.holds_in_allowed_modes(self, example: Situation, mode: Raw) {
  require @holds(example), example.values.has(:mode) == @allowed.has(:mode)
  claim @can_hold_in(mode)
    == (@allowed.get(:mode) is none or @allowed.get(:mode) is some(modes) and modes.holds(mode))

  if @allowed.get(:mode) is some(modes) and modes.holds(mode) {
    moved = example.moved_to(mode)
    prove @holds(moved) and moved.is_in(mode)
  }
}

// Only that proof calls this. A spec function can't edit a Map.
fn Situation.moved_to(self, mode: Raw) -> Situation {
  var moved = copy self
  if edit moved.values.get(:mode) is some(raw) { raw = mode }
  moved
}

// Returns a situation in which both hold, or none if they're mutually exclusive.
pub fn Condition.example_with(self, other: Condition) -> Situation? {
  claim if result is some(situation) {
    @holds(situation) and other.holds(situation)
  } else {
    every situation: Situation { not (@holds(situation) and other.holds(situation)) }
  }

  // A packet with many pages has millions of pairs that exclude each other, so that case is quick.
  for subject, allowed in @allowed {
    if other.allowed.get(subject) is some(also) and not allowed.meets(also) { return none }
  }

  @and_also(other).example()
}
