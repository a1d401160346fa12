// One setting of a field, such as its conversion, as the definition and the overrides state it.

part proofs/setting

// Positions in the fleet's lists of satellites, of modes and of the lines that state something.
pub type Satellite = distinct Int
pub type Mode = distinct Int
pub type Source = distinct Int

// What a line says never travels without its source, so that a finding can't cite one line and use
// another.
pub data Stated<T> { content: T, source: Source }

// Whom a statement is for. None stands for all satellites, or all modes.
pub data Scope { satellite: Satellite?, mode: Mode? }

pub spec fn Scope.covers(self, satellite: Satellite, mode: Mode?) -> Bool {
  (@satellite is none or @satellite == satellite) and (@mode is none or @mode == mode)
}

// An override beats the definition. Within either, a statement for the mode beats a general one.
pub spec fn Scope.rank(self) -> Int {
  (if @satellite is none { 0 } else { 2 }) + (if @mode is none { 0 } else { 1 })
}

pub type Setting<T: Owned> {
  pub readonly statements: Map<Scope, Frozen<Stated<T>>>,
  is_overridden: Bool,
}
  claim @is_overridden or every scope, _ in @statements { scope.satellite is none }
  // A line says one thing, so satellites that have the same source have the same setting.
  claim every _, stated in @statements { @agrees_with(stated.value) }

pub spec fn Setting.agrees_with(self, stated: Stated<T>) -> Bool {
  every _, other in @statements {
    other.source != stated.source or identical(other.value, stated)
  }
}

pub spec fn Setting.is_stated_before(self, line_count: Int) -> Bool {
  every _, stated in @statements { 0 <= Int(stated.source) < line_count }
}

pub spec fn Setting.has_line_for(self, satellite: Satellite, mode: Mode?, source: Source) -> Bool {
  any scope, stated in @statements { stated.source == source and scope.covers(satellite, mode) }
}

pub data Conflict { earlier: Source }

pub fn Setting.empty() -> Setting<T> { Setting { statements: Map(), is_overridden: false } }

// A second statement for one scope is refused, so the order of the files never decides anything.
pub fn Setting.state(edit self, scope: Scope, take stated: Frozen<Stated<T>>) {
  proved require @agrees_with(stated.value)
  claim fails == (old @statements).has(scope)
  claim if succeeds { identical(@statements.get(scope), some(old stated)) }
  claim every other: Scope {
    if fails or other != scope {
      identical(@statements.get(other), (old @statements).get(other))
    }
  }

  if @statements.get(scope) is some(earlier) { fail Conflict { earlier: earlier.source } }
  @statements[scope] = stated
  if scope.satellite is not none { @is_overridden = true }
}

// Returns the statement that applies to a satellite. Only limits are stated for a mode.
pub fn Setting.resolve(self, satellite: Satellite, mode: Mode? = none) -> read Stated<T>? {
  claim (result is none) == every scope, _ in @statements { not scope.covers(satellite, mode) }
  claim if result is some(found) {
    any scope, stated in @statements {
      scope.covers(satellite, mode)
        and identical(stated.value, found)
        and every other, _ in @statements {
          if other.covers(satellite, mode) { other.rank() <= scope.rank() }
        }
    }
  }

  // An override for one satellite never touches another.
  claim if every scope, _ in @statements { scope.satellite != satellite }
      and result is some(found) {
    any scope, stated in @statements { scope.satellite is none and identical(stated.value, found) }
  }

  @statements.get(Scope { satellite, mode })
    else @statements.get(Scope { satellite, mode: none })
    else @statements.get(Scope { satellite: none, mode })
    else @statements.get(Scope { satellite: none, mode: none })
}

// With one satellite for both, this says whether it's in any group.
pub spec fn are_together(groups: [List<Satellite>], one: Satellite, other: Satellite) -> Bool {
  any group in groups { group.has(one) and group.has(other) }
}

pub spec fn times_in(groups: [List<Satellite>], satellite: Satellite) -> Int {
  groups.sum(group => group.count_of(satellite))
}

pub spec fn Setting.is_same_for(self, one: Satellite, other: Satellite, mode: Mode?) -> Bool {
  identical(@resolve(one, mode), @resolve(other, mode))
}

// Splits groups of satellites until the same statement applies to all of a group. A large fleet is
// then checked once for each group, and not once for each satellite.
pub fn Setting.split(self, edit groups: List<List<Satellite>>, mode: Mode? = none) {
  claim every one: Satellite {
    every other: Satellite {
      are_together(groups, one, other)
        == (are_together(old groups, one, other) and @is_same_for(one, other, mode))
    }
  }

  // No satellite is lost, and none is repeated.
  claim every satellite: Satellite {
    times_in(groups, satellite) == times_in(old groups, satellite)
  }

  if not @is_overridden { return }

  var parts = List<List<Satellite>>()
  for group in groups { parts.append(@split_group(group, mode)) }

  groups = parts
}

fn Setting.split_group(self, group: [Satellite], mode: Mode?) -> List<List<Satellite>> {
  claim every one: Satellite {
    every other: Satellite {
      are_together(result, one, other)
        == (group.has(one) and group.has(other) and @is_same_for(one, other, mode))
    }
  }

  claim every satellite: Satellite { times_in(result, satellite) == group.count_of(satellite) }

  by_source = group.group_by(satellite => @resolve(satellite, mode)?.source)
  prove every counted: Satellite {
    times_in(by_source.values(), counted) == group.count_of(counted)
  } by {
    source = @resolve(counted, mode)?.source
    prove every key, members in by_source {
      members.count_of(counted) == if key == source { group.count_of(counted) } else { 0 }
    }

    counts_one_group(by_source, source, counted, group.count_of(counted))
  }

  by_source.values()
}
