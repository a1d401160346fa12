// One setting of a field, such as its conversion, as the definition and the overrides state it.

part proofs/setting

// Positions in the fleet's lists of satellites, of modes and of the lines that state something.
pub type Satellite = distinct Int
pub type Mode = distinct Int
pub type Source = distinct Int

// What a line says never travels without its source, so that a finding can't cite one line and use
// another.
pub data Stated<T> { content: T, source: Source }

// Whom a statement is for. None stands for all satellites, or all modes.
pub data Scope { satellite: Satellite?, mode: Mode? }

// A line that lists no satellites, or no modes, is for all of them.
pub fn or_all<T: Copy>(listed: [T]) -> List<T?> {
  if listed.is_empty() { [none] } else { listed.map(item => some(item)) }
}

pub spec fn Scope.covers(self, satellite: Satellite, mode: Mode?) -> Bool {
  (@satellite is none or @satellite == satellite) and (@mode is none or @mode == mode)
}

// An override beats the definition. Within either, a statement for the mode beats a general one.
pub spec fn Scope.rank(self) -> Int {
  (if @satellite is none { 0 } else { 2 }) + (if @mode is none { 0 } else { 1 })
}

pub type Setting<T: Owned> {
  pub readonly statements: Map<Scope, Frozen<Stated<T>>>,
  pub readonly named_modes: Set<Mode>,
  pub readonly overridden: Set<Satellite>,
}
  claim every scope, _ in @statements {
    if scope.satellite is some(satellite) { @overridden.has(satellite) }
  }
  claim every scope, _ in @statements {
    if scope.mode is some(mode) { @named_modes.has(mode) }
  }
  // A line says one thing, and either names its modes or doesn't. So satellites that have the same
  // source have the same setting.
  claim every scope, stated in @statements { @agrees_with(scope, stated.value) }

pub spec fn Setting.agrees_with(self, scope: Scope, stated: Stated<T>) -> Bool {
  every other_scope, other in @statements {
    other.source != stated.source
      or (identical(other.value, stated) and (other_scope.mode is none) == (scope.mode is none))
  }
}

pub spec fn Setting.is_stated_before(self, line_count: Int) -> Bool {
  every _, stated in @statements { 0 <= Int(stated.source) < line_count }
}

pub spec fn Setting.has_line_for(self, satellite: Satellite, mode: Mode?, source: Source) -> Bool {
  any scope, stated in @statements { stated.source == source and scope.covers(satellite, mode) }
}

// Whether the statement that applies to a satellite in a mode is one that names that mode.
pub spec fn Setting.is_written_for(self, satellite: Satellite, mode: Mode) -> Bool {
  any scope, _ in @statements {
    scope.mode == mode and scope.covers(satellite, mode) and every other, _ in @statements {
      if other.covers(satellite, mode) { other.rank() <= scope.rank() }
    }
  }
}

pub data Conflict { earlier: Source }

pub fn Setting.empty() -> Setting<T> {
  Setting { statements: Map(), named_modes: Set(), overridden: Set() }
}

// A second statement for one scope is refused, so the order of the files never decides anything.
pub fn Setting.state(edit self, scope: Scope, take stated: Frozen<Stated<T>>) {
  proved require @agrees_with(scope, stated.value)
  claim fails == (old @statements).has(scope)
  claim if succeeds { identical(@statements.get(scope), some(old stated)) }
  claim every other: Scope {
    if fails or other != scope {
      identical(@statements.get(other), (old @statements).get(other))
    }
  }

  if @statements.get(scope) is some(earlier) { fail Conflict { earlier: earlier.source } }
  @statements[scope] = stated
  if scope.satellite is some(satellite) { @overridden.add(satellite) }
  if scope.mode is some(mode) { @named_modes.add(mode) }
}

// Returns the statement that applies to a satellite. Only limits are stated for a mode.
pub fn Setting.resolve(self, satellite: Satellite, mode: Mode? = none) -> read Stated<T>? {
  claim (result is none) == every scope, _ in @statements { not scope.covers(satellite, mode) }
  claim if result is some(found) {
    any scope, stated in @statements {
      scope.covers(satellite, mode)
        and identical(stated.value, found)
        and every other, _ in @statements {
          if other.covers(satellite, mode) { other.rank() <= scope.rank() }
        }
    }
  }

  // An override for one satellite never touches another.
  claim if every scope, _ in @statements { scope.satellite != satellite }
      and result is some(found) {
    any scope, stated in @statements { scope.satellite is none and identical(stated.value, found) }
  }

  // Many fields have no critical limits, and those are looked up for every mode.
  if @statements.is_empty() { return none }

  @statements.get(Scope { satellite, mode })
    else @statements.get(Scope { satellite, mode: none })
    else @definition(mode)
}

// Returns the statement that applies to a satellite with no override.
pub fn Setting.definition(self, mode: Mode? = none) -> read Stated<T>? {
  @statements.get(Scope { satellite: none, mode })
    else @statements.get(Scope { satellite: none, mode: none })
}

// With no mode, only an override for all modes counts.
pub fn Setting.is_overridden(self, satellite: Satellite, mode: Mode? = none) -> Bool {
  claim result == any scope, _ in @statements {
    scope.satellite is not none and scope.covers(satellite, mode)
  }

  @statements.has(Scope { satellite, mode }) or @statements.has(Scope { satellite, mode: none })
}

pub fn Setting.names_mode(self, satellite: Satellite, mode: Mode) -> Bool {
  claim result == @is_written_for(satellite, mode)

  @statements.has(Scope { satellite, mode })
    or (not @statements.has(Scope { satellite, mode: none })
      and @statements.has(Scope { satellite: none, mode }))
}

// With one satellite for both, this says whether it's in any group.
pub spec fn are_together(groups: [List<Satellite>], one: Satellite, other: Satellite) -> Bool {
  any group in groups { group.has(one) and group.has(other) }
}

pub spec fn times_in(groups: [List<Satellite>], satellite: Satellite) -> Int {
  groups.sum(group => group.count_of(satellite))
}

pub spec fn Setting.is_same_for(self, one: Satellite, other: Satellite, mode: Mode?) -> Bool {
  identical(@resolve(one, mode), @resolve(other, mode))
}

pub spec fn Setting.is_same_in(self, modes: [Mode?], one: Satellite, other: Satellite) -> Bool {
  every mode in modes { @is_same_for(one, other, mode) }
}

// Splits groups of satellites until, in each mode, the same statement applies to all of a group. A
// large fleet is then checked once for each group, and not once for each satellite.
pub fn Setting.split(self, edit groups: List<List<Satellite>>, modes: [Mode?] = [none]) {
  claim every one: Satellite {
    every other: Satellite {
      are_together(groups, one, other)
        == (are_together(old groups, one, other) and @is_same_in(modes, one, other))
    }
  }

  // No satellite is lost, and none is repeated.
  claim every satellite: Satellite {
    times_in(groups, satellite) == times_in(old groups, satellite)
  }

  if @overridden.is_empty() { return }

  var parts = List<List<Satellite>>()
  for group in groups { parts.append(@split_group(group, modes)) }

  groups = parts
}

fn Setting.split_group(self, group: [Satellite], modes: [Mode?]) -> List<List<Satellite>> {
  claim every one: Satellite {
    every other: Satellite {
      are_together(result, one, other)
        == (group.has(one) and group.has(other) and @is_same_in(modes, one, other))
    }
  }

  claim every satellite: Satellite { times_in(result, satellite) == group.count_of(satellite) }

  by_sources = group.group_by(satellite => @own_sources(satellite, modes))
  prove every one in group {
    every other in group {
      (@own_sources(one, modes) == @own_sources(other, modes)) == @is_same_in(modes, one, other)
    }
  } by {
    sources_decide(self, modes, one, other)
  }

  prove every counted: Satellite {
    times_in(by_sources.values(), counted) == group.count_of(counted)
  } by {
    sources = @own_sources(counted, modes)
    prove every key, members in by_sources {
      members.count_of(counted) == if key == sources { group.count_of(counted) } else { 0 }
    }

    counts_one_group(by_sources, sources, counted, group.count_of(counted))
  }

  by_sources.values()
}

// Returns the line that applies in each mode, or none if those are all the definition's. That's so
// for most of a large fleet, and takes one lookup however many modes there are.
fn Setting.own_sources(self, satellite: Satellite, modes: [Mode?]) -> List<Source?>? {
  claim (result is none) == every mode in modes {
    @resolve(satellite, mode)?.source == @definition(mode)?.source
  }

  claim if result is some(own) { own == modes.map(mode => @resolve(satellite, mode)?.source) }

  if not @overridden.has(satellite) { return none }

  sources = modes.map(mode => @resolve(satellite, mode)?.source)
  if sources == modes.map(mode => @definition(mode)?.source) { none } else { sources }
}
