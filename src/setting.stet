// One setting of a field, such as its conversion, as the definition and the overrides state it.

// Positions in the fleet's lists of satellites, of modes and of the lines that state something.
pub type Satellite = distinct Int
pub type Mode = distinct Int
pub type Source = distinct Int

// What a line says never travels without its source, so that a finding can't cite one line and use
// another.
pub data Stated<T> { content: T, source: Source }

// Whom a statement is for. None stands for all satellites, or all modes.
pub data Scope { satellite: Satellite?, mode: Mode? }

pub spec fn Scope.covers(self, satellite: Satellite, mode: Mode?) -> Bool {
  (@satellite is none or @satellite == satellite) and (@mode is none or @mode == mode)
}

// An override beats the definition. Within either, a statement for the mode beats a general one.
pub spec fn Scope.rank(self) -> Int {
  (if @satellite is none { 0 } else { 2 }) + (if @mode is none { 0 } else { 1 })
}

pub type Setting<T: Owned> {
  pub readonly statements: Map<Scope, Frozen<Stated<T>>>,
  is_overridden: Bool,
}
  claim @is_overridden or every scope, _ in @statements { scope.satellite is none }

pub data Conflict { earlier: Source }

pub fn Setting.empty() -> Setting<T> { Setting { statements: Map(), is_overridden: false } }

// A second statement for one scope is refused, so the order of the files never decides anything.
pub fn Setting.state(edit self, scope: Scope, take stated: Frozen<Stated<T>>) {
  claim fails == (old @statements).has(scope)
  claim if succeeds { identical(@statements.get(scope), some(old stated)) }
  claim every other: Scope {
    if fails or other != scope {
      identical(@statements.get(other), (old @statements).get(other))
    }
  }

  if @statements.get(scope) is some(earlier) { fail Conflict { earlier: earlier.source } }
  @statements[scope] = stated
  if scope.satellite is not none { @is_overridden = true }
}

// Returns the statement that applies to a satellite. Only limits are stated for a mode.
pub fn Setting.resolve(self, satellite: Satellite, mode: Mode? = none) -> read Stated<T>? {
  claim (result is none) == every scope, _ in @statements { not scope.covers(satellite, mode) }
  claim if result is some(found) {
    any scope, stated in @statements {
      scope.covers(satellite, mode)
        and identical(stated.value, found)
        and every other, _ in @statements {
          if other.covers(satellite, mode) { other.rank() <= scope.rank() }
        }
    }
  }

  // An override for one satellite never touches another.
  claim if every scope, _ in @statements { scope.satellite != satellite }
      and result is some(found) {
    any scope, stated in @statements { scope.satellite is none and identical(stated.value, found) }
  }

  @statements.get(Scope { satellite, mode })
    else @statements.get(Scope { satellite, mode: none })
    else @statements.get(Scope { satellite: none, mode })
    else @statements.get(Scope { satellite: none, mode: none })
}

// Splits groups of satellites until the same statement applies to all of a group. A large fleet is
// then checked once for each group, and not once for each satellite.
pub fn Setting.split(self, edit groups: List<List<Satellite>>, mode: Mode? = none) {
  if not @is_overridden { return }

  groups = groups.flat_map(
    group => group.group_by(satellite => @resolve(satellite, mode)?.source).values()
  )
}
