// Keeps a field's limits in the unit that they were written in.
import ./alarms { Alarm }
import ./fleet { Field, Fleet }
import ./resolved { limits_of, setting_of }
import ./setting { Mode, Satellite, Scope }

// Whether a satellite gets a limit from the field's own lines, but has a unit other than theirs.
pub spec fn is_in_wrong_unit(field: Field, satellite: Satellite, mode: Mode, alarm: Alarm) -> Bool {
  field.unit.statements.get(Scope { satellite: none, mode: none }) is some(written)
    and field.unit.resolve(satellite) is some(applied)
    and applied.content != written.content
    and limits_of(field, satellite, mode).on(alarm) is not none
    and every scope, _ in setting_of(field, alarm).statements {
      scope.satellite is none or not scope.covers(satellite, mode)
    }
}

pub spec fn keeps_unit(fleet: Fleet, field: Field) -> Bool {
  every satellite: Satellite {
    every mode: Mode {
      every alarm: Alarm {
        if 0 <= Int(mode) < fleet.modes.size { not is_in_wrong_unit(field, satellite, mode, alarm) }
      }
    }
  }
}
