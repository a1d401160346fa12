// Tries overrides that change a field's unit.
import server/scenarios { CommandResult, run_command }
import ./helpers { with_files }

const celsius = """
  satellites a b
  modes nominal safe
  packet p
  field t
  bits 0..7 unsigned
  convert polynomial -50 0.5
  unit C
  warn above 60

  """

const fahrenheit = """
  override p.t for b
  convert polynomial -58 0.9
  unit F

  """

test "an override can't change the unit and keep the field's limit" with scenarios {
  with_files(celsius, fahrenheit, () => {
    expect run_command("check fleet.tlm overrides.tlm") == CommandResult {
      exit_code: 2,
      stderr: "alarms: overrides.tlm:3: this changes the unit from C to F, but the limit at fleet.tlm:8 still applies to b\n",
    }
  })
}

test "a limit that's left in one mode is enough, whichever satellite is shown" with scenarios {
  restated = "warn above 140\ncritical above 158 in nominal\n"
  with_files(celsius + "critical above 70\n", fahrenheit + restated, () => {
    expect run_command("show a fleet.tlm overrides.tlm") == CommandResult {
      exit_code: 2,
      stderr: "alarms: overrides.tlm:3: this changes the unit from C to F, but the limit at fleet.tlm:9 still applies to b\n",
    }
  })
}
