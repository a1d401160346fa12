// Tries overrides that change a field's unit.
import server/scenarios { CommandResult, run_command }
import ./helpers { lines_blamed_in, with_files }

const celsius = """
  satellites a b
  modes nominal safe
  packet p
  field t
  bits 0..7 unsigned
  convert polynomial -50 0.5
  unit C
  warn above 60

  """

const fahrenheit = """
  override p.t for b
  convert polynomial -58 0.9
  unit F

  """

test "an override can't change the unit and keep the field's limit" with scenarios {
  with_files(celsius, fahrenheit, () => {
    expect run_command("check fleet.tlm overrides.tlm") == CommandResult {
      exit_code: 2,
      stderr: "alarms: overrides.tlm:3: this changes the unit from C to F, but the limit at fleet.tlm:8 still applies to b\n",
    }
  })
}

test "a changed unit is refused for a limit that's left in one mode, whichever satellite is shown"
    with scenarios {
  restated = "warn above 140\ncritical above 158 in nominal\n"
  with_files(celsius + "critical above 70\n", fahrenheit + restated, () => {
    expect run_command("show a fleet.tlm overrides.tlm") == CommandResult {
      exit_code: 2,
      stderr: "alarms: overrides.tlm:3: this changes the unit from C to F, but the limit at fleet.tlm:9 still applies to b\n",
    }
  })
}

// The override's first line is line 3, and it's for b and c.
fn lines_blamed_for_unit(own: Str, overriding: Str) -> Text {
  lines_blamed_in("override p.x for b c\n{overriding}\nfield x\nbits 0..7 unsigned\n{own}")
}

test lines_blamed_for_unit {
  // Only a word that differs from the field's own counts.
  "unit C\nwarn above 6", "unit C"                               => ""
  "unit C\nwarn above 6", "unit c"                               => "3"
  "unit C\nwarn above 6", "convert polynomial 32 1.8"            => ""
  "warn above 6", "unit F"                                       => ""
  // So does only a limit with a number, whether or not the field is sent.
  "unit C\nwarn above none", "unit F"                            => ""
  "unit C\nwarn above 6\nwarn above none in day night", "unit F" => ""
  "unit C\ncritical below 6 in night", "unit F\nsent in day"     => "3"
  "unit C\nwarn above 6", "unit F\nsent never"                   => "3"
  // Any override may restate it or turn it off, but has to for every mode and satellite.
  "unit C\nwarn above 6 in day", "unit F\nwarn above 43"         => ""
  "unit C\nwarn above 6", "unit F\nwarn above 43 in day\nwarn above none in night" => ""
  "unit C\nwarn above 6", "unit F\nwarn above 43 in day"         => "3"
  "unit C\nwarn above 6", "unit F\ncritical above 43"            => "3"
  "unit C\nwarn above 6", "unit F\noverride p.x for a b c\nwarn above 43" => ""
  "unit C\nwarn above 6", "unit F\noverride p.x for a b\nwarn above 43" => "3"
  // Each line is blamed once.
  "unit C\nwarn above 6\nwarn below 1", "unit F\noverride p.x for a\nunit K" => "3, 5"
}

test "an override may restate the unit, or change it along with the limit" with scenarios {
  fleet = """
    satellites a b c
    modes nominal safe
    packet p
    field t
    bits 0..7 unsigned
    unit V
    warn above 300
    """
  overrides = """
    override p.t for b
    bits 0..7 unsigned
    unit V
    override p.t for c
    unit mV
    warn above 3e2
    """
  with_files(fleet, overrides, () => {
    expect run_command("check fleet.tlm overrides.tlm") == CommandResult {
      exit_code: 1,
      stdout: """
        unreachable alarm: p.t can never go above its limit (3 of 3 satellites)
          a in every mode:
            The limit is 300 V, but the highest value is 255 V, at raw 255.
            fleet.tlm:5: definition: bits 0..7 unsigned
            fleet.tlm:7: definition: warn above 300
          b in every mode:
            The limit is 300 V, but the highest value is 255 V, at raw 255.
            overrides.tlm:2: override: bits 0..7 unsigned
            fleet.tlm:7: definition: warn above 300
          c in every mode:
            The limit is 300 mV, but the highest value is 255 mV, at raw 255.
            fleet.tlm:5: definition: bits 0..7 unsigned
            overrides.tlm:6: override: warn above 3e2

        Checked 1 field: 1 fault on 3 of 3 satellites.

        """,
    }
  })
}
