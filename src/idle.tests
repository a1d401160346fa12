import server/scenarios { CommandResult, run_command }
import ./helpers { with_files }

test "idle alarms follow a field's other faults, and modes with one line are listed together"
    with scenarios {
  fleet = """
    satellites a b
    modes launch nominal eclipse safe
    packet p
      field t
        bits 0..7 unsigned
        sent in eclipse nominal
        warn above 300 in safe nominal launch
        warn below 5 in safe
        warn below 7 in launch
        warn below 10
    """
  with_files(fleet, "", () => {
    expect run_command("check fleet.tlm") == CommandResult {
      exit_code: 1,
      stdout: """
        unreachable alarm: p.t can never go above its limit (2 of 2 satellites)
          every satellite in nominal:
            The limit is 300, but the highest value is 255, at raw 255.
            fleet.tlm:5: definition: bits 0..7 unsigned
            fleet.tlm:7: definition: warn above 300 in safe nominal launch

        idle alarm: p.t has a lower limit but isn't sent (2 of 2 satellites)
          every satellite in launch:
            It's sent only in nominal, eclipse.
            fleet.tlm:5: definition: bits 0..7 unsigned
            fleet.tlm:6: definition: sent in eclipse nominal
            fleet.tlm:9: definition: warn below 7 in launch
          every satellite in safe:
            It's sent only in nominal, eclipse.
            fleet.tlm:5: definition: bits 0..7 unsigned
            fleet.tlm:6: definition: sent in eclipse nominal
            fleet.tlm:8: definition: warn below 5 in safe

        idle alarm: p.t has an upper limit but isn't sent (2 of 2 satellites)
          every satellite in launch, safe:
            It's sent only in nominal, eclipse.
            fleet.tlm:5: definition: bits 0..7 unsigned
            fleet.tlm:6: definition: sent in eclipse nominal
            fleet.tlm:7: definition: warn above 300 in safe nominal launch

        Checked 1 field: 3 faults on 2 of 2 satellites.

        """,
    }
  })
}

test "an override can make a limit idle, replace it or cure it" with scenarios {
  fleet = """
    satellites a b c d e
    modes nominal eclipse safe
    packet power
      field heater
        bits 0..7 unsigned
        warn above 200 in safe
    """
  overrides = """
    override power.heater for b c d e
      sent in nominal eclipse
    override power.heater for c
      warn above none in safe
    override power.heater for d
      warn above 180
    override power.heater for e
      warn above 190 in safe
    """
  with_files(fleet, overrides, () => {
    expect run_command("check fleet.tlm overrides.tlm") == CommandResult {
      exit_code: 1,
      stdout: """
        idle alarm: power.heater has an upper limit but isn't sent (2 of 5 satellites)
          b in safe:
            It's sent only in nominal, eclipse.
            fleet.tlm:5: definition: bits 0..7 unsigned
            overrides.tlm:2: override: sent in nominal eclipse
            fleet.tlm:6: definition: warn above 200 in safe
          e in safe:
            It's sent only in nominal, eclipse.
            fleet.tlm:5: definition: bits 0..7 unsigned
            overrides.tlm:2: override: sent in nominal eclipse
            overrides.tlm:8: override: warn above 190 in safe

        Checked 1 field: 1 fault on 2 of 5 satellites.

        """,
    }
  })
}

test "a limit can be idle through a field that its own tests" with scenarios {
  fleet = """
    satellites a b c
    modes nominal safe
    packet p
      field page
        bits 0..1 unsigned
      field t
        bits 8..15 unsigned
        sent when page = 1
        warn below 5 in safe
    override p.page for a c
      sent in nominal
    """
  with_files(fleet, "", () => {
    expect run_command("check fleet.tlm") == CommandResult {
      exit_code: 1,
      stdout: """
        idle alarm: p.t has a lower limit but isn't sent (2 of 3 satellites)
          a, c in safe:
            It's sent only in nominal.
            fleet.tlm:7: definition: bits 8..15 unsigned
            fleet.tlm:8: definition: sent when page = 1
            fleet.tlm:5: definition: bits 0..1 unsigned
            fleet.tlm:11: override: sent in nominal
            fleet.tlm:9: definition: warn below 5 in safe

        Checked 2 fields: 1 fault on 2 of 3 satellites.

        """,
    }
  })
}

test "a general limit, one that's turned off and one on a field that's switched off aren't idle"
    with scenarios {
  fleet = """
    satellites a b
    modes nominal safe
    packet p
      field t
        bits 0..7 unsigned
        sent in nominal
        warn above 30
        warn below none in safe
      field u
        bits 8..15 unsigned
        warn above 30 in safe
    override p.u for b
      sent never
    """
  with_files(fleet, "", () => {
    expect run_command("check fleet.tlm")
      == CommandResult { stdout: "Checked 2 fields: no faults.\n" }
  })
}

test "a faulty conversion doesn't hide an idle alarm, and an impossible condition doesn't make one"
    with scenarios {
  fleet = """
    satellites a b
    modes nominal safe
    packet p
      field x
        bits 0..7 unsigned
        sent in nominal
        convert table 0:0 100:10
        warn above 9 in safe
      field y
        bits 8..9 unsigned
        sent when x = 300
        warn above 2 in safe
    """
  with_files(fleet, "", () => {
    expect run_command("check fleet.tlm") == CommandResult {
      exit_code: 1,
      stdout: """
        faulty conversion: p.x (2 of 2 satellites)
          every satellite:
            The table has no value for raw 101..255. The limits weren't checked.
            fleet.tlm:5: definition: bits 0..7 unsigned
            fleet.tlm:7: definition: convert table 0:0 100:10

        idle alarm: p.x has an upper limit but isn't sent (2 of 2 satellites)
          every satellite in safe:
            It's sent only in nominal.
            fleet.tlm:5: definition: bits 0..7 unsigned
            fleet.tlm:6: definition: sent in nominal
            fleet.tlm:8: definition: warn above 9 in safe

        impossible condition: p.y is never sent (2 of 2 satellites)
          every satellite:
            No value of x, which holds 0..255, meets all that's asked of it.
            fleet.tlm:10: definition: bits 8..9 unsigned
            fleet.tlm:11: definition: sent when x = 300
            fleet.tlm:5: definition: bits 0..7 unsigned
            fleet.tlm:6: definition: sent in nominal

        Checked 2 fields: 3 faults on 2 of 2 satellites.

        """,
    }
  })
}
