// Runs the real main on fleets that have critical limits.
import server/scenarios { CommandResult, run_command }
import ./helpers { with_files }

test "critical limits can be given with warnings, or without" with scenarios {
  fleet = """
    satellites a b
    modes nominal safe
    packet p
      field t
        bits 0..7 unsigned
        convert polynomial 0 0.5
        unit V
        warn below 24
        critical below 22
        warn above 40
        critical above 40.5
      field errors
        bits 8..11 unsigned
        critical above 14
    """
  with_files(fleet, "", () => {
    expect run_command("check fleet.tlm")
      == CommandResult { stdout: "Checked 2 fields: no faults.\n" }
  })
}

test "a critical limit is unreachable as a warning is, and only a critical line replaces it"
    with scenarios {
  fleet = """
    satellites a b c
    modes nominal eclipse safe
    packet power
      field battery
        bits 0..11 unsigned
        convert polynomial 0 0.0085
        unit V
        warn above 32
        critical above 33.6
        critical below 0 in safe
    """
  overrides = """
    override power.battery for b c
      convert polynomial 0 0.008
    override power.battery for c
      warn above 31
      critical above none in eclipse
      critical below 20
    """
  with_files(fleet, overrides, () => {
    expect run_command("check fleet.tlm overrides.tlm") == CommandResult {
      exit_code: 1,
      stdout: """
        unreachable alarm: power.battery can never go below its critical limit (2 of 3 satellites)
          a in safe:
            The limit is 0 V, but the lowest value is 0 V, at raw 0.
            fleet.tlm:5: definition: bits 0..11 unsigned
            fleet.tlm:6: definition: convert polynomial 0 0.0085
            fleet.tlm:10: definition: critical below 0 in safe
          b in safe:
            The limit is 0 V, but the lowest value is 0 V, at raw 0.
            fleet.tlm:5: definition: bits 0..11 unsigned
            overrides.tlm:2: override: convert polynomial 0 0.008
            fleet.tlm:10: definition: critical below 0 in safe

        unreachable alarm: power.battery can never go above its critical limit (2 of 3 satellites)
          b in every mode:
            The limit is 33.6 V, but the highest value is 32.76 V, at raw 4095.
            fleet.tlm:5: definition: bits 0..11 unsigned
            overrides.tlm:2: override: convert polynomial 0 0.008
            fleet.tlm:9: definition: critical above 33.6
          c in nominal, safe:
            The limit is 33.6 V, but the highest value is 32.76 V, at raw 4095.
            fleet.tlm:5: definition: bits 0..11 unsigned
            overrides.tlm:2: override: convert polynomial 0 0.008
            fleet.tlm:9: definition: critical above 33.6

        Checked 1 field: 2 faults on 3 of 3 satellites.

        """,
    }
  })
}

test "within a kind of fault, warnings come before critical limits" with scenarios {
  fleet = """
    satellites a b
    modes nominal safe
    packet p
      field t
        bits 0..7 unsigned
        sent in nominal
        warn above 300
        critical above 200
        critical below 0
        warn above 220 in safe
        critical below 10 in safe
    """
  overrides = """
    override p.t for b
      warn above 100
      warn below 20
    """
  with_files(fleet, overrides, () => {
    expect run_command("check fleet.tlm overrides.tlm") == CommandResult {
      exit_code: 1,
      stdout: """
        unreachable alarm: p.t can never go above its limit (1 of 2 satellites)
          a in nominal:
            The limit is 300, but the highest value is 255, at raw 255.
            fleet.tlm:5: definition: bits 0..7 unsigned
            fleet.tlm:7: definition: warn above 300

        unreachable alarm: p.t can never go below its critical limit (2 of 2 satellites)
          every satellite in nominal:
            The limit is 0, but the lowest value is 0, at raw 0.
            fleet.tlm:5: definition: bits 0..7 unsigned
            fleet.tlm:9: definition: critical below 0

        idle alarm: p.t has an upper limit but isn't sent (1 of 2 satellites)
          a in safe:
            It's sent only in nominal.
            fleet.tlm:5: definition: bits 0..7 unsigned
            fleet.tlm:6: definition: sent in nominal
            fleet.tlm:10: definition: warn above 220 in safe

        idle alarm: p.t has a lower critical limit but isn't sent (2 of 2 satellites)
          every satellite in safe:
            It's sent only in nominal.
            fleet.tlm:5: definition: bits 0..7 unsigned
            fleet.tlm:6: definition: sent in nominal
            fleet.tlm:11: definition: critical below 10 in safe

        Checked 1 field: 4 faults on 2 of 2 satellites.

        """,
    }
  })
}

test "show lists critical limits after the warnings" with scenarios {
  fleet = """
    satellites a b
    modes nominal eclipse safe
    packet p
      field t
        bits 0..7 unsigned
        convert polynomial 0 0.5
        unit V
        critical above 45
        warn above 40
        critical below 22
    """
  overrides = """
    override p.t for b
      critical above 200 in eclipse
      critical below none in eclipse
    """
  with_files(fleet, overrides, () => {
    expect run_command("show b fleet.tlm overrides.tlm") == CommandResult {
      stdout: """
        p.t (raw 0..255)
          fleet.tlm:5: definition: bits 0..7 unsigned
          fleet.tlm:6: definition: convert polynomial 0 0.5
          fleet.tlm:7: definition: unit V
          in nominal, safe:
            normal: raw 44..80
            above 40 V: raw 81..255 (fleet.tlm:9: definition: warn above 40)
            critical below 22 V: raw 0..43 (fleet.tlm:10: definition: critical below 22)
            critical above 45 V: raw 91..255 (fleet.tlm:8: definition: critical above 45)
          in eclipse:
            normal: raw 0..80
            above 40 V: raw 81..255 (fleet.tlm:9: definition: warn above 40)
            critical below: turned off (overrides.tlm:3: override: critical below none in eclipse)
            critical above 200 V: no raw value (overrides.tlm:2: override: critical above 200 in eclipse)

        """,
    }
  })
}

test "a critical line conflicts with another, and not with a warning" with scenarios {
  fleet = """
    satellites a
    modes nominal safe
    packet p
      field t
        bits 0..7 unsigned
        warn above 100 in safe
        critical above 200 in safe
        critical above 210 in nominal safe
    """
  with_files(fleet, "", () => {
    expect run_command("check fleet.tlm") == CommandResult {
      exit_code: 2,
      stderr: "alarms: fleet.tlm:8: this is already set at fleet.tlm:7\n",
    }
  })
}

test "a warning is masked by a limit that's equal, swapped or less than a step away"
    with scenarios {
  fleet = """
    satellites a b c d
    modes nominal safe
    packet p
      field t
        bits 0..7 unsigned
        convert polynomial 0 0.5
        unit V
        warn above 40
        critical above 45
        warn below 24
        critical below 22
    """
  overrides = """
    override p.t for b
      critical above 40.4 in safe
    override p.t for c d
      warn above 50
    override p.t for d
      warn below 22 in nominal
    """
  with_files(fleet, overrides, () => {
    expect run_command("check fleet.tlm overrides.tlm") == CommandResult {
      exit_code: 1,
      stdout: """
        masked warning: p.t is critical whenever it's below its limit (1 of 4 satellites)
          d in nominal:
            Raw 0..43 is below 22 V, and also below the critical limit of 22 V.
            fleet.tlm:5: definition: bits 0..7 unsigned
            fleet.tlm:6: definition: convert polynomial 0 0.5
            overrides.tlm:6: override: warn below 22 in nominal
            fleet.tlm:11: definition: critical below 22

        masked warning: p.t is critical whenever it's above its limit (3 of 4 satellites)
          b in safe:
            Raw 81..255 is above 40 V, and also above the critical limit of 40.4 V.
            fleet.tlm:5: definition: bits 0..7 unsigned
            fleet.tlm:6: definition: convert polynomial 0 0.5
            fleet.tlm:8: definition: warn above 40
            overrides.tlm:2: override: critical above 40.4 in safe
          c, d in every mode:
            Raw 101..255 is above 50 V, and also above the critical limit of 45 V.
            fleet.tlm:5: definition: bits 0..7 unsigned
            fleet.tlm:6: definition: convert polynomial 0 0.5
            overrides.tlm:4: override: warn above 50
            fleet.tlm:9: definition: critical above 45

        Checked 1 field: 2 faults on 3 of 4 satellites.

        """,
    }
  })
}

test "a mode with no normal range quotes each side's wider limit, and can have a masked warning"
    with scenarios {
  fleet = """
    satellites a
    modes nominal eclipse safe
    packet p
      field t
        bits 0..7 signed
        warn below -20
        critical below -30
        warn above 40
        critical above 60
        critical below 50 in safe
        warn below 41 in eclipse
        critical above 40.5 in eclipse
    """
  with_files(fleet, "", () => {
    expect run_command("check fleet.tlm") == CommandResult {
      exit_code: 1,
      stdout: """
        no normal range: p.t always warns (1 of 1 satellite)
          every satellite in eclipse:
            Raw -128..40 is below 41, and raw 41..127 is above 40.
            fleet.tlm:5: definition: bits 0..7 signed
            fleet.tlm:11: definition: warn below 41 in eclipse
            fleet.tlm:8: definition: warn above 40
          every satellite in safe:
            Raw -128..49 is below 50, and raw 41..127 is above 40.
            fleet.tlm:5: definition: bits 0..7 signed
            fleet.tlm:10: definition: critical below 50 in safe
            fleet.tlm:8: definition: warn above 40

        masked warning: p.t is critical whenever it's below its limit (1 of 1 satellite)
          every satellite in safe:
            Raw -128..-21 is below -20, and also below the critical limit of 50.
            fleet.tlm:5: definition: bits 0..7 signed
            fleet.tlm:6: definition: warn below -20
            fleet.tlm:10: definition: critical below 50 in safe

        masked warning: p.t is critical whenever it's above its limit (1 of 1 satellite)
          every satellite in eclipse:
            Raw 41..127 is above 40, and also above the critical limit of 40.5.
            fleet.tlm:5: definition: bits 0..7 signed
            fleet.tlm:8: definition: warn above 40
            fleet.tlm:12: definition: critical above 40.5 in eclipse

        Checked 1 field: 3 faults on 1 of 1 satellite.

        """,
    }
  })
}

test "masking is judged on the raw values, if the conversion covers them" with scenarios {
  fleet = """
    satellites a
    modes nominal
    packet p
      field tank
        bits 0..7 unsigned
        convert table 0:150 10:50 255:-48
        unit C
        warn above 82
        critical above 88
        warn below -10
        critical below -11
      field arch
        bits 8..15 unsigned
        convert table 0:0 100:100 200:0 clamp
        warn below 10
        critical below 9.5
      field short
        bits 16..23 unsigned
        convert table 0:0 100:100
        warn above 60
        critical above 50
      field count
        bits 24..87 unsigned
        warn above 18446744073709551613
        critical above 18446744073709551614
    """
  with_files(fleet, "", () => {
    expect run_command("check fleet.tlm") == CommandResult {
      exit_code: 1,
      stdout: """
        masked warning: p.tank is critical whenever it's above its limit (1 of 1 satellite)
          every satellite in every mode:
            Raw 0..6 is above 82 C, and also above the critical limit of 88 C.
            fleet.tlm:5: definition: bits 0..7 unsigned
            fleet.tlm:6: definition: convert table 0:150 10:50 255:-48
            fleet.tlm:8: definition: warn above 82
            fleet.tlm:9: definition: critical above 88

        faulty conversion: p.arch (1 of 1 satellite)
          every satellite:
            It rises to 100 at raw 100, and then falls.
            fleet.tlm:13: definition: bits 8..15 unsigned
            fleet.tlm:14: definition: convert table 0:0 100:100 200:0 clamp

        masked warning: p.arch is critical whenever it's below its limit (1 of 1 satellite)
          every satellite in every mode:
            Raw 0..9, 191..255 is below 10, and also below the critical limit of 9.5.
            fleet.tlm:13: definition: bits 8..15 unsigned
            fleet.tlm:14: definition: convert table 0:0 100:100 200:0 clamp
            fleet.tlm:15: definition: warn below 10
            fleet.tlm:16: definition: critical below 9.5

        faulty conversion: p.short (1 of 1 satellite)
          every satellite:
            The table has no value for raw 101..255. The limits weren't checked.
            fleet.tlm:18: definition: bits 16..23 unsigned
            fleet.tlm:19: definition: convert table 0:0 100:100

        Checked 4 fields: 4 faults on 1 of 1 satellite.

        """,
    }
  })
}
