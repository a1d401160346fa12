// Tries fleets that accept some of their conversions.
import server/scenarios { CommandResult, run_command }
import ./helpers { with_files }

test "an accepted conversion isn't a fault" with scenarios {
  fleet = """
    satellites a b
    modes nominal safe
    packet p
    field t
    bits 0..9 unsigned
    convert polynomial 96 -0.26 1.4e-4 accepted
    unit C
    warn below 5
    warn above 40
    critical above 50
    """
  with_files(fleet, "", () => {
    expect run_command("check fleet.tlm")
      == CommandResult { stdout: "Checked 1 field: no faults.\n" }
  })
}

test "an override's own convert line has to say accepted too, and any other override keeps the field's"
    with scenarios {
  fleet = """
    satellites a b c
    modes nominal safe
    packet p
    field t
    bits 0..3 unsigned
    convert polynomial 0 20 -1 accepted
    unit V
    """
  overrides = """
    override p.t for b
    convert polynomial 0 20 -1
    override p.t for c
    bits 0..4 unsigned
    """
  with_files(fleet, overrides, () => {
    expect run_command("check fleet.tlm overrides.tlm") == CommandResult {
      exit_code: 1,
      stdout: """
        faulty conversion: p.t (1 of 3 satellites)
          b:
            It rises to 100 V at raw 10, and then falls.
            fleet.tlm:5: definition: bits 0..3 unsigned
            overrides.tlm:2: override: convert polynomial 0 20 -1

        Checked 1 field: 1 fault on 1 of 3 satellites.

        """,
    }
  })
}

test "an override is accepted only for its own satellites" with scenarios {
  fleet = """
    satellites a b c
    modes nominal safe
    packet p
    field t
    bits 0..3 unsigned
    convert polynomial 0 20 -1
    unit V
    """
  overrides = """
    override p.t for b
    convert polynomial 0 20 -1 accepted
    """
  with_files(fleet, overrides, () => {
    expect run_command("check fleet.tlm overrides.tlm") == CommandResult {
      exit_code: 1,
      stdout: """
        faulty conversion: p.t (2 of 3 satellites)
          a, c:
            It rises to 100 V at raw 10, and then falls.
            fleet.tlm:5: definition: bits 0..3 unsigned
            fleet.tlm:6: definition: convert polynomial 0 20 -1

        Checked 1 field: 1 fault on 2 of 3 satellites.

        """,
    }
  })
}

test "an accepted conversion's limits are still checked, and citations quote the word"
    with scenarios {
  fleet = """
    satellites a b
    modes nominal safe
    packet p
    field t
    bits 0..3 unsigned
    convert polynomial 0 20 -1 accepted
    unit V
    warn above 90
    """
  overrides = """
    override p.t for b
    warn above 100 in safe
    """
  with_files(fleet, overrides, () => {
    expect run_command("check fleet.tlm overrides.tlm") == CommandResult {
      exit_code: 1,
      stdout: """
        unreachable alarm: p.t can never go above its limit (1 of 2 satellites)
          b in safe:
            The limit is 100 V, but the highest value is 100 V, at raw 10.
            fleet.tlm:5: definition: bits 0..3 unsigned
            fleet.tlm:6: definition: convert polynomial 0 20 -1 accepted
            overrides.tlm:2: override: warn above 100 in safe

        Checked 1 field: 1 fault on 1 of 2 satellites.

        """,
    }
  })
}

test "show only quotes the word" with scenarios {
  fleet = """
    satellites a b
    modes nominal safe
    packet p
    field t
    bits 0..3 unsigned
    convert polynomial 0 20 -1 accepted
    unit V
    warn above 90
    """
  with_files(fleet, "", () => {
    expect run_command("show a fleet.tlm") == CommandResult {
      stdout: """
        p.t (raw 0..15)
          fleet.tlm:5: definition: bits 0..3 unsigned
          fleet.tlm:6: definition: convert polynomial 0 20 -1 accepted
          fleet.tlm:7: definition: unit V
          in every mode:
            normal: raw 0..6, 14..15
            above 90 V: raw 7..13 (fleet.tlm:8: definition: warn above 90)

        """,
    }
  })
}

test "accepted can't come before clamp" with scenarios {
  fleet = """
    satellites a b
    modes nominal safe
    packet p
    field t
    bits 0..7 unsigned
    convert table 0:10 100:50 200:40 accepted clamp
    """
  with_files(fleet, "", () => {
    expect run_command("check fleet.tlm") == CommandResult {
      exit_code: 2,
      stderr: "alarms: fleet.tlm:6: 'accepted' can only come once, at the end of the line\n",
    }
  })
}

test "accepted isn't a coefficient" with scenarios {
  fleet = """
    satellites a b
    modes nominal safe
    packet p
    field t
    bits 0..7 unsigned
    convert polynomial accepted
    """
  with_files(fleet, "", () => {
    expect run_command("check fleet.tlm") == CommandResult {
      exit_code: 2,
      stderr: "alarms: fleet.tlm:6: expected convert none, convert polynomial C0 C1... or convert table RAW:VALUE... [clamp|extend]\n",
    }
  })
}
