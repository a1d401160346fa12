// Tries fleets that accept some of their conversions.
import server/scenarios { CommandResult, run_command }
import ./helpers { report_on, with_files }

test "an accepted conversion isn't a fault" with scenarios {
  fleet = """
    satellites a b
    modes nominal safe
    packet p
    field t
    bits 0..9 unsigned
    convert polynomial 96 -0.26 1.4e-4 accepted
    unit C
    warn below 5
    warn above 40
    critical above 50
    """
  with_files(fleet, "", () => {
    expect run_command("check fleet.tlm")
      == CommandResult { stdout: "Checked 1 field: no faults.\n" }
  })
}

test "an override's own convert line has to say accepted too, and any other override keeps the field's"
    with scenarios {
  fleet = """
    satellites a b c
    modes nominal safe
    packet p
    field t
    bits 0..3 unsigned
    convert polynomial 0 20 -1 accepted
    unit V
    """
  overrides = """
    override p.t for b
    convert polynomial 0 20 -1
    override p.t for c
    bits 0..4 unsigned
    """
  with_files(fleet, overrides, () => {
    expect run_command("check fleet.tlm overrides.tlm") == CommandResult {
      exit_code: 1,
      stdout: """
        faulty conversion: p.t (1 of 3 satellites)
          b:
            It rises to 100 V at raw 10, and then falls.
            fleet.tlm:5: definition: bits 0..3 unsigned
            overrides.tlm:2: override: convert polynomial 0 20 -1

        Checked 1 field: 1 fault on 1 of 3 satellites.

        """,
    }
  })
}

test "an override is accepted only for its own satellites" with scenarios {
  fleet = """
    satellites a b c
    modes nominal safe
    packet p
    field t
    bits 0..3 unsigned
    convert polynomial 0 20 -1
    unit V
    """
  overrides = """
    override p.t for b
    convert polynomial 0 20 -1 accepted
    """
  with_files(fleet, overrides, () => {
    expect run_command("check fleet.tlm overrides.tlm") == CommandResult {
      exit_code: 1,
      stdout: """
        faulty conversion: p.t (2 of 3 satellites)
          a, c:
            It rises to 100 V at raw 10, and then falls.
            fleet.tlm:5: definition: bits 0..3 unsigned
            fleet.tlm:6: definition: convert polynomial 0 20 -1

        Checked 1 field: 1 fault on 2 of 3 satellites.

        """,
    }
  })
}

test "an accepted conversion's limits are still checked, and citations quote the word accepted"
    with scenarios {
  fleet = """
    satellites a b
    modes nominal safe
    packet p
    field t
    bits 0..3 unsigned
    convert polynomial 0 20 -1 accepted
    unit V
    warn above 90
    """
  overrides = """
    override p.t for b
    warn above 100 in safe
    """
  with_files(fleet, overrides, () => {
    expect run_command("check fleet.tlm overrides.tlm") == CommandResult {
      exit_code: 1,
      stdout: """
        unreachable alarm: p.t can never go above its limit (1 of 2 satellites)
          b in safe:
            The limit is 100 V, but the highest value is 100 V, at raw 10.
            fleet.tlm:5: definition: bits 0..3 unsigned
            fleet.tlm:6: definition: convert polynomial 0 20 -1 accepted
            overrides.tlm:2: override: warn above 100 in safe

        Checked 1 field: 1 fault on 1 of 2 satellites.

        """,
    }
  })
}

test "show quotes the word accepted, and lists the same raw values" with scenarios {
  fleet = """
    satellites a b
    modes nominal safe
    packet p
    field t
    bits 0..3 unsigned
    convert polynomial 0 20 -1 accepted
    unit V
    warn above 90
    """
  with_files(fleet, "", () => {
    expect run_command("show a fleet.tlm") == CommandResult {
      stdout: """
        p.t (raw 0..15)
          fleet.tlm:5: definition: bits 0..3 unsigned
          fleet.tlm:6: definition: convert polynomial 0 20 -1 accepted
          fleet.tlm:7: definition: unit V
          in every mode:
            normal: raw 0..6, 14..15
            above 90 V: raw 7..13 (fleet.tlm:8: definition: warn above 90)

        """,
    }
  })
}

test "accepted can't come before clamp" with scenarios {
  fleet = """
    satellites a b
    modes nominal safe
    packet p
    field t
    bits 0..7 unsigned
    convert table 0:10 100:50 200:40 accepted clamp
    """
  with_files(fleet, "", () => {
    expect run_command("check fleet.tlm") == CommandResult {
      exit_code: 2,
      stderr: "alarms: fleet.tlm:6: 'accepted' can only come once, at the end of the line\n",
    }
  })
}

test "accepted isn't a coefficient" with scenarios {
  fleet = """
    satellites a b
    modes nominal safe
    packet p
    field t
    bits 0..7 unsigned
    convert polynomial accepted
    """
  with_files(fleet, "", () => {
    expect run_command("check fleet.tlm") == CommandResult {
      exit_code: 2,
      stderr: "alarms: fleet.tlm:6: expected convert none, convert polynomial C0 C1... or convert table RAW:VALUE... [clamp|extend]\n",
    }
  })
}

test "a turn, a flat line, a gap and a sound conversion can all be accepted" with scenarios {
  fleet = """
    satellites a b
    modes nominal safe
    packet p
    field t
    bits 0..7 unsigned
    convert table 0:10 100:50 200:40 clamp accepted
    warn above 45
    field spare
    bits 8..15 unsigned
    convert polynomial 0 accepted
    field gauge
    bits 16..23 unsigned
    convert table 0:0 200:100 accepted
    field count
    bits 24..31 unsigned
    convert none accepted
    """
  with_files(fleet, "", () => {
    expect run_command("check fleet.tlm")
      == CommandResult { stdout: "Checked 4 fields: no faults.\n" }
  })
}

// Returns the kinds of fault in a byte whose table is accepted.
fn faults_with_accepted_table(points: Str, lines: Str) -> Text {
  report = report_on("field x\nbits 0..7 unsigned\nconvert table {points} accepted\n{lines}")
  headlines = report.lines().filter(row => row.contains(": p.x"))
  headlines.map(row => row.cut(':').0).join(", ")
}

test faults_with_accepted_table {
  // With no limit to check, there's nothing to hide.
  "9:0 0:9", ""                                       => ""
  "300:0 400:9", ""                                   => ""
  "9:0 0:9", "warn above none"                        => ""
  "9:0 0:9", "warn above 5\nsent never"               => ""
  "9:0 0:9", "warn above 5 in night\nsent in day"     => "idle alarm"
  // The values that the table gives show that the limits work.
  "0:0 200:100", "warn below 0.1\nwarn above 99\ncritical above 99.5" => ""
  "0:0 200:100", "warn above 0"                       => ""
  // They don't.
  "0:0 200:100", "warn above 100"                     => "faulty conversion"
  "0:0 200:100", "warn above 50\ncritical below 0 in night" => "faulty conversion"
  "0:0 200:100", "warn above 50\ncritical above 50.4" => "faulty conversion"
  "0:0 200:100", "warn above -1"                      => "faulty conversion"
  "300:0 400:9", "warn above 5"                       => "faulty conversion"
  "9:0 0:9 clamp", "critical above 5"                 => "faulty conversion"
  // A table that covers the field hides nothing, so the limit's own fault is reported.
  "0:0 100:100 200:0 clamp", "warn above 100"         => "unreachable alarm"
}

test "an accepted table is reported only on the satellites where it may hide a fault" {
  expect report_on("""
    field x
      bits 0..7 unsigned
      convert table 0:0 200:100 accepted
      warn above 150
    override p.x for a
      warn above none
    override p.x for b
      warn above 90
    """)
    == """
      faulty conversion: p.x (1 of 3 satellites)
        c in every mode:
          The table has no value for raw 201..255. It's accepted, but may hide a fault in these limits.
          f1:3: definition: bits 0..7 unsigned
          f1:4: definition: convert table 0:0 200:100 accepted
          f1:5: definition: warn above 150

      Checked 1 field: 1 fault on 1 of 3 satellites.

      """
}

test "an accepted table that's reported names the mode and the limit that are the reason"
    with scenarios {
  fleet = """
    satellites a b
    modes nominal safe
    packet p
    field t
    bits 0..7 unsigned
    convert table 0:0 200:100 accepted
    warn above 90
    """
  overrides = """
    override p.t for b
    warn above 100 in safe
    """
  with_files(fleet, overrides, () => {
    expect run_command("check fleet.tlm overrides.tlm") == CommandResult {
      exit_code: 1,
      stdout: """
        faulty conversion: p.t (1 of 2 satellites)
          b in safe:
            The table has no value for raw 201..255. It's accepted, but may hide a fault in these limits.
            fleet.tlm:5: definition: bits 0..7 unsigned
            fleet.tlm:6: definition: convert table 0:0 200:100 accepted
            overrides.tlm:2: override: warn above 100 in safe

        Checked 1 field: 1 fault on 1 of 2 satellites.

        """,
    }
  })
}

test "a table that's out of order is reported with modes and limits only where it's accepted"
    with scenarios {
  fleet = """
    satellites a b c
    modes nominal eclipse safe
    packet p
    field t
    bits 0..7 unsigned
    convert table 255:0 0:100 accepted
    critical above 90
    warn below 5 in safe
    """
  overrides = """
    override p.t for b
    critical above none
    override p.t for c
    convert table 255:0 0:100
    """
  with_files(fleet, overrides, () => {
    expect run_command("check fleet.tlm overrides.tlm") == CommandResult {
      exit_code: 1,
      stdout: """
        faulty conversion: p.t (3 of 3 satellites)
          a in nominal, eclipse:
            Raw 0 follows raw 255 in the table, whose raw values must increase. It's accepted, but may hide a fault in these limits.
            fleet.tlm:5: definition: bits 0..7 unsigned
            fleet.tlm:6: definition: convert table 255:0 0:100 accepted
            fleet.tlm:7: definition: critical above 90
          a in safe:
            Raw 0 follows raw 255 in the table, whose raw values must increase. It's accepted, but may hide a fault in these limits.
            fleet.tlm:5: definition: bits 0..7 unsigned
            fleet.tlm:6: definition: convert table 255:0 0:100 accepted
            fleet.tlm:8: definition: warn below 5 in safe
            fleet.tlm:7: definition: critical above 90
          b in safe:
            Raw 0 follows raw 255 in the table, whose raw values must increase. It's accepted, but may hide a fault in these limits.
            fleet.tlm:5: definition: bits 0..7 unsigned
            fleet.tlm:6: definition: convert table 255:0 0:100 accepted
            fleet.tlm:8: definition: warn below 5 in safe
          c:
            Raw 0 follows raw 255 in the table, whose raw values must increase. The limits weren't checked.
            fleet.tlm:5: definition: bits 0..7 unsigned
            overrides.tlm:4: override: convert table 255:0 0:100

        Checked 1 field: 1 fault on 3 of 3 satellites.

        """,
    }
  })
}

test "a limit that's turned off isn't cited for an accepted table, and doesn't keep modes apart" {
  expect report_on("""
    field x
      bits 0..7 unsigned
      convert table 0:0 200:100 accepted
      critical above 150
      warn above 90
      warn below none in night
    """)
    .starts_with("""
      faulty conversion: p.x (3 of 3 satellites)
        every satellite in every mode:
          The table has no value for raw 201..255. It's accepted, but may hide a fault in these limits.
          f1:3: definition: bits 0..7 unsigned
          f1:4: definition: convert table 0:0 200:100 accepted
          f1:6: definition: warn above 90
          f1:5: definition: critical above 150


      """)
}

test "an accepted table with a gap passes just when it would on a field that ends where it does" {
  var limits = ""
  for alarm in ["warn below", "warn above", "critical below", "critical above"] {
    limits.add("{alarm} {each("none", "0", "2", "5", "8")}\n")
  }

  rest = "convert table 0:1 2:8 3:0 accepted\n{limits}"
  expect report_on("field x\nbits 0..2 unsigned\n{rest}").contains("no faults")
    == report_on("field x\nbits 0..1 unsigned\n{rest}").contains("no faults")
}
