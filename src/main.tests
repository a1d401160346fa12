// These tests run the real main on a simulated machine.
import server/scenarios { CommandResult, run_command, start_command, write_file }
import ./helpers { sample_fleet, sample_overrides, with_files }

const sound = "satellites a b\nmodes day\npacket p\nfield x\nbits 0..7 unsigned\nwarn above 200\n"
const narrow = "override p.x for b\nbits 0..6 unsigned"

test "a clean fleet exits with 0, and a faulty one with 1" with scenarios {
  with_files(sound, narrow, () => {
    expect run_command("check fleet.tlm")
      == CommandResult { stdout: "Checked 1 field: no faults.\n" }
    expect run_command("check overrides.tlm fleet.tlm") == CommandResult {
      exit_code: 1,
      stdout: """
        unreachable alarm: p.x can never go above its limit (1 of 2 satellites)
          b in every mode:
            The limit is 200, but the highest value is 127, at raw 127.
            overrides.tlm:2: override: bits 0..6 unsigned
            fleet.tlm:6: definition: warn above 200

        Checked 1 field: 1 fault on 1 of 2 satellites.

        """,
    }
  })
}

test "a limit for a mode in which its field isn't sent is a fault" with scenarios {
  fleet = """
    satellites a b
    modes nominal safe
    packet p
      field t
        bits 0..7 unsigned
        sent in nominal
        warn above 30 in safe
    """
  with_files(fleet, "", () => {
    expect run_command("check fleet.tlm") == CommandResult {
      exit_code: 1,
      stdout: """
        idle alarm: p.t has an upper limit but isn't sent (2 of 2 satellites)
          every satellite in safe:
            It's sent only in nominal.
            fleet.tlm:5: definition: bits 0..7 unsigned
            fleet.tlm:6: definition: sent in nominal
            fleet.tlm:7: definition: warn above 30 in safe

        Checked 1 field: 1 fault on 2 of 2 satellites.

        """,
    }
  })
}

test "input that can't be used exits with 2, and gives no report" with scenarios {
  with_files(sound, "", () => {
    write_file("typos", "feild y\nunit")
    expect run_command("check fleet.tlm typos") == CommandResult {
      exit_code: 2,
      stderr: "alarms: typos:1: a line can't begin with 'feild'\nalarms: typos:2: expected unit WORD\n",
    }

    expect run_command("check fleet.tlm gone")
      == CommandResult { exit_code: 2, stderr: "alarms: \"gone\": no such file or folder\n" }

    write_file("binary", [u8(0xff)])
    expect run_command("check fleet.tlm binary").exit_code == 2
    expect run_command("check").exit_code == 2
  })
}

test "a changed unit, a wrapped line and hex all pass when they're used rightly" with scenarios {
  fleet = """
    satellites a b
    modes nominal \\
    # launch
    safe critical
    packet p
    field t
    bits 0..7 unsigned
    convert polynomial -50 0.5
    unit C
    warn above 60
    warn below none
    critical above 70 in safe
    field s
    bits 8..15 unsigned
    warn above 100
    field x
    bits 16..23 signed
    sent when s = 0x01 0xFF
    convert table -0x80:0 0x7F:50 200:60
    """
  overrides = """
    override p.t for a
    unit C
    override p.t for b
    convert polynomial -58 0.9
    unit F
    override p.t for b
    warn above 140
    critical above none in safe
    override p.s for b
    bits 8..15 signed
    unit counts
    override p.x for b
    sent when s = 0x7F -0x01 255
    """
  with_files(fleet, overrides, () => {
    expect run_command("check fleet.tlm overrides.tlm")
      == CommandResult { stdout: "Checked 3 fields: no faults.\n" }
  })
}

test "show lists the satellite that's named" with scenarios {
  with_files(sound, narrow, () => {
    shown = run_command("show b fleet.tlm overrides.tlm")
    expect shown.exit_code == 0 and shown.stdout.starts_with("p.x (raw 0..127)\n")
    expect run_command("show c fleet.tlm")
      == CommandResult { exit_code: 2, stderr: "alarms: there's no satellite named 'c'\n" }
  })
}

test "a reader that goes away ends the tool with 141" with scenarios {
  with_files(sound, narrow, () => {
    process = start_command("check fleet.tlm")
    process.close_output()
    expect process.wait_for_exit(1m) == 141
  })
}

// The sample has most of the format in it, so this is also what the tests of damaged input start
// from.
test "the sample has one fault of each main kind" with scenarios {
  with_files(sample_fleet, sample_overrides, () => {
    report = run_command("check fleet.tlm overrides.tlm").stdout
    expect report.lines().filter(line => not line.is_empty() and not line.starts_with(" ")) == [
      "unreachable alarm: power.battery can never go above its limit (2 of 4 satellites)",
      "shared bits: power.panel_current overlaps power.heater_duty (1 of 4 satellites)",
      "faulty conversion: thermal.tank (1 of 4 satellites)",
      "no normal range: thermal.tank always warns (1 of 4 satellites)",
      "masked warning: thermal.tank is critical whenever it's above its limit (1 of 4 satellites)",
      "Checked 5 fields: 5 faults on 4 of 4 satellites.",
    ]
    expect run_command("check overrides.tlm fleet.tlm").stdout == report
    expect run_command("show aurora-3 fleet.tlm overrides.tlm").stdout
      .contains("normal: raw 280..630")
  })
}

test "a commented-out override's lines go to the field, and accepted holds on wider bits"
    with scenarios {
  fleet = """
    satellites a b
    modes nominal safe
    packet p
    field t
    bits 0..7 unsigned
    warn above 300
    # override p.t for b
    convert polynomial 0 2
    field gauge
    bits 8..11 unsigned
    convert table 0:0 15:100 accepted
    warn above 90
    override p.gauge for b
    bits 8..15 unsigned
    """
  with_files((fleet + "\n").replace("\n", "\r\n"), "", () => {
    expect run_command("check fleet.tlm")
      == CommandResult { stdout: "Checked 2 fields: no faults.\n" }
  })
}

test "show refuses a satellite that the fleet doesn't have" with scenarios {
  fleet = """
    satellites a b
    modes nominal safe
    packet p
    field t
    bits 0..7 unsigned
    """
  with_files(fleet, "", () => {
    expect run_command("show c fleet.tlm")
      == CommandResult { exit_code: 2, stderr: "alarms: there's no satellite named 'c'\n" }
  })
}
