// Tries raw values that are written in hex for a signed field.
import server/scenarios { CommandResult, run_command }
import ./helpers { with_files }

test "a condition's hex has to fit on every satellite where the field is signed" with scenarios {
  fleet = """
    satellites a b
    modes nominal safe
    packet p
    field s
    bits 0..7 unsigned
    field x
    bits 8..15 unsigned
    sent when s = 0x01 0xFF
    field y
    bits 8..15 unsigned
    sent when s = 2 -1
    """
  with_files(fleet, "override p.s for b\nbits 0..7 signed\n", () => {
    command = each("check", "show a")
    expect run_command("{command} fleet.tlm overrides.tlm") == CommandResult {
      exit_code: 2,
      stderr: "alarms: fleet.tlm:8: 0xFF is above 127, the highest value of 's', which overrides.tlm:2 makes signed on b\n",
    }
  })
}

test "so has a table's" with scenarios {
  fleet = """
    satellites a b
    modes nominal safe
    packet p
    field t
    bits 0..7 signed
    convert table 0x00:0 0x7F:50 0x80:-50 clamp
    """
  with_files(fleet, "", () => {
    expect run_command("check fleet.tlm") == CommandResult {
      exit_code: 2,
      stderr: "alarms: fleet.tlm:6: 0x80 is above 127, the highest value of 't', which fleet.tlm:5 makes signed on a\n",
    }
  })
}
