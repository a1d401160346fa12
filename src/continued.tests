// Tries lines that go on over several rows.
import server/scenarios { CommandResult, run_command }
import ./helpers { with_files }

const header = "satellites a b\nmodes nominal safe\npacket p\nfield t\nbits 0..7 unsigned\n"

test "a backslash can't cut a number in two" with scenarios {
  with_files(header + "convert polynomial \\\n0 0.00\\\n85\nwarn above 30\n", "", () => {
    command = each("check", "show a")
    expect run_command("{command} fleet.tlm") == CommandResult {
      exit_code: 2,
      stderr: "alarms: fleet.tlm:7: a '\\' that continues a line can't touch the word before it\n",
    }
  })
}

test "a list whose last row is commented out doesn't swallow the next line" with scenarios {
  rows = "modes eclipse \\\n# launch\npacket q\nfield u\nbits 8..15 unsigned\n"
  with_files(header + rows, "", () => {
    command = each("check", "show a")
    expect run_command("{command} fleet.tlm") == CommandResult {
      exit_code: 2,
      stderr: "alarms: fleet.tlm:8: this row continues the line at fleet.tlm:6, so it can't begin with 'packet'\n",
    }
  })
}
