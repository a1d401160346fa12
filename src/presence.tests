import server/scenarios { CommandResult, run_command }
import ./helpers { report_on, with_files }

const page = "field page\nbits 0..1 unsigned\n"
const x = "field x\nbits 8..15 unsigned\n"

test "a condition that its field can't hold is reported, and the alarm isn't called unreachable" {
  expect report_on(
    page + x + "sent when page = 4\nwarn above 9\noverride p.page for b\nbits 0..2 unsigned"
  ) == """
    impossible condition: p.x is never sent (2 of 3 satellites)
      a, c:
        No value of page, which holds 0..3, meets all that's asked of it.
        f1:5: definition: bits 8..15 unsigned
        f1:6: definition: sent when page = 4
        f1:3: definition: bits 0..1 unsigned

    Checked 2 fields: 1 fault on 2 of 3 satellites.

    """
}

test "a field is sent only when those that it tests are" {
  (page_sent, explanation) = each(
    ("never", "It depends on page, which is never sent."),
    ("in day", "There's no mode in which it and the fields that it tests are all sent."),
  )
  expect report_on("{page}sent {page_sent}\n{x}sent when page = 1 in night").contains(explanation)
}

test "limits are checked only in the modes in which their field is sent" {
  report = report_on("{page}sent in night\n{x}sent when page = 1\nwarn above 300")
  expect report.contains("  every satellite in night:\n")
}

test "a field that's switched off is checked only where it's switched on again" {
  report = report_on("{x}sent never\nwarn above 300\noverride p.x for c\nsent always")
  expect report.contains("  c in every mode:\n")
    and report.ends_with("1 fault on 1 of 3 satellites.\n")
}

test "satellites that never send a field for different reasons are listed apart" with scenarios {
  fleet = """
    satellites a b
    modes nominal safe
    packet p
    field page
    bits 0..1 unsigned
    sent in nominal
    field x
    bits 8..15 unsigned
    sent when page = 1 in safe
    warn above 300
    """
  overrides = """
    override p.page for b
    sent never
    """
  with_files(fleet, overrides, () => {
    expect run_command("check fleet.tlm overrides.tlm") == CommandResult {
      exit_code: 1,
      stdout: """
        impossible condition: p.x is never sent (2 of 2 satellites)
          a:
            There's no mode in which it and the fields that it tests are all sent.
            fleet.tlm:8: definition: bits 8..15 unsigned
            fleet.tlm:9: definition: sent when page = 1 in safe
            fleet.tlm:5: definition: bits 0..1 unsigned
            fleet.tlm:6: definition: sent in nominal
          b:
            It depends on page, which is never sent.
            fleet.tlm:8: definition: bits 8..15 unsigned
            fleet.tlm:9: definition: sent when page = 1 in safe
            fleet.tlm:5: definition: bits 0..1 unsigned
            overrides.tlm:2: override: sent never

        Checked 2 fields: 1 fault on 2 of 2 satellites.

        """,
    }
  })
}
