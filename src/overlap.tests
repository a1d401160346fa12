import server/scenarios { CommandResult, run_command }
import ./helpers { report_on, with_files }

test "an override that moves a field onto its neighbor is cited" {
  expect report_on("""
    field x
      bits 0..7 unsigned
    field y
      bits 8..15 unsigned
    override p.y for a c
      bits 7..14 unsigned
    """)
    == """
      shared bits: p.x overlaps p.y (2 of 3 satellites)
        a, c:
          Both use bit 7, and are always sent.
          f1:3: definition: bits 0..7 unsigned
          f1:7: override: bits 7..14 unsigned

      Checked 2 fields: 1 fault on 2 of 3 satellites.

      """
}

test "a wide field is compared with every field inside it" {
  report =
    report_on("field x\nbits 30..31 signed\nfield y\nbits 1..2 signed\nfield z\nbits 0..40 signed")
  expect report.contains("p.x overlaps p.z") and report.contains("p.y overlaps p.z")
  expect report.contains("Both use bits 30..31,") and report.contains("Both use bits 1..2,")
  expect report.contains("2 faults")
}

test "fields of different packets never share bits" {
  expect report_on("field x\nbits 0 signed\npacket q\nfield x\nbits 0 signed").contains("no faults")
}

const selectors = """
  field page
    bits 0..1 unsigned
  field flag
    bits 2 unsigned
  field subpage
    bits 3..4 unsigned
    sent when page = 3
  """

// Returns the explanation for two fields in the same bits, or "" if they don't clash.
fn clash_of(x_sent: Str, y_sent: Str) -> Text {
  fields = "field x\nbits 8..15 signed\nsent {x_sent}\nfield y\nbits 12..19 signed\nsent {y_sent}"
  report = report_on("{selectors}\n{fields}") catch _ { panic("the definitions are valid") }
  (_, example) = report.cut_text("Both use bits 12..15, and are ")
  (example else "").cut('\n').0
}

test clash_of {
  "always", "always"                       => "always sent."
  "always", "never"                        => ""
  "when page = 0", "when page = 1..3"      => ""
  "when page = 0 2", "when page = 1..3"    => "sent together, for example when page = 2."
  "when page = 0", "when flag = 1"         => "sent together, for example when flag = 1 and page = 0."
  "when flag != 0", "when flag != 1"       => ""
  "when page != 0", "when page != 1"       => "sent together, for example when page = 2."
  "when subpage = 1", "when page = 0"      => ""
  "when subpage = 1", "always"             => "sent together, for example when page = 3 and subpage = 1."
  "in day", "in night"                     => ""
  "in day night", "when flag = 0 in night" => "sent together, for example when flag = 0 in night."
}

test "an override of the field that two others test is cited for their overlap" {
  report = report_on("""
    field flag
      bits 0 unsigned
    field x
      bits 8 unsigned
      sent when flag != 0
    field y
      bits 8 unsigned
      sent when flag != 1
    override p.flag for b
      bits 0..1 unsigned
    """)
  expect report.contains("(1 of 3 satellites)\n  b:\n")
  expect report.contains("f1:11: override: bits 0..1 unsigned")
}

test "all the tests of one field have to hold" {
  expect clash_of("when page != 1 and flag = 1 and page != 0 and page != 2", "always")
    == "sent together, for example when flag = 1 and page = 3."
}

test "an override of a condition or of the bits that it tests can make fields overlap"
    with scenarios {
  fleet = """
    satellites a b c
    modes nominal safe
    packet p
    field page
    bits 0..1 unsigned
    field x
    bits 8..15 unsigned
    sent when page = 0
    field y
    bits 12..19 signed
    sent when page != 0
    """
  overrides = """
    override p.y for a c
    sent when page = 0 3 in safe
    override p.page for b
    bits 7..8 unsigned
    """
  with_files(fleet, overrides, () => {
    expect run_command("check overrides.tlm fleet.tlm") == CommandResult {
      exit_code: 1,
      stdout: """
        shared bits: p.page overlaps p.x (1 of 3 satellites)
          b:
            Both use bit 8, and are sent together, for example when page = 0.
            overrides.tlm:4: override: bits 7..8 unsigned
            fleet.tlm:7: definition: bits 8..15 unsigned
            fleet.tlm:8: definition: sent when page = 0

        shared bits: p.x overlaps p.y (2 of 3 satellites)
          a, c:
            Both use bits 12..15, and are sent together, for example when page = 0 in safe.
            fleet.tlm:7: definition: bits 8..15 unsigned
            fleet.tlm:8: definition: sent when page = 0
            fleet.tlm:10: definition: bits 12..19 signed
            overrides.tlm:2: override: sent when page = 0 3 in safe
            fleet.tlm:5: definition: bits 0..1 unsigned

        Checked 3 fields: 2 faults on 3 of 3 satellites.

        """,
    }
  })
}
