import server/scenarios { CommandResult, run_command }
import ./helpers { report_on, with_files }

test "an override can cause a fault, or cure one" {
  expect report_on("""
    field x
      bits 0..7 unsigned
      convert polynomial 0 0.1
      unit V
      warn above 25.5
      warn below 1
    override p.x for a
      bits 0..8 unsigned
    override p.x for b
      warn above 20 in day
      warn below 0 in night
    """)
    == """
      unreachable alarm: p.x can never go below its limit (1 of 3 satellites)
        b in night:
          The limit is 0 V, but the lowest value is 0 V, at raw 0.
          f1:3: definition: bits 0..7 unsigned
          f1:4: definition: convert polynomial 0 0.1
          f1:12: override: warn below 0 in night

      unreachable alarm: p.x can never go above its limit (2 of 3 satellites)
        b in night:
          The limit is 25.5 V, but the highest value is 25.5 V, at raw 255.
          f1:3: definition: bits 0..7 unsigned
          f1:4: definition: convert polynomial 0 0.1
          f1:6: definition: warn above 25.5
        c in every mode:
          The limit is 25.5 V, but the highest value is 25.5 V, at raw 255.
          f1:3: definition: bits 0..7 unsigned
          f1:4: definition: convert polynomial 0 0.1
          f1:6: definition: warn above 25.5

      Checked 1 field: 2 faults on 2 of 3 satellites.

      """
}

test "limits that fall between two steps leave no normal range" {
  expect report_on("field x\nbits 0..3 signed\nwarn below 2.1 in night\nwarn above 2.9") == """
    no normal range: p.x always warns (3 of 3 satellites)
      every satellite in night:
        Raw -8..2 is below 2.1, and raw 3..7 is above 2.9.
        f1:3: definition: bits 0..3 signed
        f1:4: definition: warn below 2.1 in night
        f1:5: definition: warn above 2.9

    Checked 1 field: 1 fault on 3 of 3 satellites.

    """
}

test "an alarm that only the middle of a curve reaches isn't unreachable" {
  report = report_on("field x\nbits 0..7 unsigned\nconvert polynomial 0 200 -1\nwarn above 9999")
  expect report.contains("It rises to 10000 at raw 100, and then falls.")
  expect not report.contains("unreachable")
}

test "no alarm is called unreachable while some raw values have no conversion" {
  (points, explanation) = each(
    ("0:0 250:10", "The table has no value for raw 251..255."),
    ("0:0 255:10 9:5 clamp", "Raw 9 follows raw 255 in the table"),
  )
  report = report_on("field x\nbits 0..7 unsigned\nconvert table {points}\nwarn above 11")
  expect report.contains(explanation) and report.contains("The limits weren't checked.")
  expect not report.contains("unreachable")
}

test "a flat conversion's limits are still checked" {
  report = report_on("field x\nbits 0..7 unsigned\nconvert polynomial 5 0\nwarn above 11")
  expect report.contains("Every raw value in 0..255 converts to 5.")
  expect report.contains("The limit is 11, but the highest value is 5, at raw 0.")
}

test "an override can turn off a limit, or a conversion" {
  expect report_on("""
    field x
      bits 0..7 unsigned
      convert polynomial 0 0.1
      warn above 200
    override p.x for a b
      warn above none
    override p.x for c
      convert none
    """)
    == "Checked 1 field: no faults.\n"
}

test "the last of 2^64 values is enough to reach an alarm" {
  field = "field x\nbits 0..63 unsigned\nwarn above "
  expect not report_on(field + "18446744073709551614.999").contains("unreachable")
  expect report_on(field + "18446744073709551615").contains("unreachable")
}

test "each satellite's values are quoted in its own unit" {
  report = report_on("""
    field x
      bits 0 unsigned
      unit V
    override p.x for a b c
      warn above 1
    override p.x for b
      unit mV
    """)
  expect report.contains("  a, c in every mode:\n    The limit is 1 V,")
  expect report.contains("  b in every mode:\n    The limit is 1 mV,")
}

// Returns why the field is never normal, with the limits that are cited.
fn why_never_normal(limits: Str) -> Text {
  rows = report_on("field x\nbits 0..3 unsigned\n{limits}").lines()
  at = rows.find_where(row => row.starts_with("no normal range")) else return "normal"
  reason = rows[at + 2..].split_where(row => row.is_empty())[0]
  reason.filter(row => not row.contains("bits")).map(row => row.trim()).join(" ")
}

test why_never_normal {
  "critical below 8\ncritical above 8" => "normal"
  "critical above -1"                  => "Raw 0..15 is above -1. f1:4: definition: critical above -1"
  "warn below 0\ncritical above -1"    => "Raw 0..15 is above -1. f1:5: definition: critical above -1"
  "warn above 0\ncritical above -1"    => "Raw 0..15 is above -1. f1:5: definition: critical above -1"
  "warn above -1\ncritical above 0"    => "Raw 0..15 is above -1. f1:4: definition: warn above -1"
  // The critical limit is further in, but the same raw values set off both.
  "warn above -1\ncritical above -2"   => "Raw 0..15 is above -1. f1:4: definition: warn above -1"
}

fn is_called_masked(lines: Str) -> Bool {
  report_on("field x\nbits 0..3 unsigned\n{lines}").contains("masked warning")
}

test is_called_masked {
  "warn above 9\ncritical above 9.9"                             => true
  "warn above 9\ncritical above 10"                              => false
  "warn above 15\ncritical above 9"                              => false
  "warn above 9\ncritical above 15"                              => false
  "warn above 9\ncritical above none"                            => false
  "warn above 9\ncritical below 99"                              => false
  "warn above 9\ncritical above 5 in night"                      => true
  "warn above 9\ncritical above 5 in night\nsent in day"         => false
  "warn above 9\ncritical above 5\nconvert polynomial 12"        => true
  "warn above 9\ncritical above 5\nconvert table 9:0 0:20 clamp" => false
}

test "a flat table, a curve that turns and a rounded value are each explained" with scenarios {
  fleet = """
    satellites a b
    modes nominal safe
    packet p
    field flat
    bits 0..3 unsigned
    convert table 20:5 21:6 22:7 23:8 24:9 25:10 \\
    26:11 27:12 28:13 29:14 30:15 clamp
    unit V
    field bowl
    bits 4..7 signed
    convert polynomial 1 0 1
    field thirds
    bits 8..10 unsigned
    convert table 0:0 3:1 extend
    warn above 3
    """
  with_files(fleet, "", () => {
    expect run_command("check fleet.tlm") == CommandResult {
      exit_code: 1,
      stdout: """
        faulty conversion: p.flat (2 of 2 satellites)
          every satellite:
            Every raw value in 0..15 converts to 5 V.
            fleet.tlm:5: definition: bits 0..3 unsigned
            fleet.tlm:6: definition: convert table 20:5 21:6 22:7 23:8 24:9 25:10 26:11 27:12 28:13 29:14 ...

        faulty conversion: p.bowl (2 of 2 satellites)
          every satellite:
            It falls to 1 at raw 0, and then rises.
            fleet.tlm:10: definition: bits 4..7 signed
            fleet.tlm:11: definition: convert polynomial 1 0 1

        unreachable alarm: p.thirds can never go above its limit (2 of 2 satellites)
          every satellite in every mode:
            The limit is 3, but the highest value is about 2.3333333333, at raw 7.
            fleet.tlm:13: definition: bits 8..10 unsigned
            fleet.tlm:14: definition: convert table 0:0 3:1 extend
            fleet.tlm:15: definition: warn above 3

        Checked 3 fields: 3 faults on 2 of 2 satellites.

        """,
    }
  })
}
