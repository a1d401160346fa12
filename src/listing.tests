import server/scenarios { CommandResult, run_command }
import ./helpers { fleet_of, with_files }

test "a satellite's limits are listed as raw values, mode by mode" {
  text = """
    satellites a b
    modes day night safe
    packet p
    field x
      bits 0..7 unsigned
      sent in day night
      convert polynomial 100 -0.5
      unit K
      warn below 0
      warn above 100
    field y
      bits 8..9 signed
      convert table 0:0 1:1
    override p.x for b
      convert polynomial 100 -1
      warn below none in night
    """
  expect render(fleet_of([text]), Satellite(1)) == """
    p.x (raw 0..255)
      f1:5: definition: bits 0..7 unsigned
      f1:6: definition: sent in day night
      f1:15: override: convert polynomial 100 -1
      f1:8: definition: unit K
      in day:
        normal: raw 0..100
        below 0 K: raw 101..255 (f1:9: definition: warn below 0)
        above 100 K: no raw value (f1:10: definition: warn above 100)
      in night:
        normal: raw 0..255
        below: turned off (f1:16: override: warn below none in night)
        above 100 K: no raw value (f1:10: definition: warn above 100)
      in safe:
        not sent

    p.y (raw -2..1)
      f1:12: definition: bits 8..9 signed
      f1:13: definition: convert table 0:0 1:1
      in every mode:
        unknown, because the conversion is faulty

    """
}

test "a satellite's own bits, condition and unit are the ones that are cited" {
  text = """
    satellites a b
    modes day night
    packet p
    field x
      bits 0..7 unsigned
      sent never
      unit V
    override p.x for b
      bits 0..3 signed
      sent always
      unit mV
    """
  expect render(fleet_of([text]), Satellite(1)) == """
    p.x (raw -8..7)
      f1:9: override: bits 0..3 signed
      f1:10: override: sent always
      f1:11: override: unit mV
      in every mode:
        normal: raw -8..7

    """
}

test "show lists a falling conversion's limits, and calls an accepted gap's unknown"
    with scenarios {
  fleet = """
    satellites a b
    modes nominal safe
    packet p
    field t
    bits 0..7 signed
    sent in nominal
    convert polynomial 0 -0.5
    unit A
    warn below -60
    critical above 63.5
    field gauge
    bits 8..15 unsigned
    convert table 0:0 200:100 accepted
    warn above 90
    """
  with_files(fleet, "", () => {
    expect run_command("show a fleet.tlm") == CommandResult {
      stdout: """
        p.t (raw -128..127)
          fleet.tlm:5: definition: bits 0..7 signed
          fleet.tlm:6: definition: sent in nominal
          fleet.tlm:7: definition: convert polynomial 0 -0.5
          fleet.tlm:8: definition: unit A
          in nominal:
            normal: raw -127..120
            below -60 A: raw 121..127 (fleet.tlm:9: definition: warn below -60)
            critical above 63.5 A: raw -128 (fleet.tlm:10: definition: critical above 63.5)
          in safe:
            not sent

        p.gauge (raw 0..255)
          fleet.tlm:12: definition: bits 8..15 unsigned
          fleet.tlm:13: definition: convert table 0:0 200:100 accepted
          in every mode:
            unknown, because the conversion is faulty

        """,
    }
  })
}
