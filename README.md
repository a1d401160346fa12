# Alarms That Can Never Fire

Checks a satellite fleet's telemetry definitions. It works out which definitions and overrides apply
to each satellite, maps the warning limits back onto the raw integers, and reports alarms that can't
be reached, modes with no normal range, fields that share bits and faulty conversions.

    stet build -o tmp/alarms
    tmp/alarms check sample/fleet.tlm sample/overrides.tlm
    tmp/alarms show aurora-3 sample/fleet.tlm sample/overrides.tlm

`check` lists each fault once, with the satellites that have it and the lines that apply to them:

    unreachable alarm: power.battery can never go above its limit (2 of 4 satellites)
      aurora-2, aurora-3 in every mode:
        The limit is 33.6 V, but the highest value is 32.76 V, at raw 4095.
        sample/fleet.tlm:10: definition: bits 4..15 unsigned
        sample/overrides.tlm:2: override: convert polynomial 0 0.008
        sample/fleet.tlm:15: definition: warn above 33.6

`show` lists one satellite's definitions, with the raw values that are normal and those that warn.

The exit code is 1 if `check` found faults, 2 if the input or the command line can't be used, 3 if
the output couldn't be written, and otherwise 0.

## Writing definitions

    satellites aurora-1 aurora-2
    modes nominal eclipse safe

    packet power
      field page
        bits 0..1 unsigned
      field battery
        bits 4..15 unsigned
        sent when page = 0
        convert polynomial 0 0.0085
        unit V
        warn below 24
        warn below 22 in eclipse
        warn above 33.6

    override power.battery for aurora-2
      convert polynomial 0 0.008

The files can come in any order. Indentation is free, `#` starts a comment, and `\` continues a line.
These lines can go below a field or an override. Only `bits` is required, below a field.

| Line | Meaning |
|-|-|
| `bits 4..15 unsigned`, `bits 3 signed` | Its bits in the packet, both ends included, up to 64 of them. Signed is two's complement. |
| `sent when page = 0 2..3 and side != 1 in safe` | It's sent only for those raw values of fields above it in its packet, and in those modes. Either the `when` or the `in` can be left out. |
| `sent always`, `sent never` | The default, and a field that's switched off. |
| `convert polynomial C0 C1 C2 ...` | C0 + C1 × raw + C2 × raw² ... |
| `convert table 0:95 500:18 1023:-55` | Straight lines between RAW:VALUE points. If they don't cover the field, end with `clamp` or `extend`. |
| `convert none` | The default: the value is the raw integer. |
| `unit V` | Shown beside values. |
| `warn below 24`, `warn above 40 in eclipse safe` | A limit, for all modes or those listed. `none` in place of the number turns it off. |

An override replaces just the lines that it gives. For a limit, the first of these applies: the
satellite's for that mode, the satellite's general one, the field's for that mode, and the field's
general one.

## What's proved, and what's tested

Proved, for every input:
- Given a field's bits, curve and limits, an alarm is judged unreachable exactly when no integer that
  fits the field sets it off, and the field is judged to have no normal range exactly when every one
  sets off a warning. The raw values that each limit maps back to are exact.
- Given when each field is sent, two are found to clash exactly when they share a bit and both
  conditions can hold, and both do hold in the example that's found.
- Looking up a setting gives the most specific line that covers that satellite and mode, and never
  another satellite's override. A second line for the same satellite and mode is refused.

Only tested: reading the files, turning coefficients and tables into curves, finding faulty
conversions and extreme values, adding the conditions of the fields that a condition tests, grouping
the satellites, passing each group's settings to the proved checks, and the report with its
citations. test/reference.py compares the findings and their citations with those of a plain checker,
which tries every value on random small fleets.

test/large.py checks 5,000 satellites with 10,000 fields and 100,000 overrides, which takes about
2 seconds and 220 MB.
