# Alarms That Can Never Fire

Checks a satellite fleet's telemetry definitions. It works out which definitions and overrides apply
to each satellite, maps the warning and critical limits back onto the raw integers, and reports alarms
that can't be reached, limits for modes in which their field isn't sent, warnings that a critical limit
masks, modes with no normal range, fields that share bits and faulty conversions.

    stet build -o tmp/alarms
    tmp/alarms check sample/fleet.tlm sample/overrides.tlm
    tmp/alarms show aurora-3 sample/fleet.tlm sample/overrides.tlm

`check` lists each fault once, with the satellites that have it and the lines that apply to them:

    unreachable alarm: power.battery can never go above its limit (2 of 4 satellites)
      aurora-2, aurora-3 in every mode:
        The limit is 33.6 V, but the highest value is 32.76 V, at raw 4095.
        sample/fleet.tlm:10: definition: bits 4..15 unsigned
        sample/overrides.tlm:2: override: convert polynomial 0 0.008
        sample/fleet.tlm:15: definition: warn above 33.6

An alarm is *idle* in a mode if the limit that applies there names that mode after `in`, but the
satellite can only send the field in other modes. The limit's number and the conversion don't matter.
A general limit is never idle, and nor is `none`, or a limit on a field that's never sent.

    idle alarm: power.heater has an upper limit but isn't sent (1 of 2 satellites)
      b in safe:
        It's sent only in nominal, eclipse.
        fleet.tlm:5: definition: bits 0..7 unsigned
        overrides.tlm:2: override: sent in nominal eclipse
        fleet.tlm:6: definition: warn above 200 in safe

A limit is a *warning* (yellow, to watch) or *critical* (red, to act). A critical limit is unreachable
or idle by the same rules as a warning, and a raw value is normal only if it sets off none of the four
limits. A warning is *masked* in a mode if it can fire, but every raw value that sets it off also sets
off the critical limit on the same side, so the operator goes from green straight to red. That happens
when the limits are swapped or equal, or when no raw value falls between them.

    masked warning: p.t is critical whenever it's above its limit (1 of 2 satellites)
      b in safe:
        Raw 81..255 is above 40 V, and also above the critical limit of 40.4 V.
        fleet.tlm:5: definition: bits 0..7 unsigned
        fleet.tlm:6: definition: convert polynomial 0 0.5
        fleet.tlm:8: definition: warn above 40
        overrides.tlm:2: override: critical above 40.4 in safe

`show` lists one satellite's definitions, with the raw values that are normal, and those past each
warning and then each critical limit.

The exit code is 1 if `check` found faults, 2 if the input or the command line can't be used, 3 if
the output couldn't be written, 141 if its reader went away, as after `| head`, and otherwise 0.

Two things to know when you read a report:
- The checker's arithmetic is exact. Ground software that rounds may differ where a value lies within
  a rounding error of its limit. With a gain of 0.1, raw 3 isn't above 0.3 here, but in floats it is.
- Fields that conditions test are taken to vary independently, even if they share bits, as when a flag
  is the low bit of an id. That overlap is reported, and until it's mended further overlaps can be
  too, such as between fields that are sent for `id = 2` and for `flag = 1`.

## Writing definitions

    satellites aurora-1 aurora-2
    modes nominal eclipse safe

    packet power
      field page
        bits 0..1 unsigned
      field battery
        bits 4..15 unsigned
        sent when page = 0
        convert polynomial 0 0.0085
        unit V
        warn below 24
        warn below 22 in eclipse
        warn above 33.6
        critical below 21

    override power.battery for aurora-2
      convert polynomial 0 0.008

The files can come in any order. Indentation is free, `#` starts a comment, and `\` continues a line,
past any comments but not past a blank line. The `\` can't touch the word before it, and the next row
can't start with a word that could begin a line, such as `packet` or `critical`. Those words are valid
names anywhere else.

These lines can go below a field or an override. Only `bits` is required, below a field.

| Line | Meaning |
|-|-|
| `bits 4..15 unsigned`, `bits 3 signed` | Its bits in the packet, both ends included, up to 64 of them. Signed is two's complement. |
| `sent when page = 0 2..3 and side != 1 in safe` | It's sent only for those raw values of fields above it in its packet, and in those modes. Either the `when` or the `in` can be left out. |
| `sent always`, `sent never` | The default, and a field that's switched off. |
| `convert polynomial C0 C1 C2 ...` | C0 + C1 × raw + C2 × raw² ... |
| `convert table 0:95 500:18 1023:-55` | Straight lines between RAW:VALUE points. If they don't cover the field, end with `clamp` or `extend`. |
| `convert none` | The default: the value is the raw integer. |
| `convert polynomial 96 -0.26 1.4e-4 accepted` | Any `convert` line can end with `accepted`, after any `clamp` or `extend`. See below. |
| `unit V` | Shown beside values. See "Changing a unit". |
| `warn below 24`, `warn above 40 in eclipse safe` | A warning, for all modes or those listed. `none` in place of the number turns it off. |
| `critical below 21`, `critical above 45 in safe` | A critical limit, with the same forms. Either level can be given without the other. |

Raw values may be written in hex, as in `0x1F` or `-0x1F`. Hex is a number and not a bit pattern, so on
a signed byte, write `-1` or `-0x01` and not `0xFF`. A condition or a table is a mistake if, on any
satellite to which its line applies, it gives a signed field a hex value above that field's highest.

An override replaces just the lines that it gives. For a limit, the first of these applies: the
satellite's for that mode, the satellite's general one, the field's for that mode, and the field's
general one. The levels are looked up separately, so a `warn` line never replaces, turns off or
conflicts with a `critical` one, nor the reverse.

### Changing a unit

If a field has a `unit` line and an override gives another, each of the field's own limits that has a
number must be restated or turned off for that satellite. That goes for every mode, sent or not, and
any override can do it. Otherwise the override's `unit` line is a mistake, since `warn above 60` would
go from 60 C to 60 F without a word.

Only the units' words are compared. So `C` and `°C` are different units, and nothing is noticed if an
override converts to Fahrenheit with no `unit` line, or if the field has none. An override's own
limits are taken to be in the satellite's unit.

### Accepting a conversion

If you've reviewed a conversion that's odd on purpose, end its line with `accepted`. On the satellites
to which that line applies, `check` then doesn't report it as faulty, or count it in the totals or the
exit code. The word changes no value and no other kind of fault, and on a sound conversion it does
nothing. It belongs to its line: an override with its own `convert` line has to say it again, and one
without keeps the field's.

There's one exception, so that an alarm that can never fire isn't passed as clean. No fault is reported
from the limits of a table that leaves raw values undefined or is out of order, so such a table is
still reported wherever it may hide one. It's accepted only if, in each mode in which the field is sent,
either no limit applies, or the values that it does give show that every limit can fire, no warning is
masked and some raw value is normal. A table that's out of order gives no values. So on a byte,

    convert table 0:0 200:100 accepted

passes with no limits, or with `warn above 90`, but is still reported with `warn above 100`. The finding
lists the modes that keep it from passing, and cites every limit with a number that applies there:

    faulty conversion: p.t (1 of 2 satellites)
      b in safe:
        The table has no value for raw 201..255. It's accepted, but may hide a fault in these limits.
        fleet.tlm:5: definition: bits 0..7 unsigned
        fleet.tlm:6: definition: convert table 0:0 200:100 accepted
        overrides.tlm:2: override: warn above 100 in safe

Mend the limit, or say what the other raw values convert to with `clamp` or `extend`.

## What's proved, and what's tested

The proofs start from the definitions once they've been read, and end at the findings, before those
are put into words. A finding is one fault on one satellite, with its modes and the lines that it
cites. The proofs are about runs that finish, so they don't rule out a panic.

Proved, for every fleet, and for warnings and critical limits alike:
- A satellite has a finding exactly when its own definitions and overrides give it that fault, and
  for a limit, in just the modes that have it. src/rules.stet states each fault:
  - An alarm is unreachable when no integer that fits its field sets it off, and a mode has no normal
    range when every one sets off some limit. A warning is masked when one sets it off, but none does
    without the critical limit on that side. All three count in the modes in which the field is sent,
    if the conversion covers all of its raw values.
  - An alarm is idle in a mode when the limit that applies is written for that mode and isn't `none`,
    and the field is sent in some other mode but not in that one.
  - Two fields clash when they share a bit and can be sent together. A field is sent only when those
    that it tests are, with values that fit them.
  - A condition is impossible when the field isn't switched off, but is sent in no mode.
  - The conversion of a field that's sent is faulty when it's out of order, leaves a raw value
    undefined, is flat, or both rises and falls. If it's accepted, it's reported only when it's a
    table that may hide a fault in the limits, as "Accepting a conversion" describes, and then in
    just those modes, with every limit that has a number there.
- In a fleet with no faults, whichever conversions are accepted, these hold on every satellite:
  - Wherever a field is sent with limits, each limit has a raw value that sets it off, and some raw
    value is normal. Only raw values that the conversion covers count.
  - Wherever a field is sent with a warning, some raw value sets that off without the critical limit
    on that side.
  - A limit that's written for a mode can fire in that mode, unless it's `none`, an override replaces
    it, or its field is `sent never`.
- Accepting a conversion changes no finding of a satellite to which that line doesn't apply, and no
  other kind of fault on any satellite.
- A finding cites the lines behind it that apply to that satellite, and never one that's only for
  other satellites or modes. Two kinds of finding leave out limits:
  - No normal range cites at most one limit on each side: the one that more raw values set off, or
    the warning if they tie.
  - A faulty conversion that isn't accepted cites just the `bits` and `convert` lines.
- Looking up a setting gives the most specific line that covers that satellite and mode, and never
  another satellite's override. Stating a setting twice for the same satellite and mode is refused.
- In definitions that aren't refused, a satellite whose unit is a different word from the field's gets
  none of the field's own limits with a number, in any mode.
- Satellites are checked as one only if the same lines apply to them, and splitting them into groups
  loses none and repeats none. An answer that's reused for lines that say the same gives each
  satellite its own faults and its own citations.
- A curve gives exactly the values of the coefficients or the points that it's made from, and passes
  through each of a table's points. A table is out of order exactly when a raw value doesn't increase.
- The functions that work out an explanation's numbers are right: the raw values that a limit maps
  back to, the highest and lowest values, where a curve turns or has no value, the modes in which
  a field is sent, the bits that two fields share, and an example in which both conditions hold.
- `check` gives exit code 0 only if the fleet that it read has no fault, and no file, line or
  setting was refused on the way.

Only tested:
- Reading the files: opening every one that's named, splitting them into lines, reading numbers and
  conditions and the word `accepted`, noticing mistakes, refusing nothing that's valid, looking up
  names, and storing each line for the right field, level, side, satellites and modes, with its file
  and line number. That includes the mistakes with `\` and with hex, and which lines a complaint
  about a unit names. The proofs take a condition's modes to be ones that the fleet has.
- The report's text: printing every finding with the right names and quoted lines, putting the right
  numbers, units and modes into an explanation, rounding them, saying why a condition is impossible,
  listing satellites with the same reason together and only once, and the order and the counts.
- That definitions with no faults do get exit code 0, and which of the other codes a failure gets.
- What `show` prints, though its raw values and modes come from the proved functions.

Checked at run time: that every field has bits, and that a condition tests only earlier fields. The
reader refuses input that breaks either, and the checker would panic rather than answer.

test/reference.py compares every line that `check` and `show` print with what a plain checker expects,
on 500 random fleets. They have several files and packets, and fields of up to 64 bits. The plain
checker tries every value of a narrow field. A wide one only gets curves whose turns are known, and
conditions only test fields of one or two bits. A fleet with a mistake in a unit or a hex value has
its complaints compared, and is then tried with those lines mended.

test/numerals.py tries every short word that looks like a number against Python's reading of it.

## Speed

test/large.py checks 5,000 satellites with 10,000 fields and 100,000 overrides, which takes about
2 seconds and 250 MB, or 270 MB if every field has both levels. test/scaling.py checks that it matters
little which fields the overrides are for, test/restated.py that a long table isn't gone over again
for satellites that restate its field's bits, unit, condition or limits, and test/long_lines.py that
no line of 100,000 items hangs or crashes.

These shapes cost far more than their size:

| Shape | Grows with | Example |
|-|-|-|
| Many fields take turns in the same bits, and satellites differ in `bits` or `sent` | fields² × layouts | 4,096 fields and 200 layouts: 17 s |
| Satellites have limits, bits or units that all differ, on a long table | points × variants | 4,096 points and 5,000 satellites: 17 s |
| Each field's condition tests the one before | fields² | 4,000 fields: 1.7 GB |
| A polynomial of high degree | degree³ or more | degree 500: 4 s |
