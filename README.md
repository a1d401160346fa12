# Alarms That Can Never Fire

Satellites report raw integers, which ground software converts to temperatures and voltages and
compares with limits. After a new calibration, a limit can lie beyond every value that a satellite is
able to send, and then its alarm never fires. This command reads a fleet's telemetry definitions,
works out which lines apply to each satellite, and reports such alarms and several related faults.

## Checking a fleet

Run these commands in the project's folder. They build the program, and write the definitions of a
fleet in which one satellite has a calibration of its own.

```sh
stet build -o tmp/alarms
```

```sh
cat > tmp/fleet.tlm <<'END'
satellites aurora-1 aurora-2
modes nominal safe

packet power
  field battery
    bits 0..11 unsigned
    convert polynomial 0 0.0085
    unit V
    warn above 33.6

override power.battery for aurora-2
  convert polynomial 0 0.008
END
```

`check` takes one or more files. It lists each fault once, with the satellites that have it and the
lines that apply to them.

```sh
tmp/alarms check tmp/fleet.tlm
```

```text
unreachable alarm: power.battery can never go above its limit (1 of 2 satellites)
  aurora-2 in every mode:
    The limit is 33.6 V, but the highest value is 32.76 V, at raw 4095.
    tmp/fleet.tlm:6: definition: bits 0..11 unsigned
    tmp/fleet.tlm:12: override: convert polynomial 0 0.008
    tmp/fleet.tlm:9: definition: warn above 33.6

Checked 1 field: 1 fault on 1 of 2 satellites.
```

`show` lists one satellite's definitions, with the raw values that are normal and those that set off
each limit.

```sh
tmp/alarms show aurora-1 tmp/fleet.tlm
```

```text
power.battery (raw 0..4095)
  tmp/fleet.tlm:6: definition: bits 0..11 unsigned
  tmp/fleet.tlm:7: definition: convert polynomial 0 0.0085
  tmp/fleet.tlm:8: definition: unit V
  in every mode:
    normal: raw 0..3952
    above 33.6 V: raw 3953..4095 (tmp/fleet.tlm:9: definition: warn above 33.6)
```

For a larger fleet with five faults, run `tmp/alarms check sample/fleet.tlm sample/overrides.tlm`.

The exit code is 1 if `check` found faults, 2 if the input or the command line can't be used, 3 if
the output couldn't be written, 141 if its reader went away, as after `| head`, and otherwise 0.

## The faults

A limit is a *warning* (yellow, to watch) or *critical* (red, to act), and lies below or above the
normal values. So a field has up to four limits in each mode, and each of them is an alarm.

| Fault | When it's reported |
|-|-|
| unreachable alarm | No integer that fits the field sets off the limit. |
| no normal range | Every integer that fits the field sets off some limit. |
| masked warning | The warning can fire, but never without the critical limit on the same side, so the operator goes from green straight to red. That happens when the two are swapped or equal, or when no raw value falls between them. |
| idle alarm | The limit that applies in a mode names that mode after `in`, but the satellite can send the field only in other modes. The limit's number and the conversion don't matter. A general limit is never idle, and nor is `none`, or a limit on a field that's never sent. |
| shared bits | Two fields use the same bit, and can be sent together. |
| impossible condition | A field isn't `sent never`, but there's no mode in which it can be sent. A field is sent only when those that it tests are sent too, with values that fit them. |
| faulty conversion | A field is sent, and its conversion gives every raw value the same result, both rises and falls, leaves some raw values undefined, or is a table that's out of order. |

The first three are looked for only in the modes in which the field is sent, and only if its
conversion gives every raw value a result.

There are two things to know when you read a report:
- The checker's arithmetic is exact. Ground software that rounds may differ where a value lies within
  a rounding error of its limit. With a gain of 0.1, raw 3 isn't above 0.3 here, but in floats it is.
- Fields that conditions test are taken to vary independently, even if they share bits, as when a flag
  is the low bit of an id. That overlap is reported, and until it's mended further overlaps can be
  too, such as between fields that are sent for `id = 2` and for `flag = 1`.

## Writing definitions

The `satellites` and `modes` lines name the fleet's satellites and its operating modes. A `packet`
line starts a packet, and each `field` line below it starts one of its fields. An `override` line
names a field and the satellites that differ from its definition, as in
`override power.battery for aurora-2 aurora-3`.

The files can come in any order. Indentation is free, `#` starts a comment, and `\` continues a line,
past any comments but not past a blank line. The `\` can't touch the word before it, and the next row
can't start with a word that could begin a line, such as `packet` or `critical`. Those words are valid
names anywhere else.

Because indentation means nothing, commenting out just a `field` or `override` line gives its lines to
the block above, and that can pass as clean. Comment out the whole block.

These lines can go below a field or an override. Only `bits` is required, below a field.

| Line | Meaning |
|-|-|
| `bits 4..15 unsigned`, `bits 3 signed` | Its bits in the packet, both ends included, up to 64 of them. Signed is two's complement. |
| `sent when page = 0 2..3 and side != 1 in safe` | It's sent only for those raw values of fields above it in its packet, and in those modes. Either the `when` or the `in` can be left out. |
| `sent always`, `sent never` | The default, and a field that's switched off. |
| `convert polynomial C0 C1 C2 ...` | C0 + C1 × raw + C2 × raw² ... |
| `convert table 0:95 500:18 1023:-55` | Straight lines between RAW:VALUE points. If they don't cover the field, end with `clamp` or `extend`. |
| `convert none` | The default: the value is the raw integer. |
| `convert polynomial 96 -0.26 1.4e-4 accepted` | Any `convert` line can end with `accepted`, after any `clamp` or `extend`. See below. |
| `unit V` | Shown beside values. See "Changing a unit". |
| `warn below 24`, `warn above 40 in eclipse safe` | A warning, for all modes or those listed. `none` in place of the number turns it off. |
| `critical below 21`, `critical above 45 in safe` | A critical limit, with the same forms. Either level can be given without the other. |

Raw values may be written in hex, as in `0x1F` or `-0x1F`. Hex is a number and not a bit pattern, so on
a signed byte, write `-1` or `-0x01` and not `0xFF`. A condition or a table is a mistake if, on any
satellite to which its line applies, it gives a signed field a hex value above that field's highest.

An override replaces just the lines that it gives. For a limit, the first of these applies: the
satellite's for that mode, the satellite's general one, the field's for that mode, and the field's
general one. The levels are looked up separately, so a `warn` line never replaces, turns off or
conflicts with a `critical` one, nor the reverse.

### Changing a unit

If a field has a `unit` line and an override gives another, each of the field's own limits that has a
number must be restated or turned off for that satellite. That goes for every mode, sent or not, and
any override can do it. Otherwise the override's `unit` line is a mistake, since `warn above 60` would
go from 60 C to 60 F without a word.

Only the units' words are compared. So `C` and `°C` are different units, and nothing is noticed if an
override converts to Fahrenheit with no `unit` line, or if the field has none. An override's own
limits are taken to be in the satellite's unit.

### Accepting a conversion

If you've reviewed a conversion that's odd on purpose, end its line with `accepted`. On the satellites
to which that line applies, `check` then doesn't report it as faulty, or count it in the totals or the
exit code. The word changes no value and no other kind of fault, and on a sound conversion it does
nothing. It belongs to its line: an override with its own `convert` line has to say it again, and one
without keeps the field's. So `accepted` still holds when an override widens the field, even if that
leaves raw values undefined that nobody has reviewed.

There's one exception, so that an alarm that can never fire isn't passed as clean. No fault is reported
from the limits of a table that leaves raw values undefined or is out of order, so such a table is
still reported wherever it may hide one. It's accepted only if, in each mode in which the field is sent,
either no limit applies, or the values that it does give show that every limit can fire, no warning is
masked and some raw value is normal. A table that's out of order gives no values. So on a byte,

    convert table 0:0 200:100 accepted

passes with no limits, or with `warn above 90`, but is still reported with `warn above 100`. The finding
lists the modes that keep it from passing, and cites every limit with a number that applies there.
Mend the limit, or say what the other raw values convert to with `clamp` or `extend`.

## What's proved, and what's tested

The proofs start from the definitions once they've been read, and end at the findings, before those
are put into words. A finding is one fault on one satellite, with its modes and the lines that it
cites. The proofs are about runs that finish, so they don't rule out a panic.

It's proved, for every fleet, that a satellite has a finding exactly when its own definitions and
overrides give it that fault, in just the modes that have it. src/rules.stet states each fault, and
which lines are cited for it. No finding cites a line that's only for other satellites or modes.
The proofs also show that the most specific line is the one that applies, that a curve gives exactly
the values of its coefficients or points, and that `accepted` changes no other kind of fault, and
nothing for a satellite to which its line doesn't apply.

It's proved that `check` exits with 0 only if it refused nothing, and the fleet that it read has no
fault. In such a fleet, wherever a field is sent with limits, each of them can fire, no warning is
masked and some raw value is normal. A satellite whose unit differs from its field's stated one gets
no number from the field's own limits.

Reading the files is only tested. That includes reading numbers and conditions, looking up names and
modes, noticing mistakes such as those with `\` and hex, refusing nothing that's valid, and storing
each line for the right field, satellites and modes. All that's printed is only tested too: the
wording and numbers of a report, its grouping, order and counts, the complaints, and `show`. So is the
rest of the choice of exit code. That every field has bits, and that a condition tests only earlier
fields, is checked at run time: if the reader let either mistake through, the checker would panic.

The main test, test/reference.py, compares every line that `check` and `show` print with what a plain
checker in Python expects, on 500 random fleets. Their conditions test only fields of one or two bits,
and their wide fields only get curves whose turns are known. To run all the proofs and tests, use
`stet prove --thorough` and then `stet test --thorough --scripts`.

## Speed

test/large.py checks 5,000 satellites with 10,000 fields and 100,000 overrides, which takes about
2 seconds and 260 MB. test/scaling.py checks that it matters little which fields the overrides are
for. test/restated.py checks that a long table isn't gone over again for satellites that restate its
field's bits, unit, condition or limits.

test/long_lines.py tries lines that list 100,000 satellites, modes, raw values, tests, table points or
coefficients, and expects the right exit code within a minute. Each of its conditions tests only one
field, so it doesn't show that every line of that length is quick.

These shapes cost far more than their size, and may stay that way:

| Shape | Grows with | Example |
|-|-|-|
| Many fields take turns in the same bits, and satellites differ in `bits` or `sent` | fields² × layouts | 4,096 fields and 200 layouts: 17 s |
| Satellites have limits, bits or units that all differ, on a long table | points × variants | 4,096 points and 5,000 satellites: 17 s |
| Each field's condition tests the one before | fields² | 4,000 fields: 1.7 GB |
| A polynomial of high degree | degree³ or more | degree 500: 4 s |
| Many fields are always sent in the same bits | fields² × satellites | 1,000 fields on 1,000 satellites: 8 s and 4.3 GB |
| Overrides list many satellites and modes | satellites × lines × modes | 2,000 fields, each overridden for 2,500 satellites with four limits in each of three modes: 7 s and 5.3 GB |
| One condition tests many different fields | fields² or more | 20,000 fields: 3 s, and 100,000 fields: 5 minutes |
