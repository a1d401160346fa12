# Notes

## Open questions about the spec
None.

## Rules that must always hold
An alarm, or a limit, is a warning or a critical one, and these rules hold for both alike. Rules 1 to 3 apply in the modes in which a field is sent, if its conversion gives every raw value a result.

1. An alarm is called unreachable exactly when no integer that fits its field can set it off.
2. A mode is said to have no normal range exactly when every integer that fits the field sets off at least one of its four limits.
3. A warning is called masked exactly when it can fire, but no integer that fits its field sets it off without the critical limit on that side.
4. An alarm is called idle exactly when its limit is written for a mode, and can't fire there because that satellite sends its field only in other modes.
5. Two fields that share bits are reported, unless they can never be sent together.
6. Every finding cites the definition or override that actually applies to that satellite, in the modes that it lists.
7. A satellite is listed under a fault only if it has that fault, and satellites with the same fault are listed together.
8. A `warn` line never replaces, turns off or conflicts with a `critical` one, nor the reverse.
9. Accepting a conversion changes only whether it's reported as faulty, and only on the satellites to which that line applies. It's still reported in just the modes in which it may hide a fault in the limits, as README.md defines that, with every limit that has a number there.
10. Definitions that can't be read, or that contradict each other, are never passed as clean.
11. A limit that's written in one stated unit is never applied in another.
12. A `\` never cuts a word in two, or joins two lines.
13. A hex value that's above a signed field's highest is never ignored, on any satellite to which its line applies.

## Other rules that a user would notice
### Faults
- A value that equals its limit doesn't set it off. A limit that equals the field's highest value is therefore unreachable.
- A table is out of order if a raw value repeats or goes down. A curve turns only if it does so within the field's range, and level stretches are no fault.
- The limits of a conversion that's flat or that turns are still checked. For a table that's out of order or leaves raw values undefined, the report says that they weren't, unless the table is accepted, and `show` calls them unknown either way.
- A condition may list a value that doesn't fit the field that it tests, unless rule 13 refuses it. It's no fault as long as the condition can still hold.
- A field whose condition can never hold gets no unreachable or idle alarm. One that tests a field that's `sent never` has such a condition.
- A masked warning is reported even if the mode has no normal range.

### The report
- A fault is one kind of problem in one field, alarm or pair of fields, so each side of each level is one fault. Below it, satellites are listed together if their modes, explanation and cited lines are the same.
- A field's faults come in this order: shared bits, impossible condition, faulty conversion, no normal range, unreachable alarms, idle alarms, masked warnings. Within a kind, warnings come before critical limits, and then lower before upper.
- `show` lists limits in that order too. A warning's row has every raw value past its limit, critical or not. Modes are listed together only if the same lines of both levels apply.
- A faulty conversion cites the bits and the conversion. An accepted table that's still reported then cites its limits, in `show`'s order, and is counted like any other.
- On each side, "no normal range" quotes and cites only the limit that more raw values set off, or the warning if they tie. A side on which nothing fires is left out. It says "always warns", even if only critical limits fire.
- An idle alarm lists the modes in which the satellite can send the field, in the fleet's order. It cites the lines that an impossible condition of that field would, and then the limit's.
- A masked warning quotes all the raw values that set off the warning. It cites the bits, any conversion line, the warning and then the critical limit.
- If several raw values tie for the highest or lowest value, or at a turn, any one of them may be quoted.
- A citation quotes the first 12 words of its line. A finding shows the satellite's unit, but only `show` cites the `unit` line.
- A value that's shown rounded begins with "about".

### Reading the files
- Stating one setting twice for the same satellite and mode is a mistake, even with the same value. So are an empty override, and input with no satellites, modes or fields. After any mistake nothing is checked.
- Units and hex values are checked only once there's no other mistake. Each line gets one complaint, which names one of the satellites.
- `accepted` is special only in a `convert` line, so it can still be a unit or a name.
- The usage that's quoted for a malformed `convert` line leaves `accepted` out. It reads `convert none, convert polynomial C0 C1... or convert table RAW:VALUE... [clamp|extend]`.
- Files are UTF-8, and lines end with LF or CR LF. Any other line break is a mistake, even in a comment. Outside comments, so is any control character but a tab.
- Names have only ASCII letters, digits, `-` and `_`, and case matters. A field's name belongs to its packet, and a packet's fields are all in one file.
- A number has at most 5,000 digits, and an exponent from -999 to 999.
- A polynomial's degree is at most 500, counting any zeros at its end.
