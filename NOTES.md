# Notes

## Open questions about the spec
None.

## Rules that must always hold
An alarm, or a limit, is a warning or a critical one, and these rules hold for both alike.

1. An alarm is called unreachable only if no integer that fits its field can trigger it, and every such alarm is reported, in the modes in which its field is sent, unless the conversion is reported for leaving values undefined or being out of order.
2. A mode is said to have no normal range exactly when every integer that fits the field sets off at least one of its four limits.
3. Two fields that share bits are reported, unless they can never be sent together.
4. Every finding cites the definition or override that actually applies to that satellite, in the modes that it lists.
5. A satellite is listed under a fault only if it has that fault, and satellites with the same fault are listed together.
6. Definitions that can't be read, or that contradict each other, are never passed as clean.
7. A limit that's written for a mode, and can't fire there because its field is sent only in other modes, is never passed as clean.
8. An alarm is called idle only on satellites, and in modes, where its field can't be sent, and the lines cited are those that apply there.
9. A warning is called masked exactly when it can fire, but no integer that fits its field sets it off without the critical limit on that side. That's checked wherever rule 1 is.
10. A `warn` line never replaces, turns off or conflicts with a `critical` one, nor the reverse. Definitions with no `critical` line are judged by their warnings alone.
11. Accepting a conversion never changes the findings of a satellite to which that line doesn't apply. It changes no converted value, and no other kind of fault.
12. Definitions that accept nothing get the same answers as they did before there was an `accepted`, apart from the mistakes in rules 14 to 16.
13. An accepted conversion isn't reported as faulty, unless it may hide a fault in the limits. That's when it's out of order or leaves raw values undefined, a limit applies in a mode in which the field is sent, and the values that it does give don't show that each of that mode's limits can fire, that no warning is masked and that some raw value is normal. The finding lists just those modes, and cites every limit with a number that applies there.
14. A limit that's written in one stated unit is never applied in another. If an override's unit differs from the field's, none of the field's own limits with a number applies to that satellite, in any mode, or the `unit` line is a mistake.
15. A `\` never cuts a word in two, or joins two lines. A row is a mistake if its continuing `\` touches a word, or if it continues a line and its first word could begin one.
16. A hex value that's above a signed field's highest is never ignored. A condition or a table that gives one is a mistake, on any satellite to which its line applies.

## Other rules that a user would notice
- Arithmetic is exact, so 0.1 × 3 equals 0.3, however the ground software rounds.
- A value that equals its limit doesn't set it off. A limit that equals the field's highest value is therefore unreachable.
- A satellite's general limit beats the fleet's limit for one mode, of the same level and side.
- Fields that conditions test are taken to vary independently, even if they share bits, which is reported anyway.
- There are four kinds of faulty conversion: one that gives every raw value the same result, one that both rises and falls within the field's range, a table whose raw values don't increase, and a table that leaves part of the range undefined.
- If a table is out of order, or leaves some of the field's raw values undefined, no fault is reported from that field's limits and values. The report says that they weren't checked, unless the table is accepted, and `show` calls them unknown either way. They are checked for a conversion that's flat or that turns.
- A table that's out of order gives no values at all. An accepted table that's still reported is counted like any other. It cites the bits, the conversion and then its limits, in `show`'s order.
- `accepted` is special only in a `convert` line, so it can still be a unit or a name. The usage that's quoted for a malformed `convert` line leaves it out, because of rule 12.
- A table is out of order if a raw value repeats or goes down. Level stretches of a curve are no fault.
- A field is sent only when the fields that it tests are sent too.
- A field whose condition can never hold is reported as an impossible condition, and not as an unreachable or idle alarm. One that's `sent never` isn't reported, but a field that tests it is.
- A field's limits are checked against its values only in the modes in which it's sent, and its conversion only if it's sent at all.
- An idle alarm lists the modes in which the satellite can send the field, in the fleet's order. It cites the lines that an impossible condition of that field would, and then the limit's.
- On each side, "no normal range" quotes and cites only the limit that more raw values set off, or the warning if they tie. A side on which nothing fires is left out. It says "always warns", even if only critical limits fire.
- A masked warning quotes all the raw values that set off the warning. It cites the bits, any conversion line, the warning and then the critical limit. It's reported even if the mode has no normal range. An unreachable warning isn't masked too.
- A field's faults come in this order: shared bits, impossible condition, faulty conversion, no normal range, unreachable alarms, idle alarms, masked warnings. Within a kind, warnings come before critical limits, and then lower before upper. Each side of each level is one fault.
- `show` lists limits in that order too. A warning's row has every raw value past its limit, critical or not. Modes are listed together only if the same lines of both levels apply.
- A fault is one kind of problem in one field, alarm or pair of fields. Below it, satellites are listed together if their modes, explanation and cited lines are the same.
- If several raw values tie for the highest or lowest value, or at a turn, any one of them may be quoted.
- A citation quotes the first 12 words of its line. A finding shows the satellite's unit, but only `show` cites the `unit` line.
- Stating one setting twice for the same satellite and mode is a mistake, even with the same value. So are an empty override, and input with no satellites, modes or fields. After any mistake nothing is checked.
- Units and hex values are checked only once there's no other mistake. Each line gets one complaint, which names one of the satellites.
- Files are UTF-8, and lines end with LF or CR LF. Any other line break is a mistake, even in a comment. Outside comments, so is any control character but a tab.
- Names have only ASCII letters, digits, `-` and `_`, and case matters. A field's name belongs to its packet, and a packet's fields are all in one file.
- A number has at most 5,000 digits, and an exponent from -999 to 999.
- A value that's shown rounded begins with "about". Nothing is rounded before it's compared.
- A polynomial's degree is at most 500, counting any zeros at its end.
- The shapes that README.md lists as slow may stay slow.
