# Notes

## Open questions about the spec
- **Does the ground software round?** The spec doesn't say how it computes, so the checker is exact, and 0.1 × 3 equals 0.3. Software that uses floats may differ where a converted value lies within a rounding error of its limit.
- **Does a value that equals its limit warn?** Taken as no. A limit that equals the field's highest value is therefore unreachable.
- **What is a faulty conversion?** Taken as one that gives every raw value the same result, one that both rises and falls within the field's range, a table whose raw values don't increase, and a table that leaves part of the range undefined.
- **Does a satellite's general limit beat the fleet's limit for one mode?** Taken as yes: the override wins.

## Rules that must always hold
1. An alarm is called unreachable only if no integer that fits its field can trigger it, and every such alarm is reported.
2. A mode is said to have no normal range exactly when every integer that fits the field sets off a warning.
3. Two fields that share bits are reported, unless they can never be sent together.
4. Every finding cites the definition or override that actually applies to that satellite.
5. A satellite is listed under a fault only if it has that fault, and satellites with the same fault are listed together.
6. Definitions that can't be read, or that contradict each other, are never passed as clean.
