# Reviews

## 2027-01-09, after accepted conversions

**No bug found.** I read the code and its claims, and tried these on the built program:
- 4,000 new random fleets against test/plain.py. Every line agreed.
- The sample cut short at every byte, and with 6,000 random edits. Nothing panicked or hung.
- About 50 cases by hand: the ends of 64-bit fields, limits on a field's last value, keywords as
  names, continued lines, a byte order mark, odd line ends and encodings, and `accepted` on each kind
  of faulty conversion.
- Files given twice, in another order, through a link and through a pipe, and a report as input.
- Large fleets: 5,000 layouts of a 10,000-field packet (9 s), 40,000 polynomials of degree 5 (7 s),
  a table of 65,536 points (1 s), and 5,000 satellites' own limits on an accepted table (2 s).

### For the owner to decide
Each of these was seen, and could hurt a user. README.md or NOTES.md gives the rule behind 1 to 4
and 6. Fields are `bits 0..7 unsigned` unless they say otherwise.

1. **Some reviewed tables can't be accepted, though the ticket makes no exception.** This is the open
   question in NOTES.md. A maker's table in falling order, `convert table 255:0 0:100 accepted`, is
   reported as soon as the field has any limit, such as `warn above 50`. So it still blocks a release.
2. **The report doesn't say why an accepted table is still reported.** Take
   `convert table 0:0 200:100 accepted` and `warn above 90`, and override satellite b with
   `warn above 100 in safe`. Only b is reported, with "The limits weren't checked", and only the
   `bits` and `convert` lines are cited, which the other satellites share. Neither the mode nor the
   override, which is the line to mend, is named. `show` says just "unknown". On a table of ten points
   or more, the citation is also cut off before the word `accepted`.
3. **An override can drop a mode's limit without a word.** With `critical above 200` and
   `critical above 100 in safe`, a satellite's `critical above 210` raises its safe-mode limit to 210
   too. And `sent never` on a satellite leaves `critical above 200 in safe` unable to fire there.
   Both pass as clean.
4. **Exact arithmetic can disagree with the ground software.** On `bits 0..1 unsigned`, with a gain of
   0.1, `warn above 0.3` is called unreachable, though it fires in floats. With a gain of 0.7,
   `warn above 2.0999999999999996` passes, though it never fires in floats.
5. **A value that doesn't fit the field that it tests is ignored, if another value fits.** With `s` a
   signed byte, `sent when s = 0x01 0xFF` means 1 or 255, and not 1 or -1. It passes as clean, even
   if a field in the same bits is `sent when s = -1`.
6. **One overlap can cause false ones.** If `flag` is bit 0 of `id`, fields that share bits and are
   sent for `id = 2` and for `flag = 1` are reported, with an example that can't happen.
7. **Very many overlaps take a lot of memory.** 1,000 fields in the same bits with no conditions, as if
   an export had lost its `sent` lines, give 499,500 faults. On 1,000 satellites that took 13 s and
   4.2 GB, from a 34 KB file. README.md doesn't list this among the costly shapes.
