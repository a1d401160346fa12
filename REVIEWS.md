# Reviews

## 2027-01-09, after accepted conversions

**No bug found.** I read the code and its claims, and tried these on the built program:
- 4,000 new random fleets against test/plain.py. Every line agreed.
- The sample cut short at every byte, and with 6,000 random edits. Nothing panicked or hung.
- About 50 cases by hand: the ends of 64-bit fields, limits on a field's last value, keywords as
  names, continued lines, a byte order mark, odd line ends and encodings, and `accepted` on each kind
  of faulty conversion.
- Files given twice, in another order, through a link and through a pipe, and a report as input.
- Large fleets: 5,000 layouts of a 10,000-field packet (9 s), 40,000 polynomials of degree 5 (7 s),
  a table of 65,536 points (1 s), and 5,000 satellites' own limits on an accepted table (2 s).

### For the owner to decide
Each of these was seen, and could hurt a user. README.md or NOTES.md gives the rule behind 1 to 4
and 6. Fields are `bits 0..7 unsigned` unless they say otherwise.

1. **Some reviewed tables can't be accepted, though the ticket makes no exception.** This is the open
   question in NOTES.md. A maker's table in falling order, `convert table 255:0 0:100 accepted`, is
   reported as soon as the field has any limit, such as `warn above 50`. So it still blocks a release.
2. **The report doesn't say why an accepted table is still reported.** Take
   `convert table 0:0 200:100 accepted` and `warn above 90`, and override satellite b with
   `warn above 100 in safe`. Only b is reported, with "The limits weren't checked", and only the
   `bits` and `convert` lines are cited, which the other satellites share. Neither the mode nor the
   override, which is the line to mend, is named. `show` says just "unknown". On a table of ten points
   or more, the citation is also cut off before the word `accepted`.
3. **An override can drop a mode's limit without a word.** With `critical above 200` and
   `critical above 100 in safe`, a satellite's `critical above 210` raises its safe-mode limit to 210
   too. And `sent never` on a satellite leaves `critical above 200 in safe` unable to fire there.
   Both pass as clean.
4. **Exact arithmetic can disagree with the ground software.** On `bits 0..1 unsigned`, with a gain of
   0.1, `warn above 0.3` is called unreachable, though it fires in floats. With a gain of 0.7,
   `warn above 2.0999999999999996` passes, though it never fires in floats.
5. **A value that doesn't fit the field that it tests is ignored, if another value fits.** With `s` a
   signed byte, `sent when s = 0x01 0xFF` means 1 or 255, and not 1 or -1. It passes as clean, even
   if a field in the same bits is `sent when s = -1`.
6. **One overlap can cause false ones.** If `flag` is bit 0 of `id`, fields that share bits and are
   sent for `id = 2` and for `flag = 1` are reported, with an example that can't happen.
7. **Very many overlaps take a lot of memory.** 1,000 fields in the same bits with no conditions, as if
   an export had lost its `sent` lines, give 499,500 faults. On 1,000 satellites that took 13 s and
   4.2 GB, from a 34 KB file. README.md doesn't list this among the costly shapes.

## 2027-01-09, a second review

**No bug found.** I read the code, and tried on the built program what the review above hadn't:
- 3,000 random fleets against a new checker that shares nothing with test/plain.py, and tries every
  bit pattern of a 9-bit packet in every mode. They had chains of conditions, and keywords as names.
  Each satellite's faults and modes agreed, except on 143 of 9,000 satellites. On all of those, two
  tested fields share bits, as in point 6, and none passed as clean.
- The program as it was before `accepted`, on 18,000 runs of `check` and `show` that accept nothing,
  two thirds of them with words deleted. The output, complaints and exit codes were the same.
- The command line: missing arguments, `-` and `--`, odd file and satellite names, a folder, and
  output that's full or closed.
- About 50 cases by hand: lines that are commented out or wrapped, numbers pasted from a document,
  the largest numbers and bit positions, and overrides that change a unit or a width.
- About 15 more shapes of large fleet. Points 12 to 14 have the costly ones that README.md leaves out.

### For the owner to decide
Each of these was seen, and could hurt a user. Points 1 to 7 are still open. Fields are
`bits 0..7 unsigned` unless they say otherwise.

8. **An override that changes the unit keeps the limits' numbers.** A field has
   `convert polynomial -50 0.5`, `unit C` and `warn above 60`. Satellite b overrides it with
   `convert polynomial -58 0.9` and `unit F`, which is the same curve. Its limit becomes 60 F, or
   about 16 C, and the fleet passes as clean.
9. **`accepted` also covers faults that arise after the review.** A field has `bits 0..3 unsigned`,
   `convert table 0:0 15:100 accepted` and `warn above 90`. An override of `bits 0..15 unsigned` leaves
   65,520 of that satellite's 65,536 raw values undefined, and passes as clean. The ticket asks for this.
10. **Commenting out just an `override` or `field` line gives its lines to the block above.** A field
    has `warn above 300`, and next comes `override p.t for b` with `convert polynomial 0 2`. Satellite a
    is rightly reported. With `#` before `override`, every satellite gets b's conversion, and the fleet
    passes as clean.
11. **A `\` can change a line's meaning with no complaint.**
    - It always ends a word, unlike a shell's. `convert polynomial 0 0.00\` followed by `85` is read as
      85 × raw², so `warn above 30` passes, though it's unreachable with the intended gain of 0.0085.
    - If a list's last row is commented out, the next line joins the list. The three rows
      `modes eclipse \`, `# launch` and `packet q` declare modes named `packet` and `q`. Then q's fields
      go into the packet above, and are reported as overlapping its fields.
12. **A long table is as slow with satellites' own `bits` or `unit` lines as with their own limits,**
    even if those lines change nothing. One field with 4,096 points and five limits, on 5,000 satellites
    that each restate its bits or its unit, took 55 s, from a 300 KB file. With one override of its bits
    that lists them all, it took under 0.1 s.
13. **An override's memory grows with satellites × lines × modes.** 2,000 fields, each overridden for
    2,500 satellites with four limits in each of three modes, took 18 s and 5.3 GB, from a 29 MB file.
    With just four general limits, it was 7 s and 3.2 GB.
14. **A condition that tests very many different fields is slow.** 20,000 took 6 s, and 100,000 took
    5 minutes. No real packet is likely to have one, but README.md says that test/long_lines.py checks
    that no line of 100,000 items hangs, and that script's conditions test only one field.
