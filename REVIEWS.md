# Reviews

## 2027-01-08, at 61c8576

I found three bugs. In each, a shift changes what's said of a needle that it doesn't name, on the
other bed. README.md and NOTES.md say that a needle which a shift passes through counts as emptied
by it, so this looks deliberate. But the owner wasn't asked, and these answers are wrong for her.

Semicolons separate lines, and the limits are 4, 3 and 6. Every case was run in the built program.

### Bugs

**1. A shift hides a stitch that was left behind.**

    needles 6; > A knit f1-6 b4-5; < A knit f1-6 b4-5
    transfer f3; shift 1 b4; > A knit f1-6 b5 eyelet f3

- Right: `5 Unfinished eyelet at f3: pass 3 left its stitch on b3`. That stitch is still on b3, and
  the shift only asks for b4 to go to b5. This is the slip that marks are meant to catch (rule 15),
  and without the shift's line it's flagged.
- Got: "This program has none", and f3 is drawn as a good eyelet, `o`. Nothing is said unless six
  more rows miss b3, and make it a held loop.

**2. A good eyelet is flagged as unfinished.** This widens both faces of a tube by a stitch:

    needles 8; > A knit f1-6; < A knit b1-6; > A knit f1-6; < A knit b1-6
    shift 1 f6; shift 1 b6; > A knit f1-7 eyelet f6; < A knit b1-7 eyelet b6

- Right: no warnings, and an `o` on both f6 and b6. The ticket says that knitting on a needle that a
  shift leaves empty makes "an eyelet if it's marked". That holds whichever shift is taken to have
  emptied f6. Both stitches went where they were asked to.
- Got: `7 Unfinished eyelet at f6: pass 6 left its stitch on b7`, and f6 is drawn as a hole, `O`.
  The stitch from f6 is on f7. The one on b7 came from b6.

**3. A hole is traced to a shift that didn't make it.**

    needles 6; > A knit f1-6 b1-6; < A knit f1-6 b1-6
    drop b3; shift 1 f4; > A knit f1-6 b1-6 eyelet f4

- Right: `5 Hole at b3: it begins in pass 3, which emptied the needle`, and `o` on it goes to the
  drop. b3 was empty before the shift and after it. SPEC.md's purpose is to find where a hole begins
  (rule 11).
- Got: "it begins in pass 4", and `w` `w` `o` goes to the shift.
- With `eyelet f4 b3`, the hole's warning vanishes and b3 is drawn as `o`, though a mark on a needle
  that was emptied by a drop should change nothing (rule 15). The drop's own warning stays.

### For the owner to decide

These do as README.md says. The first two are the open question in NOTES.md.

- **Should a shift rack any distance to find room?** `needles 44; > A knit f1-40 b1-40;
  < A knit f1-40 b1-40; shift 1 f20` racks to -21, and gives 79 long spans of 21 or 22 spaces. At 80
  by 24 the view is then of needles 31 to 44, so the stitch that moved is out of sight.
- **Should a shift take its stitches a few at a time?** `needles 8; > A knit f1-6 b1-6;
  < A knit f1-6 b1-6; shift 1 f4-6` is refused. Shifting f6, f5 and f4 in turn moves them, with two
  long spans.
- **Should it choose the way that stretches the yarn least?** `needles 12;
  > A knit f1-12 b1-3 b5-8 b10-12; < A knit f1-12 b1-3 b5-8 b10-12; shift -2 f7` goes by b9, the
  nearest, and gives 8 long spans. `rack 3; transfer f7; rack 1; transfer b4; rack 0` makes the same
  move with no warning.
- **Do your limits on racked spans still suit, now that one line can part the fabric for good?**
  Neither of these has a warning:
  - `needles 12; > A knit f1-5; < A knit f1-5; > B knit f1-2; > C knit f3-5; shift 6 f3-5` leaves
    yarn A reaching from f2 to f9, one row below the needles. Both of its loops are knitted off.
  - `needles 9; > B knit f1; > A knit f1; < A knit f1; > A knit f1; > B knit f2; shift 3 f2` leaves
    yarn B reaching four across and three up. Knitted straight onto f5, that's flagged as 5 spaces.

README.md's other limits follow from the owner's earlier tickets, and behave as it says: fastening
off in mid-row, a hole just after the cast-on, a mark on an unused needle, and a dropped loop's spans.

### What else I tried, with no fault found

- The ticket's eight cases, and distances that are signed, huge or `-0`.
- 250 random programs with 1,171 shifts, 160 of them refused. Each needle's count of loops and the
  offset ended as in a model of my own. Each then took 240 random keys and clicks, on screens
  resized at random, with no crash.
- Reloading a file that was added to, replaced, removed, cut short, emptied or relinked. A pipe, a
  folder, CRLF, tabs and a byte order mark. Latin-1, UTF-16 and CR-only files are refused.
- Size. Lace of 300,000 loops loads, or steps back, in 0.1 s, and in about 0.5 s with each of its
  37,200 shifts on its own line. A 9,999-needle bind-off by shifts takes 2 s for either. Shifts of
  9,998 needles from the furthest racks load at once.

## 2027-01-08, at 6381579

A second review, of what the first left: programs without shifts, the picture, clicks and the
terminal. I found one more bug. The code hasn't changed, so the three above still stand. Cases are
written as above, and each was run in the built program.

### Bugs

**4. A hole is missed if it faces the fabric's outermost stitch,** in a rib or at the side of a tube.

    needles 6; > A knit f1-6 b1-6; < A knit f1-6 b1-6
    transfer f6; > A knit f1-6 b1-6

- Right: `4 Hole at f6: it begins in pass 3, which emptied the needle`, and an `O` on f6 (rule 11).
  The yarn goes from b5 to the empty f6, and on to b6. By NOTES.md, f6 is to the left of b6, and it's
  drawn there, so it has knitted stitches on both sides. The same slip on f5 is flagged.
- Got: "This program has none". Every row is drawn as `V∩─V∩─V∩─V∩─V∩─V∩`, and the new loop's story
  has no hole. It's the same at the other end, with `transfer b1`.

A tube has no edge there at all, since its yarn goes round from f5 through f6 to b6:

    needles 8; > A knit f1-6; < A knit b1-6; > A knit f1-6; < A knit b1-6
    shift -1 f6; > A knit f1-6; < A knit b1-6

- Right: `6 Hole at f6: it begins in pass 5, which emptied the needle`, as `shift 1 f5` gives at f5.
- Got: "This program has none", and a `V` on f6. Nor is there a warning with `shift -1 b6` instead,
  or, on six needles, with a transfer of f1, b1, f6 or b6.

### For the owner to decide

These follow the rules as they're written.

- **Should a stitch that's left behind at the edge be flagged?** `needles 5; > A knit f1-5;
  < A knit f1-5; transfer f1`, and then 30 rows on f2-5, has no warning. That's a decrease left half
  done, with its stitch on the back bed. No pass misses it, and there's no needle to mark.
- **Should carried yarn count the rows of the wale that it goes to?** `needles 5; > B knit f1-5;
  < B knit f1-5`, ten rows of A on f1-5, and `> B knit f1-5` gives a span of 10. With `drop f1` before
  the ten rows, only the drop is flagged. And `needles 8; > B knit f1-8; < B knit f1-8;
  > A knit f1-8`, ten short rows of A on f2-8, and `> B knit f2-8` has no warning at all.
- **Are the inner edges of two pieces edges too,** as at a neck, or on sleeves knitted side by side?
  `needles 12; > A knit f1-4; < A knit f1-4; > B knit f9-12; < B knit f9-12; > A knit f1-5` only
  widens one piece, but gives `5 Hole at f5`.
- **Should a double click count as one?** The first click's jump moves the fabric, so the second
  selects another stitch. After 30 plain rows and `G`, a double click on row 26 ends at pass 22. `b`
  goes back to 26.

### What else I tried, with no fault found

- 200 random programs without shifts, on both beds, with tucks, marks, racks, cuts and drops, and
  limits set by options and then by keys. All 5,328 warnings had the words and the order of a model
  of my own, and all 18,781 stitches and missed loops were drawn as it said. It follows the program's
  rule for edges, so it shares bug 4.
- About 2,000 clicks on those pictures, with `o`, or `u` and Enter, where they apply. Four chose
  another loop than my model did, each on a `│` that stands for several.
- Options before the file, repeated, negative and huge, and 24 odd or mistyped lines. A key and a
  click under the list of keys. A long file name, and pass numbers of four digits.
- `q`, Ctrl-C, SIGTERM, SIGHUP and SIGINT put the terminal back. It ends if its terminal is closed,
  and says so if it has none.
- Size. With 300,000 loops of racked rib, narrow cord, floats or whole-bed transfers, a key takes at
  most 0.15 s. Racking over heaps of tucks is slower. With 300 back needles that only ever tuck, and
  a rack after each of 500 rows, `p` takes 1.5 s. With 30 needles and 5,000 rows it takes 13 s.
