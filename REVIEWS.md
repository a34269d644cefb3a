# Reviews

## 2027-01-08, at 61c8576

I found three bugs. In each, a shift changes what's said of a needle that it doesn't name, on the
other bed. README.md and NOTES.md say that a needle which a shift passes through counts as emptied
by it, so this looks deliberate. But the owner wasn't asked, and these answers are wrong for her.

Semicolons separate lines, and the limits are 4, 3 and 6. Every case was run in the built program.

### Bugs

**1. A shift hides a stitch that was left behind.**

    needles 6; > A knit f1-6 b4-5; < A knit f1-6 b4-5
    transfer f3; shift 1 b4; > A knit f1-6 b5 eyelet f3

- Right: `5 Unfinished eyelet at f3: pass 3 left its stitch on b3`. That stitch is still on b3, and
  the shift only asks for b4 to go to b5. This is the slip that marks are meant to catch (rule 15),
  and without the shift's line it's flagged.
- Got: "This program has none", and f3 is drawn as a good eyelet, `o`. Nothing is said unless six
  more rows miss b3, and make it a held loop.

**2. A good eyelet is flagged as unfinished.** This widens both faces of a tube by a stitch:

    needles 8; > A knit f1-6; < A knit b1-6; > A knit f1-6; < A knit b1-6
    shift 1 f6; shift 1 b6; > A knit f1-7 eyelet f6; < A knit b1-7 eyelet b6

- Right: no warnings, and an `o` on both f6 and b6. The ticket says that knitting on a needle that a
  shift leaves empty makes "an eyelet if it's marked". That holds whichever shift is taken to have
  emptied f6. Both stitches went where they were asked to.
- Got: `7 Unfinished eyelet at f6: pass 6 left its stitch on b7`, and f6 is drawn as a hole, `O`.
  The stitch from f6 is on f7. The one on b7 came from b6.

**3. A hole is traced to a shift that didn't make it.**

    needles 6; > A knit f1-6 b1-6; < A knit f1-6 b1-6
    drop b3; shift 1 f4; > A knit f1-6 b1-6 eyelet f4

- Right: `5 Hole at b3: it begins in pass 3, which emptied the needle`, and `o` on it goes to the
  drop. b3 was empty before the shift and after it. SPEC.md's purpose is to find where a hole begins
  (rule 11).
- Got: "it begins in pass 4", and `w` `w` `o` goes to the shift.
- With `eyelet f4 b3`, the hole's warning vanishes and b3 is drawn as `o`, though a mark on a needle
  that was emptied by a drop should change nothing (rule 15). The drop's own warning stays.

### For the owner to decide

These do as README.md says. The first two are the open question in NOTES.md.

- **Should a shift rack any distance to find room?** `needles 44; > A knit f1-40 b1-40;
  < A knit f1-40 b1-40; shift 1 f20` racks to -21, and gives 79 long spans of 21 or 22 spaces. At 80
  by 24 the view is then of needles 31 to 44, so the stitch that moved is out of sight.
- **Should a shift take its stitches a few at a time?** `needles 8; > A knit f1-6 b1-6;
  < A knit f1-6 b1-6; shift 1 f4-6` is refused. Shifting f6, f5 and f4 in turn moves them, with two
  long spans.
- **Should it choose the way that stretches the yarn least?** `needles 12;
  > A knit f1-12 b1-3 b5-8 b10-12; < A knit f1-12 b1-3 b5-8 b10-12; shift -2 f7` goes by b9, the
  nearest, and gives 8 long spans. `rack 3; transfer f7; rack 1; transfer b4; rack 0` makes the same
  move with no warning.
- **Do your limits on racked spans still suit, now that one line can part the fabric for good?**
  Neither of these has a warning:
  - `needles 12; > A knit f1-5; < A knit f1-5; > B knit f1-2; > C knit f3-5; shift 6 f3-5` leaves
    yarn A reaching from f2 to f9, one row below the needles. Both of its loops are knitted off.
  - `needles 9; > B knit f1; > A knit f1; < A knit f1; > A knit f1; > B knit f2; shift 3 f2` leaves
    yarn B reaching four across and three up. Knitted straight onto f5, that's flagged as 5 spaces.

README.md's other limits follow from the owner's earlier tickets, and behave as it says: fastening
off in mid-row, a hole just after the cast-on, a mark on an unused needle, and a dropped loop's spans.

### What else I tried, with no fault found

- The ticket's eight cases, and distances that are signed, huge or `-0`.
- 250 random programs with 1,171 shifts, 160 of them refused. Each needle's count of loops and the
  offset ended as in a model of my own. Each then took 240 random keys and clicks, on screens
  resized at random, with no crash.
- Reloading a file that was added to, replaced, removed, cut short, emptied or relinked. A pipe, a
  folder, CRLF, tabs and a byte order mark. Latin-1, UTF-16 and CR-only files are refused.
- Size. Lace of 300,000 loops loads, or steps back, in 0.1 s, and in about 0.5 s with each of its
  37,200 shifts on its own line. A 9,999-needle bind-off by shifts takes 2 s for either. Shifts of
  9,998 needles from the furthest racks load at once.
