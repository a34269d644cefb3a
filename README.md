# Loops on the Needles

This program lets a knitwear technician catch mistakes before she spends yarn on a sample. It steps
through a knitting program in the terminal, and follows every loop to find where a hole or a dropped
stitch begins.

The machine is an invented one, with a front and a back bed of needles that face each other. A
needle can *knit* a new loop through its old ones, *tuck* a new loop in beside them, or *transfer*
them to the needle opposite. To *rack* is to slide the back bed sideways, so that other needles are
opposite. A *wale* is a column of loops, each drawn through the one below it. A *span* is the yarn
from one loop to the next, and a *float* is a span that runs loose past needles that it skips.

## Finding a mistake

Build the program, and open an example in a terminal of at least 80 columns and 24 rows:

    stet build
    tmp/main examples/mistakes.knit

Press `w` to jump to the first warning, which is a hole. At 80 by 24, the screen is then:

    Pass 9 of 23 (line 15), step 4 of 12: knit f4 in A        examples/mistakes.knit
    ╭ Passes ────────────────────╮╭ Needles: bed offset 0 ─────────────────────────╮
    │ 6 rack 1                   ││      1  2  3  4  5  6  7  8  9  10 11 12       │
    │ 7 transfer b4>f5           ││back  ·  ·  ·  ·  ·  ·  ·  ·  ·  ·  ·  ·        │
    │ 8 rack 0                   ││front ●  ●  ●  ●  ●● ●  ●  ●  ●  ●  ●  ●        │
    │ 9!> A knit f1-12           ││      1  2  3  4  5  6  7  8  9  10 11 12       │
    │10 < A knit f1-12           ││ 9 A  V──V──V──O  │  │  │  │  │  │  │  │        │
    │11!> B knit f1-2 f9-12      ││ 4 A  V──V──V──/──V──V──V──V──V──V──V──V        │
    ╰────────────────────────────╯│ 3 A  V──V──V──V──V──V──V──V──V──V──V──V        │
    ╭ Loop: on f4 ───────────────╮│ 2 A  │  U──│──U──│──U──│──U──│──U──│──U        │
    │ 5 hole below it begins     ││ 1 A  U─────U─────U─────U─────U─────U           │
    │ 9 knitted on f4 in A       ││                                                │
    │10 held by a loop on f4     ││                                                │
    │                            ││                                                │
    │                            ││                                                │
    │                            ││                                                │
    ╰────────────────────────────╯╰────────────────────────────────────────────────╯
    ╭ Warnings: 1 of 5 so far (limits: span 4, loops 3, misses 6) ─────────────────╮
    │ 9 Hole at f4: it begins in pass 5, which emptied the needle                  │
    │11 Long span of B from f2 to f9: 7 needle spaces                              │
    │17 Overloaded needle: f8 holds 4 loops                                        │
    │20 Transfer f10>b10 refused: b9 is opposite f10                               │
    ╰──────────────────────────────────────────────────────────────────────────────╯
    n next  p previous  enter its pass  o origin  b back  w warning  q quit  ? keys

The fabric hangs below the needles, with its newest row first, and the hole is the `O` in row 9. Now
press `o` to see where it begins. That goes back to pass 5, `transfer f4`, which emptied the needle.
Press `q` to quit.

On a needle, `●` is a knitted loop and `○` is a tuck. A number counts a heap of them, up to `99+`,
and is red if that's too many. When there's no cursor, a key to the fabric's symbols takes the place
of the loop's story.

The options `--max-span`, `--max-loops` and `--max-misses` each take a number, and set the limits
that the keys below can change. The folder examples/ also has a cable, some lace and a shaped piece.

| Keys | What they do |
|-|-|
| `n` or Space, `p` | Next or previous pass |
| `.` `,` | Next or previous needle |
| `g` `G`, Home, End | The start or the end |
| Arrows, `h` `j` `k` `l` | Move over the stitches, and show each loop's story. Capitals, Page Up and Page Down move by ten |
| `u` `d` | Follow a loop up or down its wale, through any transfers |
| Enter, or a click | Jump to the pass that made a stitch |
| `o` | Jump to where the hole, eyelet or ladder under the cursor begins |
| `w` `W` | Jump to the next or previous warning |
| `b` | Go back from a jump |
| `+` (or `=`) `-`, `]` `[` | Change the limit on spans (4 at first), or on a needle's loops (3) |
| `}` `{` | Change the limit on how many passes may miss a loop (6) |
| `r` | Reload the file after you've edited it |
| Esc, `?`, `q` | Put the cursor away, list the keys, quit |

The picture follows the cursor, or else the carriage. If every stitch made so far and every needle
that holds loops fit in its width together, it slides just far enough to show them all.

A jump to an overload or a held loop shows that needle, even if its loop was made too far away for
the cursor to be in view as well. Moving the cursor brings it back.

## Writing a program

The first line gives the number of needles in each bed, up to 9,999. Each line after it is one pass.

    needles 8                  # f1 to f8 in front, b1 to b8 behind
    > A tuck f1-7/2            # left to right in yarn A (of A to H), on every second needle
    < A tuck f2-8/2            # right to left
    > A knit f1-8              # draw new loops through the old, and release those
    < A knit f1-3 f5-8 tuck f4 # a tuck adds yarn, and keeps the old loop
    transfer f2 f6             # hand loops to the needles opposite
    rack 1                     # set the bed offset: b2 is now opposite f3
    transfer b2>f3 b6>f7       # the same, but refused unless these are the needles opposite
    shift -1 f4-5              # move loops along their own bed, here to f3 and f4
    drop f8                    # let a needle's loops fall
    cut A                      # the next use of A starts a new end

To finish a piece, bind it off until one loop is left. Then cut the yarn, and drop that loop:

    > A knit f7                # knit each stitch in turn,
    shift 1 f7                 # and move it onto the next
    > A knit f8                # the last loop
    cut A                      # the cut has to come before the drop
    drop f8                    # the loop is fastened off, and nothing runs

### Shifts

`shift` takes a distance, and then needles of one bed, written as for `drop`. It moves their loops
that many needles along that bed, toward higher numbers if it's positive, to join any that are
there. They all leave before any arrives, and an empty needle is left out. This is from
examples/shifts.knit:

    shift 1 f2-5/3              # f2 goes onto f3, and f5 onto f6
    > A knit f1-7 eyelet f2-5/3
    < A knit f1-7
    shift 1 f1-2                # a decrease: f1 goes to f2, and f2 onto f3

A shift is one pass. It lays no yarn, and leaves the bed offset as it found it. A line is refused if
its distance is 0, or would take any needle that it names off the bed.

The machine can only hand loops across, so a shift's loops go by way of the other bed. `shift 1 f3`
has the steps `transfer f3`, `rack 1`, `transfer b3` and `rack 0`, which `.` and `,` show one at a
time. They have their usual warnings, so a shift can stretch the yarn between the beds.

A needle that the loops only pass through, here b3, keeps its own history. A hole or a mark there
goes by whatever last emptied it before, and if it was unused, it still is. A transfer that you
write out always counts as emptying its needle.

The loops need empty needles to cross to. If one of them faces loops, or no needle, the shift first
racks to the nearest offset at which all of them face empty needles. It looks only within 4 of the
bed's offset, whatever the limit on spans. If there's no room that near, as in the middle of a wide
rib, the shift is flagged and moves nothing.

### Lace

Mark the holes that you mean with `eyelet`, which goes wherever `knit` may. A mark makes no loop, so
the pass has to knit or tuck that needle too, and may mark it only once. This is from
examples/lace.knit:

    transfer f3-11/4              # move every fourth stitch onto the next,
    rack 1
    transfer b3-11/4
    rack 0
    > A knit f1-12 eyelet f3-11/4 # and knit the empty needles
    < A knit f1-12
    transfer f2-10/4              # the same to the left,
    rack -1
    transfer b2-6/4               # but b10 is forgotten
    rack 0
    > A knit f1-12 eyelet f2-10/4

An eyelet is drawn as `o`, and has no warning. So just the slip is listed, at once and again six
rows later. These are four of the fabric's rows, and both warnings:

    13 A  V──o──V──V──V──o──V──V──V──O│─V──V
     8 A  V──\──V──V──V──\──V──V──V──V──V──V
     7 A  V──V──o──V──V──V──o──V──V──V──o──V
     2 A  V──V──/──V──V──V──/──V──V──V──/──V

    13 Unfinished eyelet at f10: pass 9 left its stitch on b10
    19 Held loop on b10: missed by 7 passes, and there since pass 9

If a marked needle is empty because of a drop, a fastening off or a transfer to no needle, the mark
changes nothing. Any other mark makes an eyelet, even at the edge or straight after the cast-on,
unless it has one of the two warnings about eyelets below.

## Warnings

- **Dropped stitch.** Loops were let go, or handed past the end of the other bed. All the loops
  below them run too, in a ladder.
- **Fastened off.** A `drop` let go of a loop that was alone on its needle, was made by `knit`, and
  was the last that its yarn made before an earlier `cut`. Other passes may come between. No ladder
  runs, and the loop is drawn as `*`.
- **Hole.** Yarn went into an empty needle between knitted stitches, or into one that had been
  emptied and faced a knitted stitch, and didn't make an eyelet. It begins at the pass that emptied
  the needle.
- **No eyelet.** A marked needle already held loops.
- **Unfinished eyelet.** A marked needle was last emptied by a transfer to an empty needle, and
  those loops have stayed there ever since. It's drawn and traced as a hole, even at the fabric's
  edge.
- **Held loop.** More passes have missed a loop than the limit. A yarn pass misses the loops on each
  needle that it doesn't use, on either bed, that's level with or between its outermost needles. So
  short rows don't miss the stitches beside them. A loop keeps its count through transfers and
  tucks, and goes over only once.
- **Long span.** The yarn from one loop to the next is over the limit. From f1 to f6 is five needle
  spaces. Rows that the yarn is carried past count too, and so does stretching by a rack.
- **Overloaded needle.** A needle holds more loops than the limit.
- **Transfer refused.** A transfer named a needle that isn't opposite, so its loops stayed where
  they were.
- **Shift refused.** At no offset within 4 of the bed's do all of a shift's loops face empty
  needles, so none of them moved.

Racking stretches a span while at least one of its loops is on a needle, and neither is in a wale
that's been dropped or fastened off. A loop that's been knitted off hangs from the needle that now
holds the top of its wale, through any transfers. The racked length is the distance along the
machine between the needles that the two ends are on or hang from, and the warning names those
needles. Rows add nothing to it, whether the yarn was carried past them or they were knitted since.

Once both of its loops are knitted off, a span is in the fabric. Racking no longer stretches it, so
no rack is flagged for it, however far the beds move.

### What the warnings can't tell you

- A file can't tell a bind-off from a slip. So a cut yarn's last loop is fastened off even in the
  middle of a row, and no ladder is shown below it.
- An unmarked eyelet straight after the cast-on isn't a hole, since the loops beside it aren't yet
  knitted stitches.
- A file can't tell a slip from widening back onto a needle that was used earlier. So that's flagged
  as a hole if the needle faces a knitted stitch. Widening onto an unused needle isn't.
- A mark on an unused needle makes an eyelet, even in the cast-on.
- Widening the inner edge of one of two pieces is called a hole, unless it's marked.
- A stitch that's left behind beyond the edge of every later pass is never flagged as held.
- Carried yarn counts only the rows of the wale that it comes from.
- A dropped loop's two spans stay two, so the longer float that it leaves isn't measured. The drop's
  own warning covers that place.

### Other limits

- A shift's loops all cross together, at the nearest offset with room, even where another way would
  stretch the yarn less. If it's refused, shifting the stitches one at a time may still move them.
- A double click is two jumps. The first moves the fabric, so the second may select another stitch.
- Stepping back knits again from the start. For a panel of 300,000 loops that takes about 50 ms, and
  the program uses about 190 MB.
- Many racks over needles that only ever tuck make stepping slow.

## What's proved, and what's tested

The proofs start from a program's steps, once its file has been read, and stop short of the screen.
They're about calls that return, so nothing proves that the program can't crash. The indexes and
sums that the compiler can't show to be safe are checked as it runs.

These are **proved** for every step of any program:

- **No loop goes missing.** Each is on exactly one needle, held by a later loop that hasn't been
  dropped, or reported as dropped or fastened off. Just the loops described above run or are
  fastened off, and fastening off harms no other.
- **Loops move only by transfer,** and only to the needle opposite. If there is one, a transfer
  moves all of its loops there. One that names any other needle is flagged, and moves nothing.
- **Spans** are flagged when they're laid or stretched over the limit, as described above, and never
  unless they've been over it. The warning gives the right length, and the needles at its ends.
- **Overloads, holes, faulty eyelets and held loops** are flagged just when their rules say so,
  above and in NOTES.md.
- **A shift** takes its loops where it asks and moves no others, or is refused if there's no room
  within 4. It racks no further than that plus its own distance, puts the bed back, and leaves the
  other bed's history alone. This assumes that every earlier step was taken into account when its
  line was read, and that its steps are labeled with its bed. Both are only tested.
- **Stepping** to a place gives the same machine and warnings as knitting straight there, and the
  list of warnings is that of one whole run. It keeps the width and the limits, and a reload keeps
  the limits. A new limit checks the whole program again, and stays at the same step.
- **A jump** to a stitch stops just after the step that made it, with the cursor on it. A jump to an
  origin stops just after the step where the hole, eyelet or ladder began.
- **The picture slides** as little as it can to cover the fabric's two ends, and not at all if they
  don't fit. Finding those ends is only tested.

The rest is **only tested**, by examples and on generated programs of up to 31 passes. Those keep
near the ends of a wide bed. Their steps and warnings are compared with a separate, plain machine's.

- Reading the file is tested, and so which pass a step belongs to, which ends it, and which are
  marked.
- The details of warnings are tested: their order within a step, the loop that they point at, a
  drop's needle, cause and count, and that a step flags a needle's held loops only once. Their
  wording has only examples.
- It's tested that a shift crosses at the nearest offset with room, has no warnings on the way but
  of spans and overloads, and names the right needle if it's refused.
- Comparisons of two runs are tested: that marks change only holes and eyelets, that fastening off
  changes no other warning, and that a mark is judged the same after a shift through its needle,
  unless the shift moves the very stitch that was left behind.
- The options, keys and clicks are tested, as are where the cursor lands at an origin, and all
  that's drawn. Some of the screen has only examples, such as the one above.
