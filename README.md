# Loops on the Needles

Steps a knitting program across two needle beds, and follows every loop to find where a hole or a
dropped stitch begins, before any yarn is spent on a sample.

    stet build
    tmp/main examples/mistakes.knit
    tmp/main examples/cable.knit --max-span 5 --max-loops 2
    tmp/main examples/lace.knit --max-misses 4
    tmp/main examples/shifts.knit

Press `w` to jump to the first warning, which is a hole, and then `o` to see where it begins. The
screen needs about 80 columns and 24 rows. The fabric hangs below the needles, newest row first:

          1  2  3  4  5  6  7  8  9  10 11 12
    back  ·  ·  ·  ·  ·  ·  ·  ·  ·  ·  ·  ·
    front ●  ●  ●  ●  ●  ●  ●  ●  ●  ●  ●  ●
          1  2  3  4  5  6  7  8  9  10 11 12
    11 B! V──V━━│━━│━━│━━│━━│━━│━━V──V──V──V
    10 A  V──V──V──V──V──V──V──V──V──V──V──V
     9 A  V──V──V──O──V──V──V──V──V──V──V──V
     4 A  V──V──V──/──V──V──V──V──V──V──V──V

On a needle, `●` is a knitted loop, `○` is a tuck, and a number counts a heap of them, in red if it's
too many. The screen has a key to the fabric's symbols.

| Keys | What they do |
|-|-|
| `n` or Space, `p` | Next or previous pass |
| `.` `,` | Next or previous needle |
| `g` `G`, Home, End | The start or the end |
| Arrows, `h` `j` `k` `l` | Move over the stitches, and show each loop's story. Capitals move by ten |
| `u` `d` | Follow a loop up or down its wale, through any transfers |
| Enter, or a click | Jump to the pass that made a stitch |
| `o` | Jump to where the hole, eyelet or ladder under the cursor begins |
| `w` `W` | Jump to the next or previous warning |
| `b` | Go back from a jump |
| `+` `-`, `]` `[` | Change the limit on spans (4 at first), or on a needle's loops (3) |
| `}` `{` | Change the limit on how many passes may miss a loop (6) |
| `r` | Reload the file after you've edited it |
| Esc, `?`, `q` | Put the cursor away, list the keys, quit |

The picture follows the cursor, or else the carriage. If every stitch made so far and every needle
that holds loops fit in its width together, it slides just far enough to show them all.

A jump to an overload or a held loop shows that needle, even if its loop was made too far away for
the cursor to be in view as well. Moving the cursor brings it back.

## Writing a program

The first line gives the needles in each bed, up to 9,999. Each line after it is one pass.

    needles 8                  # f1 to f8 in front, b1 to b8 behind
    > A tuck f1-7/2            # left to right in yarn A (of A to H), on every second needle
    < A tuck f2-8/2            # right to left
    > A knit f1-8              # draw new loops through the old, and release those
    < A knit f1-3 f5-8 tuck f4 # a tuck adds yarn, and keeps the old loop
    transfer f2 f6             # hand loops to the needles opposite
    rack 1                     # set the bed offset: b2 is now opposite f3
    transfer b2>f3 b6>f7       # the same, but refused unless these are the needles opposite
    shift -1 f4-5              # move loops along their own bed, here to f3 and f4
    drop f8                    # let a needle's loops fall
    cut A                      # the next use of A starts a new end

To finish a piece, bind it off until one loop is left. Then cut the yarn, and drop that loop:

    > A knit f7                # knit each stitch in turn,
    shift 1 f7                 # and move it onto the next
    > A knit f8                # the last loop
    cut A                      # the cut has to come before the drop
    drop f8                    # the loop is fastened off, and nothing runs

### Shifts

`shift` takes a distance, and then needles of one bed, written as for `drop`. It moves their loops
that many needles along that bed, toward higher numbers if it's positive, to join any that are there.
They all leave before any arrives, and an empty needle is left out. This is from
examples/shifts.knit:

    shift 1 f2-5/3              # f2 goes onto f3, and f5 onto f6
    > A knit f1-7 eyelet f2-5/3
    < A knit f1-7
    shift 1 f1-2                # a decrease: f1 goes to f2, and f2 onto f3

A shift is one pass. It lays no yarn, and leaves the bed offset as it found it. A line is refused if
its distance is 0, or would take any needle that it names off the bed.

The machine can only hand loops across, so a shift's loops go by way of the other bed. `shift 1 f3`
has the steps `transfer f3`, `rack 1`, `transfer b3` and `rack 0`, which `.` and `,` show one at a
time. They have their usual warnings, so a shift can stretch the yarn between the beds.

A needle that the loops only pass through, here b3, keeps its own history. A hole or a mark there
goes by whatever last emptied it before, and if it was unused, it still is. A transfer that you write
out always counts as emptying its needle.

The loops need empty needles to cross to. If one of them faces loops, or no needle, the shift first
racks to the nearest offset at which all of them face empty needles. It looks only within 4 of the
bed's offset, whatever the limit on spans. If there's no room that near, as in the middle of a wide
rib, the shift is flagged and moves nothing.

### Lace

Mark the holes that you mean with `eyelet`, which goes wherever `knit` may. A mark makes no loop, so
the pass has to knit or tuck that needle too, and may mark it only once. This is from
examples/lace.knit:

    transfer f3-11/4              # move every fourth stitch onto the next,
    rack 1
    transfer b3-11/4
    rack 0
    > A knit f1-12 eyelet f3-11/4 # and knit the empty needles
    < A knit f1-12
    transfer f2-10/4              # the same to the left,
    rack -1
    transfer b2-6/4               # but b10 is forgotten
    rack 0
    > A knit f1-12 eyelet f2-10/4

An eyelet is drawn as `o`, and has no warning. So just the slip is listed, at once and again six
rows later:

    13 A  V──o──V──V──V──o──V──V──V──O│─V──V
     8 A  V──\──V──V──V──\──V──V──V──V──V──V
     7 A  V──V──o──V──V──V──o──V──V──V──o──V
     2 A  V──V──/──V──V──V──/──V──V──V──/──V

    13 Unfinished eyelet at f10: pass 9 left its stitch on b10
    19 Held loop on b10: missed by 7 passes, and there since pass 9

If a marked needle is empty because of a drop, a fastening off or a transfer to no needle, the mark
changes nothing. Any other mark makes an eyelet, even at the edge or straight after the cast-on,
unless it has one of the two warnings about eyelets below.

## Warnings

- **Dropped stitch:** loops were let go, or handed past the end of the other bed. All the loops
  below them run too, in a ladder.
- **Fastened off:** a `drop` let go of a loop that was alone on its needle, was made by `knit`, and
  was the last that its yarn made before an earlier `cut`. Other passes may come between. No ladder
  runs, and the loop is drawn as `*`.
- **Hole:** yarn went into an empty needle between knitted stitches, or into one that had been
  emptied and faced a knitted stitch, and didn't make an eyelet. It begins at the pass that emptied
  the needle.
- **No eyelet:** a marked needle already held loops.
- **Unfinished eyelet:** a marked needle was last emptied by a transfer to an empty needle, and those
  loops have stayed there ever since. It's drawn and traced as a hole, even at the fabric's edge.
- **Held loop:** more passes have missed a loop than the limit. A yarn pass misses the loops on each
  needle that it doesn't use, on either bed, that's level with or between its outermost needles. So
  short rows don't miss the stitches beside them. A loop keeps its count through transfers and
  tucks, and goes over only once.
- **Long span:** the yarn from one loop to the next is over the limit. From f1 to f6 is five needle
  spaces. Rows that the yarn is carried past count too, and so does stretching by a rack.
- **Overloaded needle:** it holds more loops than the limit.
- **Transfer refused:** it named a needle that isn't opposite, so its loops stayed where they were.
- **Shift refused:** at no offset within 4 of the bed's do all of its loops face empty needles, so
  none of them moved.

Racking stretches a span while at least one of its loops is on a needle, and neither is in a wale
that's been dropped or fastened off. A loop that's been knitted off hangs from the needle that now
holds the top of its wale, through any transfers. The racked length is the distance along the
machine between the needles that the two ends are on or hang from, and the warning names those
needles. Rows knitted since add nothing.

Once both of its loops are knitted off, a span is in the fabric. Racking no longer stretches it, so
no rack is flagged for it, however far the beds move.

### What the warnings can't tell you

- A file can't tell a bind-off from a slip. So a cut yarn's last loop is fastened off even in the
  middle of a row, and no ladder is shown below it.
- An unmarked eyelet straight after the cast-on isn't a hole, since the loops beside it aren't yet
  knitted stitches.
- A file can't tell a slip from widening back onto a needle that was used earlier. So that's flagged
  as a hole if the needle faces a knitted stitch. Widening onto an unused needle isn't.
- A mark on an unused needle makes an eyelet, even in the cast-on.
- Widening the inner edge of one of two pieces is called a hole, unless it's marked.
- A stitch that's left behind beyond the edge of every later pass is never flagged as held.
- Carried yarn counts only the rows of the wale that it comes from.
- A dropped loop's two spans stay two, so the longer float that it leaves isn't measured. The drop's
  own warning covers that place.

### Other limits

- A shift's loops all cross together, at the nearest offset with room, even where another way would
  stretch the yarn less. If it's refused, shifting the stitches one at a time may still move them.
- A double click is two jumps. The first moves the fabric, so the second may select another stitch.
- Many racks over needles that only ever tuck make stepping slow.

## What's proved, and what's tested

The proofs start from a program's steps, once its file has been read, and stop short of the screen.
These are proved of the machine, after every step of any program:

- **Loops.** Every loop is on exactly one needle, or held by a later loop that hasn't been dropped,
  or named in a warning that it was dropped or fastened off. No other loop is named in one. A step
  drops just the loops that are on, or hang from, a needle that it drops or hands to no needle,
  unless it fastens off.
- **Fastening off.** A step fastens a loop off just when it's a `drop` of a needle that has only
  that loop, a knit made the loop, and the next thing that was done with its yarn was to cut it. The
  step raises that one warning. Every other loop keeps its place and its history, and every span its
  length.
- **Transfers.** A loop changes needle only by a transfer, and only to the needle opposite at the
  current offset. A transfer that has a needle opposite, and doesn't name another, moves all of its
  loops. One that names any other needle is flagged, and moves nothing. No other step has that
  warning. A shift's own transfers and racks are steps like any others, so all of these rules hold
  of them.
- **Shifts.** If there's an offset within 4 of the bed's at which all of a shift's loops face empty
  needles, they end up on the needles that it asks for, and every other loop stays where it was. It
  racks no further than that, but for its own distance. If there isn't, it's flagged and moves
  nothing. Either way, the bed offset ends as it began, and each needle of the other bed keeps its
  record of the step that last emptied it, and of where that step sent its loops. This assumes that
  every earlier step was taken into account when the shift's line was read, and that its steps are
  labeled with its bed. Both are only tested.
- **Laying a span.** Its length is the straight line from the yarn's last loop to the needle,
  counting the rows that the yarn is carried past, and rounded up. It's flagged then if that's over
  the limit, and only if it is. A cut yarn starts a new end.
- **Racking a span.** If the yarn to or from a loop on a needle is pulled over the limit, that span
  has a warning, unless its other end is in a wale that's been dropped or fastened off. A span has a
  warning only if it was over the limit when it was laid, or has been pulled over it since. A pull is
  measured along the machine only, so it leaves out any rows that the yarn was carried past.
- **A span's warning** names the two needles that its length was measured between.
- **Overloads.** A needle is flagged, with the number that it holds, at each step that gives it a
  loop and leaves it over the limit, and at no other.
- **Holes.** A step flags a hole just when it lays yarn in an empty needle that had knitted stitches
  on both sides as the pass began, or in an emptied one that was level with a knitted stitch at that
  time. A knitted stitch is a loop that was drawn through another, so a first row doesn't count, even
  one made with `knit`. The warning names the step that last emptied that needle, if any did, not
  counting a shift's loops on their way through. A mark changes this only as the next rule says.
- **Eyelets.** A marked needle that holds loops is flagged, with their number. If it's empty because
  its loops left the machine, it's judged as if it had no mark. If they went to an empty needle, and
  the first of them has stayed there ever since, it's flagged as unfinished in place of any hole,
  with that step and that needle. Any other mark makes an eyelet, which has no hole warning. Nothing
  else makes an eyelet, or has a warning about one.
- **Held loops.** A loop's count of misses starts at 0, and goes up by one at the last step of each
  yarn pass that misses it. Nothing else changes it. A step flags a needle just when it takes one of
  that needle's loops over the limit. The warning points at the earliest such loop, and gives its
  count and the step that put it on that needle.

These are proved of moving through a program:

- **Stepping.** However a step is reached, the machine and its warnings are exactly as if the
  program had been knitted straight to it. The list of all its warnings is that of one whole run.
- **Selecting a stitch** stops just after the knit or tuck that made it, with the cursor on it.
- **Origins.** The jump from a ladder stops just after the step that let its wale fall. The jump
  from a hole or an eyelet stops just after the step that last emptied its needle, or at its own
  loop if that needle was unused. One that has since been dropped counts as a ladder.
- **Limits.** A new machine, a whole run and any stepping keep the program's width and the limits
  that they were given. A reload keeps the limits. Changing them checks the whole program again
  with the new ones, and stays at the same step.
- **Sliding the picture.** Given the fabric's two ends, the picture slides as little as it can to
  cover both, and not at all if they don't fit. Finding those ends, and drawing, are only tested.

The rest is only tested:

- **Reading the file,** and so which pass each step belongs to, which step ends it, and which are
  marked. Generated programs are written out and read back, and compared with steps that were worked
  out without the parser. They have beds of up to 9,999 needles, racks as long as the bed, all eight
  yarns, ranges, marks and shifts. Their passes number at most 31, and keep near the ends of a wide
  bed.
- **Which way a shift goes:** that it crosses at the nearest offset with room, that its only
  warnings on the way are of spans and overloads, and which needle a refusal names.
- **That a mark is judged the same after a shift through its needle,** unless the shift moves the
  very stitch that was left behind. Yarn is laid there before and after each shift of those programs.
- **The other details of warnings:** their order within a step, the loop that they point at, a
  drop's needle, cause and count, and that a step flags a needle's held loops only once. Each
  warning is compared in full with a separate, plain machine's, on those programs. Apart from a
  fastening's own, they're also compared with those of a machine in which every drop runs. Their
  wording has only examples.
- **That marks change nothing else.** The proofs above hold whatever is marked, but don't compare
  two runs. Those programs are run with and without their marks, and have the same loops, spans and
  warnings, but for those about holes and eyelets.
- **The options, keys and clicks:** which limits they ask for, which step a key goes to, which
  stitch is under a click, and where the cursor lands at an origin.
- **All that's drawn.** After random keys and clicks, the screen is compared with one that went
  straight to the same step. On generated programs, long floats are drawn where their warnings say,
  stitches lean toward where their wales go on, and just the passes with warnings are marked.
  Fastening off changes only its own loop in the picture. Needle numbers are checked on beds of any
  width, and so is what a jump to an overload shows. The picture's position is checked on generated
  swatches, after any of a dozen keys. The rest of the screen has only examples.

The proofs are about calls that return, so nothing proves that the program can't crash. The indexes
and sums that the compiler can't show to be safe are checked as it runs.

Stepping back knits again from the start. For a panel of 300,000 loops that took about 35 ms, and
the program used about 190 MB.
