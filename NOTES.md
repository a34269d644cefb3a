# Notes

## Open questions about the spec
None.

## Rules that must always hold
1. No loop goes missing. Each is on one needle, held by a later loop, or reported as dropped or
   fastened off.
2. A transfer goes only to the needle opposite at the current bed offset. One that names any other
   needle is flagged, and moves nothing. A loop changes needle in no other way, even in a shift.
3. Any span of yarn longer than my limit is flagged, and one that has never been over it isn't. That
   includes yarn that a rack pulls to or from a loop on a needle, unless its other end is in a wale
   that has been dropped or fastened off.
4. Any needle with more loops than my limit is flagged, and one that has never had that many isn't.
5. Every hole is flagged unless it's an eyelet. That includes knitting or tucking an emptied,
   unmarked needle that faced a knitted stitch as the pass began. Nothing else is called a hole, but
   for an unfinished eyelet at the fabric's edge.
6. Every mark is flagged if its needle holds loops, or was last emptied by a transfer to an empty
   needle where those loops have stayed ever since. A mark changes nothing if its needle was last
   emptied by a drop, a fastening off or a transfer to no needle. Any other mark makes an eyelet.
   Marks never change where a loop goes, or any warning but those about holes and eyelets.
7. Every drop runs all of the loops below it, unless it's a fastening off. That's a `drop` of a loop
   that's alone on its needle, was made by `knit`, and is the last that its yarn made before an
   earlier `cut`. It harms no stitch below it, and changes no other warning.
8. A needle is flagged for a held loop just when one of its loops first goes over my limit on
   misses. A yarn pass misses the loops on each needle that it doesn't knit or tuck, on either bed,
   that's level with or between its outermost needles. A loop keeps its count for life.
9. After a shift that has no warning, each of its loops is on the needle that I asked for, and every
   other loop is where it was. A shift never racks by more than 4 to find room, is refused only if
   there's none that near, and leaves the bed offset as it found it.
10. A shift never changes where a hole begins, or how a mark is judged, on a needle just because its
    loops passed through it.
11. Selecting a stitch takes me to the pass that made it. A hole, an eyelet or a ladder is traced to
    the step where it begins.
12. A step looks the same however I got there: forward, backward or by a jump.
13. The limits and the bed's width stay as I gave them, until I change them.

## Other rules

### Passes
- The carriage meets needles in its direction of travel, whatever order they're written in. Of two
  that face each other, the front one is to the left. Transfers and drops go in the written order.
- A pass can't use a needle twice, and a rack can't exceed the bed's width. A file with such a line,
  or with no passes, is refused with exit code 1. On a reload, the old program stays instead.
- Transferring or dropping an empty needle does nothing, though a wrong target is still flagged.
- Loops that are still on the needles at the end aren't a fault.

### Shifts
- A shift's loops cross, and come back, in the written order. Their stories show both transfers.
- Of two offsets that have room for a shift and are equally near, it takes the one from which it
  racks back toward where the bed was.
- A shift of only empty needles has one step, a rack to where the bed already is.
- A refused shift has one step. Its warning names the first needle, as written, whose loops can't
  cross at the current offset, and points at the last loop to have reached that needle.

### Holes and eyelets
- Holes are judged by where the knitted stitches were, on either bed, as the pass began. A knitted
  stitch is a loop that was drawn through another, so a first row has none, even if it's made with
  `knit`. So a cast-on isn't a hole, and nor is an empty needle beyond the fabric's edge.
- A hole or an eyelet on an unused needle begins at its own loop.
- A stitch that was handed to an empty needle has stayed there even if other loops have joined it.
  It hasn't if it was knitted off or dropped there, or handed away and back.
- Warnings about holes and eyelets are yellow. They come first in their step, and point at the new
  loop.
- A hole or an eyelet whose loop has since been dropped is drawn, and traced, as part of the ladder.
  If its loop is fastened off, it's drawn as `*` and still traced to where it begins. On any other
  `*`, `o` does nothing.

### Spans, overloads and held loops
- A span is measured as the yarn reaches a needle, in a straight line and rounded up. A row counts
  as one needle space, and the gap between the beds as none.
- Yarn is measured from the needle that holds the top of its last loop's wale. If that wale was
  dropped or fastened off, it's measured from the needle that the top loop left. The warning names
  the needles that it was measured between.
- A racked span is flagged again each time that it reaches a new greatest length, as a needle is
  each time that it gains loops over the limit.
- A rack's warnings come in the order that their spans were laid. Each puts the cursor on its span's
  later loop, and marks that loop's row from the rack on, even if the loop has been knitted off.
- A held loop's warning belongs to its pass's last step, after the others. They go from left to
  right whichever way the carriage went, and front before back.
- If several loops on a needle go over the limit on misses together, one warning names the earliest
  made, with its count and the pass that put it there. A loop there that goes over later has its
  own.

### The screen
- A long span is drawn on its later loop's row, between the needles that it was laid between.
- A stitch that ends on its own bed is drawn as moved if it's on another needle. On the other bed,
  it leans toward where it was knitted off, or until then toward where its needle is now.
- The whole program's warnings, and a loop's whole story, are shown from the start. What the machine
  hasn't reached is dim.
- Dropped stitches count toward whether the fabric fits the picture. Sliding to show it all can
  leave the carriage out of view, if that's at an empty needle.
- A jump to a stitch stops partway through its pass, just as that stitch is made.
- A jump to an overload or a held loop, by a key or a click, slides the view just far enough to show
  its needle. That lasts while the machine is at that step, until another jump, a new limit, Esc or
  a cursor key, even one that has nowhere to go.
- A jump that stays on the same step only moves the cursor, and `b` doesn't undo it.
- While the keys are listed, the machine doesn't step. Esc or `?` closes the list, and `q` quits.
- A reload keeps the limits and the pass number, and forgets the cursor and earlier jumps.
