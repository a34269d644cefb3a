# Notes

## Open questions about the spec
None but the reviews' own, which are in REVIEWS.md.

## Rules that must always hold
1. No loop goes missing. Each is on one needle, held by a later loop, or reported as dropped or
   fastened off.
2. A transfer goes only to the needle opposite at the current bed offset. A loop changes needle in
   no other way, even in a shift.
3. Any span of yarn longer than my limit is flagged.
4. Any needle with more loops than my limit is flagged.
5. Selecting a stitch takes me to the pass that made it.
6. A step looks the same however I got there: forward, backward or by a jump.
7. No rack pulls the yarn to or from a loop on a needle over my limit without a warning, unless its
   other end is in a wale that has been dropped or fastened off.
8. A span that has never been over my limit has no warning.
9. A needle that has never held more loops than my limit has no overload warning.
10. A transfer that names the wrong needle is flagged, and moves nothing.
11. Every hole is flagged unless it's an eyelet. Nothing else is called a hole, but for an
    unfinished eyelet at the fabric's edge. A hole, an eyelet or a ladder is traced to the step
    where it begins.
12. The limits and the bed's width stay as I gave them, until I change them.
13. Every drop runs all of the loops below it, unless it's a fastening off. That's a `drop` of a loop
    that's alone on its needle, was made by `knit`, and is the last that its yarn made before an
    earlier `cut`.
14. Fastening off harms no stitch below it, and changes no other warning.
15. Every mark is flagged if its needle holds loops, or was last emptied by a transfer to an empty
    needle where those loops have stayed ever since. A mark changes nothing if its needle was last
    emptied by a drop, a fastening off or a transfer to no needle. Any other mark makes an eyelet.
16. Marks never change where a loop goes, or any warning but those about holes and eyelets.
17. A needle is flagged for a held loop just when one of its loops first goes over my limit on
    misses. A yarn pass misses the loops on each needle that it doesn't knit or tuck, on either bed,
    that's level with or between its outermost needles. A loop keeps its count for life.
18. After a shift that has no warning, each of its loops is on the needle that I asked for, and every
    other loop is where it was.
19. A shift leaves the bed offset as it found it.
20. A shift never changes where a hole begins, or how a mark is judged, on a needle just because its
    loops passed through it.
21. Knitting or tucking an emptied, unmarked needle is always flagged as a hole if it faced a knitted
    stitch as the pass began.
22. A shift never racks by more than 4 to find room, and is refused only if there's none that near.

## Other rules
- A loop is dropped when it's handed across where there's no needle opposite, or when a `drop` pass
  lets it go without fastening it off.
- A hole is yarn laid in an empty needle with knitted stitches on both sides, or in an emptied one
  that faces a knitted stitch. A lace eyelet is flagged too, unless it's marked.
- A stitch that was handed to an empty needle has stayed there even if other loops have joined it.
  It hasn't if it was knitted off or dropped there, or handed away and back.
- An eyelet whose loop is dropped or fastened off is drawn and traced as such a hole is.
- Warnings about eyelets are yellow, like a hole's. They come first in their step, and point at the
  new loop.
- A held loop's warning belongs to its pass's last step, after the others. They go from left to
  right whichever way the carriage went, and front before back.
- If several loops on a needle go over the limit on misses together, one warning names the earliest
  made. A loop there that goes over later has its own.
- A span is the yarn between one loop and the next, in needle spaces. It includes yarn that's
  carried up past rows, and yarn that racking stretches.
- A needle is overloaded above three loops, and the user can change that.
- Enter or a click selects a stitch, and jumps. Moving over one doesn't select it.
- The carriage meets needles in its direction of travel, whatever order they're written in. Of two
  that face each other, the front one is to the left. Transfers and drops go in the written order.
- A pass can't use a needle twice, and a rack can't exceed the bed's width. A file with such a line,
  or with no passes, is refused with exit code 1. On a reload, the old program stays instead.
- Transferring or dropping an empty needle does nothing. Naming a wrong target is always flagged.
- A shift's steps are transfers and racks, with the same warnings and stories as if they'd been
  written out. Its loops cross, and come back, in the written order.
- Of two offsets that have room for a shift and are equally near, it takes the one from which it
  racks back toward where the bed was.
- A shift of only empty needles has one step, a rack to where the bed already is.
- A refused shift has one step. Its warning names the first needle, as written, whose loops can't
  cross at the current offset, and points at the last loop to have reached that needle.
- Loops that are still on the needles at the end aren't a fault.
- A hole whose own loop is fastened off is drawn as `*`, and is still traced to where it begins. On
  any other `*`, `o` does nothing.
- A stitch that ends on its own bed is drawn as moved if it's on another needle. On the other bed,
  it leans toward where it was knitted off, or until then toward where its needle is now.
- A hole whose loop has since been dropped is drawn, and traced, as part of the ladder.
- Holes are judged by where the knitted stitches were, on either bed, as the pass began. So a
  cast-on isn't a hole, nor an empty needle beyond the fabric's edge, nor an unused one that faces
  the outermost stitch. Nor is an unmarked eyelet straight after the cast-on.
- A dropped loop's two spans stay two. The drop's own warning covers that place.
- A span is measured as the yarn reaches a needle, in a straight line and rounded up. A row counts
  as one needle space, and the gap between the beds as none.
- The rows that yarn is carried past are those knitted on its last loop's wale. If that wale was
  dropped or fastened off, the yarn is still measured, from the needle that its top loop left.
- A laid span's warning, like a racked one's, names the needles that it was measured between.
- A long span is drawn on its later loop's row, between the needles that it was laid between.
- A racked span is flagged again each time that it reaches a new greatest length, as a needle is
  each time that it gains loops over the limit.
- A rack's warnings come in the order that their spans were laid. Each puts the cursor on its span's
  later loop, and marks that loop's row from the rack on, even if the loop has been knitted off.
- The whole program's warnings, and a loop's whole story, are shown from the start. What the machine
  hasn't reached is dim.
- A jump to a stitch stops partway through its pass, just as that stitch is made.
- A jump to an overload or a held loop, by a key or a click, slides the view just far enough to show
  its needle. That lasts while the machine is at that step, until another jump, a new limit, Esc or
  a cursor key, even one that has nowhere to go.
- Dropped stitches count toward whether the fabric fits the picture. Sliding to show it all can leave
  the carriage out of view, if that's at an empty needle.
- A jump that stays on the same step only moves the cursor, and `b` doesn't undo it.
- A reload keeps the limits and the pass number, and forgets the cursor and earlier jumps.
