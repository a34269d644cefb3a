# Notes

## Open questions about the spec
- **How does a loop get dropped?** SPEC.md names only knits, tucks and transfers. Here a loop falls
  when it's handed across where there's no needle opposite, or when a `drop` pass lets it go.
- **How far does a dropped stitch run?** Real yarn may cling. Here it always runs all the way down,
  which is the worst case.
- **What is a hole?** Here it's yarn laid in an empty needle with knitted stitches on both sides.
  The program can't tell a lace eyelet from a mistake, so it flags both.
- **What is a span, and in what unit?** Here it's the yarn between one loop and the next, in needle
  spaces. It includes yarn that's carried up past rows, and yarn that racking stretches.
- **When is a needle overloaded?** Here it's above three loops, and the user can change that.
- **Does moving over a stitch count as selecting it?** Here it doesn't, since each move would unknit
  the fabric above. Enter or a click selects it, and jumps.

## Rules that must always hold
1. No loop goes missing. Each is on one needle, held by a later loop, or reported as dropped.
2. A transfer goes only to the needle opposite at the current bed offset.
3. Any span of yarn longer than my limit is flagged.
4. Any needle with more loops than my limit is flagged.
5. Selecting a stitch takes me to the pass that made it.
6. A step looks the same however I got there: forward, backward or by a jump.
