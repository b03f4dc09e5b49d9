# Notes

## Open questions
- **Should a ledge that's traced in many small changes be refused, or wait?** It's flattened, and
  only the width errors show it. Its first change waits for a permitted row, and the rest have none,
  so they aren't shaped and can't end a run. An underarm from 100 stitches to 70, in twenty changes
  at one height and one stitch at each side of odd rows, is knitted from 86 to 84. A run could be
  allowed to end on a slope with no permitted row.

Settled by the owner:
- Sizes that are drawn equally wide may get different counts.
- A repeat has no height.
- The marked rows are measuring points, the same in every size.
- A piece isn't refused for being taller than drawn, and there's no default limit on memory.
  README.md's advice is enough.
- Over twelve sizes, the quicker search is enough.

## Rules that must always hold
1. Each row's count is the previous count plus its shaping, which is the same on both sides. The
   cast-on has no shaping.
2. A marked row holds whole repeats plus the edge stitches.
3. A size that I drew wider never gets fewer stitches at the same measuring point.
4. A slope has at most two rhythms, and a knitter who follows them gets the counts in the matrix.
5. Shaping falls only on rows that I permit, and never takes more stitches at once than I allow.
6. Shaping never goes against my drawing, and never leaves a row without stitches.
7. The error that's reported for a measurement is the error of the piece as it's knitted.
8. Each point is on the row nearest to its height, unless a change of width at or below it had to
   wait for a permitted row.
9. A design is refused only for a real problem, and the problem's numbers are right.
10. With up to twelve sizes, the worst error in width is the smallest that the other rules allow.
    With more, it's no larger than if every count were odd, or every count even. No count can come
    nearer to my drawing, unless a size changes between odd and even, or another count gets as far
    off as it was.
11. `grade` always finishes, and doesn't panic unless the design or its charts would take hundreds of
    gigabytes.
12. A small change of width, which is less than a whole stitch at each side, never leaves its point
    more than one period above its nearest row, unless the point below is already that high.
13. No design with a run that's too steep is graded.

## Other rules
- Of two counts that are equally far from the drawing, the larger is preferred, even if that makes
  some lesser errors larger. A height that's halfway between two rows goes on the higher.
- Two rhythms differ by one permitted row in their interval, or else by one stitch in their step.
  The steeper comes first, and the last shaping falls on the slope's last permitted row.
- A slope shapes more than one stitch at a time only if one on each permitted row isn't enough.
- A point that a ledge has pushed past its own height shares the ledge's row, if it's as wide, or
  if its change is small and doesn't wait.
- A design with no sizes gives no charts, and one with no slopes gives only cast-ons.
- If a design has several problems, only the first is reported. The marked points are checked first,
  and then each size in turn: its count of points, its cast-on, its heights, its slopes and its
  runs.
