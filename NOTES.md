# Notes

## Open questions
None.

## Rules that must always hold
README.md and the claims in stitches.stet use these numbers too.

1. Each row's count is the previous count plus its shaping, which is the same on both sides. The
   cast-on has no shaping.
2. A point's count fits every pattern that marks it: one or more whole repeats, plus the edge
   stitches, plus equal filler at both sides, and no more filler than I allow. Each layout says how,
   and adds up to exactly its row's count.
3. A size that I drew wider never gets fewer stitches at the same measuring point.
4. A slope has at most two rhythms, and a knitter who follows them gets the counts in the matrix.
5. Shaping falls only on rows that I permit, and never takes more stitches at once than I allow.
6. Shaping never goes against my drawing. Every row keeps at least one stitch, and at least the
   fewest edge stitches that any pattern has.
7. The error that's reported for a measurement is the error of the piece as it's knitted.
8. Each point is on the row nearest to its height, unless a change of width at or below it had to
   wait for a permitted row. A small change, which is less than a whole stitch at each side, never
   leaves its point more than one period above its nearest row, unless the point below is already
   that high.
9. A design is refused only for a real problem, and the problem's numbers are right. No design with
   a run that's too steep is graded.
10. With up to twelve sizes, the worst error in width is the smallest that the other rules allow.
    With more, it's no larger than if every size without a pin were odd, or every one even. No count
    can come nearer to my drawing, unless a size changes between odd and even, or another count gets
    as far off as it was. Counts above five million are disregarded.
11. `grade` always finishes, and doesn't panic unless the design or its charts would take hundreds of
    gigabytes.
12. A design is refused for a clash only if no counts of up to five million keep the rules. With over
    twelve sizes, `SizesClash` may also mean that none that are all odd or all even do. A design with
    one pattern never clashes.
13. No graded size has two points of one height, on one row, that I drew a whole stitch or more apart
    at each side.
14. Whenever a design is graded, every pinned point has exactly the count that I pinned.
15. `BadPin` names the first pin that can't be added: its size or point doesn't exist, or no counts
    of up to five million keep these rules with it and the pins before it. That holds for any
    number of sizes.
16. A design that's refused without its pins gets the same refusal with them.
17. Pinning counts that I was given without pins never makes the worst error in width larger.
18. The order of my sizes never changes the worst error in width, or whether the design is graded.

## Other rules
- Sizes that are drawn equally wide may get different counts.
- A repeat has no height.
- Of two counts that are equally far from the drawing, the larger is preferred, even if that makes
  some lesser errors larger. A height that's halfway between two rows goes on the higher.
- A point that a ledge has pushed past its own height shares the ledge's row, if it's as wide, or
  if its change is small and doesn't wait.
- A design with no sizes gives no charts, even if its patterns could never agree. One with no slopes
  gives only cast-ons.
- If a design has several problems, the marked points are checked first, pattern by pattern, even if
  there are no sizes. Then each size is checked in turn: its count of points, its cast-on, its
  heights, its slopes, its runs and its ledges. Then come clashes, and last of all pins.
- Where two choices of odd and even sizes have all the same errors, the order of the sizes may decide
  which is given.
- A pin may be any distance from the drawing.
- With over twelve sizes, charts that already have every pinned count are kept, unless the quicker
  search finds a better fit from where the pins start it.
