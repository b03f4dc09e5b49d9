# Notes

## Open questions
None.

Settled by the owner:
- Sizes that are drawn equally wide may get different counts.
- A repeat has no height.
- The marked rows are measuring points, the same in every size.
- A piece isn't refused for being taller than drawn, and there's no default limit on memory.
  README.md's advice is enough.
- Over twelve sizes, the quicker search is enough, even where it gives `SizesClash` and a mix of odd
  and even sizes would do.
- Adding points along an outline can get it refused as too steep. README.md says so, and suggests
  fewer points.
- The fewest edge stitches hold on every row, even at a tip that no pattern marks, and even against a
  pin. README.md says that a pattern of 1+0 that marks nothing lifts that floor.
- A ledge that's traced in small changes is refused if it's exactly level (rule 21). One that rises
  at all can still be flattened, and README.md gives that limit.
- Patterns that only agree far from the drawing are still graded. How far is too far depends on the
  garment, and her tool can read the width errors. README.md's warning stays.

## Rules that must always hold
1. Each row's count is the previous count plus its shaping, which is the same on both sides. The
   cast-on has no shaping.
2. A point's count fits every pattern that marks it: one or more whole repeats, plus the edge
   stitches, plus equal filler at both sides.
3. A size that I drew wider never gets fewer stitches at the same measuring point.
4. A slope has at most two rhythms, and a knitter who follows them gets the counts in the matrix.
5. Shaping falls only on rows that I permit, and never takes more stitches at once than I allow.
6. Shaping never goes against my drawing. Every row keeps at least one stitch, and at least the
   fewest edge stitches that any pattern has.
7. The error that's reported for a measurement is the error of the piece as it's knitted.
8. Each point is on the row nearest to its height, unless a change of width at or below it had to
   wait for a permitted row.
9. A design is refused only for a real problem, and the problem's numbers are right.
10. With up to twelve sizes, the worst error in width is the smallest that the other rules allow.
    With more, it's no larger than if every size without a pin were odd, or every one even. No count
    can come nearer to my drawing, unless a size changes between odd and even, or another count gets
    as far off as it was. Counts above five million are disregarded.
11. `grade` always finishes, and doesn't panic unless the design or its charts would take hundreds of
    gigabytes.
12. A small change of width, which is less than a whole stitch at each side, never leaves its point
    more than one period above its nearest row, unless the point below is already that high.
13. No design with a run that's too steep is graded.
14. Every layout adds up to exactly its row's count, with at least one whole repeat and no more
    filler than I allow.
15. A design is refused for a clash only if no counts of up to five million keep the rules. With over
    twelve sizes, `SizesClash` may also mean that none that are all odd or all even do.
16. A design with one pattern never clashes. With no filler, it keeps the rows, rhythms, errors and
    refusals that it had when a design had only one repeat, except as 21 and 22 require, and is no
    slower to speak of.
17. Whenever a design is graded, every pinned point has exactly the count that I pinned.
18. `BadPin` names the first pin that can't be added: its size or point doesn't exist, or no counts
    of up to five million keep these rules with it and the pins before it. That holds for any
    number of sizes.
19. A design that's refused without its pins gets the same refusal with them.
20. A design with no pins keeps the answers that it had before there were pins, except as 21 and 22
    require, and is no slower to speak of. Rule 22 changes no chart if each size is wider than the
    one before at every point.
21. No graded size has two points of one height, on one row, that I drew a whole stitch or more apart
    at each side.
22. The order of my sizes never changes the worst error in width, or whether the design is graded.
23. Pinning counts that I was given without pins never makes the worst error in width larger.

## Other rules
- Of two counts that are equally far from the drawing, the larger is preferred, even if that makes
  some lesser errors larger. A height that's halfway between two rows goes on the higher.
- Two rhythms differ by one permitted row in their interval, or else by one stitch in their step.
  The steeper comes first, and the last shaping falls on the slope's last permitted row.
- A slope shapes more than one stitch at a time only if one on each permitted row isn't enough.
- A point that a ledge has pushed past its own height shares the ledge's row, if it's as wide, or
  if its change is small and doesn't wait.
- A design with no sizes gives no charts, even if its patterns could never agree. One with no slopes
  gives only cast-ons.
- If a design has several problems, only the first is reported. The marked points are checked first,
  pattern by pattern, and then each size in turn: its count of points, its cast-on, its heights, its
  slopes, its runs and its ledges. Then come clashes, and last of all pins.
- Where two choices of odd and even sizes have all the same errors, the order of the sizes may decide
  which is given.
- A pin may be any distance from the drawing.
- With over twelve sizes, charts that already have every pinned count are kept, unless the quicker
  search finds a better fit from where the pins start it.
