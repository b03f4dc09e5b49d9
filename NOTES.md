# Notes

## Open questions
- **Must two sizes that are drawn equally wide at a point get the same count there?** The spec only
  speaks of wider sizes, so they may differ. Tying them would make both sizes odd or both even, which
  can double the error with an odd repeat.
- **Does the repeat have a height too?** It's taken to be a number of stitches. A measuring point
  isn't moved to the end of a repeat of rows.
- **Which rows are marked?** The designer marks measuring points, the same ones in every size.
- **What if a slope is drawn steeper than its permitted rows can follow?** The design is refused,
  with the size and the slope, since flattening it would publish another garment.

## Rules that must always hold
1. Each row's count is the previous count plus its shaping, which is the same on both sides.
2. A marked row holds whole repeats plus the edge stitches.
3. A size that I drew wider never gets fewer stitches at the same measuring point.
4. A slope has at most two rhythms, and a knitter who follows them gets the counts in the matrix.
5. Shaping falls only on rows that I permit, and never takes more stitches at once than I allow.
6. Shaping never goes against my drawing, and never leaves a row without stitches.
7. The error that's reported for a measurement is the error of the piece as it's knitted.
