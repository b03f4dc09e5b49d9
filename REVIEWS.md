# Reviews

## 2027-01-08, after pins

One bug, which is about time. I found no wrong count, wrong refusal or panic.

Tried, from a Rust caller, with a separate check of the rows, rhythms, layouts, errors and order:
- 30,000 small designs with pins, against trying every count up to 26. The fit was always the best,
  down to the lesser errors, and `BadPin` always named the right pin.
- About 200,000 sweaters of 10 to 40 sizes, with up to three patterns. Their pins were the counts
  that they already had, or near those, or far off. Most of these were only timed and compared.
- Curves of up to 300 points, pins at the edges of their ranges, one pin 100,000 times, no sizes, no
  width, eight threads at once, and the gaps that README.md and NOTES.md name.

### Bug: refusing a pin takes minutes, or half a second if the same sizes are sorted

Points are (height, width) in inches, and pins are [size, point, stitches].

**Input.** There are 3 stitches and 6 rows per inch. All six slopes have period 2 and offset 1, and
their `max_step`s are 1, 1, 1, 1, 30 and 1. A pattern of 11+1 marks point 3, and one of 15+3 marks
point 2, with no filler. Each of 40 made-to-measure sizes is (0, a), (2, a), (7, b), (12, c),
(14, c), (14, d), (21, d). Here are a,b,c,d in quarter inches, with sizes 0 to 7 on the first line:

    97,89,98,86  82,79,78,74  78,85,78,76  95,95,95,83  86,83,92,80  80,72,82,68  86,98,88,84  59,71,69,57
    81,88,80,74  74,70,69,64  92,85,85,81  68,66,67,57  70,69,64,58  88,82,86,80  68,68,68,64  73,73,69,63
    81,79,80,72  71,69,75,62  99,88,88,85  78,85,88,74  71,65,65,62  66,64,73,59  68,63,65,60  70,68,80,66
    58,63,62,56  82,83,91,77  77,72,77,63  99,96,93,87  88,90,87,81  67,73,70,59  68,73,66,64  70,78,71,64
    80,84,80,74  68,73,71,65  58,58,66,56  89,91,84,79  78,78,75,72  89,78,85,75  77,77,75,65  91,96,95,85

Pin size 2's points, in order, to 59, 59, 63, 45, 45, 45 and 45. That's what it gets when it's
graded alone, as a sample would be.

**Right answer.** `BadPin` for pin 0, within seconds. Sizes can be in any order, and with these
sorted by `a`, and the pins renumbered to suit, that answer takes 0.5 seconds. With no pins, the
design is graded in 0.02.

**What it did.** It gave that answer after 169 seconds, or after 85 with just the pin [2, 0, 59].

README.md warns of slow pins, but its example is 9 seconds for a hundred sizes. This was one of 210
random designs of its kind. At about 30 sizes the slowest took 14 seconds, and at 20 or fewer, 4.

### For the owner to decide

1. **With over twelve sizes, pinning the count that a point already has can put other sizes inches
   further off.** NOTES.md allows it, but only says that other counts "may change". It's what a
   designer does when she grades, knits her sample as graded, and pins it. It happened in about 1 in
   500 random designs. Should a pin that's already met be allowed to make the fit worse?

   Take 4 stitches and 8 rows per inch, and one slope with period 2, offset 1 and `max_step` 1. A
   pattern of 5+2 marks point 0, and one of 21+1 marks point 1, with no filler. For k from 0 to 6,
   size 2k is (0, 16 + k), (10, 15.5 + k), and size 2k + 1 is (0, 16.5 + k), (10, 15 + k). With no
   pins, size 8 casts on 87, and the worst error is 2.5 inches. With [8, 0, 87], it's 5.25: size 3
   goes from 72 and 64 stitches to 87 and 85, where it's drawn as 70 and 64.
2. **With over twelve sizes, `SizesClash` can say "no stitch counts fit" when some do.** You settled
   that the quicker search is enough. But pins have since been given a complete one, so you may want
   it here too.

   Take 5 stitches and 8 rows per inch, two slopes like the one above, 3+3 at point 0 and 3+2 at
   point 2. At heights 0, 0.25 and 0.5, three sizes have widths of 20.1, 20, 20.3, then 20, 20.3,
   20.2, then 20.2, 20.1, 20. They're graded. Add ten copies of the first, and they're refused.

The other gaps that you've settled are as README.md describes them, and show in the errors:
- A ledge of 2 inches at each side, traced in 20 steps, loses half its depth.
- A steep curve that's 1 inch high, traced in 20 steps, is knitted almost 5 inches high.
- Patterns of 17+2 and 19+3 on one straight side give 155 stitches to all ten sizes from 16 to 34
  inches, at 5 stitches per inch.

## 2027-01-08, a second look, mostly without pins

One new bug, which is about time too. I found no wrong count, wrong refusal or panic.

Tried, from a Rust caller:
- About 8,600 designs of 10 to 20 sizes, drawn from known counts. With up to twelve sizes, those
  counts always came back. Then I regraded each at another gauge. Reversing and doubling its
  patterns changed no count. Nor, with up to twelve sizes, did reversing the sizes, or pinning a
  count that a point already had. Its answer and its time matched the library from before pins.
- The time for ten or twelve sizes, on about 1,700 outlines of 20 to 150 points, and on 21,000
  designs with three to seven patterns. Some had pins, near or far off.
- Curves traced in 2 to 200 slopes, shaky lines, ten million rows, the wording of refusals, the
  `release` build, and 600 calls stopped by a limit, which leaked nothing and spoiled no later call.

### Bug: a sleeve in twelve sizes takes two minutes, or two seconds with a thirteenth

**Input.** There are 5 stitches and 8 rows per inch, and no pins. The sleeve is a straight taper with
a point on each row. For s from 0 to 11, and i from 0 to 160, size s has point i at a height of
i / 8 inches, and a width of 8 + s + i * (0.03 + 0.003 * s). No sizes cross. All 160 slopes have
period 2, offset 1 and `max_step` 1. One all-over pattern of 3+1, with no filler, marks every point.

**Right answer.** Charts within seconds. No slope can shape a repeat, so each size keeps one count,
and the errors tell her so. README.md gives 7 seconds for ten sizes of a thousand points, and
otherwise warns only of more than twelve sizes.

**What it did.** It took 116 seconds. With `max_step` 2 it took 113, or 114 as a release, to give
52, 58, 64, 70, 76, 82, 88, 94, 103, 109, 115 and 121. On that same design:
- Grading each size alone gives those same counts, in 0.02 seconds for all twelve.
- Adding size 12, by the same formula, gives them too, in 1.7 seconds.
- Just the first ten sizes take 21 seconds.

Of 1,236 random traced designs without pins, 45 took over a second, and I stopped 6 at 30 seconds.
Those six each had twelve sizes, 100 or 150 points, and an odd repeat that marked every point.
Twelve sizes with ten points and seven odd repeats have also taken 24 seconds.

### For the owner to decide

1. **An outline that can be knitted exactly can be refused, once points are added along it.** Take 5
   stitches and 8 rows per inch, period 2, offset 1, `max_step` 3, and no patterns. The line from
   (0, 30) to (6, 4) is graded with no error, and takes 65 of the 72 stitches that each side could.
   Cut into ten equal slopes it's `RunTooSteep`, and into sixteen, `TooSteep`. With `max_step` 2, a
   cap whose width is 10 + 6 cos(πh / 6), up to h = 6, is graded in 12, 24 or 48 equal slopes, and
   refused in 15, 20, or 32 to 46. That follows from rules 8 and 9, but README.md only warns that
   tracing can make a curve grow or flatten. Should it say to try fewer points?
2. **With over twelve sizes, their order can change the fit by inches.** README.md says that sizes
   can be in any order, and that the quicker search may miss, but not that the order matters. It
   changed the worst error in about 1 in 100 random designs, once from 2.4 inches to 60.

   Take 4 stitches and 8 rows per inch, and one slope, 10 inches high, with period 2, offset 1 and
   `max_step` 1. A pattern of 5+0 marks point 0, and one of 21+3 marks point 1, with no filler. The
   widths are 19 and 19.25, 22 and 24, 18.5 and 18.25, 20.25 and 19.75, and then 26 + 2k and 32 + 2k
   for k from 0 to 8. The worst error is 3.5 inches, and the third size gets 70 and 66 stitches.
   With the sizes reversed, it's 7 inches, and that size gets 55 and 45.

   Also, of about 5,800 designs of over twelve sizes that had an exact fit, the search missed it in
   434, and refused 27 more. All of those had sizes that cross.
3. **A hem's edge stitches limit a tip that its pattern doesn't mark.** Take 5 stitches and 8 rows
   per inch, the slope rule of 2, and one size of (0, 17), (12, 0.6). A pattern of 12+13 marks only
   point 0. The tip gets 13 stitches where 3 are drawn, and pinning it to 3 gives `BadPin`. Add a
   pattern of 1+0 that marks nothing, and that pin is met. That's rule 6. Should it hold against a
   count that she has already knitted?
