# Stitch counts for every size

A knitting designer draws one sweater, and has to publish it in ten sizes. Working out the numbers
for every size is called *grading*. This library grades one symmetrical piece of a garment, such as
a back or a sleeve. It's written in Stet, and you call it from Rust.

You give its one function, `grade`, each size's widths at several heights, the stitches and rows per
inch, and any stitch patterns. It returns a chart for each size, which has the stitch count of every
row, when to increase or decrease, and how far the knitting will be from your drawing.

## Running it

You need Stet and Cargo. Run these commands in this folder. The first builds the Rust crate, the
second prints a sweater back in ten sizes, and the third runs the Rust tests, which include every
example on this page.

```sh
stet build --lib rust --cancelable stitches.stet -o dist/rust
cargo run --manifest-path hosts/rust/Cargo.toml
cargo test --manifest-path hosts/rust/Cargo.toml
```

`--cancelable` lets a caller limit a call's time. For a crate that you'll ship, write `release` in
place of `build`, which checks the proofs too.

In your own program, add the dependency `stet_stitches = { path = "dist/rust" }`, with the path from
your Cargo.toml to that folder. This program grades a sleeve in two sizes:

```rust
use stet_stitches::{grade, Design, Gauge, Inches, Measurement, Pattern, Repeat, SlopeRule};

fn main() -> Result<(), Box<dyn std::error::Error>> {
    let inches = |whole: i64| Inches::from_units(whole * 10_000);
    let at = |height, width| Measurement { height: inches(height), width: inches(width) };
    let charts = grade(&Design {
        gauge: Gauge { stitches_per_inch: "5.5".parse()?, rows_per_inch: "7".parse()? },
        // The cuff is a multiple of 4 stitches, plus 2.
        patterns: vec![Pattern {
            repeat: Repeat { stitches: 4, edge_stitches: 2 },
            max_filler: 0,
            marked_points: vec![0],
        }],
        // Shape on odd rows only, one stitch at each side.
        slopes: vec![SlopeRule { period: 2, offset: 1, max_step: 1 }],
        // Each size's height and width at the cuff, and then at the top.
        sizes: vec![vec![at(0, 8), at(16, 12)], vec![at(0, 9), at(17, 14)]],
        pins: vec![],
    })?;

    // The first size casts on 46 stitches, which is 0.3636 inches wider than it was drawn.
    assert_eq!(charts[0].rows[0].stitches, 46);
    assert_eq!(charts[0].points[0].width_error.to_string(), "0.3636");

    // Increase every 10th row from row 9, 4 times. Then every 12th row from row 51, 6 times.
    let rhythms = charts[0].slopes[0].iter().map(|r| (r.interval, r.first_row, r.times));
    assert_eq!(rhythms.collect::<Vec<_>>(), [(10, 9, 4), (12, 51, 6)]);
    Ok(())
}
```

## What goes in, and what comes out

A `Design` describes the piece:

- The **gauge** is the number of stitches and rows per inch.
- Each size has an **outline**, which is a list of **measuring points** from the bottom up. A point
  gives the piece's full width at one height. Point 0 is the **cast-on**, where the knitting starts,
  at height 0. Every size has the same number of points. Sizes can be in any order, and may *cross*,
  which means that one is wider than another at one point and narrower at another.
- A **slope** is the stretch from one point to the next, whether it widens, narrows or is straight.
- **Shaping** is adding or removing stitches. It's the same on both sides, so one size's counts are
  all odd or all even. That's what an *odd* or *even* size means here.
- Each slope has a `SlopeRule`, which all sizes share. A row is **permitted** to have shaping if its
  number divided by `period` leaves `offset`. It may then shape up to `max_step` stitches at each
  side.
- A **pattern**, such as a rib or a lace, has a **repeat** of so many stitches, plus some **edge
  stitches**. "4+2" means a repeat of 4 with 2 edge stitches. A pattern **marks** the points whose
  counts have to fit it, which are the same in every size. A design may have no patterns.
- A **pin** fixes one size's count at one point.

`grade` returns a `Chart` for each size, in the order that you listed them:

- Its `rows` have each row's count and shaping, so `charts[size].rows[row]` is the size-by-row
  matrix. Row 0 is the cast-on, and each size has as many rows as it needs.
- Its `slopes` have each slope's **rhythms**. A rhythm is one instruction, such as "from row 9,
  increase 1 stitch at each side of every 10th row, 4 times". A slope has at most two.
- Its `points` have each point's row and count, and its **errors** in width and height. An error is
  the knitted measurement less the drawn one, in inches.

The counts are chosen for all sizes together, to make the worst error in width as small as the rules
allow. A size that's drawn wider never gets fewer stitches at the same point. With over twelve
sizes, a quicker search is used, which may miss the best fit, by inches if a repeat is wide.

**Errors have no upper limit, so read them.** A piece isn't refused for coming out wider or taller
than you drew it. Marked points that are too close to shape a repeat between them get the same
count, and patterns that seldom agree may only do so far from the drawing.

## Using several patterns

A point's count fits every pattern that marks it. That's one or more whole repeats, plus the edge
stitches, plus **filler**, which is equally many plain stitches at each side, up to `max_filler`.
Filler may differ between sizes and between points, and is used freely if it gives a better width.

A point's `layouts` say how its count is made up, with one `Layout` for each pattern that marks it,
in the patterns' order. A layout's `filler` is for one side. Where several layouts fit, you get the
one with the most repeats.

This piece has a ribbed hem under a lace body:

```rust
use stet_stitches::{grade, Design, Gauge, Inches, Layout, Measurement, Pattern, Repeat, SlopeRule};

fn main() -> Result<(), Box<dyn std::error::Error>> {
    let rib = Repeat { stitches: 4, edge_stitches: 3 };
    let lace = Repeat { stitches: 18, edge_stitches: 3 };
    let width = "20.2".parse()?;
    let at = |height: i64| Measurement { height: Inches::from_units(height * 10_000), width };
    let charts = grade(&Design {
        gauge: Gauge { stitches_per_inch: "5".parse()?, rows_per_inch: "8".parse()? },
        // They meet at point 1. The lace may have up to 4 plain stitches at each side.
        patterns: vec![
            Pattern { repeat: rib, max_filler: 0, marked_points: vec![0, 1] },
            Pattern { repeat: lace, max_filler: 4, marked_points: vec![1, 2] },
        ],
        slopes: vec![SlopeRule { period: 2, offset: 1, max_step: 1 }; 2],
        sizes: vec![vec![at(0), at(2), at(20)]],
        pins: vec![],
    })?;

    // 99 stitches are 24 * 4 + 3 for the rib, and 5 * 18 + 3 + 2 * 3 for the lace.
    let join = &charts[0].points[1];
    assert_eq!(join.stitches, 99);
    assert_eq!(join.layouts[0], Layout { pattern: 0, repeats: 24, filler: 0 });
    assert_eq!(join.layouts[1], Layout { pattern: 1, repeats: 5, filler: 3 });
    Ok(())
}
```

**Every row keeps the fewest edge stitches that any pattern has,** even at a tip that no pattern
marks, and even against a pin. To lift that minimum, add a pattern of 1+0 that marks nothing.

## Pinning a count

If you've already knitted a count, pin it. This sample was cast on with 98 stitches, where the
drawing alone would give 102:

```rust
use stet_stitches::{grade, Design, Gauge, Inches, Measurement, Pattern, Pin, Repeat, SlopeRule};

fn main() -> Result<(), Box<dyn std::error::Error>> {
    let rib = Repeat { stitches: 4, edge_stitches: 2 };
    let inches = |whole: i64| Inches::from_units(whole * 10_000);
    let at = |height, width| Measurement { height: inches(height), width: inches(width) };
    let charts = grade(&Design {
        gauge: Gauge { stitches_per_inch: "5".parse()?, rows_per_inch: "8".parse()? },
        patterns: vec![Pattern { repeat: rib, max_filler: 0, marked_points: vec![0] }],
        slopes: vec![SlopeRule { period: 2, offset: 1, max_step: 1 }],
        sizes: [16, 20, 24].map(|hem| vec![at(0, hem), at(10, hem + 2)]).to_vec(),
        pins: vec![Pin { size: 1, point: 0, stitches: 98 }],
    })?;

    let cast_ons = charts.iter().map(|chart| chart.rows[0].stitches);
    assert_eq!(cast_ons.collect::<Vec<_>>(), [82, 98, 122]);
    assert_eq!(charts[1].points[0].width_error, "-0.4".parse()?);
    Ok(())
}
```

A pin doesn't change the drawing, so every point stays on its row, and errors are still measured
from the drawn width. Other points and sizes follow it as far as the rules require. Pins may be in
any order, and may be given twice. Pinning counts that you were given without pins never makes the
worst error in width larger.

## Drawing ledges and curves

Each measuring point goes on the nearest row, except that a change of width waits for a permitted
row.

A **ledge** is a sudden change of width, such as an underarm. Draw it as two widths at one height,
and give that slope a large `max_step`. If you trace it in many small changes, they would share a
row and the ledge would be flattened, so it's refused. That only catches a ledge that's exactly
level. **A ledge that rises at all can still be flattened,** even if each step is only a
ten-thousandth of an inch higher, and then only the errors show it.

A **small change** is one of less than a whole stitch at each side. It waits only if the next
permitted row is at most one `period` above its point's nearest row. Otherwise the point is placed
as if the slope were straight, and the slope has no shaping. So a gentle curve stays within a period
of its height, however finely it's drawn. But larger changes always wait, so **a steep curve can
still grow,** as it does if more of its slopes change by a whole stitch at each side than it has
permitted rows.

**Adding points along an outline can get it refused as too steep,** even along a straight line that
could be knitted exactly, since each slope has only the permitted rows between its own two points.
If that happens, try fewer points.

## When a design is refused

`grade` refuses a design with a `Problem`, which describes the first thing that's wrong with it.
Sizes, points, slopes and pins are numbered from 0.

- `NoSuchPoint` means that a pattern marks a point that doesn't exist.
- `WrongPointCount`, `CastOnNotAtZero` and `HeightGoesDown` mean that an outline is malformed. It
  needs one more point than there are slopes, and has to start at height 0 and never go down.
- `TooSteep` means that a slope is drawn at least a whole stitch steeper, at each side, than its
  rows can shape.
- `RunTooSteep` means that a run of slopes is too steep as a whole. A *run* is two or more
  consecutive slopes of one size. Its first and last both widen or both narrow, which is its
  direction, and each of those two has a permitted row. The problem gives the stitches at one side:
  `needed` is the drawn change in that direction from end to end, rounded down once, and `possible`
  is what the rows can shape on just the slopes that are drawn in that direction. It names the run
  where `needed` exceeds `possible` by most. Of those that tie, it takes the one that ends lowest,
  and then the shortest.
- `LedgeTooFine` means that a size has two points of exactly the same height, on the same row, that
  are drawn a whole stitch or more apart at each side. It names the lowest-numbered point that's so
  far from an earlier one.
- `PatternsClash` and `SizesClash` mean that the patterns *clash*, and leave no counts. That's
  checked after every size's runs and ledges. `PatternsClash` names the first size that can't be
  graded even alone, and the lowest `point` for which points 0 to `point` can't all be given counts.
  Otherwise `SizesClash` says that the sizes can't be graded together. With over twelve sizes, it's
  given whenever no counts that are all odd or all even will do.
- `BadPin` names the first pin whose size or point doesn't exist, or that leaves no counts when it's
  added to those before it. A pin excuses no rule, so it can't miss a repeat, need shaping that a
  slope can't have, or put two sizes out of order. A design that's refused without its pins gets
  that refusal instead.

## Limits on numbers, time and memory

Lengths and gauges have four decimal places. Lengths go up to 10,000 inches, gauges to 100 per inch,
and `max_filler` and the numbers in a repeat or a slope's rule to a million. A pin has from 1 to a
million stitches. Anything outside its range is rejected as `InvalidArgument`. Counts above five
million are disregarded, in choosing counts and in finding a clash or a bad pin.

Ten sizes of a sweater take some milliseconds, or up to about 0.15 seconds with three awkward
patterns. The time grows faster than the design does: ten sizes with a thousand points can take 7
seconds, and 400 sizes with seven points over a minute. A row takes 32 bytes during the call and 16
after it, and a change of width may wait a whole `period` of rows, so a short design with huge
periods can ask for gigabytes.

A design with pins is graded without them first, and usually takes two to ten times as long in all.
Two searches can still be slow, and at worst double with each size:

- **Up to twelve sizes with many points, where sizes push each other off their own best counts.**
  The search for the best fit skips the choices of odd and even sizes that would be worse even with
  each size graded alone, and may have to try all the rest. A sleeve in twelve sizes, with an odd
  repeat on each of its 161 rows, takes under a second. But with a pin that pushes one wider size
  along it took 13 seconds, and with a pin that pushes two, 77. An even repeat that marks a point
  leaves only one choice, and so no search.
- **Over twelve sizes that cross, with pins.** The search for counts that suit the pins has to be
  complete. With two odd repeats, forty made-to-measure sizes usually take about a tenth of a
  second. The slowest of 800 took 3 seconds, and the slowest of 60 with a hundred sizes took 6.

There's no default limit on time or memory. If designs come from strangers, limit the call:

```rust
use std::time::Duration;
use stet_stitches::{grade, stet, Chart, Design, Problem};

fn grade_with_limits(design: &Design) -> Result<Vec<Chart>, stet::Error<Problem>> {
    stet::Limits::new().memory(64 << 20).time(Duration::from_secs(2)).run(|| grade(design))
}
```

## What's proved

Stet proves these rules for every design, and for all charts that `grade` returns. They have the
same numbers in NOTES.md, and on their claims in stitches.stet.

1. Each row's count is the previous count plus its shaping, once for each side. The cast-on has no
   shaping.
2. A point's count fits every pattern that marks it, and the point has one layout for each, in
   order. Each layout adds up to exactly its row's count, with at least one repeat and at most
   `max_filler`, and no layout that fits has more repeats.
3. A size that's drawn wider never has fewer stitches at the same measuring point.
4. A slope has at most two rhythms, one after the other, and they give exactly its rows' shaping.
   They differ by one permitted row in their interval or by one stitch in their step. The steeper
   comes first, and the last ends on the last permitted row. They only take several stitches at once
   if they use every permitted row.
5. Shaping falls only on permitted rows, and is never more than `max_step`.
6. A straight side has no shaping, a widening one no decreases, and a narrowing one no increases.
   Every row has at least one stitch, and at least the fewest edge stitches that any pattern has.
7. Each reported error is the knitted width or height less the drawn one, to the nearest
   ten-thousandth of an inch.
8. Each point is on the row nearest to its height, or on the earliest row that it can have,
   whichever is higher. After a straight slope, the earliest is the row of the point below. After a
   change of width, it's the next permitted row above that. But a small change counts as straight if
   that permitted row is more than one period above the nearest. So a small change never leaves its
   point more than one period above its nearest row, unless the point below is on the same row.
9. A design is refused if it's malformed, marks a missing point, has a slope or a run that's too
   steep, or has a ledge that's too fine, and otherwise only for a clash or a pin. Its first problem
   is reported, with the right size, point, slope or run, and numbers.
10. The counts are as near to the drawing as these rules and the pins allow, in this sense:
    - With up to twelve sizes, the worst error in width is the smallest possible.
    - With more, it's only proved to be no larger than if the sizes without pins were all odd, or
      all even. If the pins rule out both, this sets no limit on it.
    - To bring any count nearer, a size would have to change between odd and even, or another count
      would have to move and be at least as far off as the first one was.
11. `grade` finishes, and doesn't panic on any design of up to 40,000 slopes and a trillion sizes.
    Beyond those, its only panic says that the charts would be too large for memory.
12. A design is refused for a clash only if no counts keep these rules, even without its pins. But
    with over twelve sizes, `SizesClash` may refuse one that a mix of odd and even sizes would suit.
    A design with one pattern, or none, is never refused for a clash.
13. No size has two points of one height, on one row, that are drawn a whole stitch or more apart at
    each side.
14. Every pinned point has exactly the count that was pinned.
15. When `BadPin` names a pin, some counts keep these rules with the pins before it, and none do
    with that one too. That holds for any number of sizes.
16. Pins make no difference to any refusal other than `BadPin`.
17. If a design's charts without pins have every pinned count, the pins don't make its worst error in
    width larger.

The proofs stop here:

- Rules 9, 10, 12 and 15 disregard counts above five million.
- They keep each point on the row that rule 8 gives it. Another row might allow a better width,
  avoid a clash or make room for a pin.
- The worst error in rule 10 may be a pinned point's own. Then which of the other sizes should be
  odd, and which even, is decided by the lesser errors, and that's only tested.
- Rules 10 and 17 compare errors before they're rounded to a ten-thousandth of an inch.
- The proofs set no limit on time or memory, and assume that neither runs out.
- They take Stet's standard library, such as its sort, to work as it says.

## What's only tested

Tests check these on worked examples and generated designs, but nothing proves them.

- The order of the sizes changes neither the worst error in width nor whether a design is graded.
  This is rule 18.
- Where several choices of odd and even sizes have the same worst error, the lesser errors decide
  between them. Here an error on the narrow side is worse than an equal one on the wide side.
- With over twelve sizes, making any one size odd instead of even, or the reverse, wouldn't lower
  the worst error.
- Ten sizes are graded quickly, even if they cross and are a million stitches wide, and so are
  thousands of points that share a few rows.
- Ten sizes with three patterns are graded or refused quickly.
- A sleeve in twelve sizes, with a point on each row, is graded quickly.
- Pins are met or refused quickly, on forty sizes that cross and have two patterns, or on 40,000
  points.
- A design with one pattern and no filler gets the same answers as it did when a design had only one
  repeat, and one with no pins the same as before there were pins. That leaves out a ledge that's
  too fine, and the counts of over twelve sizes, unless each is wider than the one before at every
  point.
- Each `Problem` is worded with its numbers.
- The Rust caller works, and values pass correctly to and from Rust. The ranges of its numbers are
  checked on every call.

## Working on the library

`stet prove --thorough` checks the proofs, and `stet test --thorough --scripts` runs all the tests.

| File | What it has |
|-|-|
| stitches.stet | `grade`, and the claims above |
| src/design.stet, src/refusals.stet | The input, the rows of its points, and refusals |
| src/runs.stet | The search for a run that's too steep |
| src/patterns.stet | The counts that fit a pattern, and their layouts |
| src/grading.stet | What the counts have to meet, what makes them the best, and what a clash or a bad pin is |
| src/counts.stet | The choice of counts at the measuring points, without pins and with them |
| src/counts/cells.stet, limits.stet | The design, put in the solver's terms |
| src/counts/parities.stet | Which sizes have to be odd or even, and the order in which to search the others |
| src/counts/candidates.stet | The counts for one choice of odd and even sizes, and which of two choices wins |
| src/counts/full_search.stet, solo_fits.stet | The search of every choice, and how well each size fits alone, which shortens it |
| src/counts/quick_search.stet, backtracking.stet | The quicker search, and finding a choice that suits the pins |
| src/counts/dead_ends.stet | Which sizes are to blame when a choice has no counts |
| src/solver.stet | The best counts, once each size is odd or even |
| src/bands.stet | Rounding to a count that fits several patterns |
| src/clashes.stet | The search for the size and the point of a clash |
| src/pins.stet | The search for the first pin that can't be used |
| src/shaping.stet | A slope's rhythms |
| src/chart.stet | The rows and the errors |
| src/proofs/ | Lemmas |
| tests/ | Worked examples, and generated designs, small and extreme, checked against plain models |
| src/samples.tests, tests/designs.tests | Helpers that make designs, by hand and at random |
| tests/answers.tests | Helpers that read what `grade` gives |
| tests/plain_rules.tests, plain_search.tests | The parts of the plain models that several files share |
| hosts/rust/ | The caller and its tests, which test/hosts.sh runs, with the Rust on this page |
