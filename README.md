# Stitch counts for every size

A library, written in Stet and called from Rust, that grades one symmetrical piece of a knitted
garment. Give it each size's widths at several heights, the gauge and the pattern's repeat. It
returns each size's count for every row, the rhythms of its increases and decreases, and how far each
measurement is from the drawing.

## Running it

```sh
stet build --lib rust --cancelable stitches.stet -o dist/rust
cargo run --manifest-path hosts/rust/Cargo.toml    # prints a sweater back in ten sizes
cargo test --manifest-path hosts/rust/Cargo.toml
```

`--cancelable` lets a caller limit a call's time. For a crate that you'll ship, write `release` in
place of `build`, which checks the proofs too.

In your own program, depend on `stet_stitches = { path = "dist/rust" }`. This grades a sleeve:

```rust
use stet_stitches::{grade, Design, Gauge, Inches, Measurement, Pattern, Repeat, SlopeRule};

fn main() -> Result<(), Box<dyn std::error::Error>> {
    let inches = |whole: i64| Inches::from_units(whole * 10_000);
    let at = |height, width| Measurement { height: inches(height), width: inches(width) };
    let charts = grade(&Design {
        gauge: Gauge { stitches_per_inch: "5.5".parse()?, rows_per_inch: "7".parse()? },
        // The cuff is a multiple of 4 stitches, plus 2.
        patterns: vec![Pattern {
            repeat: Repeat { stitches: 4, edge_stitches: 2 },
            max_filler: 0,
            marked_points: vec![0],
        }],
        // Shape on odd rows only, one stitch at each side.
        slopes: vec![SlopeRule { period: 2, offset: 1, max_step: 1 }],
        sizes: vec![vec![at(0, 8), at(16, 12)], vec![at(0, 9), at(17, 14)]],
    })?;

    assert_eq!(charts[0].rows[0].stitches, 46);
    assert_eq!(charts[0].points[0].width_error.to_string(), "0.3636");

    // Increase every 10th row from row 9, 4 times. Then every 12th row from row 51, 6 times.
    let rhythms = charts[0].slopes[0].iter().map(|r| (r.interval, r.first_row, r.times));
    assert_eq!(rhythms.collect::<Vec<_>>(), [(10, 9, 4), (12, 51, 6)]);
    Ok(())
}
```

## What it does

- **The matrix** is `charts[size].rows[row]`. Row 0 is the cast-on, which is point 0, at height 0.
  Each size has as many rows as it needs. Sizes can be in any order, and their outlines may cross.
- **Each measuring point goes on the nearest row,** except that a change of width waits for a
  permitted row. So draw an underarm as two widths at one height, and give that slope a large
  `max_step`.
- **A small change,** of less than a whole stitch at each side, waits only if the next permitted row
  is at most one `period` above its point's nearest row. Otherwise the point is placed as if the
  slope were straight, and the slope has no shaping. So a gentle curve stays within a period of its
  height, however finely it's drawn. But larger changes always wait, so **a steep curve can still
  grow,** as it does if more of its slopes change by a whole stitch at each side than it has
  permitted rows. And a ledge that's traced in many small changes is flattened, so draw it as one.
- **The counts are chosen for all sizes together,** to make the worst error in width as small as the
  rules below allow. With over twelve sizes, a quicker search may miss the very best fit. Errors have
  no upper limit, so read them: marked points that are too close to shape a repeat between them get
  the same count.
- **A design is refused** with a `Problem` if an outline is malformed, a marked point doesn't exist,
  or a slope is drawn at least a whole stitch steeper, at each side, than its rows can shape.
- **So is a run of slopes that's too steep as a whole.** A run is two or more consecutive slopes of
  one size. Its first and last both widen or both narrow, which is its direction, and each of those
  two has a permitted row. `RunTooSteep` gives the stitches at one side: `needed` is the drawn
  change in that direction from end to end, rounded down once, and `possible` is what the rows can
  shape on just the slopes that are drawn in that direction. It names the run where `needed` exceeds
  `possible` by most. Of those that tie, it takes the one that ends lowest, and then the shortest.
- **Lengths and gauges** have four decimal places. Lengths go up to 10,000 inches, gauges to 100 per
  inch, and the numbers in a repeat or a slope's rule to a million. Anything outside its range is
  rejected as `InvalidArgument`.

Ten sizes of a sweater take some milliseconds. The time grows faster than the design does: ten sizes
with a thousand points take about 6 seconds, and 400 sizes with seven points about 40. A row takes
32 bytes during the call and 16 after it, and a change of width may wait a whole `period` of rows,
so a short design with huge periods can ask for gigabytes. If designs come from strangers, limit the
call:

```rust
use std::time::Duration;
use stet_stitches::{grade, stet, Chart, Design, Problem};

fn grade_with_limits(design: &Design) -> Result<Vec<Chart>, stet::Error<Problem>> {
    stet::Limits::new().memory(64 << 20).time(Duration::from_secs(2)).run(|| grade(design))
}
```

## What's proved

These hold for every design, and for all charts that `grade` returns:

1. Each row's count is the previous count plus its shaping, once for each side. The cast-on has no
   shaping.
2. A marked row holds one or more whole repeats, plus the edge stitches.
3. A size that's drawn wider never has fewer stitches at the same measuring point.
4. A slope has at most two rhythms, one after the other, and they give exactly its rows' shaping.
   They differ by one permitted row in their interval or by one stitch in their step. The steeper
   comes first, and the last ends on the last permitted row. They only take several stitches at once
   if they use every permitted row.
5. Shaping falls only on permitted rows, and is never more than `max_step`.
6. A straight side has no shaping, a widening one no decreases, and a narrowing one no increases.
   Every row has at least one stitch, and at least the edge stitches.
7. Each reported error is the knitted width or height less the drawn one, to the nearest
   ten-thousandth of an inch.
8. Each point is on the row nearest to its height, or on the earliest row that it can have,
   whichever is higher. The earliest is the next permitted row above the point below. But it's that
   point's own row if the slope is straight, or if its change is small and the permitted row is more
   than one period above the nearest.
9. A design is refused exactly when it's malformed, marks a missing point, or has a slope or a run
   that's too steep. Its first problem is reported, with the right size, point, slope or run, and
   numbers.
10. With up to twelve sizes, no counts that keep these rules have a smaller worst error in width.
    With more, none that are all odd or all even do. And while each size stays odd or even, no count
    can come nearer to the drawing unless another is changed to be at least as far off as it was.
11. `grade` finishes, and doesn't panic on any design of up to 40,000 slopes and a trillion sizes.
    Beyond those, its only panic says that the charts would be too large for memory.
12. A small change of width never leaves its point more than one period above its nearest row,
    unless the point below is on the same row.
13. No design with a run that's too steep is graded.

The proofs stop here:

- Number 10 compares counts with the points on the rows that 8 gives them. Moving a point to another
  row might allow a better width.
- They set no limit on time or memory, and assume that neither runs out.
- They take Stet's standard library, such as its sort, to work as it says.

## What's only tested

- That where several choices of odd and even sizes have the same worst error, the lesser errors
  decide between them. Here an error on the narrow side is worse than an equal one on the wide side.
- With over twelve sizes, that making any one size odd instead of even, or the reverse, wouldn't
  lower the worst error.
- That ten sizes are graded quickly, even if they cross and are a million stitches wide, and so are
  thousands of points that share a few rows.
- The wording of each `Problem`.
- The Rust caller, and passing values to and from Rust. The ranges of its numbers are checked on
  every call.

## Where things are

| File | What it has |
|-|-|
| stitches.stet | `grade`, and the claims above |
| src/design.stet, src/refusals.stet | The input, the rows of its points, and refusals |
| src/runs.stet | The search for a run that's too steep |
| src/grading.stet | What the counts have to meet, and what makes them the best |
| src/counts.stet, src/solver.stet | The choice of counts at the measuring points |
| src/shaping.stet | A slope's rhythms |
| src/chart.stet | The rows and the errors |
| src/proofs/ | Lemmas |
| tests/ | Generated designs, small and extreme, checked against plain models |
| hosts/rust/ | The caller and its tests, which test/hosts.sh runs, with the Rust on this page |
