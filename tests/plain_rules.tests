// The rules that the tests' slow models share. They're written apart from the library's own, so
// that one slip can't change both.

import /src/chart { Chart }
import /src/design { Design }
import /src/patterns { Layout, Pattern }

pub fn fewest_allowed(piece: Design) -> Int {
  max(1, piece.patterns.map(pattern => Int(pattern.repeat.edge_stitches)).min() else 0)
}

pub fn fits_patterns(piece: Design, point: Int, count: Int) -> Bool {
  piece.patterns.all(
    pattern => not pattern.marked_points.has(point) or try_fillers(0, pattern, count) is not none
  )
}

// The least filler leaves room for the most repeats.
pub fn try_fillers(position: Size, pattern: Pattern, count: Int) -> Layout? {
  for filler in 0..=pattern.max_filler {
    inside = count - pattern.repeat.edge_stitches - 2 * filler
    if inside > 0 and inside % pattern.repeat.stitches == 0 {
      return Layout { pattern: position, repeats: inside / pattern.repeat.stitches, filler }
    }
  }

  none
}

// Returns how far a count is from the drawing, in hundred-millionths of a stitch.
pub fn distance(piece: Design, size: Int, point: Int, count: Int) -> Int {
  drawn = piece.sizes[size][point].width.units * piece.gauge.stitches_per_inch.units
  (count * 100_000_000 - drawn).abs()
}

pub fn worst_distance(piece: Design, charts: [Chart]) -> Int {
  var worst = 0
  for size, graded in charts {
    for point, knitted in graded.points {
      worst = max(worst, distance(piece, size, point, knitted.stitches))
    }
  }

  worst
}
