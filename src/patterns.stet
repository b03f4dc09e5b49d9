// Stitch patterns, and the counts that fit them.

import ./bands { Band }
import ./shaping { Count, PositiveCount }

// A pattern over "a multiple of 6 stitches plus 3" has 6 `stitches` and 3 `edge_stitches`.
pub data Repeat {
  stitches: PositiveCount,
  // The stitches outside the repeats, at both edges together.
  edge_stitches: Count,
}

pub data Pattern {
  repeat: Repeat,
  // The measuring points whose counts must fit the pattern.
  marked_points: List<Size>,
}

pub spec fn Pattern.fits(self, count: Int) -> Bool {
  count > @repeat.edge_stitches and (count - @repeat.edge_stitches) % @repeat.stitches == 0
}

// Returns the counts that fit, of those that are odd if `parity` is 1, or even if it's 0. The least
// is the band's start.
pub fn Pattern.band(self, parity: Int) -> Band? {
  proved require 0 <= parity <= 1
  claim every count: Int {
    if count % 2 == parity {
      @fits(count) == (result is some(band) and count >= band.start and band.has(count))
    }
  }

  Repeat { stitches, edge_stitches } = @repeat
  fewest = edge_stitches + stitches
  start = if fewest % 2 == parity { fewest } else { fewest + stitches }
  if start % 2 != parity { return none }
  Band { start, step: if stitches % 2 == 0 { stitches } else { 2 * stitches }, spread: 0 }
}
