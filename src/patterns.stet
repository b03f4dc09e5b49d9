// Stitch patterns, and the counts that fit them.

import ./bands { Band }
import ./shaping { Count, PositiveCount }

// A pattern over "a multiple of 6 stitches plus 3" has 6 `stitches` and 3 `edge_stitches`.
pub data Repeat {
  stitches: PositiveCount,
  // The stitches outside the repeats, at both edges together.
  edge_stitches: Count,
}

pub data Pattern {
  repeat: Repeat,
  // The most plain stitches that may be added at each side.
  max_filler: Count,
  // The measuring points whose counts must fit the pattern.
  marked_points: List<Size>,
}

spec fn Repeat.fits_whole(self, count: Int) -> Bool {
  count > @edge_stitches and (count - @edge_stitches) % @stitches == 0
}

pub spec fn Pattern.fits(self, count: Int) -> Bool {
  opaque

  any filler in 0..@max_filler + 1 { @repeat.fits_whole(count - 2 * filler) }
}

// Returns the counts that fit, of those that are odd if `parity` is 1, or even if it's 0. The least
// is the band's start.
pub fn Pattern.band(self, parity: Int) -> Band? {
  proved require 0 <= parity <= 1
  claim every count: Int {
    if count % 2 == parity {
      @fits(count) == (result is some(band) and count >= band.start and band.has(count))
    }
  }

  Repeat { stitches, edge_stitches } = @repeat
  fewest = edge_stitches + stitches
  start = if fewest % 2 == parity { fewest } else { fewest + stitches }
  if start % 2 != parity { return none }
  step = if stitches % 2 == 0 { stitches } else { 2 * stitches }
  Band { start, step, spread: 2 * @max_filler }
}
