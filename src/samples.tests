// Helpers that make small designs for tests.

import ./design { Design, Gauge, Length, Measurement, Pin }
import ./patterns { Pattern, Repeat }
import ./shaping { SlopeRule }

// One size's heights and widths, in inches.
pub type Outline = List<(Length, Length)>

// The gauge is one stitch and one row to the inch, and each odd row may shape one stitch at each
// side.
pub fn drawing(sizes: [Outline]) -> Design {
  Design {
    gauge: Gauge { stitches_per_inch: 1, rows_per_inch: 1 },
    patterns: [],
    slopes: List.filled(sizes[0].size - 1, SlopeRule { period: 2, offset: 1, max_step: 1 }),
    sizes: sizes.map(outline => outline.map(((height, width)) => Measurement { height, width })),
    pins: [],
  }
}

// Like `drawing`, but the gauge is 5 stitches and 8 rows to the inch.
pub fn piece_of(sizes: [Outline], patterns: [Pattern] = []) -> Design {
  Design { ..drawing(sizes), gauge: Gauge { stitches_per_inch: 5, rows_per_inch: 8 }, patterns }
}

pub fn pattern_of(
  stitches: Int,
  edge_stitches: Int,
  marked_points: [Size],
  max_filler: Int = 0,
) -> Pattern {
  Pattern { repeat: Repeat { stitches, edge_stitches }, max_filler, marked_points }
}

// Takes each pin's size, point and stitches.
pub fn pinned(piece: Design, pins: [(Int, Int, Int)]) -> Design {
  Design { ..piece, pins: pins.map(((size, point, stitches)) => Pin { size, point, stitches }) }
}
