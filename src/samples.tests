// Helpers that make small designs for tests.

import ./design { Design, Gauge, Length, Measurement }
import ./patterns { Pattern, Repeat }
import ./shaping { SlopeRule }

// Takes each size's heights and widths. The gauge is one stitch and one row to the inch, and each
// odd row may shape one stitch at each side.
pub fn drawing(sizes: [List<(Length, Length)>]) -> Design {
  Design {
    gauge: Gauge { stitches_per_inch: 1, rows_per_inch: 1 },
    patterns: [],
    slopes: List.filled(sizes[0].size - 1, SlopeRule { period: 2, offset: 1, max_step: 1 }),
    sizes: sizes.map(outline => outline.map(((height, width)) => Measurement { height, width })),
    pins: [],
  }
}

pub fn pattern_of(
  stitches: Int,
  edge_stitches: Int,
  marked_points: [Size],
  max_filler: Int = 0,
) -> Pattern {
  Pattern { repeat: Repeat { stitches, edge_stitches }, max_filler, marked_points }
}
