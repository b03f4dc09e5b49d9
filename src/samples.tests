// Helpers that make small designs for tests.

import ./design { Design, Gauge, Length, Measurement, Repeat }
import ./shaping { SlopeRule }

// Takes each size's heights and widths. The gauge is one stitch and one row to the inch, and each
// odd row may shape one stitch at each side.
pub fn drawing(sizes: [List<(Length, Length)>]) -> Design {
  Design {
    gauge: Gauge { stitches_per_inch: 1, rows_per_inch: 1 },
    repeat: Repeat { stitches: 1, edge_stitches: 0 },
    slopes: List.filled(sizes[0].size - 1, SlopeRule { period: 2, offset: 1, max_step: 1 }),
    marked_points: [],
    sizes: sizes.map(outline => outline.map(((height, width)) => Measurement { height, width })),
  }
}
