// Turns a garment piece's outlines into row-by-row stitch counts for a range of sizes.

import ./src/chart { Chart, make_chart }
import ./src/counts { choose_counts }
import ./src/design { Design, Problem }

// Returns a chart for each size, in the design's order. Together they're the size-by-row matrix,
// in which each size has as many rows as its own height needs.
export fn grade(piece: Design) -> List<Chart> fails Problem {
  point_rows = piece.place_points()
  point_counts = choose_counts(piece, point_rows)
  List.filled_by(piece.sizes.size, size => {
    make_chart(piece, size, point_rows[size], point_counts[size])
  })
}
