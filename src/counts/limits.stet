// Makes the solver's limits, which keep each slope knittable and the sizes in order.

part of counts

fn make_solver(design: Design, point_rows: [List<Int>]) -> Solver {
  proved require design.are_placed(point_rows), has_pinned_points(design)
  claim is_for(design, result) and limits_design(result.limits, design)

  if design.sizes.size > max_cells / design.point_count() { design.exceeds_memory() }
  Solver.new(design.sizes.size * design.point_count(), list_limits(design, point_rows))
}

fn list_limits(design: Design, point_rows: [List<Int>]) -> List<Limit> {
  proved require cell_count(design) <= max_cells, design.are_placed(point_rows)
  claim every limit in result { is_needed(design, limit) }
  claim every size in 0..design.sizes.size { limits_size(result, design, size, design.sizes.size) }

  var limits = List<Limit>()
  for size in 0..design.sizes.size {
    limits.append(shaping_limits(design, size, point_rows[size]))
    for other in 0..design.sizes.size { limits.append(order_limits(design, size, other)) }
  }

  limits
}

fn shaping_limits(design: Design, size: Size, rows: [Int]) -> List<Limit> {
  proved require cell_count(design) <= max_cells, design.is_placed(size, rows)
  claim every limit in result { is_needed(design, limit) }
  claim every slope in 0..design.slopes.size { limits_slope(result, design, size, slope) }

  var limits = List<Limit>()
  for slope in 0..design.slopes.size {
    bottom = cell_at(design, size, slope)
    SlopeLimits { gain, loss } = slope_limits(design, size, rows, slope, bottom)
    proof slope_limits_are_needed(design, size, slope)
    limits.push(gain)
    limits.push(loss)
  }

  limits
}

// How many stitches a slope may gain from its bottom to its top, and how many it may lose.
pub data SlopeLimits { gain: Limit, loss: Limit }

// A slope may change by as many stitches as its rows can shape, but only in the direction that's
// drawn. `bottom` is the cell of its lower point, and its upper point has the next one.
pub fn slope_limits(
  design: Design,
  size: Size,
  rows: [Int],
  slope: Size,
  bottom: Size,
) -> SlopeLimits {
  proved require design.is_placed(size, rows), slope < design.slopes.size, bottom < max_cells
  claim is_gain(design, size, slope, bottom, result.gain)
  claim is_loss(design, size, slope, bottom, result.loss)

  var gain = Limit { cell: bottom + 1, other: bottom, slack: 0 }
  var loss = Limit { cell: bottom, other: bottom + 1, slack: 0 }
  (below, above) = (design.sizes[size][slope].width, design.sizes[size][slope + 1].width)
  if above != below {
    reach = 2 * design.slopes[slope].capacity(rows[slope], rows[slope + 1])
    if above > below { gain.slack = reach } else { loss.slack = reach }
  }

  SlopeLimits { gain, loss }
}

// A size can't have more stitches than another, wherever it's drawn narrower.
fn order_limits(design: Design, size: Size, other: Size) -> List<Limit> {
  proved require cell_count(design) <= max_cells
  proved require design.has_every_point(size), design.has_every_point(other)
  claim every limit in result { is_needed(design, limit) }
  claim every point in 0..design.slopes.size + 1 {
    limits_order(result, design, size, other, point)
  }

  var limits = List<Limit>()
  for point in 0..design.point_count() {
    if design.sizes[size][point].width < design.sizes[other][point].width {
      (narrower, wider) = (cell_at(design, size, point), cell_at(design, other, point))
      limits.push(Limit { cell: narrower, other: wider, slack: 0 })
    }
  }

  limits
}
