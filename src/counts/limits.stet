// Makes the solver's limits, which keep each slope knittable and the sizes in order.

part of counts

// Returns none if a pin's size or point doesn't exist.
fn make_solver(design: Design, point_rows: [List<Int>]) -> Solver? {
  proved require design.are_placed(point_rows)
  claim if result is some(solver) {
    is_for(design, solver) and limits_design(solver.limits, design)
  }

  claim if result is none { not design.pins.is_empty() and not can_grade(design) }

  if design.sizes.size > max_cells / design.point_count() { design.exceeds_memory() }
  if design.pins.any(pin => pin.size >= design.sizes.size or pin.point > design.slopes.size) {
    return none
  }

  Solver.new(design.sizes.size * design.point_count(), list_limits(design, point_rows))
}

fn list_limits(design: Design, point_rows: [List<Int>]) -> List<Limit> {
  proved require cell_count(design) <= max_cells, design.are_placed(point_rows)
  claim every limit in result { is_needed(design, limit) }
  claim every size in 0..design.sizes.size { limits_size(result, design, size, design.sizes.size) }

  var limits = List<Limit>()
  for size in 0..design.sizes.size {
    limits.append(slope_limits(design, size, point_rows[size]))
    for other in 0..design.sizes.size { limits.append(order_limits(design, size, other)) }
  }

  limits
}

fn slope_limits(design: Design, size: Size, rows: [Int]) -> List<Limit> {
  proved require cell_count(design) <= max_cells, design.is_placed(size, rows)
  claim every limit in result { is_needed(design, limit) }
  claim every slope in 0..design.slopes.size { limits_slope(result, design, size, slope) }

  var limits = List<Limit>()
  for slope in 0..design.slopes.size {
    (bottom, top) = (cell_at(design, size, slope), cell_at(design, size, slope + 1))
    gain = most_change(design, size, rows, slope, 1)
    loss = most_change(design, size, rows, slope, -1)
    proof slope_limits_are_needed(design, size, slope)
    limits.push(Limit { cell: top, other: bottom, slack: gain })
    limits.push(Limit { cell: bottom, other: top, slack: loss })
  }

  limits
}

// Returns the most stitches that a slope may gain if `direction` is 1, or lose if it's -1. That's
// as many as its rows can shape, but only in the direction that's drawn.
pub fn most_change(design: Design, size: Size, rows: [Int], slope: Size, direction: Int) -> Size {
  proved require design.is_placed(size, rows), slope < design.slopes.size
  claim result
    == if design.direction(size, slope) == direction {
      2 * design.shaping_possible(size, slope)
    } else {
      0
    }

  outline = design.sizes[size]
  if (outline[slope + 1].width.units - outline[slope].width.units).sign() != direction { return 0 }
  2 * design.slopes[slope].capacity(rows[slope], rows[slope + 1])
}

// A size can't have more stitches than another, wherever it's drawn narrower.
fn order_limits(design: Design, size: Size, other: Size) -> List<Limit> {
  proved require cell_count(design) <= max_cells
  proved require design.has_every_point(size), design.has_every_point(other)
  claim every limit in result { is_needed(design, limit) }
  claim every point in 0..design.slopes.size + 1 {
    limits_order(result, design, size, other, point)
  }

  var limits = List<Limit>()
  for point in 0..design.point_count() {
    if design.sizes[size][point].width < design.sizes[other][point].width {
      (narrower, wider) = (cell_at(design, size, point), cell_at(design, other, point))
      limits.push(Limit { cell: narrower, other: wider, slack: 0 })
    }
  }

  limits
}
