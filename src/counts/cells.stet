// Makes the solver's cells. There's one for each size at each point, which says what counts it may
// have there.

part of counts

// A cell's position has to fit in a Size.
const max_cells = 1 << 56

fn cell_at(design: Design, size: Size, point: Size) -> Size {
  proved require cell_count(design) <= max_cells,
    size < design.sizes.size,
    point <= design.slopes.size
  claim result == place(design, size, point)

  size * design.point_count() + point
}

fn make_cells(design: Design, parities: [Int]) -> List<Cell> {
  proved require cell_count(design) <= max_cells,
    has_pinned_points(design),
    are_parities(design, parities)
  proved require every size in 0..design.sizes.size { design.has_every_point(size) }
  claim are_cells_for(design, parities, result)

  points = design.point_count()
  var cells = List.filled_by(design.sizes.size * points, at => {
    make_cell(design, at / points, at % points, parities[at / points])
  })

  pin_cells(design, edit cells)
  cells
}

pub fn make_cell(design: Design, size: Size, point: Size, parity: Int) -> Cell {
  proved require design.has_every_point(size), point <= design.slopes.size, 0 <= parity <= 1
  claim is_cell_for(design, size, point, parity, result)

  var cell = Cell {
    ideal: design.drawn_stitches(size, point),
    least: design.fewest_stitches(),
    bands: [Band { start: parity, step: 2, spread: 0 }],
  }

  for position, pattern in design.patterns {
    invariant every count: Int {
      cell.allows(count) == (count % 2 == parity and suits_before(design, point, count, position))
    }

    if not pattern.marked_points.has(point) { continue }

    // If no count of this parity fits the pattern, the cell allows none.
    band = pattern.band(parity) else return Cell { ..cell, least: max_stitches + 1 }
    cell.least = max(cell.least, band.start)
    cell.bands.push(band)
  }

  cell
}

fn pin_cells(design: Design, edit cells: List<Cell>) {
  proved require has_pinned_points(design), cells.size == cell_count(design)
  claim cells.size == old cells.size
  claim every at, cell in cells {
    is_narrowed(design, at, (old cells)[at], cell, design.pins.size)
  }

  for position, pin in design.pins {
    invariant every at, cell in cells { is_narrowed(design, at, (old cells)[at], cell, position) }

    // With so long a step, the band has no other count.
    only = Band { start: pin.stitches, step: max_stitches, spread: 0 }
    cells[cell_at(design, pin.size, pin.point)].bands.push(only)
  }
}
