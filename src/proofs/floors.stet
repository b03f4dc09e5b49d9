// Why no size fits better among the others than it does alone.

part of counts

// No counts that give the size this parity keep the rules with every misfit below `tolerance`.
spec fn is_floor(design: Design, size: Int, parity: Int, tolerance: Int) -> Bool {
  0 <= size < design.sizes.size and every rival: Grading {
    not (is_rival(design, rival, tolerance) and rival.parity(size) == parity)
  }
}

spec fn are_floors(design: Design, floors: [Floor]) -> Bool {
  floors.size == design.sizes.size and every size, floor in floors {
    is_floor(design, size, 0, floor.even[0]) and is_floor(design, size, 1, floor.odd[0])
  }
}

proof fn solver_speaks_for_size(
  design: Design,
  solver: Solver,
  alone: Solver,
  size: Int,
  parity: Int,
  cells: [Cell],
  tolerance: Int,
) {
  require is_for(design, solver),
    0 <= size < design.sizes.size,
    cells.size == design.slopes.size + 1
  require alone.is_part_of(solver, place(design, size, 0)), alone.cell_count() == cells.size
  require every point, cell in cells {
    is_pinned_cell_for(design, place(design, size, point), parity, cell)
  }

  require alone.rules_out(cells, tolerance)
  claim is_floor(design, size, parity, tolerance)

  prove every rival: Grading {
    if is_rival(design, rival, tolerance) and rival.parity(size) == parity {
      not alone.rules_out(cells, tolerance)
    }
  } by {
    spec own = Rival { counts: rival.counts[size] }

    prove every point, cell in cells { cell.allows(own.counts[point]) } by {
      parity_is_kept(design, size, own.counts, point)
    }

    prove every limit in alone.limits { limit.is_met(own.counts) }
  }
}
