// Why no size fits better among the others than it does alone.

part of counts

// No counts that give the size this parity keep the rules with every misfit below `tolerance`.
spec fn rules_out_size(design: Design, size: Int, parity: Int, tolerance: Int) -> Bool {
  0 <= size < design.sizes.size and every rival: Grading {
    not (is_rival(design, rival, tolerance) and rival.parity(size) == parity)
  }
}

spec fn are_solo_fits(design: Design, solo_fits: [SoloFit]) -> Bool {
  solo_fits.size == design.sizes.size and every size, solo in solo_fits {
    rules_out_size(design, size, 0, solo.even[0]) and rules_out_size(design, size, 1, solo.odd[0])
  }
}

proof fn solver_speaks_for_size(
  design: Design,
  solver: Solver,
  alone: Solver,
  size: Int,
  parity: Int,
  cells: [Cell],
  tolerance: Int,
) {
  require is_for(design, solver),
    0 <= size < design.sizes.size,
    cells.size == design.slopes.size + 1
  require alone.is_part_of(solver, place(design, size, 0)), alone.cell_count() == cells.size
  require every point, cell in cells {
    is_pinned_cell_for(design, place(design, size, point), parity, cell)
  }

  require alone.rules_out(cells, tolerance)
  claim rules_out_size(design, size, parity, tolerance)

  prove every rival: Grading {
    if is_rival(design, rival, tolerance) and rival.parity(size) == parity {
      not alone.rules_out(cells, tolerance)
    }
  } by {
    spec own = Rival { counts: rival.counts[size] }

    prove every point, cell in cells { cell.allows(own.counts[point]) } by {
      parity_is_kept(design, size, own.counts, point)
    }

    prove every limit in alone.limits { limit.is_met(own.counts) }
  }
}
