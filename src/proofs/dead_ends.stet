// Why no choice of parities that leads to a dead end has counts.

part of counts

// No counts with the blamed sizes' parities keep the rules with every misfit below `tolerance`.
spec fn is_dead_end(design: Design, blamed: [Int?], tolerance: Int) -> Bool {
  are_some_parities(design, blamed) and every rival: Grading {
    not (is_rival(design, rival, tolerance) and follows(rival, blamed))
  }
}

spec fn are_some_parities(design: Design, blamed: [Int?]) -> Bool {
  blamed.size == design.sizes.size and every given in blamed {
    if given is some(parity) { 0 <= parity <= 1 }
  }
}

spec fn follows(rival: Grading, blamed: [Int?]) -> Bool {
  blamed.size == rival.counts.size and every size, given in blamed {
    if given is some(parity) { rival.parity(size) == parity }
  }
}

proof fn solver_speaks_for_some_sizes(
  design: Design,
  solver: Solver,
  given: [Int?],
  cells: [Cell],
  tolerance: Int,
) {
  require is_for(design, solver), are_some_parities(design, given), cells.size == cell_count(design)
  require every at, cell in cells {
    (size, point) = (size_at(design, at), point_at(design, at))
    match given[size] {
      some(parity) => is_pinned_cell_for(design, at, parity, cell)
      none => cell.ideal == design.ideal_count(size, point) and every count in 1..max_stitches + 1 {
        if meets_pins(design, at, count, design.pins.size) { cell.allows(count) }
      }
    }
  }

  claim if solver.rules_out(cells, tolerance) { is_dead_end(design, given, tolerance) }

  prove every rival: Grading {
    if is_rival(design, rival, tolerance) and follows(rival, given) {
      not solver.rules_out(cells, tolerance)
    }
  } by {
    spec counts = flatten(design, rival).counts
    prove every at, cell in cells { cell.allows(counts[at]) } by {
      spec size = size_at(design, at)
      parity_is_kept(design, size, rival.counts[size], point_at(design, at))
    }
  }
}
