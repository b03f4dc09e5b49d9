// Why no choice of parities that leads to a dead end has counts.

part of counts

// No counts with the blamed sizes' parities keep the rules with every misfit below `tolerance`.
spec fn is_dead_end(design: Design, dead_end: DeadEnd, tolerance: Int) -> Bool {
  dead_end.is_for(design) and every rival: Grading {
    not (is_rival(design, rival, tolerance) and dead_end.covers(rival))
  }
}

spec fn DeadEnd.is_for(self, design: Design) -> Bool {
  @parities.size == design.sizes.size and every entry in @parities {
    if entry is some(parity) { 0 <= parity <= 1 }
  }
}

spec fn DeadEnd.covers(self, rival: Grading) -> Bool {
  @parities.size == rival.counts.size and every size, entry in @parities {
    if entry is some(parity) { rival.parity(size) == parity }
  }
}

proof fn solver_speaks_for_some_sizes(
  design: Design,
  solver: Solver,
  guess: DeadEnd,
  cells: [Cell],
  tolerance: Int,
) {
  require is_for(design, solver), guess.is_for(design), cells.size == cell_count(design)
  require every at, cell in cells {
    (size, point) = (size_at(design, at), point_at(design, at))
    match guess.parities[size] {
      some(parity) => is_pinned_cell_for(design, at, parity, cell)
      none => cell.ideal == design.ideal_count(size, point) and every count in 1..max_stitches + 1 {
        if meets_pins(design, at, count, design.pins.size) { cell.allows(count) }
      }
    }
  }

  claim if solver.rules_out(cells, tolerance) { is_dead_end(design, guess, tolerance) }

  prove every rival: Grading {
    if is_rival(design, rival, tolerance) and guess.covers(rival) {
      not solver.rules_out(cells, tolerance)
    }
  } by {
    spec counts = flatten(design, rival).counts
    prove every at, cell in cells { cell.allows(counts[at]) } by {
      spec size = size_at(design, at)
      parity_is_kept(design, size, rival.counts[size], point_at(design, at))
    }
  }
}
