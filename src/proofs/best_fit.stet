// Why no counts fit better than those that are chosen: any that keep the rules also meet the
// solver's limits, so the solver would have found them when it was given their parities.

part of counts

spec fn Candidate.is_solved(self, design: Design, solver: Solver) -> Bool {
  @is_sound(design, solver) and @is_measured(design) and @is_settled(design)
}

spec fn Candidate.is_settled(self, design: Design) -> Bool {
  opaque

  every chosen: Grading { not @gives(design, chosen) or chosen.is_settled(design) }
}

spec fn Candidate.worst(self) -> Int { @misfits.first() else 0 }

// Any counts at all fit better than none.
spec fn worst_of(best: Candidate?) -> Int {
  if best is some(found) { found.worst() } else { max_tolerance }
}

spec fn Candidate.is_measured(self, design: Design) -> Bool {
  @counts.size == cell_count(design)
    and @misfits.size == @counts.size
    and are_digits(@misfits)
    and @parities.size == design.sizes.size
    and every size in 0..design.sizes.size {
      design.has_every_point(size) and every point in 0..design.slopes.size + 1 {
        misfit_of(design.ideal_count(size, point), @count(design, size, point)) <= @worst()
      }
    }
}

spec fn Candidate.loses_to(self, design: Design, rival: Grading) -> Bool {
  is_rival(design, rival, @worst())
}

spec fn is_rival(design: Design, rival: Grading, tolerance: Int) -> Bool {
  design.sizes.size > 0 and rival.keeps_rules(design) and rival.fits_within(design, tolerance)
}

// No counts with these parities keep the rules with every misfit below `tolerance`.
spec fn rules_out(design: Design, parities: [Int], tolerance: Int) -> Bool {
  every rival: Grading {
    not (is_rival(design, rival, tolerance) and has_parities(rival, parities))
  }
}

spec fn rules_out_default(design: Design, parity: Int, tolerance: Int) -> Bool {
  every rival: Grading {
    not (is_rival(design, rival, tolerance) and rival.unpinned_sizes_have(design, parity))
  }
}

spec fn has_parities(rival: Grading, parities: [Int]) -> Bool {
  parities.size == rival.counts.size
    and every size, parity in parities { rival.parity(size) == parity }
}

// The same counts, in the order of the solver's cells.
spec fn flatten(design: Design, rival: Grading) -> Rival {
  opaque

  require rival.is_complete(design)
  claim result.counts.size == cell_count(design)
  claim every at, count in result.counts {
    count == rival.counts[size_at(design, at)][point_at(design, at)]
  }

  Rival {
    counts: range_list(0, cell_count(design))
      .map(at => rival.counts[size_at(design, at)][point_at(design, at)]),
  }
}

// The limit asks no more than the rules do.
spec fn is_needed(design: Design, limit: Limit) -> Bool {
  opaque

  max(limit.cell, limit.other) < cell_count(design) and every rival: Grading {
    not rival.keeps_rules(design) or limit.is_met(flatten(design, rival).counts)
  }
}

spec fn has_pinned_points(design: Design) -> Bool {
  every pin in design.pins {
    pin.size < design.sizes.size and pin.point <= design.slopes.size
  }
}

spec fn is_for(design: Design, solver: Solver) -> Bool {
  (every size in 0..design.sizes.size { design.has_every_point(size) })
    and has_pinned_points(design)
    and solver.cell_count() == cell_count(design)
    and cell_count(design) <= max_cells
    and every limit in solver.limits { is_needed(design, limit) }
}

proof fn slope_limits_are_needed(design: Design, size: Int, slope: Int) {
  require design.has_every_point(size), 0 <= slope < design.slopes.size

  spec bottom = place(design, size, slope)
  claim every limit: Limit {
    if is_gain(design, size, slope, bottom, limit) or is_loss(design, size, slope, bottom, limit) {
      is_needed(design, limit)
    }
  }

  prove place(design, size, slope + 1) == bottom + 1
}

proof fn solver_accepts_rival(
  design: Design,
  solver: Solver,
  parities: [Int],
  cells: [Cell],
  rival: Grading,
) {
  require is_for(design, solver), are_cells_for(design, parities, cells)
  require rival.keeps_rules(design), has_parities(rival, parities)
  claim solver.accepts(cells, flatten(design, rival).counts)

  prove every at, cell in cells { cell.allows(flatten(design, rival).counts[at]) } by {
    parity_is_kept(
      design,
      size_at(design, at),
      rival.counts[size_at(design, at)],
      point_at(design, at),
    )
  }
}

proof fn parity_is_kept(design: Design, size: Int, counts: [Int], point: Int) {
  require design.has_every_point(size), suits_size(design, size, counts), 0 <= point < counts.size
  claim counts[point] % 2 == counts[0].floor_mod(2)

  if point > 0 { parity_is_kept(design, size, counts, point - 1) }
}

spec fn is_pinned_to(design: Design, size: Int, parity: Int) -> Bool {
  any pin in design.pins { pin.size == size and pin.stitches % 2 == parity }
}

proof fn pins_force_parity(design: Design) {
  claim every rival: Grading {
    if rival.keeps_rules(design) {
      every pin in design.pins { rival.parity(pin.size) == pin.stitches % 2 }
    }
  } by {
    prove every pin in design.pins { rival.parity(pin.size) == pin.stitches % 2 } by {
      parity_is_kept(design, pin.size, rival.counts[pin.size], pin.point)
    }
  }
}

spec fn all_must_have(design: Design, parity: Int) -> Bool {
  every rival: Grading {
    if rival.keeps_rules(design) {
      every size in 0..design.sizes.size { rival.parity(size) == parity }
    }
  }
}

proof fn even_repeat_forces_parity(design: Design, pattern: Pattern) {
  require design.has_marked_points(), design.patterns.has(pattern)
  require pattern.repeat.stitches % 2 == 0, pattern.marked_points.size > 0
  claim every rival: Grading {
    if rival.keeps_rules(design) {
      every size in 0..design.sizes.size { rival.parity(size) == pattern.repeat.edge_stitches % 2 }
    }
  } by {
    prove every size in 0..design.sizes.size {
      rival.parity(size) == pattern.repeat.edge_stitches % 2
    } by {
      parity_is_kept(design, size, rival.counts[size], pattern.marked_points[0])
    }
  }
}

proof fn solver_speaks_for_design(
  design: Design,
  solver: Solver,
  parities: [Int],
  cells: [Cell],
  tolerance: Int,
) {
  require is_for(design, solver), are_cells_for(design, parities, cells)
  claim if solver.rules_out(cells, tolerance) {
    design.sizes.size > 0 and rules_out(design, parities, tolerance)
  }

  prove every rival: Grading {
    if is_rival(design, rival, tolerance) and has_parities(rival, parities) {
      not solver.rules_out(cells, tolerance)
    }
  } by {
    solver_accepts_rival(design, solver, parities, cells, rival)
  }
}

// A smaller worst misfit would improve the count that fits worst, and that count is stuck.
proof fn solution_is_best(design: Design, solver: Solver, cells: [Cell], found: Candidate) {
  require is_for(design, solver), are_cells_for(design, found.parities, cells)
  require found.counts.size == cells.size, found.misfits.size == cells.size
  require every at in 0..cells.size { solver.is_stuck(cells, found.counts, at) }
  require fit_within(cells, found.counts, found.worst() + 1), are_digits(found.misfits)
  require cells.is_empty() or not fit_within(cells, found.counts, found.worst())
  claim found.is_measured(design) and rules_out(design, found.parities, found.worst())

  solver_speaks_for_design(design, solver, found.parities, cells, found.worst())
}

proof fn solution_is_settled(design: Design, solver: Solver, cells: [Cell], found: Candidate) {
  require is_for(design, solver), are_cells_for(design, found.parities, cells)
  require found.is_sound(design, solver)
  require every at in 0..cells.size { solver.is_stuck(cells, found.counts, at) }
  claim found.is_settled(design)

  prove every chosen: Grading {
    if found.gives(design, chosen) { chosen.is_settled(design) }
  } by {
    prove flatten(design, chosen).counts == found.counts
    prove every rival: Grading {
      if rival.keeps_rules(design) and rival.has_parities_of(chosen) {
        not rival.improves(design, chosen)
      }
    } by {
      solver_accepts_rival(design, solver, found.parities, cells, rival)
      rival_is_no_better(design, solver, cells, chosen, rival)
    }
  }
}

proof fn rival_is_no_better(
  design: Design,
  solver: Solver,
  cells: [Cell],
  chosen: Grading,
  rival: Grading,
) {
  require chosen.is_complete(design), rival.is_complete(design)

  spec ours = flatten(design, chosen).counts
  spec theirs = flatten(design, rival).counts

  require solver.accepts(cells, theirs)
  require every at, cell in cells {
    cell.ideal == design.ideal_count(size_at(design, at), point_at(design, at))
      and not solver.is_better_at(cells, theirs, ours, at)
  }

  claim not rival.improves(design, chosen)

  prove every size in 0..design.sizes.size {
    every point in 0..design.slopes.size + 1 { not rival.improves_at(design, chosen, size, point) }
  } by {
    spec at = place(design, size, point)
    prove misfit_of(cells[at].ideal, ours[at]) == chosen.misfit(design, size, point)
    prove solver.is_better_at(cells, theirs, ours, at)
  }
}

proof fn choice_is_best(design: Design, best: Candidate, chosen: Grading) {
  require best.is_measured(design), best.gives(design, chosen)
  require every rival: Grading {
    if best.loses_to(design, rival) {
      design.sizes.size > 12 and not rival.unpinned_sizes_agree(design)
    }
  }

  claim chosen.is_best(design)
}
