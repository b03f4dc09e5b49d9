// Why the solver finds counts for a size's first points just when the rules allow some.

part of clashes

spec fn limits_slopes(design: Design, size: Int, last: Int, limits: [Limit]) -> Bool {
  design.has_every_point(size)
    and 0 <= last <= design.slopes.size
    and limits.size == 2 * last
    and every at, limit in limits {
      if at < last {
        is_gain(design, size, at, at, limit)
      } else {
        is_loss(design, size, at - last, at - last, limit)
      }
    }
}

proof fn solution_suits(
  design: Design,
  size: Int,
  last: Int,
  parity: Int,
  solver: Solver,
  cells: [Cell],
  start: Start,
) {
  require limits_slopes(design, size, last, solver.limits), cells.size == last + 1
  require every point, cell in cells { is_cell_for(design, size, point, parity, cell) }
  require solver.accepts(cells, start.counts)
  claim can_reach(design, size, last)
}

proof fn nothing_suits(
  design: Design,
  size: Int,
  last: Int,
  parity: Int,
  solver: Solver,
  cells: [Cell],
) {
  require limits_slopes(design, size, last, solver.limits), cells.size == last + 1
  require every point, cell in cells { is_cell_for(design, size, point, parity, cell) }
  require solver.rules_out(cells, max_tolerance)
  claim every start: Start {
    if start.suits(design, size, last) { start.counts[0] % 2 != parity }
  } by {
    if start.counts[0] % 2 == parity {
      spec rival = Rival { counts: start.counts[..last + 1] }
      prove every point, cell in cells { cell.allows(rival.counts[point]) } by {
        start_keeps_parity(design, size, last, start, point)
      }

      prove solver.accepts(cells, rival.counts) and fit_within(cells, rival.counts, max_tolerance)
    }
  }
}

proof fn start_keeps_parity(design: Design, size: Int, last: Int, start: Start, point: Int) {
  require start.suits(design, size, last), 0 <= point <= last
  claim start.counts[point] % 2 == start.counts[0] % 2

  if point > 0 { start_keeps_parity(design, size, last, start, point - 1) }
}

// A rectangle of one repeat keeps every rule.
pub proof fn one_pattern_has_counts(design: Design) {
  require every size in 0..design.sizes.size { design.has_every_point(size) }
  require design.pins.is_empty()
  claim if design.patterns.size <= 1 { not has_no_counts(design) } by {
    spec count = if design.patterns.first() is some(only) {
      only.repeat.edge_stitches + only.repeat.stitches
    } else {
      1
    }

    prove every pattern in design.patterns { pattern.fits(count) } by {
      filler_fits(pattern, count, 0)
    }

    spec rectangle = Grading { counts: design.sizes.map(outline => outline.map(_ => count)) }
    prove rectangle.keeps_rules(design) and rectangle.unpinned_sizes_agree(design)
  }
}
