// Finds which sizes are to blame when a choice of parities has no counts. A clash can be slow to
// find, and would otherwise be found again for each choice of the other sizes' parities.

part of counts

fn leads_to(parities: [Int], dead_end: [Int?]) -> Bool {
  proved require dead_end.size == parities.size

  parities.size.all_below(size => dead_end[size] is none or dead_end[size] == parities[size])
}

// Takes parities that have no counts within `tolerance`, and keeps just those of the sizes that are
// to blame. The sizes are cleared of blame in the given order, so it falls on the last ones.
fn find_dead_end(
  design: Design,
  solver: Solver,
  parities: [Int],
  tolerance: Tolerance,
  order: [Size],
) -> List<Int?> {
  proved require is_for(design, solver), are_parities(design, parities)
  proved require rules_out(design, parities, tolerance),
    every size in order { size < parities.size }
  claim is_dead_end(design, result, tolerance)
  claim every size, given in result { given is none or given == parities[size] }

  var blamed = parities.map(parity => some(parity))

  // Few sizes are to blame, so it's quicker to clear many at once.
  var done = 0, batch = max(1, order.size / 2)
  while done < order.size {
    decreases (order.size - done, batch)

    var fewer = copy blamed
    for size in order[done..done + batch] { fewer[size] = none }
    if is_hopeless(design, solver, fewer, tolerance) {
      blamed = fewer
    } else if batch > 1 {
      batch /= 2
      continue
    }

    done += batch
    batch = min(2 * batch, max(1, (order.size - done) / 2))
  }

  blamed
}

// Returns whether the sizes that are given a parity have no counts, even without the others.
fn is_hopeless(design: Design, solver: Solver, given: [Int?], tolerance: Tolerance) -> Bool {
  proved require is_for(design, solver), are_some_parities(design, given)
  claim if result { is_dead_end(design, given, tolerance) }

  points = design.point_count()
  var cells = List.filled_by(design.sizes.size * points, at => match given[at / points] {
    some(parity) => make_cell(design, at / points, at % points, parity)
    none => Cell { ideal: design.drawn_stitches(at / points, at % points), least: 1, bands: [] }
  })

  pin_cells(design, edit cells)
  limits = solver.limits.filter(limit => {
    given[limit.cell / points] is not none and given[limit.other / points] is not none
  })

  partial = Solver.new(cells.size, limits)
  proof solver_speaks_for_some_sizes(design, partial, given, cells, tolerance)
  partial.find_lowest(cells, tolerance) is none
}
