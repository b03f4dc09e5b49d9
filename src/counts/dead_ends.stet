// Finds which sizes are to blame when a choice of parities has no counts. A clash can be slow to
// find, and would otherwise be found again for each choice of the other sizes' parities.

part of counts

// Parities for just the sizes that are to blame, which leave no counts whatever the others have.
data DeadEnd {
  // By size, with none for each size that isn't blamed.
  parities: List<Int?>,
}

inline fn DeadEnd.blames(self, size: Size) -> Bool { @parities[size] is not none }

fn DeadEnd.is_reached_by(self, parities: [Int]) -> Bool {
  proved require @parities.size == parities.size

  parities.size.all_below(size => not @blames(size) or @parities[size] == parities[size])
}

// Takes the dead end that the size's other parity leads to. Since neither will do, the blame passes
// to the other sizes in both.
fn DeadEnd.merge(self, other: DeadEnd, size: Size) -> DeadEnd {
  proved require other.parities.size == @parities.size

  DeadEnd {
    parities: List.filled_by(@parities.size, at => {
      if at == size { none } else { @parities[at] else other.parities[at] }
    }),
  }
}

// Takes parities that have no counts within `tolerance`, and keeps just those of the sizes that are
// to blame. The sizes are cleared of blame in the given order, so it falls on the last ones.
fn find_dead_end(
  design: Design,
  solver: Solver,
  parities: [Int],
  tolerance: Tolerance,
  order: [Size],
) -> DeadEnd {
  proved require is_for(design, solver), are_parities(design, parities)
  proved require rules_out(design, parities, tolerance),
    every size in order { size < parities.size }
  claim is_dead_end(design, result, tolerance)
  claim every size, parity in result.parities { parity is none or parity == parities[size] }

  var dead_end = DeadEnd { parities: parities.map(parity => some(parity)) }

  // Few sizes are to blame, so it's quicker to clear many at once.
  var done = 0, batch = max(1, order.size / 2)
  while done < order.size {
    decreases (order.size - done, batch)

    var guess = copy dead_end
    for size in order[done..done + batch] { guess.parities[size] = none }
    if is_hopeless(design, solver, guess, tolerance) {
      dead_end = guess
    } else if batch > 1 {
      batch /= 2
      continue
    }

    done += batch
    batch = min(2 * batch, max(1, (order.size - done) / 2))
  }

  dead_end
}

// Returns whether the sizes that the guess blames have no counts, even without the others.
fn is_hopeless(design: Design, solver: Solver, guess: DeadEnd, tolerance: Tolerance) -> Bool {
  proved require is_for(design, solver), guess.is_for(design)
  claim if result { is_dead_end(design, guess, tolerance) }

  points = design.point_count()
  var cells = List.filled_by(design.sizes.size * points, at => match guess.parities[at / points] {
    some(parity) => make_cell(design, at / points, at % points, parity)
    none => Cell { ideal: design.drawn_stitches(at / points, at % points), least: 1, bands: [] }
  })

  pin_cells(design, edit cells)
  limits = solver.limits.filter(limit => {
    guess.blames(limit.cell / points) and guess.blames(limit.other / points)
  })

  partial = Solver.new(cells.size, limits)
  proof solver_speaks_for_some_sizes(design, partial, guess, cells, tolerance)
  partial.find_lowest(cells, tolerance) is none
}
