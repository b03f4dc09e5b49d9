// Solves one choice of parities, and decides which of two solutions is better.

part of counts

data Candidate {
  parities: List<Int>,
  counts: List<Int>,
  // The worst comes first, so the lesser of two such lists is the better fit.
  misfits: List<Int>,
}

fn fit(design: Design, solver: Solver, parities: [Int], tolerance: Tolerance) -> Candidate? {
  proved require is_for(design, solver), are_parities(design, parities)
  claim if result is some(found) { found.is_solved(design, solver) }
  claim rules_out(design, parities, if result is some(found) { found.worst() } else { tolerance })
  claim result is not none or design.sizes.size > 0

  cells = make_cells(design, parities)
  proof solver_speaks_for_design(design, solver, parities, cells, tolerance)
  counts = try solver.solve(cells, tolerance)
  found = Candidate { parities, counts, misfits: list_misfits(cells, counts) }
  proof solution_is_best(design, solver, cells, found)
  proof solution_is_settled(design, solver, cells, found)
  found
}

fn fit_one_parity(design: Design, solver: Solver, parity: Int) -> Candidate? {
  proved require is_for(design, solver), 0 <= parity <= 1
  claim if result is some(found) { found.is_solved(design, solver) } else { design.sizes.size > 0 }
  claim rules_out_parity(design, parity, worst_of(result))
  claim if result is not none { rules_out_clash(design, solver) }

  solution = fit(design, solver, one_parity(design, parity), max_tolerance)
  proof solution_is_grading(design, solver, solution)
  solution
}

// The worst comes first.
fn list_misfits(cells: [Cell], counts: [Int]) -> List<Int> {
  proved require are_allowed(cells, counts)

  var misfits = List.filled_by(cells.size, at => cells[at].misfit(counts[at]))
  misfits.sort_by_int(misfit => -misfit)
  misfits
}

// The better fit comes first. In a tie, it's the one that's even in the last size where they
// differ.
fn outranks(misfits: [Int], parities: [Int], other: Candidate) -> Bool {
  misfits < other.misfits
    or (misfits == other.misfits and parities.reversed() < other.parities.reversed())
}

// The first wins a tie.
fn better_of(take first: Candidate?, take second: Candidate?) -> Candidate? {
  is_better = match (first, second) {
    (some(one), some(other)) => other.misfits < one.misfits
    else => first is none
  }

  if is_better { second } else { first }
}

fn first_of(take best: Candidate?, take found: Candidate) -> Candidate {
  if best is some(kept) and not outranks(found.misfits, found.parities, kept) {
    kept
  } else {
    found
  }
}
