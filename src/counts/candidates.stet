// Solves one choice of parities, and decides which of two solutions is better.

part of counts

// The best counts for one choice of parities.
data Candidate {
  // By size.
  parities: List<Int>,
  // By cell.
  counts: List<Int>,
  // The worst comes first, so the lesser of two such lists is the better fit.
  misfits: List<Int>,
}

fn Candidate.counts_by_size(self, design: Design) -> List<List<Int>> {
  proved require cell_count(design) <= max_cells, @is_measured(design)
  claim @gives(design, Grading { counts: result })

  List.filled_by(design.sizes.size, size => {
    List.filled_by(design.point_count(), point => @counts[cell_at(design, size, point)])
  })
}

fn fit(design: Design, solver: Solver, parities: [Int], tolerance: Tolerance) -> Candidate? {
  proved require is_for(design, solver), are_parities(design, parities)
  claim if result is some(found) { found.is_solved(design, solver) }
  claim rules_out(design, parities, if result is some(found) { found.worst() } else { tolerance })
  claim result is not none or design.sizes.size > 0

  cells = make_cells(design, parities)
  proof solver_speaks_for_design(design, solver, parities, cells, tolerance)
  counts = try solver.solve(cells, tolerance)
  found = Candidate { parities, counts, misfits: list_misfits(cells, counts) }
  proof solution_is_best(design, solver, cells, found)
  proof solution_is_settled(design, solver, cells, found)
  found
}

fn fit_default_parities(design: Design, solver: Solver, parity: Int) -> Candidate? {
  proved require is_for(design, solver), 0 <= parity <= 1
  claim if result is some(found) { found.is_solved(design, solver) } else { design.sizes.size > 0 }
  claim rules_out_default(design, parity, worst_of(result))
  claim if result is not none { rules_out_clash(design, solver) }

  solution = fit(design, solver, default_parities(design, parity), max_tolerance)
  proof solution_is_grading(design, solver, solution)
  solution
}

// The worst comes first.
fn list_misfits(cells: [Cell], counts: [Int]) -> List<Int> {
  proved require are_allowed(cells, counts)

  var misfits = List.filled_by(cells.size, at => cells[at].misfit(counts[at]))
  misfits.sort_by_int(misfit => -misfit)
  misfits
}

// Which of two candidates wins, if they have all the same misfits.
type Tie =
  // The one that's already held. The quicker search ends because it never moves without a gain.
  | keep_held
  // The one that's even in the last size where they differ. That's the one that the full search
  // lists first, so it can try a choice out of turn without changing its answer.
  | prefer_even

// Returns whether counts with these misfits and parities should replace those that are held. Every
// choice between two candidates is made here.
fn outranks(misfits: [Int], parities: [Int], held: Candidate, tie: Tie) -> Bool {
  if misfits != held.misfits { return misfits < held.misfits }
  match tie {
    :keep_held => false
    :prefer_even => parities.reversed() < held.parities.reversed()
  }
}

fn better_of(take held: Candidate?, take found: Candidate?, tie: Tie) -> Candidate? {
  is_better = match (held, found) {
    (some(one), some(other)) => outranks(other.misfits, other.parities, one, tie)
    else => held is none
  }

  if is_better { found } else { held }
}
