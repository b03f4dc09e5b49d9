// Finds how well each size fits alone. The other sizes can only make it fit worse, so this rules
// out most choices of parities without solving them.

part of counts

// The least misfits that a size has alone if it's even, and if it's odd, with the worst first.
data SoloFit { even: List<Int>, odd: List<Int> } where not even.is_empty() and not odd.is_empty()

fn SoloFit.misfits(self, parity: Int) -> [Int] {
  if parity == 0 { @even } else { @odd }
}

fn SoloFit.better_parity(self) -> Int { Int(@odd < @even) }

fn list_solo_fits(design: Design, solver: Solver) -> List<SoloFit> {
  proved require is_for(design, solver)
  claim are_solo_fits(design, result)

  even = make_cells(design, List.filled(design.sizes.size, 0))
  odd = make_cells(design, List.filled(design.sizes.size, 1))
  List.filled_by(design.sizes.size, size => {
    (first, last) = (cell_at(design, size, 0), cell_at(design, size, design.slopes.size))
    alone = solver.between(first, last)
    solo = SoloFit {
      even: least_misfits(alone, even[first..last + 1]),
      odd: least_misfits(alone, odd[first..last + 1]),
    }

    proof solver_speaks_for_size(
      design,
      solver,
      alone,
      size,
      0,
      even[first..last + 1],
      solo.even[0],
    )
    proof solver_speaks_for_size(design, solver, alone, size, 1, odd[first..last + 1], solo.odd[0])
    solo
  })
}

fn least_misfits(solver: Solver, cells: [Cell]) -> List<Int> {
  proved require cells.size == solver.cell_count(), cells.size > 0
  claim result.size > 0 and solver.rules_out(cells, result[0])

  // Any counts at all fit better than none.
  counts = solver.solve(cells, max_tolerance) else return [max_tolerance]
  list_misfits(cells, counts)
}

// Returns false if the solo fits show that counts with these parities can't come before `best`.
fn could_outrank(design: Design, solo_fits: [SoloFit], parities: [Int], best: Candidate) -> Bool {
  proved require are_solo_fits(design, solo_fits),
    are_parities(design, parities),
    best.misfits.size > 0
  claim result or rules_out(design, parities, best.worst())

  // The worst misfits usually decide it, and are far quicker to compare than all of them.
  var worst = 0
  for size, solo in solo_fits {
    invariant rules_out(design, parities, worst)

    worst = max(worst, solo.misfits(parities[size])[0])
  }

  if worst != best.misfits[0] { return worst < best.misfits[0] }

  var misfits = List<Int>()
  for size, solo in solo_fits { misfits.extend(solo.misfits(parities[size])) }
  outranks(misfits.sorted().reversed(), parities, best, :prefer_even)
}
