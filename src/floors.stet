// Finds how well each size fits alone. The other sizes can only make it fit worse, so that's a
// floor on its misfits, which rules out most choices of parities without solving them.

part of counts

// A size's least misfits if it's even, and if it's odd, with the worst first.
data Floor { even: List<Int>, odd: List<Int> } where not even.is_empty() and not odd.is_empty()

fn Floor.misfits(self, parity: Int) -> [Int] {
  if parity == 0 { @even } else { @odd }
}

fn Floor.better_parity(self) -> Int { Int(@odd < @even) }

fn list_floors(design: Design, solver: Solver) -> List<Floor> {
  proved require is_for(design, solver)
  claim are_floors(design, result)

  even = make_cells(design, List.filled(design.sizes.size, 0))
  odd = make_cells(design, List.filled(design.sizes.size, 1))
  List.filled_by(design.sizes.size, size => Floor {
    even: fit_alone(design, solver, even, size),
    odd: fit_alone(design, solver, odd, size),
  })
}

// Takes the cells of all the sizes, and returns the least misfits of one, with the worst first.
fn fit_alone(design: Design, solver: Solver, cells: [Cell], size: Size) -> List<Int> {
  proved require is_for(design, solver), cells.size == cell_count(design), size < design.sizes.size
  claim result.size > 0
  claim every parity in 0..2 {
    if are_cells_of_size(design, size, parity, cells) { is_floor(design, size, parity, result[0]) }
  }

  (first, last) = (cell_at(design, size, 0), cell_at(design, size, design.slopes.size))
  (alone, own) = (solver.between(first, last), cells[first..last + 1])

  // Any counts at all fit better than none.
  counts = alone.solve(own, max_tolerance) else return [max_tolerance]
  list_misfits(own, counts)
}

// Returns false if the floors show that counts with these parities can't come before `best`.
fn could_outrank(design: Design, floors: [Floor], parities: [Int], best: Candidate) -> Bool {
  proved require are_floors(design, floors), are_parities(design, parities), best.misfits.size > 0
  claim result or rules_out(design, parities, best.worst())

  // The worst misfits usually decide it, and are far quicker to compare than all of them.
  var worst = 0
  for size, floor in floors { worst = max(worst, floor.misfits(parities[size])[0]) }
  if worst != best.misfits[0] { return worst < best.misfits[0] }

  var misfits = List<Int>()
  for size, floor in floors { misfits.extend(floor.misfits(parities[size])) }
  misfits.sort_by_int(misfit => -misfit)
  outranks(misfits, parities, best)
}
