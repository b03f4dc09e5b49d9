// Why the solver's loops end.

part of solver

// No count can be pushed below zero, or up past the largest tolerance.
spec fn room_to_push(counts: [Int], direction: Direction) -> Int {
  counts.sum(count => if direction == :up { 100 * max_input - count } else { count })
}

// Any misfit that has grown is still below `tolerance`.
spec fn only_worsen_within(cells: [Cell], before: [Int], after: [Int], tolerance: Int) -> Bool {
  before.size == cells.size and after.size == cells.size and every at, cell in cells {
    misfit_of(cell.ideal, after[at]) <= max(tolerance - 1, misfit_of(cell.ideal, before[at]))
  }
}

// Weighs the misfits of the cells before `end`, so that one outweighs all that are smaller.
spec fn badness(cells: [Cell], counts: [Int], end: Int) -> Int {
  opaque

  require counts.size == cells.size, 0 <= end <= cells.size
  claim result >= 0

  if end == 0 { return 0 }
  badness(cells, counts, end - 1) + weight(cells, misfit_of(cells[end - 1].ideal, counts[end - 1]))
}

spec fn weight(cells: [Cell], misfit: Int) -> Int {
  claim result >= 1

  (cells.size + 1).power(misfit)
}

proof fn move_lowers_badness(cells: [Cell], before: [Int], after: [Int], at: Int) {
  require before.size == cells.size, 0 <= at < cells.size

  spec misfit = misfit_of(cells[at].ideal, before[at])

  require only_worsen_within(cells, before, after, misfit),
    misfit_of(cells[at].ideal, after[at]) < misfit

  claim badness(cells, after, cells.size) < badness(cells, before, cells.size)

  move_adds_little(cells, before, after, at, cells.size)
}

proof fn move_adds_little(cells: [Cell], before: [Int], after: [Int], at: Int, end: Int) {
  require before.size == cells.size, 0 <= at < cells.size, 0 <= end <= cells.size

  spec misfit = misfit_of(cells[at].ideal, before[at])

  require only_worsen_within(cells, before, after, misfit),
    misfit_of(cells[at].ideal, after[at]) < misfit
  decreases end

  claim badness(cells, after, end) + (if at < end { weight(cells, misfit) } else { 0 })
    <= badness(cells, before, end) + end * weight(cells, misfit - 1)

  if end > 0 {
    spec new = misfit_of(cells[end - 1].ideal, after[end - 1])
    move_adds_little(cells, before, after, at, end - 1)
    power_grows_with_exponent(cells.size + 1, new, misfit - 1)
    power_grows_with_exponent(cells.size + 1, new, misfit_of(cells[end - 1].ideal, before[end - 1]))
  }
}
