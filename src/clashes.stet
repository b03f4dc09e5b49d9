// Finds where the patterns clash, in a design that has no counts.

part proofs/clashes

import ./counts { is_cell_for, is_gain, is_loss, make_cell, slope_limits }
import ./design { Design, Problem }
import ./grading { Grading, Start, can_reach, can_shape, has_clash, has_no_counts, suits_point }
import ./patterns { filler_fits }
import ./solver { Cell, Limit, Rival, Solver, fit_within, max_tolerance }

// Takes the row of each measuring point, for each size.
pub fn find_clash(design: Design, point_rows: [List<Int>]) -> Problem {
  proved require design.are_placed(point_rows), has_no_counts(design)
  claim has_clash(design, result)

  for size, rows in point_rows {
    if not has_counts_up_to(design, size, rows, design.slopes.size) {
      return :patterns_clash(size, lowest_clash(design, size, rows))
    }
  }

  :sizes_clash
}

fn lowest_clash(design: Design, size: Size, rows: [Int]) -> Size {
  proved require design.is_placed(size, rows), not can_reach(design, size, design.slopes.size)
  claim result <= design.slopes.size and not can_reach(design, size, result)
  claim every point in 0..result { can_reach(design, size, point) }

  var low: Size = 0, high: Size = design.slopes.size
  while low < high {
    invariant low <= high <= design.slopes.size and not can_reach(design, size, high)
    decreases high - low

    middle = (low + high) / 2
    if has_counts_up_to(design, size, rows, middle) { low = middle + 1 } else { high = middle }
  }

  low
}

// Returns whether one size, taken alone, can have counts at points 0 to `last`.
fn has_counts_up_to(design: Design, size: Size, rows: [Int], last: Size) -> Bool {
  proved require design.is_placed(size, rows), last <= design.slopes.size
  claim result == can_reach(design, size, last)

  slopes = List.filled_by(last, slope => slope_limits(design, size, rows, slope, slope))
  solver = Solver.new(last + 1, slopes.map(slope => slope.gain) + slopes.map(slope => slope.loss))
  for parity in 0..2 {
    // No counts have a parity that's already been tried.
    invariant every start: Start {
      if start.suits(design, size, last) { start.counts[0] % 2 >= parity }
    }

    cells = List.filled_by(last + 1, point => make_cell(design, size, point, parity))
    if solver.find_lowest(cells, max_tolerance) is some(counts) {
      proof solution_suits(design, size, last, parity, solver, cells, Start { counts })
      return true
    }

    proof nothing_suits(design, size, last, parity, solver, cells)
  }

  false
}
