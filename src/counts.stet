// Chooses the stitch count at each measuring point, for all of the sizes together.
//
// Shaping is the same on both sides, so a size's counts are all odd or all even. That's its parity,
// which is 1 or 0. Once each size has one, the solver finds the best counts. So the searches here
// are over parities: the full search where there are few choices, and otherwise the quicker one.

part counts/cells, counts/limits, counts/parities, counts/candidates, counts/dead_ends
part counts/full_search, counts/solo_fits
part counts/quick_search, counts/backtracking
part proofs/counts, proofs/best_fit, proofs/dead_ends
part proofs/full_search, proofs/solo_fits
part proofs/quick_search, proofs/backtracking

import ./bands { Band, max_stitches }
import ./design { Design }
import ./grading { Grading, can_grade, can_shape, has_no_counts, suits_point, suits_size }
import ./patterns { Pattern }
import ./solver {
  Cell, Limit, Rival, Solver, Tolerance, are_allowed, fit_within, max_tolerance, misfit_of,
}

// Takes a design with no pins, and the row of each measuring point, for each size. Returns the
// count there, or none if the patterns clash.
pub fn choose_counts(design: Design, point_rows: [List<Int>]) -> List<List<Int>>? {
  proved require design.are_placed(point_rows), design.has_marked_points(), design.pins.is_empty()
  claim (result is none) == has_no_counts(design)
  claim if result is some(counts) { Grading { counts }.keeps_rules(design) }

  // Without this `every`, the prover won't attempt the claim that `grade` never panics.
  claim every graded: Grading {
    if result is some(counts) and graded.counts == counts {
      graded.is_best(design) and graded.is_settled(design)
    }
  }

  solver = make_solver(design, point_rows)
  best = try if can_search_fully(design) {
    search_fully(design, solver)
  } else {
    search_quickly(design, solver)
  }

  chosen = best.counts_by_size(design)
  proof choice_keeps_rules(design, solver, best, Grading { counts: chosen })
  proof choice_is_best(design, best, Grading { counts: chosen })
  chosen
}

// The same, for a design with pins. `given` has the counts that were chosen without them, and if
// those meet the pins, these fit no worse. Returns none if no counts meet the pins.
pub fn choose_pinned_counts(
  design: Design,
  point_rows: [List<Int>],
  given: [List<Int>],
) -> List<List<Int>>? {
  proved require design.are_placed(point_rows), design.has_marked_points()
  proved require Grading { counts: given }.is_complete(design)
  claim if result is none { not can_grade(design) }
  claim if result is some(counts) { Grading { counts }.keeps_rules(design) }
  claim every graded: Grading {
    if result is some(counts) and graded.counts == counts {
      graded.is_best(design) and graded.is_settled(design)
    }
  }

  claim if result is some(counts) and Grading { counts: given }.keeps_rules(design) {
    not Grading { counts: given }.beats(design, Grading { counts })
  }

  if not pinned_points_exist(design) { return none }
  solver = make_solver(design, point_rows)
  best = try if can_search_fully(design) {
    search_fully(design, solver)
  } else {
    search_quickly_with_pins(design, solver, given)
  }

  chosen = best.counts_by_size(design)
  proof choice_keeps_rules(design, solver, best, Grading { counts: chosen })
  proof choice_is_best(design, best, Grading { counts: chosen })
  chosen
}

// Returns whether any counts keep the rules, which is quicker than choosing the best.
pub fn has_counts(design: Design, point_rows: [List<Int>]) -> Bool {
  proved require design.are_placed(point_rows), design.has_marked_points()
  claim result == can_grade(design)

  if not pinned_points_exist(design) { return false }
  solver = make_solver(design, point_rows)
  found = fit_any_parities(design, solver, forced_parity(design) else 0)
  proof solution_is_grading(design, solver, found)
  found is not none
}

fn pinned_points_exist(design: Design) -> Bool {
  claim result == has_pinned_points(design)
  claim result or not can_grade(design)

  design.pins.all(pin => pin.size < design.sizes.size and pin.point <= design.slopes.size)
}
