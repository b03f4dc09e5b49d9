// Chooses the stitch count at each measuring point, for all of the sizes together.
//
// Shaping is the same on both sides, so a size's counts are all odd or all even. That's its parity,
// which is 1 or 0. Once each size has one, the solver finds the best counts.

part counts/cells, counts/limits, counts/parities, counts/candidates
part counts/full_search
part counts/solo_fits
part counts/quick_search
part counts/backtracking
part counts/dead_ends
part proofs/counts, proofs/best_fit
part proofs/full_search
part proofs/solo_fits
part proofs/quick_search
part proofs/backtracking
part proofs/dead_ends

import ./bands { Band, max_stitches }
import ./design { Design }
import ./grading { Grading, can_grade, can_shape, has_no_counts, suits_point, suits_size }
import ./patterns { Pattern }
import ./solver {
  Cell, Limit, Rival, Solver, Tolerance, are_allowed, fit_within, max_tolerance, misfit_of,
}

// Takes the row of each measuring point, for each size, and returns the count there. Returns none
// if the patterns or the pins leave no counts. `unpinned` has those that it chose without the pins.
pub fn choose_counts(
  design: Design,
  point_rows: [List<Int>],
  unpinned: List<List<Int>>? = none,
) -> List<List<Int>>? {
  proved require design.are_placed(point_rows), design.has_marked_points()
  proved require if unpinned is some(counts) { Grading { counts }.is_complete(design) }
  claim if result is some(counts) { Grading { counts }.keeps_rules(design) }
  claim if design.pins.is_empty() { (result is none) == has_no_counts(design) }
  claim if result is none and not design.pins.is_empty() { not can_grade(design) }

  // Without this `every`, the prover won't attempt the claim that `grade` never panics.
  claim every graded: Grading {
    if result is some(counts) and graded.counts == counts {
      graded.is_best(design) and graded.is_settled(design)
    }
  }

  claim if result is some(counts) and unpinned is some(earlier) {
    not (Grading { counts: earlier }.keeps_rules(design)
      and Grading { counts: earlier }.beats(design, Grading { counts }))
  }

  solver = try make_solver(design, point_rows)
  var best = try choose_parities(design, solver)

  // Pins change where the quicker search starts, so it may miss the counts that it found before.
  if design.sizes.size > max_sizes_for_full_search and unpinned is some(counts) {
    best = try better_of(recover_given_counts(design, solver, counts), best, :keep_held)
  }

  chosen = List.filled_by(design.sizes.size, size => {
    List.filled_by(design.point_count(), point => best.counts[cell_at(design, size, point)])
  })

  proof choice_keeps_rules(design, solver, best, Grading { counts: chosen })
  proof choice_is_best(design, best, Grading { counts: chosen })
  chosen
}

// Returns whether any counts keep the rules, which is quicker than choosing the best.
pub fn has_counts(design: Design, point_rows: [List<Int>]) -> Bool {
  proved require design.are_placed(point_rows), design.has_marked_points()
  claim result == can_grade(design)

  solver = make_solver(design, point_rows) else return false
  found = fit_any_parities(design, solver, default_parities(design, forced_parity(design) else 0))
  proof solution_is_grading(design, solver, found)
  found is not none
}

fn choose_parities(design: Design, solver: Solver) -> Candidate? {
  proved require is_for(design, solver), design.has_marked_points()
  claim if result is some(found) { found.is_solved(design, solver) } else { design.sizes.size > 0 }
  claim every rival: Grading {
    if is_rival(design, rival, worst_of(result)) {
      design.sizes.size > 12 and not rival.unpinned_sizes_agree(design)
    }
  }

  claim if result is none and not design.pins.is_empty() { not can_grade(design) }
  claim if result is not none and design.pins.is_empty() and design.sizes.size > 12 {
    rules_out_clash(design, solver)
  }

  if forced_parity(design) is some(parity) {
    fit_default_parities(design, solver, parity)
  } else if design.sizes.size <= max_sizes_for_full_search {
    try_all_parities(design, solver)
  } else {
    from_even = mix_parities(design, solver, 0)

    // With pins, that has already looked for any parities at all.
    if from_even is none and not design.pins.is_empty() { return none }
    better_of(from_even, mix_parities(design, solver, 1), :keep_held)
  }
}
