// The full search, which finds the best fit by solving or ruling out every choice of parities.

part of counts

// Each size doubles the time that it takes to try every choice of parities.
const max_sizes_for_full_search = 12

// Finding the solo fits takes about three solves, which only pays in a longer search.
const solves_before_solo_fits = 8

fn try_all_parities(design: Design, solver: Solver) -> Candidate? {
  proved require is_for(design, solver), design.sizes.size <= max_sizes_for_full_search
  claim if result is some(found) { found.is_solved(design, solver) } else { design.sizes.size > 0 }
  claim every rival: Grading { not is_rival(design, rival, worst_of(result)) }

  order = search_order(design)
  var best: Candidate? = none, dead_ends = List<DeadEnd>()
  var solves = 0, solo_fits: List<SoloFit>? = none
  for bits in 0..(1 << design.sizes.size) {
    invariant if best is some(found) { found.is_solved(design, solver) and bits > 0 }
    invariant if best is none and bits > 0 { design.sizes.size > 0 }
    invariant every dead_end in dead_ends { is_dead_end(design, dead_end, worst_of(best)) }
    invariant solves <= bits and if solo_fits is some(known) { are_solo_fits(design, known) }
    invariant every rival: Grading {
      not is_rival(design, rival, worst_of(best)) or parity_bits(rival, 0) >= bits
    }

    parities = List.filled_by(design.sizes.size, size => (bits >> size) % 2)
    proof bits_give_parities(design, bits)
    if dead_ends.any(dead_end => dead_end.is_reached_by(parities)) { continue }

    if solo_fits is some(known)
        and best is some(found)
        and not could_outrank(design, known, parities, found) {
      continue
    }

    tolerance = if best is some(found) { found.misfits[0] + 1 } else { max_tolerance }
    solved = fit(design, solver, parities, tolerance) else {
      dead_ends.push(find_dead_end(design, solver, parities, tolerance, order))
      continue
    }

    best = better_of(best, solved, :prefer_even)
    solves += 1
    if solves == solves_before_solo_fits {
      known = list_solo_fits(design, solver)

      // These parities are often the best, and then the solo fits rule out all the others.
      likely = known.map(solo => solo.better_parity())
      if fit(design, solver, likely, tolerance) is some(found) {
        best = better_of(best, found, :prefer_even)
      }

      solo_fits = known
    }
  }

  best
}
