// The full search, which finds the best fit by solving or ruling out every choice of parities.

part of counts

// Each size doubles the time that it takes to try every choice of parities.
const max_sizes_for_full_search = 12

// Finding the solo fits takes about three solves, which only pays in a longer search.
const solves_before_solo_fits = 8

fn can_search_fully(design: Design) -> Bool {
  proved require design.has_marked_points()

  design.sizes.size <= max_sizes_for_full_search or forced_parity(design) is not none
}

fn search_fully(design: Design, solver: Solver) -> Candidate? {
  proved require is_for(design, solver), design.has_marked_points(), can_search_fully(design)
  claim if result is some(found) { found.is_solved(design, solver) } else { not can_grade(design) }
  claim every rival: Grading { not is_rival(design, rival, worst_of(result)) }
  claim if result is not none and design.sizes.size > 12 { rules_out_clash(design, solver) }

  match forced_parity(design) {
    some(parity) => fit_default_parities(design, solver, parity)
    none => try_all_parities(design, solver)
  }
}

fn try_all_parities(design: Design, solver: Solver) -> Candidate? {
  proved require is_for(design, solver), design.sizes.size <= max_sizes_for_full_search
  claim if result is some(found) { found.is_solved(design, solver) } else { design.sizes.size > 0 }
  claim every rival: Grading { not is_rival(design, rival, worst_of(result)) }

  var search = FullSearch { order: search_order(design) }
  var choice: Size = 0, solves = 0
  while choice < choice_count(design) and solves < solves_before_solo_fits {
    invariant search.has_passed(design, solver, choice) and solves <= choice
    decreases (1 << design.sizes.size) - choice

    parities = parities_of(design, choice)
    if not search.is_blocked(parities) and search.try_parities(design, solver, parities) {
      solves += 1
    }

    choice += 1
  }

  if choice < choice_count(design) { search.finish_by_solo_fits(design, solver, choice) }
  search.best
}

fn choice_count(design: Design) -> Size {
  proved require design.sizes.size <= max_sizes_for_full_search

  1 << design.sizes.size
}

// A choice is a number, with a bit set for each size that's odd.
fn parities_of(design: Design, choice: Size) -> List<Int> {
  proved require design.sizes.size <= max_sizes_for_full_search
  claim are_parities(design, result)
  claim every rival: Grading {
    if rival.is_complete(design) and parity_bits(rival, 0) == choice { has_parities(rival, result) }
  }

  proof bits_give_parities(design, choice)
  List.filled_by(design.sizes.size, size => (choice >> size) % 2)
}

// What has been learned from the choices so far.
data FullSearch {
  // The order in which sizes are cleared of blame for a dead end.
  order: List<Size>,
  best: Candidate? = none,
  // No choice that reaches one of these has a worst misfit as small as the best's.
  dead_ends: List<DeadEnd> = [],
}

fn FullSearch.is_blocked(self, parities: [Int]) -> Bool {
  proved require every dead_end in @dead_ends { dead_end.parities.size == parities.size }

  @dead_ends.any(dead_end => dead_end.is_reached_by(parities))
}

// Keeps the counts for these parities if they're the best so far. If none have a worst misfit as
// small as the best's, it keeps the dead end instead, and returns false.
fn FullSearch.try_parities(edit self, design: Design, solver: Solver, parities: [Int]) -> Bool {
  proved require @is_sound(design, solver), are_parities(design, parities)
  proved require @best is none or design.sizes.size > 0
  claim @is_sound(design, solver) and (@best is not none or design.sizes.size > 0)
  claim worst_of(@best) <= worst_of(old @best) and rules_out(design, parities, worst_of(@best))

  tolerance = if @best is some(best) { best.misfits[0] + 1 } else { max_tolerance }
  found = fit(design, solver, parities, tolerance) else {
    @dead_ends.push(find_dead_end(design, solver, parities, tolerance, @order))
    return false
  }

  @best = better_of(@best.take(), found, :prefer_even)
  true
}

// Of the choices from `first` on, tries only those that the solo fits don't rule out.
fn FullSearch.finish_by_solo_fits(edit self, design: Design, solver: Solver, first: Size) {
  proved require @has_passed(design, solver, first), 0 < first < 1 << design.sizes.size
  claim @has_passed(design, solver, 1 << design.sizes.size)

  solo_fits = list_solo_fits(design, solver)

  // These parities are often the best, and then the solo fits rule out all the others.
  likely = solo_fits.map(solo => solo.better_parity())
  if not @is_blocked(likely) { _ = @try_parities(design, solver, likely) }

  for choice in first..choice_count(design) {
    invariant @has_passed(design, solver, choice)

    parities = parities_of(design, choice)
    if @is_blocked(parities) { continue }
    if @best is some(best) and not could_outrank(design, solo_fits, parities, best) { continue }
    _ = @try_parities(design, solver, parities)
  }
}
