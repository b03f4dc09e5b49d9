// Chooses the stitch count at each measuring point, for all of the sizes together.
//
// Shaping is the same on both sides, so a size's counts are all odd or all even. That's its parity,
// which is 1 or 0. Once each size has one, the solver finds the best counts.

part counts/cells, counts/limits, counts/backtracking, counts/floors
part proofs/counts, proofs/best_fit, proofs/backtracking, proofs/floors

import ./bands { Band, max_stitches }
import ./design { Design }
import ./grading { Grading, can_grade, can_shape, has_no_counts, suits_point, suits_size }
import ./patterns { Pattern }
import ./solver {
  Cell, Limit, Rival, Solver, Tolerance, are_allowed, fit_within, max_tolerance, misfit_of,
}

// Each size doubles the time that it takes to try every choice of parities.
const max_sizes_for_full_search = 12

// Finding the sizes' floors takes about three solves, which only pays in a longer search.
const solves_before_floors = 8

data Candidate {
  parities: List<Int>,
  counts: List<Int>,
  // The worst comes first, so the lesser of two such lists is the better fit.
  misfits: List<Int>,
}

// Takes the row of each measuring point, for each size, and returns the count there. Returns none
// if the patterns or the pins leave no counts. `unpinned` has those that it chose without the pins.
pub fn choose_counts(
  design: Design,
  point_rows: [List<Int>],
  unpinned: List<List<Int>>? = none,
) -> List<List<Int>>? {
  proved require design.are_placed(point_rows), design.has_marked_points()
  proved require if unpinned is some(counts) { Grading { counts }.is_complete(design) }
  claim if result is some(counts) { Grading { counts }.keeps_rules(design) }
  claim if design.pins.is_empty() { (result is none) == has_no_counts(design) }
  claim if result is none and not design.pins.is_empty() { not can_grade(design) }

  // Without this `every`, the prover won't attempt the claim that `grade` never panics.
  claim every graded: Grading {
    if result is some(counts) and graded.counts == counts {
      graded.is_best(design) and graded.is_settled(design)
    }
  }

  claim if result is some(counts) and unpinned is some(earlier) {
    not (Grading { counts: earlier }.keeps_rules(design)
      and Grading { counts: earlier }.beats(design, Grading { counts }))
  }

  solver = try make_solver(design, point_rows)
  var best = try choose_parities(design, solver)

  // Pins change where the quicker search starts, so it may miss the counts that it found before.
  if design.sizes.size > max_sizes_for_full_search and unpinned is some(counts) {
    if refit(design, solver, counts) is some(kept) and kept.misfits <= best.misfits { best = kept }
  }

  chosen = List.filled_by(design.sizes.size, size => {
    List.filled_by(design.point_count(), point => best.counts[cell_at(design, size, point)])
  })

  proof choice_keeps_rules(design, solver, best, Grading { counts: chosen })
  proof choice_is_best(design, best, Grading { counts: chosen })
  chosen
}

// Returns whether any counts keep the rules, which is quicker than choosing the best.
pub fn has_counts(design: Design, point_rows: [List<Int>]) -> Bool {
  proved require design.are_placed(point_rows), design.has_marked_points()
  claim result == can_grade(design)

  solver = make_solver(design, point_rows) else return false
  found = fit_any_parities(design, solver, one_parity(design, forced_parity(design) else 0))
  proof solution_is_grading(design, solver, found)
  found is not none
}

fn choose_parities(design: Design, solver: Solver) -> Candidate? {
  proved require is_for(design, solver), design.has_marked_points()
  claim if result is some(found) { found.is_solved(design, solver) } else { design.sizes.size > 0 }
  claim every rival: Grading {
    if is_rival(design, rival, worst_of(result)) {
      design.sizes.size > 12 and not rival.has_one_parity(design)
    }
  }

  claim if result is none and not design.pins.is_empty() { not can_grade(design) }
  claim if result is not none and design.pins.is_empty() and design.sizes.size > 12 {
    rules_out_clash(design, solver)
  }

  if forced_parity(design) is some(parity) {
    fit_one_parity(design, solver, parity)
  } else if design.sizes.size <= max_sizes_for_full_search {
    try_all_parities(design, solver)
  } else {
    from_even = mix_parities(design, solver, 0)

    // With pins, that has already looked for any parities at all.
    if from_even is none and not design.pins.is_empty() { return none }
    better_of(from_even, mix_parities(design, solver, 1))
  }
}

// Takes the counts that were chosen without the pins, and finds them again if they meet every pin.
fn refit(design: Design, solver: Solver, counts: [List<Int>]) -> Candidate? {
  proved require is_for(design, solver), Grading { counts }.is_complete(design)
  claim if result is some(found) { found.is_solved(design, solver) }
  claim not is_rival(design, Grading { counts }, worst_of(result))

  if design.pins.any(pin => counts[pin.size][pin.point] != pin.stitches) { return none }
  fit(design, solver, counts.map(sized => sized[0].floor_mod(2)), max_tolerance)
}

// Any number of even repeats is even, so a pattern's edge stitches may leave no choice.
fn forced_parity(design: Design) -> Int? {
  proved require design.has_marked_points()
  claim if result is some(parity) { 0 <= parity <= 1 and all_must_have(design, parity) }

  even = try design.patterns.first_where(pattern => {
    pattern.repeat.stitches % 2 == 0 and not pattern.marked_points.is_empty()
  })

  proof even_repeat_forces_parity(design, even)
  even.repeat.edge_stitches % 2
}

// Lists the sizes from the narrowest, so that no search depends on how the designer listed them.
// Two only tie if they're drawn and pinned alike, and then it makes no difference which is first.
fn search_order(design: Design) -> List<Size> {
  proved require has_pinned_points(design)
  claim lists_sizes(design, result)

  var pins = List.filled(design.sizes.size, List<(Int, Int)>())
  for pin in design.pins { pins[pin.size].push((pin.point, pin.stitches)) }
  keys = List.filled_by(design.sizes.size, size => {
    outline = design.sizes[size].map(drawn => (drawn.width.units, drawn.height.units))
    (outline, pins[size].sorted())
  })

  var order: List<Size> = List.filled_by(keys.size, size => size)
  order.sort_with((one, other) => keys[one] < keys[other])
  order
}

fn fit_one_parity(design: Design, solver: Solver, parity: Int) -> Candidate? {
  proved require is_for(design, solver), 0 <= parity <= 1
  claim if result is some(found) { found.is_solved(design, solver) } else { design.sizes.size > 0 }
  claim rules_out_parity(design, parity, worst_of(result))
  claim if result is not none { rules_out_clash(design, solver) }

  solution = fit(design, solver, one_parity(design, parity), max_tolerance)
  proof solution_is_grading(design, solver, solution)
  solution
}

// Gives the parity to every size that has no pin. A pin leaves its size no choice.
fn one_parity(design: Design, parity: Int) -> List<Int> {
  proved require has_pinned_points(design), 0 <= parity <= 1
  claim are_parities(design, result)
  claim every rival: Grading {
    if rival.keeps_rules(design) {
      rival.has_parity(design, parity) == has_parities(rival, result)
    }
  }

  proof pins_force_parity(design)
  var parities = List.filled(design.sizes.size, parity)
  for position, pin in design.pins {
    invariant every size, given in parities { given == parity or is_pinned_to(design, size, given) }
    invariant every done in 0..position {
      is_pinned_to(design, design.pins[done].size, parities[design.pins[done].size])
    }

    parities[pin.size] = pin.stitches % 2
  }

  parities
}

fn try_all_parities(design: Design, solver: Solver) -> Candidate? {
  proved require is_for(design, solver), design.sizes.size <= max_sizes_for_full_search
  claim if result is some(found) { found.is_solved(design, solver) } else { design.sizes.size > 0 }
  claim every rival: Grading { not is_rival(design, rival, worst_of(result)) }

  order = search_order(design)
  var best: Candidate? = none, dead_ends = List<List<Int?>>()
  var solves = 0, floors: List<Floor>? = none
  for bits in 0..(1 << design.sizes.size) {
    invariant if best is some(found) { found.is_solved(design, solver) and bits > 0 }
    invariant if best is none and bits > 0 { design.sizes.size > 0 }
    invariant every dead_end in dead_ends { is_dead_end(design, dead_end, worst_of(best)) }
    invariant solves <= bits and if floors is some(known) { are_floors(design, known) }
    invariant every rival: Grading {
      not is_rival(design, rival, worst_of(best)) or parity_bits(rival, 0) >= bits
    }

    parities = List.filled_by(design.sizes.size, size => (bits >> size) % 2)
    proof bits_give_parities(design, bits)
    if dead_ends.any(dead_end => leads_to(parities, dead_end)) { continue }

    if floors is some(known)
        and best is some(found)
        and not could_outrank(design, known, parities, found) {
      continue
    }

    tolerance = if best is some(found) { found.misfits[0] + 1 } else { max_tolerance }
    solved = fit(design, solver, parities, tolerance) else {
      dead_ends.push(find_dead_end(design, solver, parities, tolerance, order))
      continue
    }

    best = first_of(best, solved)
    solves += 1
    if solves == solves_before_floors {
      known = list_floors(design, solver)

      // These parities are often the best, and then the floors rule out all the others.
      likely = known.map(floor => floor.better_parity())
      if fit(design, solver, likely, tolerance) is some(found) { best = first_of(best, found) }
      floors = known
    }
  }

  best
}

fn first_of(take best: Candidate?, take found: Candidate) -> Candidate {
  if best is some(kept) and not outranks(found.misfits, found.parities, kept) {
    kept
  } else {
    found
  }
}

// The better fit comes first. In a tie, it's the one that's even in the last size where they
// differ.
fn outranks(misfits: [Int], parities: [Int], other: Candidate) -> Bool {
  misfits < other.misfits
    or (misfits == other.misfits and parities.reversed() < other.parities.reversed())
}

// Takes parities that have no counts within `tolerance`, and keeps just those of the sizes that are
// to blame. A clash can be slow to find, and would otherwise be found again for each choice of the
// others. The sizes are cleared of blame in the given order, so it falls on the last ones.
fn find_dead_end(
  design: Design,
  solver: Solver,
  parities: [Int],
  tolerance: Tolerance,
  order: [Size],
) -> List<Int?> {
  proved require is_for(design, solver), are_parities(design, parities)
  proved require rules_out(design, parities, tolerance),
    every size in order { size < parities.size }
  claim is_dead_end(design, result, tolerance)
  claim every size, given in result { given is none or given == parities[size] }

  var blamed = parities.map(parity => some(parity))

  // Few sizes are to blame, so it's quicker to clear many at once.
  var done = 0, batch = max(1, order.size / 2)
  while done < order.size {
    decreases (order.size - done, batch)

    var fewer = copy blamed
    for size in order[done..done + batch] { fewer[size] = none }
    if is_hopeless(design, solver, fewer, tolerance) {
      blamed = fewer
    } else if batch > 1 {
      batch /= 2
      continue
    }

    done += batch
    batch = min(2 * batch, max(1, (order.size - done) / 2))
  }

  blamed
}

// Returns whether the sizes that are given a parity have no counts, even without the others.
fn is_hopeless(design: Design, solver: Solver, given: [Int?], tolerance: Tolerance) -> Bool {
  proved require is_for(design, solver), are_some_parities(design, given)
  claim if result { is_dead_end(design, given, tolerance) }

  points = design.point_count()
  var cells = List.filled_by(design.sizes.size * points, at => match given[at / points] {
    some(parity) => make_cell(design, at / points, at % points, parity)
    none => Cell { ideal: design.drawn_stitches(at / points, at % points), least: 1, bands: [] }
  })

  pin_cells(design, edit cells)
  limits = solver.limits.filter(limit => {
    given[limit.cell / points] is not none and given[limit.other / points] is not none
  })

  partial = Solver.new(cells.size, limits)
  proof solver_speaks_for_some_sizes(design, partial, given, cells, tolerance)
  partial.find_lowest(cells, tolerance) is none
}

fn leads_to(parities: [Int], dead_end: [Int?]) -> Bool {
  proved require dead_end.size == parities.size

  parities.size.all_below(size => dead_end[size] is none or dead_end[size] == parities[size])
}

// The first wins a tie.
fn better_of(take first: Candidate?, take second: Candidate?) -> Candidate? {
  is_better = match (first, second) {
    (some(one), some(other)) => other.misfits < one.misfits
    else => first is none
  }

  if is_better { second } else { first }
}

// Starts with every unpinned size at one parity, and changes one size at a time, while that
// improves the fit. This misses a better fit that needs two sizes to change together.
fn mix_parities(design: Design, solver: Solver, parity: Int) -> Candidate? {
  proved require is_for(design, solver), 0 <= parity <= 1
  claim if result is some(found) { found.is_solved(design, solver) } else { design.sizes.size > 0 }
  claim rules_out_parity(design, parity, worst_of(result))
  claim if result is none and not design.pins.is_empty() { not can_grade(design) }
  claim if result is not none and design.pins.is_empty() { rules_out_clash(design, solver) }

  var start = fit_one_parity(design, solver, parity)

  // A pin can hold other sizes to its own parity, and mustn't be refused for that.
  if start is none and not design.pins.is_empty() {
    start = fit_any_parities(design, solver, one_parity(design, parity))
  }

  var best = try start
  order = search_order(design)
  var has_improved = true
  while has_improved {
    decreases (as_digits(best.misfits), Int(has_improved))

    spec before = as_digits(best.misfits)
    has_improved = false
    for size in order {
      invariant as_digits(best.misfits) <= before - Int(has_improved)

      var parities = copy best.parities
      parities[size] = 1 - parities[size]
      best = fit_better(design, solver, parities, best) else continue
      has_improved = true
    }
  }

  best
}

fn fit_better(design: Design, solver: Solver, parities: [Int], best: Candidate) -> Candidate? {
  proved require is_for(design, solver), are_parities(design, parities), best.is_measured(design)
  proved require design.sizes.size > 0
  claim if result is some(found) {
    found.is_solved(design, solver) and found.worst() <= best.worst()
  }

  claim if result is some(found) { as_digits(found.misfits) < as_digits(best.misfits) }
  claim rules_out(design, parities, (result else best).worst())

  candidate = try fit(design, solver, parities, best.misfits[0] + 1)
  proof digits_keep_order(candidate.misfits, best.misfits)
  if candidate.misfits < best.misfits { candidate } else { none }
}

fn fit(design: Design, solver: Solver, parities: [Int], tolerance: Tolerance) -> Candidate? {
  proved require is_for(design, solver), are_parities(design, parities)
  claim if result is some(found) { found.is_solved(design, solver) }
  claim rules_out(design, parities, if result is some(found) { found.worst() } else { tolerance })
  claim result is not none or design.sizes.size > 0

  cells = make_cells(design, parities)
  proof solver_speaks_for_design(design, solver, parities, cells, tolerance)
  counts = try solver.solve(cells, tolerance)
  found = Candidate { parities, counts, misfits: list_misfits(cells, counts) }
  proof solution_is_best(design, solver, cells, found)
  proof solution_is_settled(design, solver, cells, found)
  found
}

// The worst comes first.
fn list_misfits(cells: [Cell], counts: [Int]) -> List<Int> {
  proved require are_allowed(cells, counts)

  var misfits = List.filled_by(cells.size, at => cells[at].misfit(counts[at]))
  misfits.sort_by_int(misfit => -misfit)
  misfits
}
