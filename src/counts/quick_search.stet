// The quicker search, for when there are too many sizes to try every choice of parities. It changes
// one size at a time, so it misses a better fit that needs two to change together.

part of counts

// Starts once with every size even, and once with every size odd. Returns none if neither has
// counts, even though a mix might.
fn search_quickly(design: Design, solver: Solver) -> Candidate? {
  proved require is_for(design, solver), design.sizes.size > 0
  claim if result is some(found) {
    found.is_solved(design, solver) and rules_out_clash(design, solver)
  }

  claim rules_out_default(design, 0, worst_of(result))
  claim rules_out_default(design, 1, worst_of(result))

  from_even =
    fit_default_parities(design, solver, 0).map(start => mix_parities(design, solver, start))
  from_odd =
    fit_default_parities(design, solver, 1).map(start => mix_parities(design, solver, start))
  better_of(from_even, from_odd, :keep_held)
}

// A pin can hold other sizes to its own parity, and mustn't be refused for that. So each start is
// first changed until it has counts, and this only returns none if no parities do.
fn search_quickly_with_pins(design: Design, solver: Solver, given: [List<Int>]) -> Candidate? {
  proved require is_for(design, solver), design.sizes.size > 0
  proved require Grading { counts: given }.is_complete(design)
  claim if result is some(found) { found.is_solved(design, solver) } else { not can_grade(design) }
  claim rules_out_default(design, 0, worst_of(result))
  claim rules_out_default(design, 1, worst_of(result))
  claim not is_rival(design, Grading { counts: given }, worst_of(result))

  even = try fit_any_parities(design, solver, 0)
  odd = try fit_any_parities(design, solver, 1)
  best =
    better_of(mix_parities(design, solver, even), mix_parities(design, solver, odd), :keep_held)

  // The pins changed where the search starts, so it may have missed the counts that it gave before.
  better_of(recover_given_counts(design, solver, given), best, :keep_held)
}

// Takes the counts that were given without the pins, and solves their parities again, to have them
// as a candidate. Returns none if they miss a pin.
fn recover_given_counts(design: Design, solver: Solver, counts: [List<Int>]) -> Candidate? {
  proved require is_for(design, solver), Grading { counts }.is_complete(design)
  claim if result is some(found) { found.is_solved(design, solver) }
  claim not is_rival(design, Grading { counts }, worst_of(result))

  if design.pins.any(pin => counts[pin.size][pin.point] != pin.stitches) { return none }
  fit(design, solver, counts.map(sized => sized[0].floor_mod(2)), max_tolerance)
}

// Changes one size's parity at a time, while that improves the fit.
fn mix_parities(design: Design, solver: Solver, take start: Candidate) -> Candidate {
  proved require is_for(design, solver), design.sizes.size > 0, start.is_solved(design, solver)
  claim result.is_solved(design, solver) and result.worst() <= (old start).worst()

  order = search_order(design)
  var best = start, has_improved = true
  while has_improved {
    decreases (as_digits(best.misfits), Int(has_improved))

    spec before = as_digits(best.misfits)
    has_improved = false
    for size in order {
      invariant as_digits(best.misfits) <= before - Int(has_improved)

      var parities = copy best.parities
      parities[size] = 1 - parities[size]
      best = fit_better(design, solver, parities, best) else continue
      has_improved = true
    }
  }

  best
}

fn fit_better(design: Design, solver: Solver, parities: [Int], best: Candidate) -> Candidate? {
  proved require is_for(design, solver), are_parities(design, parities), best.is_measured(design)
  proved require design.sizes.size > 0
  claim if result is some(found) {
    found.is_solved(design, solver) and found.worst() <= best.worst()
  }

  claim if result is some(found) { as_digits(found.misfits) < as_digits(best.misfits) }
  claim rules_out(design, parities, (result else best).worst())

  candidate = try fit(design, solver, parities, best.misfits[0] + 1)
  proof digits_keep_order(candidate.misfits, best.misfits)
  if outranks(candidate.misfits, parities, best, :keep_held) { candidate } else { none }
}
