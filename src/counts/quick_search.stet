// The quicker search, for when there are too many sizes to try every choice of parities. It changes
// one size at a time, so it misses a better fit that needs two to change together.

part of counts

// Takes the counts that were chosen without the pins, and finds them again if they meet every pin.
fn recover_given_counts(design: Design, solver: Solver, counts: [List<Int>]) -> Candidate? {
  proved require is_for(design, solver), Grading { counts }.is_complete(design)
  claim if result is some(found) { found.is_solved(design, solver) }
  claim not is_rival(design, Grading { counts }, worst_of(result))

  if design.pins.any(pin => counts[pin.size][pin.point] != pin.stitches) { return none }
  fit(design, solver, counts.map(sized => sized[0].floor_mod(2)), max_tolerance)
}

// Starts with every unpinned size at one parity, and changes one size at a time, while that
// improves the fit. This misses a better fit that needs two sizes to change together.
fn mix_parities(design: Design, solver: Solver, parity: Int) -> Candidate? {
  proved require is_for(design, solver), 0 <= parity <= 1
  claim if result is some(found) { found.is_solved(design, solver) } else { design.sizes.size > 0 }
  claim rules_out_default(design, parity, worst_of(result))
  claim if result is none and not design.pins.is_empty() { not can_grade(design) }
  claim if result is not none and design.pins.is_empty() { rules_out_clash(design, solver) }

  var start = fit_default_parities(design, solver, parity)

  // A pin can hold other sizes to its own parity, and mustn't be refused for that.
  if start is none and not design.pins.is_empty() {
    start = fit_any_parities(design, solver, default_parities(design, parity))
  }

  var best = try start
  order = search_order(design)
  var has_improved = true
  while has_improved {
    decreases (as_digits(best.misfits), Int(has_improved))

    spec before = as_digits(best.misfits)
    has_improved = false
    for size in order {
      invariant as_digits(best.misfits) <= before - Int(has_improved)

      var parities = copy best.parities
      parities[size] = 1 - parities[size]
      best = fit_better(design, solver, parities, best) else continue
      has_improved = true
    }
  }

  best
}

fn fit_better(design: Design, solver: Solver, parities: [Int], best: Candidate) -> Candidate? {
  proved require is_for(design, solver), are_parities(design, parities), best.is_measured(design)
  proved require design.sizes.size > 0
  claim if result is some(found) {
    found.is_solved(design, solver) and found.worst() <= best.worst()
  }

  claim if result is some(found) { as_digits(found.misfits) < as_digits(best.misfits) }
  claim rules_out(design, parities, (result else best).worst())

  candidate = try fit(design, solver, parities, best.misfits[0] + 1)
  proof digits_keep_order(candidate.misfits, best.misfits)
  if outranks(candidate.misfits, parities, best, :keep_held) { candidate } else { none }
}
