// Finds parities that have counts, if any do, where there are too many sizes to try every choice.
// It only changes a size that's to blame for a dead end, so the others add no choices.

part of counts

// A dead end, and the first size that it blames.
data Blame { size: Size, dead_end: List<Int?> }

// Takes the parities to start from.
fn fit_any_parities(design: Design, solver: Solver, take parities: List<Int>) -> Candidate? {
  proved require is_for(design, solver), are_parities(design, parities)

  // For each size, the dead end that its other parity leads to, if that's known.
  var tried: List<List<Int?>?> = List.filled(parities.size, none)
  loop {
    if fit(design, solver, parities, max_tolerance) is some(found) { return found }

    blame = try back_up(find_dead_end(design, solver, parities, max_tolerance), tried)
    parities[blame.size] = 1 - parities[blame.size]
    tried = tried.map(known => if known is some(dead_end) and dead_end[blame.size] is none {
      known
    } else {
      none
    })

    tried[blame.size] = blame.dead_end
  }
}

// Finds the first size to blame that has a parity left to try. If both of a size's parities lead to
// dead ends, its blame passes to the later sizes in either. It goes in the order in which
// `find_dead_end` clears sizes of blame, since the other way takes far more tries.
fn back_up(take dead_end: List<Int?>, tried: [List<Int?>?]) -> Blame? {
  for size in 0..tried.size {
    if dead_end[size] is none { continue }

    other = tried[size] else return Blame { size, dead_end }
    dead_end =
      List.filled_by(tried.size, at => if at > size { dead_end[at] else other[at] } else { none })
  }

  none
}
