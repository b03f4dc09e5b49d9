// Finds parities that have counts, if any do, where there are too many sizes to try every choice.
// It only changes a size that's to blame for a dead end, so the others add no choices.

part of counts

// A dead end, and the position in the search's order of the first size that it blames.
data Blame { rank: Size, dead_end: DeadEnd }

// Starts with `parity` for every size that has no pin.
fn fit_any_parities(design: Design, solver: Solver, parity: Int) -> Candidate? {
  proved require is_for(design, solver), 0 <= parity <= 1
  claim if result is some(found) { found.is_solved(design, solver) } else { not can_grade(design) }
  claim rules_out_default(design, parity, worst_of(result))

  order = search_order(design)
  var parities = default_parities(design, parity)
  spec start = parities

  // The search often comes back to a dead end, and finding one is what takes the time.
  var dead_ends = List<DeadEnd>()

  // For each size in that order, the dead end that its other parity leads to, if that's known.
  var tried: List<DeadEnd?> = List.filled(parities.size, none)
  loop {
    // To keep this true, a dead end is forgotten when a later size that it blames is changed.
    invariant are_parities(design, parities) and are_tried(design, order, parities, tried)
    invariant every dead_end in dead_ends { is_dead_end(design, dead_end, max_tolerance) }
    invariant dead_ends.is_empty() or design.sizes.size > 0
    invariant (dead_ends.is_empty() and parities == start)
      or rules_out(design, start, max_tolerance)
    decreases choices_left(tried, tried.size)

    reached = dead_ends.find_where(dead_end => dead_end.is_reached_by(parities)) else dead_ends.size
    if reached == dead_ends.size {
      if fit(design, solver, parities, max_tolerance) is some(found) { return found }

      // Blaming the same sizes again keeps the search among a few, which have few choices.
      suspects = order.sorted_by(size => dead_ends.count(dead_end => dead_end.blames(size)))
      dead_ends.push(find_dead_end(design, solver, parities, max_tolerance, suspects))
    }

    Blame { rank, dead_end } = try back_up(design, order, parities, dead_ends[reached], tried)
    size = order[rank]
    spec before = tried
    parities[size] = 1 - parities[size]
    tried =
      tried.map(entry => if entry is some(other) and not other.blames(size) { entry } else { none })

    tried[rank] = dead_end
    proof trying_leaves_fewer(before, tried, rank, tried.size)
  }
}

// Finds the first size to blame that has a parity left to try. If both of a size's parities lead to
// dead ends, its blame passes to the later sizes in either.
fn back_up(
  design: Design,
  order: [Size],
  parities: [Int],
  take dead_end: DeadEnd,
  tried: [DeadEnd?],
) -> Blame? {
  proved require lists_sizes(design, order), design.sizes.size > 0
  proved require are_parities(design, parities), are_tried(design, order, parities, tried)
  proved require is_blocked_from(design, order, parities, dead_end, 0)
  claim if result is none { not can_grade(design) }
  claim if result is some(blame) {
    blame.rank < tried.size
      and tried[blame.rank] is none
      and blame.dead_end.parities[order[blame.rank]] is not none
      and is_blocked_from(design, order, parities, blame.dead_end, blame.rank)
  }

  for rank, size in order {
    invariant is_blocked_from(design, order, parities, dead_end, rank)

    if not dead_end.blames(size) { continue }

    other = tried[rank] else return Blame { rank, dead_end }
    dead_end = dead_end.merge(other, size)
  }

  none
}
