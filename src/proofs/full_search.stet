// Why the full search misses no choice of parities.

part of counts

// What the search has learned is true.
spec fn FullSearch.is_sound(self, design: Design, solver: Solver) -> Bool {
  is_for(design, solver)
    and lists_sizes(design, @order)
    and (if @best is some(best) { best.is_solved(design, solver) })
    and every dead_end in @dead_ends { is_dead_end(design, dead_end, worst_of(@best)) }
}

// No choice before `end` fits better than the search's best.
spec fn FullSearch.has_passed(self, design: Design, solver: Solver, end: Int) -> Bool {
  @is_sound(design, solver)
    and design.sizes.size <= max_sizes_for_full_search
    // With no sizes there's one choice, which always has counts.
    and (design.sizes.size > 0 or (@best is none) == (end == 0))
    and every rival: Grading {
      not is_rival(design, rival, worst_of(@best)) or parity_bits(rival, 0) >= end
    }
}

// The parities of the sizes from `first` on, as the bits of a number.
spec fn parity_bits(rival: Grading, first: Int) -> Int {
  require 0 <= first <= rival.counts.size
  decreases rival.counts.size - first
  claim 0 <= result < 1 << (rival.counts.size - first)

  if first == rival.counts.size {
    0
  } else {
    rival.parity(first) + 2 * parity_bits(rival, first + 1)
  }
}

proof fn bits_are_shifted(rival: Grading, size: Int) {
  require 0 <= size <= rival.counts.size
  claim parity_bits(rival, 0) >> size == parity_bits(rival, size)

  if size > 0 { bits_are_shifted(rival, size - 1) }
}

proof fn bits_give_parities(design: Design, bits: Int) {
  claim every rival: Grading {
    if rival.is_complete(design) and parity_bits(rival, 0) == bits {
      every size in 0..design.sizes.size { rival.parity(size) == (bits >> size) % 2 }
    }
  } by {
    prove every size in 0..design.sizes.size { rival.parity(size) == (bits >> size) % 2 } by {
      bits_are_shifted(rival, size)
    }
  }
}
