// Why the full search lists every choice of parities.

part of counts

// The parities of the sizes from `first` on, as the bits of a number.
spec fn parity_bits(rival: Grading, first: Int) -> Int {
  require 0 <= first <= rival.counts.size
  decreases rival.counts.size - first
  claim 0 <= result < 1 << (rival.counts.size - first)

  if first == rival.counts.size {
    0
  } else {
    rival.parity(first) + 2 * parity_bits(rival, first + 1)
  }
}

proof fn bits_are_shifted(rival: Grading, size: Int) {
  require 0 <= size <= rival.counts.size
  claim parity_bits(rival, 0) >> size == parity_bits(rival, size)

  if size > 0 { bits_are_shifted(rival, size - 1) }
}

proof fn bits_give_parities(design: Design, bits: Int) {
  claim every rival: Grading {
    if rival.is_complete(design) and parity_bits(rival, 0) == bits {
      every size in 0..design.sizes.size { rival.parity(size) == (bits >> size) % 2 }
    }
  } by {
    prove every size in 0..design.sizes.size { rival.parity(size) == (bits >> size) % 2 } by {
      bits_are_shifted(rival, size)
    }
  }
}
