// Checks that a design with no pins keeps its answers, even where others would fit as well. The
// checksum was taken before there were pins.

import ./answers { Checksum, answer_of }
import ./designs { extreme_patterned_design, knotted_design, patterned_design }

test "a design with no pins keeps its charts and refusals" {
  var checksum = Checksum()
  for seed in u64(0)..200 {
    count = 1 + Int(seed % 16)
    for piece in [
      patterned_design(seed, count, 4),
      knotted_design(seed, count),
      extreme_patterned_design(seed),
    ] {
      checksum.add(answer_of(piece))
    }
  }

  expect checksum.value == 781_991_616
}
