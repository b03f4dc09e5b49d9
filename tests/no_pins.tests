// Checks that a design with no pins keeps its answers, even where others would fit as well. The
// checksum was taken before there were pins.

import /src/design { Design }
import /stitches { grade }
import ./designs { extreme_patterned_design, knotted_design, patterned_design }

test "a design with no pins keeps its charts and refusals" {
  var checksum = 0
  for seed in u64(0)..200 {
    count = 1 + Int(seed % 16)
    for piece in [
      patterned_design(seed, count, 4),
      knotted_design(seed, count),
      extreme_patterned_design(seed),
    ] {
      checksum = add_answer(checksum, piece)
    }
  }

  expect checksum == 781_991_616
}

pub fn add_answer(take checksum: Int, piece: Design) -> Int {
  answer = ("{grade(piece)}") catch problem { "{problem}" }
  for byte in answer.bytes { checksum = (checksum * 257 + Int(byte)) % 1_000_000_007 }
  checksum
}
