// Checks that a design with one pattern and no filler keeps its answers, even where others would
// fit as well. The checksum was taken when a design had only one repeat.

import /src/design { Design }
import /stitches { grade }
import ./designs { extreme_design, random_design, traced_design }

test "one pattern with no filler keeps its rows, rhythms, errors and refusals" {
  var checksum = 0
  for seed in u64(0)..200 {
    for piece in [
      random_design(seed, 16, 4),
      extreme_design(seed, 16, 4, 200),
      traced_design(seed, 6),
    ] {
      for byte in describe(piece).bytes { checksum = (checksum * 257 + Int(byte)) % 1_000_000_007 }
    }
  }

  expect checksum == 34_480_250
}

fn describe(piece: Design) -> Text {
  charts = grade(piece) catch problem { return "{problem}" }
  var text = ""
  for graded in charts {
    text.add("{graded.rows} {graded.slopes}")
    for point in graded.points {
      text.add(" {point.row} {point.width_error} {point.height_error}")
    }
  }

  text
}
