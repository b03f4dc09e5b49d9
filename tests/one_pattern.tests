// Checks that a design with one pattern and no filler keeps its answers, even where others would
// fit as well. The checksum was taken when a design had only one repeat.

import /src/design { Design, Inches }
import /stitches { grade }
import ./answers { Checksum, refusal_of }
import ./designs { extreme_design, random_design, traced_design, with_rising_ledges }

test "one pattern with no filler keeps its rows, rhythms, errors and refusals" {
  var checksum = Checksum()
  for seed in u64(0)..200 {
    for piece in [
      random_design(seed, 16, 4),
      extreme_design(seed, 16, 4, 200),
      traced_design(seed, 6),
    ] {
      checksum.add(describe(piece))
    }
  }

  expect checksum.value == 34_480_250
}

// A ledge that's too fine wasn't refused then, and gets the answer that it had if it rises a
// little.
fn describe(piece: Design) -> Text {
  is_raised = refusal_of(piece) is some(:ledge_too_fine(_, _))
  charts = grade(if is_raised { with_rising_ledges(piece) } else { piece }) catch problem {
    return "{problem}"
  }

  var text = ""
  for graded in charts {
    text.add("{graded.rows} {graded.slopes}")
    for at, point in graded.points {
      height_error = point.height_error + Inches.units(if is_raised { at } else { 0 })
      text.add(" {point.row} {point.width_error} {height_error}")
    }
  }

  text
}
