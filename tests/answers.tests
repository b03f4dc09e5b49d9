// Helpers that grade a design, and pick out the part of its answer that a test looks at.

import /src/design { Design, Inches, Problem }
import /stitches { grade }

pub fn counts_of(piece: Design) -> List<List<Int>> {
  grade(piece).map(graded => graded.points.map(point => point.stitches))
}

// Gives each layout's pattern, repeats and filler, by size and then by point.
pub fn layouts_of(piece: Design) -> List<List<List<(Int, Int, Int)>>> {
  grade(piece).map(graded => graded.points.map(point => {
    point.layouts.map(layout => (Int(layout.pattern), layout.repeats, layout.filler))
  }))
}

// Returns none if the design is refused.
pub fn worst_error(piece: Design) -> Inches? {
  charts = grade(piece) catch _ { return none }
  charts.flat_map(graded => graded.points.map(point => point.width_error.abs())).max()
}

pub fn refusal_of(piece: Design) -> Problem? {
  _ = grade(piece) catch problem { return problem }
  none
}

pub fn wording_of(piece: Design) -> Text? { refusal_of(piece).map(problem => "{problem}") }

// Writes out the whole of the charts, or else the refusal.
pub fn answer_of(piece: Design) -> Text {
  ("{grade(piece)}") catch problem { "{problem}" }
}

pub type Checksum { pub readonly value: Int }

pub fn Checksum.new() -> Checksum { Checksum { value: 0 } }

pub fn Checksum.add(edit self, answer: Str) {
  for byte in answer.bytes { @value = (@value * 257 + Int(byte)) % 1_000_000_007 }
}
