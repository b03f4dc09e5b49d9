// Checks that the quicker search's fit doesn't depend on things that shouldn't matter.

import /src/design { Design, Inches }
import /src/samples { pattern_of }
import /stitches { grade }
import ./designs { tapers }

test "thirteen sizes fit as well in reverse" {
  var widths: List<(Int, Int)> = [(76, 77), (88, 96), (74, 73), (81, 79)]
  for k in 0..=8 { widths.push((104 + 8 * k, 128 + 8 * k)) }
  if each(false, true) { widths.reverse() }
  expect worst_error(tapers(widths, [pattern_of(5, 0, [0]), pattern_of(21, 3, [1])])) == 3.5
}

// Returns none if the design is refused.
fn worst_error(piece: Design) -> Inches? {
  charts = grade(piece) catch _ { return none }
  charts.flat_map(graded => graded.points.map(point => point.width_error.abs())).max()
}
