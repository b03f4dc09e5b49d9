// Checks pieces with several patterns, or with filler, on worked examples.

import /src/design { Design, Gauge, Length }
import /src/patterns { Pattern }
import /src/samples { drawing, pattern_of }
import /stitches { grade }
import ./refusals { refusal_of }

test "a ledge joins two patterns that share no count" {
  expect counts_of(rib_under_cable([[(0, 18), (2, 18), (2, 19.2)]])) == [[90, 90, 96]]
}

test "a size that's drawn straight has no ledge to join them" {
  piece = rib_under_cable([[(0, 18), (2, 18), (2, 19.2)], [(0, 22), (2, 22), (2, 22)]])
  expect grade(piece) fails :patterns_clash(1, 2)
}

test "a clash names the lowest point that can't be given a count" {
  point = each(0..5)
  straight: Outline = [(0, 20), (1, 20), (2, 20), (3, 20), (4, 20)]
  piece = piece_of([straight, straight], [pattern_of(4, 2, [0]), pattern_of(8, 0, [4, point])])
  expect refusal_of(piece) == :patterns_clash(0, point)
}

test "two sizes that can each be graded may clash together" {
  both = [pattern_of(8, 0, [0]), pattern_of(8, 2, [2])]
  bulging: Outline = [(0, 20), (0.25, 20.4), (0.5, 19.7)]
  tapered: Outline = [(0, 19.9), (1, 19.9), (2, 19.8)]
  expect counts_of(piece_of([bulging], both)) == [[96, 98, 98]]
  expect counts_of(piece_of([tapered], both)) == [[104, 104, 98]]
  expect grade(piece_of([bulging] + List.filled(each(1, 12), tapered), both)) fails :sizes_clash
}

test "a tip keeps the fewest edge stitches that any pattern has" {
  tip: Outline = [(0, 9), (10, 0)]
  expect counts_of(piece_of([tip], [pattern_of(6, 9, [0]), pattern_of(2, 3, [0])])) == [[45, 3]]
  expect counts_of(piece_of([tip], [pattern_of(6, 9, [0]), pattern_of(2, 4, [])])) == [[45, 5]]
  expect counts_of(piece_of([tip], [])) == [[45, 1]]
}

test "patterns can't clash if there are no sizes" {
  piece = piece_of([[(0, 9)]], [pattern_of(4, 0, [0]), pattern_of(4, 1, [0])])
  expect grade(Design { ..piece, sizes: [] }).is_empty()
}

type Outline = List<(Length, Length)>

// The gauge is 5 stitches and 8 rows to the inch.
fn piece_of(sizes: [Outline], patterns: [Pattern]) -> Design {
  Design { ..drawing(sizes), gauge: Gauge { stitches_per_inch: 5, rows_per_inch: 8 }, patterns }
}

fn rib_under_cable(sizes: [Outline]) -> Design {
  var piece = piece_of(sizes, [pattern_of(4, 2, [0, 1]), pattern_of(8, 0, [2])])
  for edit rule in piece.slopes { rule.max_step = 3 }
  piece
}

fn counts_of(piece: Design) -> List<List<Int>> {
  grade(piece).map(graded => graded.points.map(point => point.stitches))
}
