// Checks pieces with several patterns, or with filler, on worked examples.

import /src/design { Design, Inches }
import /src/samples { Outline, pattern_of, piece_of }
import /stitches { grade }
import ./answers { counts_of, layouts_of, refusal_of }

test "filler gives each of ten sizes its own width in a large lace" {
  expect counts_of(ten_laces(4)).map(counts => counts[0])
    == [83, 95, 101, 115, 129, 135, 147, 155, 165, 173]
  expect counts_of(ten_laces(0)).map(counts => counts[0])
    == [93, 93, 111, 111, 129, 129, 147, 147, 165, 183]
}

test "each size has its own repeats and filler, and only where it's marked" {
  sizes = layouts_of(ten_laces(4))
  expect sizes.map(points => points[0][0].1) == [4, 5, 5, 6, 7, 7, 8, 8, 9, 9]
  expect sizes.map(points => points[0][0].2) == [4, 1, 4, 2, 0, 3, 0, 4, 0, 4]
  expect sizes.all(points => points[0].size == 1 and points[1].is_empty())
}

test "a point fits every pattern that marks it" {
  piece = piece_of(
    [[(0, 20.2), (2, 20.2), (20, 20.2)]],
    [pattern_of(4, 3, [0, 1]), pattern_of(18, 3, [1, 1], max_filler: 4)],
  )
  expect grade(piece)[0].rows.all(row => row.stitches == 99)
  expect layouts_of(piece) == [[[(0, 24, 0)], [(0, 24, 0), (1, 5, 3)], []]]
}

test "filler can't stand in for the only repeat, but may for a later one" {
  piece = piece_of([[(0, 0.4)], [(0, 4.4)], [(0, 4.6)]], [pattern_of(5, 0, [0], max_filler: 6)])
  expect counts_of(piece) == [[5], [22], [23]]
  expect layouts_of(piece) == [[[(0, 1, 0)]], [[(0, 4, 1)]], [[(0, 3, 4)]]]
}

test "a narrower size that needs more stitches takes a wider one with it" {
  both = [pattern_of(4, 3, [0]), pattern_of(18, 3, [1], max_filler: 1)]
  tapered: Outline = [(0, 21), (10, 19)]
  expect counts_of(piece_of([tapered], both)) == [[107, 95]]
  expect counts_of(piece_of([tapered, [(0, 20.8), (10, 20.8)]], both)) == [[111, 95], [111, 111]]
}

test "sizes that are drawn equally wide may get different counts" {
  piece = piece_of([[(0, 8), (10, 12)], [(0, 8), (10, 13)]], [pattern_of(5, 0, [1])])
  expect counts_of(piece) == [[40, 60], [41, 65]]
  points = grade(piece).flat_map(graded => graded.points)
  expect points.map(point => point.width_error) == [0, 0, 0.2, 0]
  expect points.all(point => point.height_error == 0)
}

test "no filler joins an even pattern to an odd one, but a later size's mistake comes first" {
  both = [pattern_of(4, 2, [0]), pattern_of(18, 3, [1], max_filler: 8)]
  flared: Outline = [(0, 18), (10, 20), (12, 20)]
  expect grade(piece_of([flared], both)) fails :patterns_clash(0, 1)
  expect grade(piece_of([flared, [(0, 20), (10, 22), (9, 22)]], both)) fails :height_goes_down(1, 2)
}

test "a ledge joins two patterns that share no count" {
  piece = rib_under_cable([[(0, 18), (2, 18), (2, 19.2)]])
  expect counts_of(piece) == [[90, 90, 96]]
  expect layouts_of(piece) == [[[(0, 22, 0)], [(0, 22, 0)], [(1, 12, 0)]]]
}

test "a size that's drawn straight has no ledge to join them" {
  piece = rib_under_cable([[(0, 18), (2, 18), (2, 19.2)], [(0, 22), (2, 22), (2, 22)]])
  expect grade(piece) fails :patterns_clash(1, 2)
}

test "a clash names the lowest point that can't be given a count" {
  point = each(0..5)
  straight: Outline = [(0, 20), (1, 20), (2, 20), (3, 20), (4, 20)]
  piece = piece_of([straight, straight], [pattern_of(4, 2, [0]), pattern_of(8, 0, [4, point])])
  expect refusal_of(piece) == :patterns_clash(0, point)
}

test "two sizes that can each be graded may clash together" {
  both = [pattern_of(8, 0, [0]), pattern_of(8, 2, [2])]
  bulging: Outline = [(0, 20), (0.25, 20.4), (0.5, 19.7)]
  tapered: Outline = [(0, 19.9), (1, 19.9), (2, 19.8)]
  expect counts_of(piece_of([bulging], both)) == [[96, 98, 98]]
  expect counts_of(piece_of([tapered], both)) == [[104, 104, 98]]
  expect grade(piece_of([bulging] + List.filled(each(1, 12), tapered), both)) fails :sizes_clash
}

test "twelve sizes that need a mix of odd and even are graded, but thirteen clash" {
  both = [pattern_of(3, 3, [0]), pattern_of(3, 2, [2])]
  three: List<Outline> = [
    [(0, 20.1), (0.25, 20), (0.5, 20.3)],
    [(0, 20), (0.25, 20.3), (0.5, 20.2)],
    [(0, 20.2), (0.25, 20.1), (0.5, 20)],
  ]

  counts = counts_of(piece_of(three + List.filled(each(0, 9), three[0]), both))
  expect counts[..3] == [[99, 99, 101], [99, 101, 101], [102, 100, 98]]
  expect grade(piece_of(three + List.filled(10, three[0]), both)) fails :sizes_clash
}

test "a tip keeps the fewest edge stitches that any pattern has" {
  tip: Outline = [(0, 9), (10, 0)]
  piece = piece_of([tip], [pattern_of(6, 9, [0]), pattern_of(2, 3, [0])])
  expect counts_of(piece) == [[45, 3]] and layouts_of(piece) == [[[(0, 6, 0), (1, 21, 0)], []]]
  expect counts_of(piece_of([tip], [pattern_of(6, 9, [0]), pattern_of(2, 4, [])])) == [[45, 5]]
  expect counts_of(piece_of([tip])) == [[45, 1]]
  expect layouts_of(piece_of([tip])) == [[[], []]]
}

test "patterns that first agree at five million stitches are graded, but none beyond that" {
  at_limit = [pattern_of(1_000_000, 0, [0]), pattern_of(999_999, 5, [0])]
  expect counts_of(piece_of([[(0, 20)]], at_limit)) == [[5_000_000]]
  past_limit = [pattern_of(1_000_000, 1, [0]), pattern_of(999_999, 6, [0])]
  expect grade(piece_of([[(0, 20)]], past_limit)) fails :patterns_clash(0, 0)
}

test "patterns can't clash if there are no sizes" {
  piece = piece_of([[(0, 9)]], [pattern_of(4, 0, [0]), pattern_of(4, 1, [0])])
  expect grade(Design { ..piece, sizes: [] }).is_empty()
}

test "a marked point has to exist, even if there are no sizes" {
  piece = piece_of([[(0, 9), (5, 9)]], [pattern_of(4, 2, [2])])
  expect grade(Design { ..piece, sizes: [] }) fails :no_such_point(2)
}

// The sizes are rectangles, from 17 to 35 inches wide.
fn ten_laces(max_filler: Int) -> Design {
  var sizes = List<Outline>()
  for inches in 17..=35 by 2 {
    width = Inches.units(10_000 * inches)
    sizes.push([(0, width), (22, width)])
  }

  piece_of(sizes, [pattern_of(18, 3, [0], max_filler)])
}

fn rib_under_cable(sizes: [Outline]) -> Design {
  var piece = piece_of(sizes, [pattern_of(4, 2, [0, 1]), pattern_of(8, 0, [2])])
  for edit rule in piece.slopes { rule.max_step = 3 }
  piece
}
