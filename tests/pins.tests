// Checks pinned counts on worked examples.

import /src/design { Design, Inches, Problem }
import /src/samples { Outline, pattern_of, piece_of, pinned }
import /src/shaping { Rhythm }
import /stitches { grade }
import ./answers { counts_of, layouts_of }

test "a pin sets its count, and the errors are still measured from the drawing" {
  expect counts_of(sleeve()) == [[40, 60]]
  graded = grade(pinned(sleeve(), [(0, 0, 44)]))[0]
  expect graded.points.map(point => (point.row, point.stitches)) == [(0, 44), (80, 60)]
  expect graded.points.map(point => point.width_error) == [0.8, 0]
  expect graded.slopes == [[Rhythm { step: 1, first_row: 9, interval: 10, times: 8 }]]
}

test "pins may come in any order" {
  graded = grade(pinned(sleeve(), [(0, 1, 56), (0, 0, 42)]))[0]
  expect graded.points.map(point => point.stitches) == [42, 56]
  expect graded.points.map(point => point.width_error) == [0.4, -0.8]
  expect graded.slopes[0] == [
    Rhythm { step: 1, first_row: 9, interval: 10, times: 2 },
    Rhythm { step: 1, first_row: 31, interval: 12, times: 5 },
  ]
}

test "a pin leaves the other sizes as near to the drawing as they were" {
  expect counts_of(three_ribs()) == [[82, 90], [102, 110], [122, 130]]
  piece = pinned(three_ribs(), [(1, 0, 98)])
  expect counts_of(piece) == [[82, 90], [98, 110], [122, 130]]
  expect layouts_of(piece)[1][0] == [(0, 24, 0)] and grade(piece)[1].points[0].width_error == -0.4
}

test "a pinned count has its own layout" {
  lace = piece_of([[(0, 20)]], [pattern_of(18, 3, [0], max_filler: 4)])
  expect counts_of(lace) == [[101]] and layouts_of(lace) == [[[(0, 5, 4)]]]
  piece = pinned(lace, [(0, 0, 93)])
  expect layouts_of(piece) == [[[(0, 5, 0)]]] and grade(piece)[0].points[0].width_error == -1.4
}

test "a pin takes other points and sizes with it, as far as the rules require" {
  expect counts_of(pinned(three_ribs(), [(1, 0, 126)])) == [[82, 90], [126, 126], [126, 130]]
  expect counts_of(pinned(sleeve(), [(0, 1, 1)])) == [[1, 1]]
  expect counts_of(pinned(sleeve(), [(0, 1, 1_000_000)])) == [[999_920, 1_000_000]]
}

test "a pin pushes a wider size that's listed before it" {
  sizes: List<Outline> = [[(0, 24), (10, 26)], [(0, 16), (10, 18)], [(0, 20), (10, 22)]]
  piece = pinned(piece_of(sizes, [pattern_of(4, 2, [0])]), [(2, 0, 126)])
  expect counts_of(piece) == [[126, 130], [82, 90], [126, 126]]
  graded = grade(piece)[2]
  expect graded.slopes == [[]] and graded.points.map(point => point.width_error) == [5.2, 3.2]
}

test "a point may be pinned twice, but only to the same count" {
  expect counts_of(pinned(sleeve(), [(0, 0, 44), (0, 0, 44)])) == [[44, 60]]
  expect grade(pinned(sleeve(), [(0, 0, 44), (0, 1, 60), (0, 0, 42)])) fails :bad_pin(2)
  expect "{Problem.bad_pin(2)}" == "pin 2 can't be used"
}

test "a pin's size and point have to exist" {
  expect grade(pinned(sleeve(), [(0, 0, 44), (1, 0, 44), (0, 2, 60)])) fails :bad_pin(1)
  expect grade(pinned(sleeve(), [(0, 2, 60)])) fails :bad_pin(0)
  expect grade(pinned(Design { ..sleeve(), sizes: [] }, [(0, 0, 44)])) fails :bad_pin(0)
}

test "a pin can't ask for shaping that's lopsided, too steep or against the drawing" {
  expect counts_of(pinned(sleeve(), [(0, 0, 44), (0, 1, 124)])) == [[44, 124]]
  expect grade(pinned(sleeve(), [(0, 0, 44), (0, 1, each(61, 126, 42))])) fails :bad_pin(1)
}

test "a pin can't break a repeat, lose the edge stitches or put the sizes out of order" {
  expect grade(pinned(three_ribs(), [(1, 0, 100)])) fails :bad_pin(0)
  expect grade(pinned(three_ribs(), [(1, 1, 111)])) fails :bad_pin(0)
  expect grade(pinned(three_ribs(), [(2, 0, 98), (0, 0, 102)])) fails :bad_pin(1)
  edged = Design { ..sleeve(), patterns: [pattern_of(4, 6, [])] }
  expect grade(pinned(edged, [(0, 0, 5)])) fails :bad_pin(0)
}

test "a hem's edge stitches hold at the tip, even against a pin, until a pattern of 1+0 lifts them" {
  var piece = piece_of([[(0, 17), (12, 0.6)]], [pattern_of(12, 13, [0])])
  expect counts_of(piece) == [[85, 13]]
  expect grade(pinned(piece, [(0, 1, 3)])) fails :bad_pin(0)

  piece.patterns.push(pattern_of(1, 0, []))
  expect counts_of(piece) == [[85, 3]] and counts_of(pinned(piece, [(0, 1, 3)])) == [[85, 3]]
}

test "a pin that breaks a rule is named before a later one for a missing size" {
  expect grade(pinned(three_ribs(), [(0, 0, 82), (1, 0, 100), (3, 0, 98)])) fails :bad_pin(1)
}

test "a design that's refused without its pins gets the same refusal with them" {
  steep = piece_of([[(0, 8), (1, 12)]])
  expect grade(steep) fails :too_steep(0, 0, 10, 4)
  expect grade(pinned(steep, [(0, 2, 60)])) fails :too_steep(0, 0, 10, 4)

  clashing = Design { ..sleeve(), patterns: [pattern_of(4, 2, [0]), pattern_of(4, 1, [1])] }
  expect grade(pinned(clashing, [(each(0, 1), 0, 44)])) fails :patterns_clash(0, 1)
}

test "over twelve sizes may have some pins that are odd, and some that are even" {
  sizes: List<Outline> = List.filled_by(13, size => [(0, Inches.units(10_000 * (10 + size)))])
  expect counts_of(pinned(piece_of(sizes), [(2, 0, 61), (5, 0, 74)])).map(counts => counts[0])
    == [50, 55, 61, 65, 70, 74, 80, 85, 90, 95, 100, 105, 110]
}

test "an odd pin and an even one each hold another of forty sizes, and the rest stay as they were" {
  pairs = twenty_pairs(each(50, 51))
  counts = counts_of(pinned(pairs, [(0, 2, 51), (39, 2, 240)]))
  expect counts[1][2] == 51 and counts[38][2] == 240
  expect counts[2..38] == counts_of(pairs)[2..38]
  expect grade(pinned(pairs, [(0, 2, 51), (39, 2, 240), (38, 2, 241)])) fails :bad_pin(2)
}

fn sleeve() -> Design { piece_of([[(0, 8), (10, 12)]]) }

// The sizes of a pair cross on a slope that has no rows, so they have to end on the same count.
fn twenty_pairs(fewest_stitches: Int) -> Design {
  sizes: List<Outline> = List.filled_by(40, size => {
    (middle, flare) = (2000 * (fewest_stitches + size / 2 * 10), 100 * (size % 2))
    [-2, -1, 1].map(flares => (0, Inches.units(middle + flares * flare)))
  })

  piece_of(sizes)
}

fn three_ribs() -> Design {
  sizes: List<Outline> = [[(0, 16), (10, 18)], [(0, 20), (10, 22)], [(0, 24), (10, 26)]]
  piece_of(sizes, [pattern_of(4, 2, [0])])
}
