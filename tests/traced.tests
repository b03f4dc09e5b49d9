// Checks outlines that are traced in many short slopes.

import math { pi }
import /src/design { Design, Inches, Length }
import /src/samples { Outline, pattern_of, piece_of, pinned }
import /stitches { grade }
import ./answers { counts_of, wording_of }
import ./designs { traced_design, with_rising_ledges }

test "a finely drawn sleeve cap ends within a period of its height" {
  outline: Outline = List.filled_by(49, point => {
    (inches(F64(point) / 8.0), inches(7.5 + 4.5 * (pi * F64(point) / 48.0).cos()))
  })

  var cap = piece_of([outline])
  cap.gauge.rows_per_inch = 7.5
  for edit rule in cap.slopes { rule.max_step = 2 }
  expect rows_of(cap).last() == 47
}

test "small changes share a row once the next permitted one is too far up" {
  expect rows_of(line(48, 0.125, -0.05)) == [0, 1, 3] + List.filled_by(46, at => 5 + at / 2 * 2)
}

test "a second ledge waits only if it's a whole stitch at each side" {
  small = piece_of([[(0, 20), (1.125, 20), (1.125, 19.7), (1.125, each(19.4, 19.3001))]])
  expect rows_of(small) == [0, 9, 11, 11]
  expect grade(small)[0].slopes[2].is_empty()
  expect rows_of(piece_of([[(0, 20), (1.125, 20), (1.125, 19.7), (1.125, 19.3)]])) == [0, 9, 11, 13]
}

test "the waits of small changes never add up to more than the longest period" (seed: u64) {
  var piece = with_rising_ledges(traced_design(seed, 4))
  for edit rule in piece.slopes { rule.max_step = 20 }  // Then no run is too steep.
  for graded in grade(piece) {
    for point in graded.points {
      rows_too_high = F64(point.height_error.units * piece.gauge.rows_per_inch.units) / 1e8
      expect piece.slopes.any(rule => rows_too_high <= F64(rule.period) + 0.5)
    }
  }
}

test "a line that's too steep is refused, whether it's one slope or twenty" {
  expect grade(line(1, 5.0, -15.0)) fails :too_steep(0, 0, 37, 20)
  expect grade(line(20, 0.25, -0.75)) fails :run_too_steep(0, 0, 19, 37, 20)
}

test "a line that can be knitted exactly may be refused once points are added along it" {
  slope_count = each(1, 10)
  outline: Outline = List.filled_by(slope_count + 1, point => {
    (
      Inches.units(60_000 * point / slope_count),
      Inches.units(300_000 - 260_000 * point / slope_count),
    )
  })

  var piece = piece_of([outline])
  for edit rule in piece.slopes { rule.max_step = 3 }
  if slope_count == 1 {
    expect counts_of(piece) == [[150, 20]]
  } else {
    expect grade(piece) fails :run_too_steep(0, _, _, _, _)
  }
}

test "a run's change is rounded down once" {
  expect grade(piece_of([[(0, 20), (0.25, 19.4), (0.5, 18.8)]])) fails :run_too_steep(0, 0, 1, 3, 2)

  charts = grade(piece_of([[(0, 20), (0.25, 19.4), (0.5, 18.8001)]]))
  expect charts[0].points.map(point => point.stitches) == [99, 97, 95]
}

test "a straight slope's rows don't count toward a run" {
  piece = piece_of([[(0, 20), (0.25, 19.25), (5, 19.25), (5.25, 18.5)]])
  expect grade(piece) fails :run_too_steep(0, 0, 2, 3, 2)
}

test "of two runs that are as short, the lower is reported, but a steep slope comes before both" {
  waist: Outline = [(0, 20), (0.25, 19.4), (0.5, 18.8), (0.75, 19.4)]
  expect grade(piece_of([waist + [(1, 20)]])) fails :run_too_steep(0, 0, 1, 3, 2)
  expect grade(piece_of([waist + [(1, 20.2)]])) fails :too_steep(0, 3, 2, 1)
}

test "a slope that adds only a fraction of a stitch to the trouble is left out of the run" {
  // Slopes 0 to 2 are 1.25 stitches short, and slopes 1 to 2 exactly one.
  piece = piece_of([[(0, 20), (0.25, 20.5), (0.5, 21.1), (0.75, 21.7)]])
  expect grade(piece) fails :run_too_steep(0, 1, 2, 3, 2)
}

test "a ledge that's traced in twenty steps is refused, but not one that's drawn as one" {
  steps: Outline = List.filled_by(21, step => (10, Inches.units(200_000 - 3000 * step)))
  var fine = piece_of([[(0, 20)] + steps + [(18, 14)]])
  max_step = each(1, 20)
  for edit rule in fine.slopes { rule.max_step = max_step }
  expect wording_of(fine) == "size 0: the ledge up to point 4 is drawn in too many steps"

  var whole = piece_of([[(0, 20), (10, 20), (10, 14), (18, 14)]])
  for edit rule in whole.slopes { rule.max_step = 20 }
  expect counts_of(whole) == [[100, 100, 70, 70]]
}

test "a ledge is too fine only for a whole stitch at each side, at one height and on one row" {
  start: Outline = [(0, 20), (10, 20), (10, 19.7), (10, 19.5)]
  expect wording_of(piece_of([start + [(10, 19.3)]]))
    == "size 0: the ledge up to point 4 is drawn in too many steps"
  expect counts_of(piece_of([start + [(10, 19.3001)]])) == [[100, 100, 98, 98, 98]]
  expect counts_of(piece_of([start + [(10.01, 19.3)]])) == [[100, 100, 98, 98, 98]]
  expect rows_of(piece_of([[(0, 20), (10, 20), (10, 19.7), (10, 19.3)]])) == [0, 80, 81, 83]
}

test "a ledge that turns back is measured from every earlier point on its row" {
  expect wording_of(piece_of([[(0, 20), (10, 20), (10, 19.7), (10, 20), (10, 19.8), (10, 19.6)]]))
    == "size 0: the ledge up to point 5 is drawn in too many steps"
}

const widening_ledge: Outline = [(0, 20), (10, 20), (10, 20.3), (10, 20.5), (10, 20.7)]

test "a widening ledge that's too fine is reported before an earlier size's clash, or a bad pin" {
  straight: Outline = [(0, 20), (2, 20), (4, 20), (6, 20), (8, 20)]
  expect grade(piece_of([straight, widening_ledge])) fails :ledge_too_fine(1, 4)

  clashing = [pattern_of(4, 2, [0]), pattern_of(4, 1, [1])]
  piece = pinned(piece_of([straight, widening_ledge], clashing), [(2, 0, 100)])
  expect grade(piece) fails :ledge_too_fine(1, 4)
  expect grade(pinned(piece_of([straight], clashing), [(2, 0, 100)])) fails :patterns_clash(0, 1)
}

test "a ledge is reported after its own size's run, but before a later size's steep slope" {
  with_run: Outline = widening_ledge + [(12, 20.7), (12.25, 20.1), (12.5, 19.5)]
  expect grade(piece_of([with_run])) fails :run_too_steep(0, 5, 6, 3, 2)

  steep: Outline = [(0, 20), (2, 20), (4, 20), (6, 20), (8, 30)]
  expect grade(piece_of([steep])) fails :too_steep(0, 3, _, _)
  expect grade(piece_of([widening_ledge, steep])) fails :ledge_too_fine(0, 4)
}

// Starts 20 inches wide, and each slope adds `rise` to the height and `gain` to the width.
fn line(slope_count: Int, rise: F64, gain: F64) -> Design {
  outline: Outline = List.filled_by(slope_count + 1, point => {
    (inches(rise * F64(point)), inches(20.0 + gain * F64(point)))
  })

  piece_of([outline])
}

fn inches(length: F64) -> Length {
  Inches.units((length * 1e4).round().to_int() else panic("a length is finite"))
}

fn rows_of(piece: Design) -> List<Int> { grade(piece)[0].points.map(point => Int(point.row)) }
