import ./src/chart { Point }
import ./src/design { Gauge }
import ./src/patterns { Layout }
import ./src/samples { drawing, pattern_of, piece_of }
import ./src/shaping { Rhythm, SlopeRule }

test "each size has a count for every one of its rows" {
  charts = grade(drawing([[(0, 10), (4, 14), (6, 12)], [(0, 12), (6, 14), (8, 14)]]))
  expect charts[0].rows.map(row => row.stitches) == [10, 12, 12, 14, 14, 12, 12]
  expect charts[0].rows.map(row => row.shaping) == [0, 1, 0, 1, 0, -1, 0]
  expect charts[1].rows.map(row => row.stitches) == [12, 12, 12, 12, 12, 14, 14, 14, 14]
}

test "the errors are in inches, and positive where the knitting is larger" {
  piece = Design {
    ..drawing([[(0, 8.25), (10.1, 12)]]),
    gauge: Gauge { stitches_per_inch: 5.5, rows_per_inch: 7 },
    patterns: [pattern_of(6, 3, [0])],
  }

  cuff = Layout { pattern: 0, repeats: 7, filler: 0 }
  expect grade(piece)[0].points == [
    Point { row: 0, stitches: 45, width_error: -0.0682, height_error: 0, layouts: [cuff] },
    Point { row: 71, stitches: 67, width_error: 0.1818, height_error: 0.0429, layouts: [] },
  ]
}

test "an underarm is bound off on one row" {
  var piece = drawing([[(0, 40), (10, 40), (10, 30)]])
  piece.slopes[1].max_step = 8
  expect grade(piece)[0].slopes == [[], [Rhythm { step: -5, first_row: 11, interval: 2, times: 1 }]]
}

test "each slope is shaped by its own rule" {
  var piece = piece_of([[(0, 8), (5, 9.6), (7, 2)]])
  piece.slopes[0] = SlopeRule { period: 4, offset: 0, max_step: 1 }
  piece.slopes[1] = SlopeRule { period: 1, offset: 0, max_step: 2 }
  graded = grade(piece)[0]
  expect graded.points.map(point => (point.row, point.stitches)) == [(0, 40), (40, 48), (56, 10)]
  expect graded.points.all(point => point.width_error == 0 and point.height_error == 0)
  expect graded.slopes[0] == [
    Rhythm { step: 1, first_row: 8, interval: 8, times: 2 },
    Rhythm { step: 1, first_row: 28, interval: 12, times: 2 },
  ]

  expect graded.slopes[1] == [
    Rhythm { step: -2, first_row: 41, interval: 1, times: 3 },
    Rhythm { step: -1, first_row: 44, interval: 1, times: 13 },
  ]
}

test "a design may have no sizes, or only a cast-on" {
  piece = drawing([[(0, 7)]])
  expect grade(piece)[0].rows.map(row => row.stitches) == [7]
  expect grade(Design { ..piece, sizes: [] }).is_empty()
}
