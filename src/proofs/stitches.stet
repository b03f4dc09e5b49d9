// Why the rows and the counts that `grade` puts together keep its rules.

part of stitches

// What's known of each chart as it's made.
spec fn is_knittable(piece: Design, size: Int, graded: Chart) -> Bool {
  graded.is_complete(piece)
    and piece.sizes[size].size == graded.points.size
    and add_up(graded.rows)
    and (every pattern in piece.patterns {
      every point in pattern.marked_points {
        point < graded.points.size and pattern.fits(graded.points[point].stitches)
      }
    })
    and (every slope in 0..piece.slopes.size { graded.shapes_slope(piece, size, slope) })
    and (every row in graded.rows { piece.is_enough(row.stitches) })
    and every point, knitted in graded.points {
      knitted.is_true(graded.rows, piece.gauge, piece.sizes[size][point])
    }
}

proof fn pins_are_the_only_difference(piece: Design, unpinned: Design) {
  require Design { ..unpinned, pins: piece.pins } == piece
  claim every graded: Grading {
    if graded.keeps_rules(unpinned) { graded.keeps_rules(piece) == graded.keeps_pins(piece) }
  }
}

proof fn rows_suit_heights(piece: Design, point_rows: [List<Int>]) {
  require piece.are_placed(point_rows)
  claim every size, rows in point_rows {
    every slope in 0..piece.slopes.size {
      reaches_height(piece, size, slope, rows[slope], rows[slope + 1])
        and keeps_height(piece, size, slope, rows[slope], rows[slope + 1])
    }
  }
}
