// Turns a garment piece's outlines into row-by-row stitch counts for a range of sizes.

must only panic explicitly

import ./src/chart { Chart, add_up, make_chart }
import ./src/clashes { find_clash, one_pattern_has_counts }
import ./src/counts { choose_counts, choose_pinned_counts }
import ./src/design { Design, Problem, parts }
import ./src/grading { Grading, has_clash, has_no_counts, is_first_bad_pin }
import ./src/patterns { are_laid_out }
import ./src/pins { find_bad_pin }

// Returns a chart for each size, in the design's order. Together they're the size-by-row matrix,
// in which each size has as many rows as its own height needs.
export fn grade(piece: Design) -> List<Chart> fails Problem {
  // 11. It finishes, and doesn't panic with up to 40,000 slopes and a trillion sizes.
  claim never panics except [Design.exceeds_memory]
  claim terminates

  // 9 and 13. A design is refused just when it has a problem, and the first one is reported.
  claim if succeeds {
    piece.is_acceptable() and not has_no_counts(piece.with_first_pins(0))
  }

  claim if fails problem {
    if not piece.is_acceptable() {
      piece.has_first_problem(problem)
    } else if has_no_counts(piece.with_first_pins(0)) {
      // 15, 16 and 19. A clash takes several patterns, and the pins make no difference to it.
      has_clash(piece.with_first_pins(0), problem) and piece.patterns.size >= 2
    } else {
      // 18. Any other refusal is for the first pin that can't be added.
      problem is :bad_pin(pin) and is_first_bad_pin(piece, pin)
    }
  }

  // 17. Every pinned point has exactly its count.
  claim if succeeds {
    every pin in piece.pins { result[pin.size].points[pin.point].stitches == pin.stitches }
  }

  claim if succeeds { result.size == piece.sizes.size }
  claim if succeeds {
    every size, graded in result { is_knittable(piece, size, graded) }
  }

  claim if succeeds {
    every size in 0..result.size {
      every other in 0..result.size { keeps_order(piece, result, size, other) }
    }
  }

  claim if succeeds {
    every size, graded in result {
      every slope in 0..piece.slopes.size {
        reaches_height(piece, size, slope, graded.points[slope].row, graded.points[slope + 1].row)
      }
    }
  }

  claim if succeeds {
    every size, graded in result {
      every slope in 0..piece.slopes.size {
        keeps_height(piece, size, slope, graded.points[slope].row, graded.points[slope + 1].row)
      }
    }
  }

  // 21. No level ledge is flattened onto one row. One that rises at all may be.
  claim if succeeds {
    every size, graded in result { keeps_ledges(piece, size, graded) }
  }

  // 14. Each pattern that marks a point has a layout, which adds up to the point's count.
  claim if succeeds {
    every graded in result {
      every point, knitted in graded.points {
        are_laid_out(knitted.layouts, piece.patterns, point, knitted.stitches)
      }
    }
  }

  // 10. The counts are as near to the drawing as the rules allow.
  claim if succeeds {
    grading_of(result).keeps_rules(piece) and grading_of(result).is_best(piece)
  }

  claim if succeeds { grading_of(result).is_settled(piece) }

  // 23 rests on this, which names the counts that are chosen without the pins.
  claim if succeeds {
    piece.place_points() returns rows
      and choose_counts(piece.with_first_pins(0), rows) is some(counts)
      and does_no_worse(piece, grading_of(result), Grading { counts })
  }

  point_rows = piece.place_points()

  // A design that's refused without its pins gets the same refusal with them.
  unpinned = piece.with_first_pins(0)
  proof one_pattern_has_counts(unpinned)
  var point_counts = choose_counts(unpinned, point_rows) else fail find_clash(unpinned, point_rows)
  if not piece.pins.is_empty() {
    proof pins_are_the_only_difference(piece, unpinned, Grading { counts: point_counts })
    point_counts = choose_pinned_counts(piece, point_rows, point_counts)
      else fail :bad_pin(find_bad_pin(piece, point_rows))
  }

  proof rows_suit_heights(piece, point_rows)
  make_charts(piece, point_rows, point_counts)
}

fn make_charts(piece: Design, point_rows: [List<Int>], point_counts: [List<Int>]) -> List<Chart> {
  proved require piece.is_acceptable(), piece.are_placed(point_rows)
  proved require Grading { counts: point_counts }.keeps_rules(piece)
  claim grading_of(result).counts == point_counts
  claim every size, graded in result { is_knittable(piece, size, graded) }
  claim every size, graded in result { keeps_ledges(piece, size, graded) }
  claim every size, graded in result {
    every point, knitted in graded.points {
      knitted.row == point_rows[size][point]
        and knitted.stitches == point_counts[size][point]
        and are_laid_out(knitted.layouts, piece.patterns, point, knitted.stitches)
    }
  }

  charts = List.filled_by(piece.sizes.size, size => {
    make_chart(piece, size, point_rows[size], point_counts[size])
  })

  prove every size, counts in point_counts { grading_of(charts).counts[size] == counts }
  charts
}

// 23. Pinning counts that a design was given without pins never makes its worst error larger.
pub proof fn given_counts_can_be_pinned(piece: Design) {
  claim if grade(piece.with_first_pins(0)) returns before {
    if grade(piece) returns after {
      if grading_of(before).keeps_pins(piece) {
        not grading_of(before).beats(piece, grading_of(after))
      }
    }
  }
}

spec fn does_no_worse(piece: Design, graded: Grading, unpinned: Grading) -> Bool {
  if piece.pins.is_empty() {
    graded == unpinned
  } else {
    not (unpinned.keeps_pins(piece) and unpinned.beats(piece, graded))
  }
}

// The numbers are those of the rules in NOTES.md.
spec fn is_knittable(piece: Design, size: Int, graded: Chart) -> Bool {
  graded.is_complete(piece)
    and piece.sizes[size].size == graded.points.size
    // 1. The cast-on has no shaping, and each later count follows from the one before.
    and add_up(graded.rows)
    // 2. A point's count fits every pattern that marks it.
    and (every pattern in piece.patterns {
      every point in pattern.marked_points {
        point < graded.points.size and pattern.fits(graded.points[point].stitches)
      }
    })
    // 4, 5 and 6. Two rhythms at most give the shaping, which is permitted and goes the right way.
    and (every slope in 0..piece.slopes.size { graded.shapes_slope(piece, size, slope) })
    // 6. No row runs out of stitches.
    and (every row in graded.rows { piece.is_enough(row.stitches) })
    // 7. The errors are those of the rows.
    and every point, knitted in graded.points {
      knitted.is_true(graded.rows, piece.gauge, piece.sizes[size][point])
    }
}

// 3. Wherever `other` is drawn wider than `size`, it has at least as many stitches.
spec fn keeps_order(piece: Design, charts: [Chart], size: Int, other: Int) -> Bool {
  every point in 0..piece.slopes.size + 1 {
    if piece.width(other, point) > piece.width(size, point) {
      charts[other].points[point].stitches >= charts[size].points[point].stitches
    }
  }
}

// 8. A slope that isn't straight has a row on which it can be shaped, unless its change is small
// and the first such row is too high. It ends on the row nearest to its height, and only higher if
// it has to: because that's the first such row, or because it needs none and starts there.
spec fn reaches_height(piece: Design, size: Int, slope: Int, from: Int, to: Int) -> Bool {
  rule = piece.slopes[slope]
  needs_row = piece.direction(size, slope) != 0
    and not (is_small(piece, size, slope)
      and is_too_high(piece, size, slope, rule.first_above(from)))
  is_earliest = if needs_row {
    to > from and rule.permits(to) and every row in from + 1..to { not rule.permits(row) }
  } else {
    to == from
  }

  excess = to * parts - piece.ideal_row(size, slope + 1)
  (not needs_row or rule.first_above(from) <= to)
    and excess > -parts / 2
    and (excess <= parts / 2 or is_earliest)
}

// 12. A small change never leaves its point too high, unless the point below already is.
spec fn keeps_height(piece: Design, size: Int, slope: Int, from: Int, to: Int) -> Bool {
  if is_small(piece, size, slope) and is_too_high(piece, size, slope, to) { to == from }
}

// The slope is drawn to gain or lose less than a whole stitch at each side.
spec fn is_small(piece: Design, size: Int, slope: Int) -> Bool {
  (piece.ideal_count(size, slope + 1) - piece.ideal_count(size, slope)).abs() < 2 * parts
}

// The row is more than a period above the one that's nearest to the top of the slope.
spec fn is_too_high(piece: Design, size: Int, slope: Int, row: Int) -> Bool {
  (row - piece.slopes[slope].period) * parts - piece.ideal_row(size, slope + 1) > parts / 2
}

// 21. Two points of one height that share a row are drawn less than a stitch apart at each side.
spec fn keeps_ledges(piece: Design, size: Int, graded: Chart) -> Bool {
  every point, drawn in piece.sizes[size] {
    every other, beside in piece.sizes[size] {
      if drawn.height == beside.height and graded.points[point].row == graded.points[other].row {
        piece.ideal_count(size, point) - piece.ideal_count(size, other) < 2 * parts
      }
    }
  }
}

proof fn pins_are_the_only_difference(piece: Design, unpinned: Design, graded: Grading) {
  require Design { ..unpinned, pins: piece.pins } == piece, graded.keeps_rules(unpinned)
  claim graded.keeps_rules(piece) == graded.keeps_pins(piece)
}

proof fn rows_suit_heights(piece: Design, point_rows: [List<Int>]) {
  require piece.are_placed(point_rows)
  claim every size, rows in point_rows {
    every slope in 0..piece.slopes.size {
      reaches_height(piece, size, slope, rows[slope], rows[slope + 1])
        and keeps_height(piece, size, slope, rows[slope], rows[slope + 1])
    }
  }
}

spec fn grading_of(charts: [Chart]) -> Grading {
  Grading { counts: charts.map(graded => graded.points.map(point => point.stitches)) }
}
