// Turns a garment piece's outlines into row-by-row stitch counts for a range of sizes.

part src/proofs/stitches

must only panic explicitly

import ./src/chart { Chart, add_up, follow, make_chart }
import ./src/clashes { find_clash, one_pattern_has_counts }
import ./src/counts { choose_counts, choose_pinned_counts }
import ./src/design { Design, Problem, parts }
import ./src/grading { Grading, has_clash, has_no_counts, is_first_bad_pin }
import ./src/patterns { are_laid_out }
import ./src/pins { find_bad_pin }
import ./src/shaping { are_easy_to_follow, are_even }

// Returns a chart for each size, in the design's order. Together they're the size-by-row matrix,
// in which each size has as many rows as its own height needs.
export fn grade(piece: Design) -> List<Chart> fails Problem {
  // The rules have the same numbers here as in NOTES.md and README.md. They rely on there being a
  // chart for each size, with every point and slope.
  claim if succeeds { result.size == piece.sizes.size }
  claim if succeeds {
    every size, graded in result { graded.is_complete(piece) and piece.has_every_point(size) }
  }

  // Rule 1. The cast-on has no shaping, and each later count follows from the one before.
  claim if succeeds {
    every graded in result { add_up(graded.rows) }
  }

  // Rule 2. A point's count fits every pattern that marks it, and its layouts add up to it.
  claim if succeeds {
    every graded in result { keeps_patterns(piece, graded) }
  }

  // Rule 3. A size that's drawn wider never has fewer stitches.
  claim if succeeds {
    every size in 0..result.size {
      every other in 0..result.size { keeps_order(piece, result, size, other) }
    }
  }

  // Rule 4. At most two rhythms give each slope's shaping.
  claim if succeeds {
    every graded in result { has_easy_rhythms(piece, graded) }
  }

  // Rule 5. Shaping falls only on permitted rows, and is never more than `max_step`.
  claim if succeeds {
    every graded in result { shapes_as_permitted(piece, graded) }
  }

  // Rule 6. Shaping never goes against the drawing, and no row runs out of stitches.
  claim if succeeds {
    every size, graded in result {
      shapes_as_drawn(piece, size, graded)
        and every row in graded.rows { piece.is_enough(row.stitches) }
    }
  }

  // Rule 7. The errors are those of the rows.
  claim if succeeds {
    every size, graded in result {
      every point, knitted in graded.points {
        knitted.is_true(graded.rows, piece.gauge, piece.sizes[size][point])
      }
    }
  }

  // Rule 8. Each point is on its nearest row unless it has to wait, and a small change never waits
  // for long.
  claim if succeeds {
    every size, graded in result {
      every slope in 0..piece.slopes.size {
        (from, to) = (graded.points[slope].row, graded.points[slope + 1].row)
        reaches_height(piece, size, slope, from, to) and keeps_height(piece, size, slope, from, to)
      }
    }
  }

  // Rule 9. A design that's malformed, too steep or too finely drawn is refused for its first
  // problem. Rules 12 and 15 cover every other refusal.
  claim if not piece.is_acceptable() { fails problem and piece.has_first_problem(problem) }

  // Rule 10. The counts are as near to the drawing as the rules allow.
  claim if succeeds {
    grading_of(result).keeps_rules(piece)
      and grading_of(result).is_best(piece)
      and grading_of(result).is_settled(piece)
  }

  // Rule 11. It finishes, and doesn't panic with up to 40,000 slopes and a trillion sizes.
  claim never panics except [Design.exceeds_memory]
  claim terminates

  // Rule 12. A design that has no counts is refused for its first clash, which takes several
  // patterns.
  claim if piece.is_acceptable() and has_no_counts(piece.with_first_pins(0)) {
    fails problem and has_clash(piece.with_first_pins(0), problem) and piece.patterns.size >= 2
  }

  // Rule 13. No level ledge is flattened onto one row. One that rises at all may be.
  claim if succeeds {
    every size, graded in result { keeps_ledges(piece, size, graded) }
  }

  // Rule 14. Every pinned point has exactly its count.
  claim if succeeds {
    every pin in piece.pins { result[pin.size].points[pin.point].stitches == pin.stitches }
  }

  // Rule 15. Any refusal but those of rules 9 and 12 is for the first pin that can't be added.
  claim if fails problem {
    if not is_refused_without_pins(piece) {
      problem is :bad_pin(pin) and is_first_bad_pin(piece, pin)
    }
  }

  // Rule 16. A design that's refused without its pins gets a refusal that doesn't depend on them.
  claim if is_refused_without_pins(piece) {
    fails problem
      and (piece.has_first_problem(problem) or has_clash(piece.with_first_pins(0), problem))
  }

  // Rule 17 compares two calls, so it's claimed just below this function. Rule 18 is only tested.

  point_rows = piece.place_points()

  // A design that's refused without its pins gets the same refusal with them.
  unpinned = piece.with_first_pins(0)
  proof one_pattern_has_counts(unpinned)
  var point_counts = choose_counts(unpinned, point_rows) else fail find_clash(unpinned, point_rows)
  if not piece.pins.is_empty() {
    proof pins_are_the_only_difference(piece, unpinned)
    point_counts = choose_pinned_counts(piece, point_rows, point_counts)
      else fail :bad_pin(find_bad_pin(piece, point_rows))
  }

  proof rows_suit_heights(piece, point_rows)
  make_charts(piece, point_rows, point_counts)
}

// Rule 17. Pinning counts that a design was given without pins never makes its worst error larger.
pub proof fn given_counts_can_be_pinned(piece: Design) {
  claim if grade(piece.with_first_pins(0)) returns before {
    if grade(piece) returns after {
      if grading_of(before).keeps_pins(piece) {
        not grading_of(before).beats(piece, grading_of(after))
      }
    }
  }

  pins_are_the_only_difference(piece, piece.with_first_pins(0))
}

fn make_charts(piece: Design, point_rows: [List<Int>], point_counts: [List<Int>]) -> List<Chart> {
  proved require piece.is_acceptable(), piece.are_placed(point_rows)
  proved require Grading { counts: point_counts }.keeps_rules(piece)
  claim grading_of(result).counts == point_counts
  claim every size, graded in result { is_knittable(piece, size, graded) }
  claim every size, graded in result { keeps_ledges(piece, size, graded) }
  claim every size, graded in result {
    every point, knitted in graded.points {
      knitted.row == point_rows[size][point]
        and knitted.stitches == point_counts[size][point]
        and are_laid_out(knitted.layouts, piece.patterns, point, knitted.stitches)
    }
  }

  charts = List.filled_by(piece.sizes.size, size => {
    make_chart(piece, size, point_rows[size], point_counts[size])
  })

  prove every size, counts in point_counts { grading_of(charts).counts[size] == counts }
  charts
}

spec fn keeps_patterns(piece: Design, graded: Chart) -> Bool {
  (every pattern in piece.patterns {
    every point in pattern.marked_points {
      point < graded.points.size and pattern.fits(graded.points[point].stitches)
    }
  })
    and every point, knitted in graded.points {
      are_laid_out(knitted.layouts, piece.patterns, point, knitted.stitches)
    }
}

// Wherever `other` is drawn wider than `size`, it has at least as many stitches.
spec fn keeps_order(piece: Design, charts: [Chart], size: Int, other: Int) -> Bool {
  every point in 0..piece.slopes.size + 1 {
    if piece.width(other, point) > piece.width(size, point) {
      charts[other].points[point].stitches >= charts[size].points[point].stitches
    }
  }
}

spec fn has_easy_rhythms(piece: Design, graded: Chart) -> Bool {
  every slope, rule in piece.slopes {
    (from, to) = (graded.points[slope].row, graded.points[slope + 1].row)
    rhythms = graded.slopes[slope]
    are_easy_to_follow(rhythms)
      and are_even(rhythms, rule, from, to)
      and follow(graded.rows, rhythms, from, to)
  }
}

spec fn shapes_as_permitted(piece: Design, graded: Chart) -> Bool {
  every slope, rule in piece.slopes {
    every row, worked in graded.rows {
      if is_on_slope(graded, slope, row) and worked.shaping != 0 {
        row % rule.period == rule.offset and worked.shaping.abs() <= rule.max_step
      }
    }
  }
}

spec fn shapes_as_drawn(piece: Design, size: Int, graded: Chart) -> Bool {
  every slope in 0..piece.slopes.size {
    every row, worked in graded.rows {
      if is_on_slope(graded, slope, row) and worked.shaping != 0 {
        worked.shaping.sign() == piece.direction(size, slope)
      }
    }
  }
}

spec fn is_on_slope(graded: Chart, slope: Int, row: Int) -> Bool {
  graded.points[slope].row < row <= graded.points[slope + 1].row
}

// A slope that isn't straight has a row on which it can be shaped, unless its change is small
// and the first such row is too high. It ends on the row nearest to its height, and only higher if
// it has to: because that's the first such row, or because it needs none and starts there.
spec fn reaches_height(piece: Design, size: Int, slope: Int, from: Int, to: Int) -> Bool {
  rule = piece.slopes[slope]
  needs_row = piece.direction(size, slope) != 0
    and not (is_small(piece, size, slope)
      and is_too_high(piece, size, slope, rule.first_above(from)))
  is_earliest = if needs_row {
    to > from and rule.permits(to) and every row in from + 1..to { not rule.permits(row) }
  } else {
    to == from
  }

  excess = to * parts - piece.ideal_row(size, slope + 1)
  (not needs_row or rule.first_above(from) <= to)
    and excess > -parts / 2
    and (excess <= parts / 2 or is_earliest)
}

// A small change never leaves its point too high, unless the point below already is.
spec fn keeps_height(piece: Design, size: Int, slope: Int, from: Int, to: Int) -> Bool {
  if is_small(piece, size, slope) and is_too_high(piece, size, slope, to) { to == from }
}

// The slope is drawn to gain or lose less than a whole stitch at each side.
spec fn is_small(piece: Design, size: Int, slope: Int) -> Bool {
  (piece.ideal_count(size, slope + 1) - piece.ideal_count(size, slope)).abs() < 2 * parts
}

// The row is more than a period above the one that's nearest to the top of the slope.
spec fn is_too_high(piece: Design, size: Int, slope: Int, row: Int) -> Bool {
  (row - piece.slopes[slope].period) * parts - piece.ideal_row(size, slope + 1) > parts / 2
}

// Two points of one height that share a row are drawn less than a stitch apart at each side.
spec fn keeps_ledges(piece: Design, size: Int, graded: Chart) -> Bool {
  every point, drawn in piece.sizes[size] {
    every other, beside in piece.sizes[size] {
      if drawn.height == beside.height and graded.points[point].row == graded.points[other].row {
        piece.ideal_count(size, point) - piece.ideal_count(size, other) < 2 * parts
      }
    }
  }
}

// Neither `is_acceptable` nor `has_first_problem` looks at the pins.
spec fn is_refused_without_pins(piece: Design) -> Bool {
  not piece.is_acceptable() or has_no_counts(piece.with_first_pins(0))
}

spec fn grading_of(charts: [Chart]) -> Grading {
  Grading { counts: charts.map(graded => graded.points.map(point => point.stitches)) }
}
