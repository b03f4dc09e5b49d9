// Checks the rows of the points, and each refusal, against walking up the outlines row by row.

import random
import /src/design { Design, Inches, Measurement, Problem }
import /stitches { grade }
import ./designs { extreme_design, random_design, traced_design }

test "points go on the right rows, and a design is refused exactly when it's too steep" (
  seed: u64,
) {
  expect_same_outcome(random_design(seed, 6, 6))
  expect_same_outcome(extreme_design(seed, 6, 6, 200))
}

test "so it is for outlines that are traced in many short slopes" (seed: u64) {
  expect_same_outcome(traced_design(seed, each(4, 6, 8)))
}

test "of several mistakes, the first is reported, with its numbers" (seed: u64) {
  expect_same_outcome(spoiled_design(seed))
}

test "the spoiled designs have every kind of problem" {
  var kinds = Set<Int>()
  for seed in 0..100 {
    if refusal_of(spoiled_design(u64(seed))) is some(problem) {
      kinds.add(match problem {
        :no_such_point(_) => 0
        :wrong_point_count(_, _, _) => 1
        :cast_on_not_at_zero(_) => 2
        :height_goes_down(_, _) => 3
        :too_steep(_, _, _, _) => 4
      })
    }
  }

  expect kinds.size == 5
}

// Returns a design that has had up to five mistakes made in it.
fn spoiled_design(seed: u64) -> Design {
  var piece = random_design(seed, 3, 4), rng = random.new(~seed)
  for _ in 0..=rng.below(5) {
    size = rng.below(piece.sizes.size)
    if piece.sizes[size].is_empty() { continue }

    point = rng.below(piece.sizes[size].size)
    length = Inches.units(5000 * rng.below(60))
    match rng.below(10) {
      0 => piece.marked_points.extend([Size(rng.below(8)), Size(rng.below(8))])
      1 => piece.sizes[size].truncate(point)
      2 => piece.sizes[size].push(Measurement { height: length, width: length })
      3..=5 => piece.sizes[size][point].height = length
      else => piece.sizes[size][point].width = length
    }
  }

  piece
}

fn expect_same_outcome(piece: Design) {
  expected = walk_up_all(piece) catch problem {
    expect refusal_of(piece) == problem
    return
  }

  expect grade(piece).map(graded => graded.points.map(point => Int(point.row))) == expected
}

fn refusal_of(piece: Design) -> Problem? {
  _ = grade(piece) catch problem { return problem }
  none
}

fn walk_up_all(piece: Design) -> List<List<Int>> fails Problem {
  for point in piece.marked_points {
    if point > piece.slopes.size { fail :no_such_point(point) }
  }

  List.filled_by(piece.sizes.size, size => walk_up(piece, size))
}

// Returns each point's row. A float tells any two of the drawn amounts apart, as they have at most
// 15 digits.
fn walk_up(piece: Design, size: Size) -> List<Int> fails Problem {
  outline = piece.sizes[size]
  if outline.size != piece.slopes.size + 1 {
    fail :wrong_point_count(size, piece.slopes.size + 1, outline.size)
  }

  if outline[0].height > 0 { fail :cast_on_not_at_zero(size) }
  for point, drawn in outline {
    if outline[..point].any(below => below.height > drawn.height) {
      fail :height_goes_down(size, point)
    }
  }

  var rows: List<Int> = [0], row = 0
  for slope, rule in piece.slopes {
    (bottom, top) = (outline[slope], outline[slope + 1])
    drawn_row = F64(top.height.units * piece.gauge.rows_per_inch.units) / 1e8
    wanted = (top.width.units - bottom.width.units).abs() * piece.gauge.stitches_per_inch.units
    var shaped = 0
    while F64(row) + 0.5 <= drawn_row {
      row += 1
      if row % rule.period == rule.offset { shaped += rule.max_step }
    }

    needed = wanted / 100_000_000 / 2
    if wanted > 0 and shaped == 0 {
      var next = row + 1
      while next % rule.period != rule.offset { next += 1 }
      if needed >= 1 or F64(next - rule.period) <= drawn_row.round() {
        row = next
        shaped = rule.max_step
      }
    }

    if needed > shaped { fail :too_steep(size, slope, needed, shaped) }
    rows.push(row)
  }

  rows
}
