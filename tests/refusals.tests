// Checks the rows of the points, and each refusal, against walking up the outlines row by row.

import random
import /src/design { Design, Inches, Measurement, Problem }
import /stitches { grade }
import ./answers { refusal_of }
import ./designs { extreme_design, random_design, traced_design }

test "points go on the right rows, and a design is refused exactly when it's too steep" (
  seed: u64,
) {
  expect_same_outcome(random_design(seed, 6, 6))
  expect_same_outcome(extreme_design(seed, 6, 6, 200))
}

test "outlines that are traced in many short slopes get the right rows or refusal" (seed: u64) {
  expect_same_outcome(traced_design(seed, each(4, 6, 8)))
}

test "ledges that are traced in small steps get the right rows or refusal" (seed: u64) {
  expect_same_outcome(terraced_design(seed))
}

test "terraced designs are often refused for a ledge, and often graded" {
  problems = List.filled_by(100, seed => refusal_of(terraced_design(u64(seed))))
  expect problems.count(problem => problem is none) >= 10
  expect problems.count(problem => problem is some(:ledge_too_fine(_, _))) >= 10
}

// Each height is rounded down to a quarter of an inch, which is two rows.
fn terraced_design(seed: u64) -> Design {
  var piece = traced_design(seed, 4)
  for edit outline in piece.sizes {
    for edit drawn in outline {
      drawn.height = Inches.units(drawn.height.units / 2500 * 2500)
    }
  }

  piece
}

test "of several mistakes, the first is reported, with its numbers" (seed: u64) {
  for piece in spoiled_designs(seed) { expect_same_outcome(piece) }
}

test "the spoiled designs have every kind of problem" {
  var kinds = Set<Int>()
  for seed in 0..100 {
    for problem in spoiled_designs(u64(seed)).filter_map(refusal_of) {
      kinds.add(match problem {
        :no_such_point(_) => 0
        :wrong_point_count(_, _, _) => 1
        :cast_on_not_at_zero(_) => 2
        :height_goes_down(_, _) => 3
        :too_steep(_, _, _, _) => 4
        :run_too_steep(_, _, _, _, _) => 5
        :ledge_too_fine(_, _) => 6
        :patterns_clash(_, _) | :sizes_clash => panic("one pattern can't clash")
        :bad_pin(_) => panic("there are no pins")
      })
    }
  }

  expect kinds.size == 7
}

fn spoiled_designs(seed: u64) -> List<Design> {
  [random_design(seed, 3, 4), traced_design(seed, 8), terraced_design(seed)].map(
    piece => spoil(piece, seed)
  )
}

// Makes up to five mistakes in a design.
fn spoil(take piece: Design, seed: u64) -> Design {
  var rng = random.new(~seed)
  for _ in 0..=rng.below(5) {
    size = rng.below(piece.sizes.size)
    if piece.sizes[size].is_empty() { continue }

    point = rng.below(piece.sizes[size].size)
    length = Inches.units(5000 * rng.below(60))
    match rng.below(10) {
      0 => piece.patterns[0].marked_points.extend([Size(rng.below(8)), Size(rng.below(8))])
      1 => piece.sizes[size].truncate(point)
      2 => piece.sizes[size].push(Measurement { height: length, width: length })
      3..=5 => piece.sizes[size][point].height = length
      else => piece.sizes[size][point].width = length
    }
  }

  piece
}

fn expect_same_outcome(piece: Design) {
  expected = walk_up_all(piece) catch problem {
    expect refusal_of(piece) == problem
    return
  }

  expect grade(piece).map(graded => graded.points.map(point => Int(point.row))) == expected
}

fn walk_up_all(piece: Design) -> List<List<Int>> fails Problem {
  for point in piece.patterns.flat_map(pattern => pattern.marked_points) {
    if point > piece.slopes.size { fail :no_such_point(point) }
  }

  List.filled_by(piece.sizes.size, size => walk_up(piece, size))
}

// Returns each point's row. A float tells any two of the drawn amounts apart, as they have at most
// 15 digits.
fn walk_up(piece: Design, size: Size) -> List<Int> fails Problem {
  outline = piece.sizes[size]
  if outline.size != piece.slopes.size + 1 {
    fail :wrong_point_count(size, piece.slopes.size + 1, outline.size)
  }

  if outline[0].height > 0 { fail :cast_on_not_at_zero(size) }
  for point, drawn in outline {
    if outline[..point].any(below => below.height > drawn.height) {
      fail :height_goes_down(size, point)
    }
  }

  var rows: List<Int> = [0], row = 0, rooms = List<Int>()
  for slope, rule in piece.slopes {
    (bottom, top) = (outline[slope], outline[slope + 1])
    drawn_row = F64(top.height.units * piece.gauge.rows_per_inch.units) / 1e8
    wanted = (top.width.units - bottom.width.units).abs() * piece.gauge.stitches_per_inch.units
    var shaped = 0
    while F64(row) + 0.5 <= drawn_row {
      row += 1
      if row % rule.period == rule.offset { shaped += rule.max_step }
    }

    needed = wanted / 100_000_000 / 2
    if wanted > 0 and shaped == 0 {
      var next = row + 1
      while next % rule.period != rule.offset { next += 1 }
      if needed >= 1 or F64(next - rule.period) <= drawn_row.round() {
        row = next
        shaped = rule.max_step
      }
    }

    if needed > shaped { fail :too_steep(size, slope, needed, shaped) }
    rows.push(row)
    rooms.push(shaped)
  }

  try_every_run(piece, size, rooms)
  for point, drawn in outline {
    for earlier, below in outline[..point] {
      apart = (drawn.width.units - below.width.units).abs() * piece.gauge.stitches_per_inch.units
      if drawn.height == below.height and rows[point] == rows[earlier] and apart >= 200_000_000 {
        fail :ledge_too_fine(size, point)
      }
    }
  }

  rows
}

// Takes what each slope's rows can shape. The runs are tried in the order that wins a tie.
fn try_every_run(piece: Design, size: Size, rooms: [Int]) fails Problem {
  widths = piece.sizes[size].map(drawn => drawn.width.units * piece.gauge.stitches_per_inch.units)
  directions = List.filled_by(rooms.size, slope => (widths[slope + 1] - widths[slope]).sign())
  var worst: Problem? = none, most_missing = 0
  for last, direction in directions {
    for first in reverse 0..last {
      if direction == 0 or directions[first] != direction { continue }
      if rooms[first] == 0 or rooms[last] == 0 { continue }

      needed = (direction * (widths[last + 1] - widths[first])).floor_div(200_000_000)
      var possible = 0
      for slope in first..=last {
        if directions[slope] == direction { possible += rooms[slope] }
      }

      if needed - possible > most_missing {
        most_missing = needed - possible
        worst = :run_too_steep(size, first, last, needed, possible)
      }
    }
  }

  if worst is some(problem) { fail problem }
}
