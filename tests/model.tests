// Checks generated designs against the rules as a knitter would.
// Nothing here calls the library, apart from `grade`.

import /src/chart { Chart }
import /src/design { Design, Inches, Measurement, PerInch }
import /src/patterns { Layout }
import /src/shaping { Rhythm }
import /stitches { grade }
import ./designs {
  extreme_design, extreme_patterned_design, patterned_design, random_design, traced_design,
  with_random_pins, with_rising_ledges,
}
import ./plain_rules { fewest_allowed, try_fillers }

test "the charts keep every rule" (seed: u64) { expect_rules_kept(random_design(seed, 16, 4)) }

test "every rule is kept by designs with any gauge, repeat and widths" (seed: u64) {
  expect_rules_kept(extreme_design(seed, 16, 4, 200))
}

test "every rule is kept by designs with up to a million rows" {
  expect_rules_kept(extreme_design(u64(each(0..10)), 2, 3, 1_000_000))
}

test "every rule is kept by outlines that are traced in many short slopes" (seed: u64) {
  piece = traced_design(seed, each(4, 6))
  expect_rules_kept(piece)
  expect_rules_kept(with_rising_ledges(piece))
}

// clashes.tests checks the designs whose patterns clash.
test "every rule is kept by designs with several patterns, and filler" (seed: u64) {
  for piece in [patterned_design(seed, 1 + Int(seed % 16), 4), extreme_patterned_design(seed)] {
    expect_rules_kept(piece) catch :patterns_clash(_, _) | :sizes_clash {
      expect piece.patterns.size >= 2
    }
  }
}

// clashes.tests checks the pins that can't be used.
test "every rule is kept by designs with pins" (seed: u64) {
  for piece in [
    random_design(seed, 16, 4),
    extreme_design(seed, 16, 4, 200),
    traced_design(seed, 4),
  ] {
    expect_rules_kept(with_random_pins(piece, seed, 3)) catch :bad_pin(_) {}
  }
}

// refusals.tests checks the designs that are refused.
fn expect_rules_kept(piece: Design) {
  charts = grade(piece) catch :too_steep(_, _, _, _)
      | :run_too_steep(_, _, _, _, _)
      | :ledge_too_fine(_, _) {
    return
  }

  expect charts.size == piece.sizes.size
  for pin in piece.pins {
    expect charts[pin.size].points[pin.point].stitches == pin.stitches
  }

  for size, graded in charts {
    expect_knittable(piece, piece.sizes[size], graded)
    expect_true_points(piece, piece.sizes[size], graded)
    for other, outline in piece.sizes {
      for point, drawn in outline {
        if drawn.width > piece.sizes[size][point].width {
          expect charts[other].points[point].stitches >= graded.points[point].stitches
        }
      }
    }
  }
}

// Knits the piece from its cast-on and its rhythms, and compares each row with the chart.
fn expect_knittable(piece: Design, outline: [Measurement], graded: Chart) {
  expect graded.rows[0].shaping == 0
  var on_needle = graded.rows[0].stitches, row = 0
  for slope, rule in piece.slopes {
    var steps = write_out(graded.slopes[slope])
    direction = (outline[slope + 1].width.units - outline[slope].width.units).sign()
    while row < graded.points[slope + 1].row {
      row += 1
      step = steps.swap_remove(row) else 0
      expect step == 0
        or (row % rule.period == rule.offset and 1 <= step * direction <= rule.max_step)
      on_needle += 2 * step
      expect graded.rows[row].shaping == step and graded.rows[row].stitches == on_needle
      expect on_needle >= fewest_allowed(piece)
    }

    expect steps.is_empty() and graded.slopes[slope].size <= 2
  }

  expect graded.rows.size == row + 1
}

// Returns each shaping row's step. The second rhythm is counted on from the first, as "then" says.
fn write_out(rhythms: [Rhythm]) -> Map<Int, Int> {
  var steps = Map<Int, Int>()
  first = rhythms.first() else return steps
  var row = first.first_row - first.interval
  for rhythm in rhythms {
    expect rhythm.first_row == row + rhythm.interval
    for _ in 0..rhythm.times {
      row += rhythm.interval
      steps[row] = rhythm.step
    }
  }

  steps
}

fn expect_true_points(piece: Design, outline: [Measurement], graded: Chart) {
  for point, drawn in outline {
    knitted = graded.points[point]
    count = graded.rows[knitted.row].stitches
    expect knitted.stitches == count
    expect measures(count, piece.gauge.stitches_per_inch, drawn.width + knitted.width_error)
    expect measures(knitted.row, piece.gauge.rows_per_inch, drawn.height + knitted.height_error)

    var layouts = List<Layout?>()
    for position, pattern in piece.patterns {
      if pattern.marked_points.has(point) { layouts.push(try_fillers(position, pattern, count)) }
    }

    expect knitted.layouts.map(layout => some(layout)) == layouts
  }
}

fn measures(count: Int, per_inch: PerInch, length: Inches) -> Bool {
  (F64(count) * 1e8 / F64(per_inch.units) - F64(length.units)).abs() <= 0.5
}

test "most generated designs are graded, and not refused" {
  is_extreme = each(false, true)
  var refused = 0
  for seed in u64(0)..100 {
    piece = if is_extreme { extreme_design(seed, 16, 4, 200) } else { random_design(seed, 16, 4) }
    _ = grade(piece) catch _ { refused += 1 }
  }

  expect refused < 40
}
