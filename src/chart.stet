// Fills in the rows of one size, from the counts at its measuring points.

part proofs/chart

import ./bands { max_stitches }
import ./design { Density, Design, Gauge, Inches, Length, Measurement, parts }
import ./grading { can_shape, suits_size }
import ./patterns { Layout, are_laid_out, list_layouts }
import ./shaping {
  Rhythm, RowNumber, SlopeRule, are_easy_to_follow, are_even, max_input, max_row, spread,
}

pub data Row {
  // The count once the row has been worked.
  stitches: Int,
  // The stitches that the row adds at each side, which is negative for a decrease.
  shaping: Int,
}

// A measuring point as it's knitted. An error is positive if the knitting is larger than the
// drawing, and is rounded to the nearest ten-thousandth of an inch.
pub data Point {
  row: Size,
  stitches: Int,
  width_error: Inches,
  height_error: Inches,
  // One for each pattern that marks the point, in the patterns' order.
  layouts: List<Layout>,
}

// All the numbers for one size.
pub data Chart {
  // Row 0 is the cast-on, and the last row is that of the last measuring point.
  rows: List<Row>,
  // Each slope's rhythms, in the order that they're worked.
  slopes: List<List<Rhythm>>,
  points: List<Point>,
}

// The cast-on has no row before it, so it has no shaping.
pub spec fn add_up(rows: [Row]) -> Bool {
  rows.size >= 1 and rows[0].shaping == 0 and every row in 1..rows.size {
    rows[row].stitches == rows[row - 1].stitches + 2 * rows[row].shaping
  }
}

// The rhythms lie between two rows, and give exactly the shaping of each row there.
pub spec fn follow(rows: [Row], rhythms: [Rhythm], from: Int, to: Int) -> Bool {
  0 <= from <= to < rows.size
    and (every rhythm in rhythms { rhythm.lies_between(from, to) })
    and every row in from + 1..to + 1 { rows[row].shaping == step_on(rhythms, row) }
}

spec fn step_on(rhythms: [Rhythm], row: Int) -> Int { rhythms.sum(rhythm => rhythm.step_on(row)) }

// Any shaping between two rows is on a permitted row, isn't too large, and goes the way it's drawn.
spec fn obey(rows: [Row], rule: SlopeRule, direction: Int, from: Int, to: Int) -> Bool {
  0 <= from <= to < rows.size
    and every row in from + 1..to + 1 { is_permitted(rule, direction, row, rows[row].shaping) }
}

spec fn is_permitted(rule: SlopeRule, direction: Int, row: Int, step: Int) -> Bool {
  step == 0
    or (row % rule.period == rule.offset
      and step.abs() <= rule.max_step
      and step.sign() == direction)
}

// The point has its row's count, and each error makes up the difference from the drawing.
pub spec fn Point.is_true(self, rows: [Row], gauge: Gauge, drawn: Measurement) -> Bool {
  @row < rows.size
    and rows[@row].stitches == @stitches
    and measures(@stitches, gauge.stitches_per_inch, drawn.width.units + @width_error.units)
    and measures(@row, gauge.rows_per_inch, drawn.height.units + @height_error.units)
}

// That many stitches or rows are `length` ten-thousandths of an inch long, to the nearest one.
spec fn measures(count: Int, per_inch: Density, length: Int) -> Bool {
  2 * (length * per_inch.units - count * 10_000 * 10_000).abs() <= per_inch.units
}

// The points run from the cast-on to the last row, with a slope between each two.
pub spec fn Chart.is_complete(self, design: Design) -> Bool {
  @slopes.size == design.slopes.size
    and @points.size == @slopes.size + 1
    and @points[0].row == 0
    and @points[@slopes.size].row == @rows.size - 1
}

pub spec fn Chart.shapes_slope(self, design: Design, size: Int, slope: Int) -> Bool {
  is_shaped(design, size, slope, @rows, @slopes[slope], @points[slope].row, @points[slope + 1].row)
}

spec fn is_shaped(
  design: Design,
  size: Int,
  slope: Int,
  rows: [Row],
  rhythms: [Rhythm],
  from: Int,
  to: Int,
) -> Bool {
  are_easy_to_follow(rhythms)
    and are_even(rhythms, design.slopes[slope], from, to)
    and follow(rows, rhythms, from, to)
    and obey(rows, design.slopes[slope], design.direction(size, slope), from, to)
}

// Takes the row and the count of each of the size's measuring points.
pub fn make_chart(design: Design, size: Size, point_rows: [Int], counts: [Int]) -> Chart {
  proved require design.is_placed(size, point_rows), suits_size(design, size, counts)
  proved require every count in counts { count <= max_stitches }
  claim result.is_complete(design) and add_up(result.rows)
  claim every row in result.rows { row.stitches >= design.fewest_stitches() }
  claim every slope in 0..design.slopes.size { result.shapes_slope(design, size, slope) }
  claim every point, knitted in result.points {
    knitted.row == point_rows[point]
      and knitted.stitches == counts[point]
      and knitted.is_true(result.rows, design.gauge, design.sizes[size][point])
      and are_laid_out(knitted.layouts, design.patterns, point, knitted.stitches)
  }

  var rows: List<Row> = [Row { stitches: counts[0], shaping: 0 }]
  var slopes = List<List<Rhythm>>()
  for slope, rule in design.slopes {
    invariant slopes.size == slope and rows.size == point_rows[slope] + 1 and add_up(rows)
    invariant every point in 0..slope + 1 {
      0 <= point_rows[point] < rows.size and rows[point_rows[point]].stitches == counts[point]
    }

    invariant every done, worked in slopes {
      is_shaped(design, size, done, rows, worked, point_rows[done], point_rows[done + 1])
    }

    change = (counts[slope + 1] - counts[slope]) / 2
    rhythms = spread(rule, point_rows[slope], point_rows[slope + 1], change)
    spec from = point_rows[slope]
    spec to = point_rows[slope + 1]
    prove can_shape(design, size, slope, 2 * change)
    proof totals_at_ends(rhythms, from, to)
    prove every row in from + 1..to + 1 {
      is_permitted(rule, design.direction(size, slope), row, step_on(rhythms, row))
        and min(0, change) <= total_by(rhythms, row) <= max(0, change)
    } by {
      row_is_permitted(rhythms, rule, change, from, to, row)
    }

    work_rows(edit rows, rhythms, point_rows[slope + 1])
    slopes.push(rhythms)
  }

  layouts = list_layouts(design.patterns, counts)
  points = List.filled_by(counts.size, point => {
    (row, stitches, drawn) = (point_rows[point], counts[point], design.sizes[size][point])
    Point {
      row,
      stitches,
      width_error: error(stitches, design.gauge.stitches_per_inch, drawn.width),
      height_error: error(row, design.gauge.rows_per_inch, drawn.height),
      layouts: layouts[point],
    }
  })

  Chart { rows, slopes, points }
}

// Adds the rows up to and including `last_row`.
fn work_rows(edit rows: List<Row>, rhythms: [Rhythm], last_row: RowNumber) {
  spec from = old rows.size - 1
  proved require 1 <= rows.size <= last_row + 1, add_up(rows), total_by(rhythms, rows.size - 1) == 0
  proved require rhythms.size <= 2,
    every rhythm in rhythms { rhythm.is_in_range() and rhythm.step.abs() <= max_input }
  proved require 0 <= rows[rows.size - 1].stitches <= max_stitches
  proved require every row in rows.size..last_row + 1 {
    total_by(rhythms, row).abs() <= max_stitches
  }

  claim rows.size == last_row + 1 and (old rows).is_prefix_of(rows) and add_up(rows)
  claim every row in from + 1..rows.size { rows[row].shaping == step_on(rhythms, row) }
  claim every row in from..rows.size {
    rows[row].stitches == rows[from].stitches + 2 * total_by(rhythms, row)
  }

  for row in rows.size..last_row + 1 {
    invariant rows.size == row and (old rows).is_prefix_of(rows) and add_up(rows)
    invariant every done in from + 1..row { rows[done].shaping == step_on(rhythms, done) }
    invariant every done in from..row {
      rows[done].stitches == rows[from].stitches + 2 * total_by(rhythms, done)
    }

    proof totals_grow(rhythms, row)
    step = rhythms.sum(rhythm => rhythm.shaping_on(row))

    // This rules out overflow, since the count is the slope's first one plus its shaping so far.
    prove rows[row - 1].stitches.abs() <= 3 * max_stitches and step.abs() <= 2 * max_input
    rows.push(Row { stitches: rows[row - 1].stitches + 2 * step, shaping: step })
  }
}

// Returns how much longer `count` stitches or rows are than what was drawn.
fn error(count: Int, per_inch: Density, drawn: Length) -> Inches {
  proved require 0 <= count <= max_row
  claim measures(count, per_inch, drawn.units + result.units)

  Inches.units((2 * count * parts + per_inch.units) / (2 * per_inch.units) - drawn.units)
}
