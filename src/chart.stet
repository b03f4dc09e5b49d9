// Fills in the rows of one size, from the counts at its measuring points.

import ./design { Density, Design, Inches, Length, parts }
import ./shaping { Rhythm, spread }

pub data Row {
  // The count once the row has been worked.
  stitches: Int,
  // The stitches that the row adds at each side, which is negative for a decrease.
  shaping: Int,
}

// A measuring point as it's knitted. An error is positive if the knitting is larger than the
// drawing, and is rounded to the nearest ten-thousandth of an inch.
pub data Point { row: Size, stitches: Int, width_error: Inches, height_error: Inches }

// All the numbers for one size.
pub data Chart {
  // Row 0 is the cast-on, and the last row is that of the last measuring point.
  rows: List<Row>,
  // Each slope's rhythms, in the order that they're worked.
  slopes: List<List<Rhythm>>,
  points: List<Point>,
}

// Takes the row and the count of each of the size's measuring points.
pub fn make_chart(design: Design, size: Size, point_rows: [Int], counts: [Int]) -> Chart {
  var rows: List<Row> = [Row { stitches: counts[0], shaping: 0 }]
  var slopes = List<List<Rhythm>>()
  for slope, rule in design.slopes {
    change = (counts[slope + 1] - counts[slope]) / 2
    rhythms = spread(rule, point_rows[slope], point_rows[slope + 1], change)
    work_rows(edit rows, rhythms, point_rows[slope + 1])
    slopes.push(rhythms)
  }

  points = List.filled_by(counts.size, point => {
    (row, stitches, drawn) = (point_rows[point], counts[point], design.sizes[size][point])
    Point {
      row,
      stitches,
      width_error: error(stitches, design.gauge.stitches_per_inch, drawn.width),
      height_error: error(row, design.gauge.rows_per_inch, drawn.height),
    }
  })

  Chart { rows, slopes, points }
}

// Adds the rows up to and including `last_row`.
fn work_rows(edit rows: List<Row>, rhythms: [Rhythm], last_row: Int) {
  for row in rows.size..last_row + 1 {
    step = rhythms.sum(rhythm => rhythm.shaping_on(row))
    rows.push(Row { stitches: rows[row - 1].stitches + 2 * step, shaping: step })
  }
}

// Returns how much longer `count` stitches or rows are than what was drawn.
fn error(count: Int, per_inch: Density, drawn: Length) -> Inches {
  Inches.units((2 * count * parts + per_inch.units) / (2 * per_inch.units) - drawn.units)
}
