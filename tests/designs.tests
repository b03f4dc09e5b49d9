// Generates designs for the tests in this folder.

import random
import /src/design { Design, Gauge, Inches, Measurement, PerInch, Pin }
import /src/patterns { Pattern, Repeat }
import /src/samples { Outline, drawing, pattern_of, piece_of }
import /src/shaping { SlopeRule }
import /stitches { grade }

// The sizes are close together, so that they often tie, cross and compete for one count.
pub fn random_design(seed: u64, most_sizes: Int, most_slopes: Int) -> Design {
  var rng = random.new(seed)
  slopes = List.filled_by(rng.below(most_slopes + 1), _ => {
    period = 1 + rng.below(4)
    SlopeRule { period, offset: rng.below(period), max_step: 1 + rng.below(3) }
  })

  Design {
    gauge: Gauge {
      stitches_per_inch: PerInch.units(10_000 + 2500 * rng.below(5)),
      rows_per_inch: PerInch.units(10_000 + 2500 * rng.below(9)),
    },
    patterns: [small_pattern(edit rng, slopes.size, 3)],
    sizes: List.filled_by(1 + rng.below(most_sizes), _ => random_outline(edit rng, slopes.size)),
    slopes,
    pins: [],
  }
}

// Returns a design like those of `random_design`, with exactly `count` sizes, all soundly drawn.
pub fn design_with_sizes(seed: u64, count: Int, most_slopes: Int) -> Design {
  var piece = random_design(seed, 1, most_slopes), rng = random.new(~seed)
  var sizes = List<List<Measurement>>()
  while sizes.size < count {
    piece.sizes = [random_outline(edit rng, piece.slopes.size)]
    _ = piece.place_points() catch :too_steep(_, _, _, _)
        | :run_too_steep(_, _, _, _, _)
        | :ledge_too_fine(_, _) {
      continue
    }

    sizes.push(piece.sizes[0])
  }

  Design { ..piece, sizes }
}

// Returns a design like those of `design_with_sizes`, with up to three patterns, and filler.
pub fn patterned_design(seed: u64, count: Int, most_slopes: Int) -> Design {
  piece = design_with_sizes(seed, count, most_slopes)
  var rng = random.new(seed ^ 1)
  patterns = List.filled_by(rng.below(4), _ => {
    Pattern {
      ..small_pattern(edit rng, piece.slopes.size, 3),
      max_filler: rng.below(3) * rng.below(3),
    }
  })

  Design { ..piece, patterns }
}

// Returns a design like those of `extreme_design`, with up to three patterns, and any filler.
pub fn extreme_patterned_design(seed: u64) -> Design {
  piece = extreme_design(seed, 16, 4, 200)
  var rng = random.new(seed ^ 1)
  patterns = List.filled_by(rng.below(4), _ => {
    Pattern {
      ..extreme_pattern(edit rng, piece.slopes.size),
      max_filler: any_scale(edit rng, 0, 1_000_000),
    }
  })

  Design { ..piece, patterns }
}

// Returns `count` sizes that cross on three short slopes. The repeats at the two ends have a common
// factor, so they may never agree.
pub fn knotted_design(seed: u64, count: Int) -> Design {
  var rng = random.new(seed)
  factor = 3 + 2 * rng.below(3)
  Design {
    gauge: Gauge { stitches_per_inch: 1, rows_per_inch: 1 },
    patterns: [
      pattern_of(factor, rng.below(9), [0]),
      pattern_of(1 + rng.below(5), rng.below(9), random_points(edit rng, 3, 1), rng.below(2)),
      pattern_of(factor * (1 + rng.below(3)), rng.below(9), [3], rng.below(2)),
    ],
    slopes: List.filled_by(3, _ => SlopeRule { period: 2, offset: 1, max_step: 1 + rng.below(3) }),
    sizes: List.filled_by(count, _ => List.filled_by(4, point => Measurement {
      height: Inches.units(20_000 * point),
      width: Inches.units(200_000 + 1000 * rng.below(20)),
    })),
    pins: [],
  }
}

// Returns `count` sizes within a few stitches of each other, on slopes with one row among them. Two
// that cross often have to share a count.
pub fn close_design(seed: u64, count: Int) -> Design {
  var rng = random.new(seed)
  drawing(List.filled_by(count, _ => {
    narrowest = 200_000 + 10_000 * rng.below(3)
    List.filled_by(3, _ => (0, Inches.units(narrowest + 1000 * rng.below(12))))
  }))
}

// Takes the widths of each size's hem, waist, chest and shoulders, in quarter inches.
pub fn made_to_measure(sizes: [List<Int>], patterns: [Pattern]) -> Design {
  var piece = drawing(sizes.map(widths => {
    inches = widths.map(quarters => Inches.units(2500 * quarters))
    (hem, waist, chest, shoulders) = (inches[0], inches[1], inches[2], inches[3])
    [(0, hem), (2, hem), (7, waist), (12, chest), (14, chest), (14, shoulders), (21, shoulders)]
  }))

  piece.slopes[4].max_step = 30
  Design { ..piece, gauge: Gauge { stitches_per_inch: 3, rows_per_inch: 6 }, patterns }
}

// Returns `count` made-to-measure sizes that often cross, with odd repeats at the waist and chest.
pub fn fitted_design(seed: u64, count: Int) -> Design {
  var rng = random.new(seed)
  sizes: List<List<Int>> = List.filled_by(count, _ => {
    chest = 64 + rng.below(31)
    [chest + rng.below(15) - 7, chest + rng.below(13) - 6, chest, chest - 2 - rng.below(13)]
  })

  points: List<Size> = [2, 3]
  made_to_measure(sizes, points.map(point => pattern_of(9 + 2 * rng.below(5), rng.below(4), [
    point,
  ])))
}

// Pins one size to the counts that it gets alone, as if it had been knitted as a sample.
pub fn with_sample_pinned(piece: Design, size: Size) -> Design {
  sample = grade(Design { ..piece, sizes: [piece.sizes[size]] })[0].points
  pins = List.filled_by(sample.size, point => Pin { size, point, stitches: sample[point].stitches })
  Design { ..piece, pins }
}

// Takes each size's widths, in quarter inches, at the two ends of one slope.
pub fn tapers(widths: [(Int, Int)], patterns: [Pattern]) -> Design {
  piece = drawing(widths.map(((bottom, top)) => {
    [(0, Inches.units(2500 * bottom)), (10, Inches.units(2500 * top))]
  }))

  Design { ..piece, gauge: Gauge { stitches_per_inch: 4, rows_per_inch: 8 }, patterns }
}

// Returns 13 to 16 sizes with wide odd repeats at both ends, whose best fit the quicker search
// often misses. Some sizes are copies of others, and some differ only in their height.
pub fn awkward_design(seed: u64) -> Design {
  var rng = random.new(seed)
  points: List<Size> = [0, 1]
  patterns = points.map(point => pattern_of(5 + 2 * rng.below(9), rng.below(4), [point]))
  var piece = tapers(
    List.filled_by(13 + rng.below(4), _ => {
      bottom = 60 + rng.below(60)
      (bottom, bottom + rng.below(17) - 8)
    }),
    patterns,
  )

  for size in 1..piece.sizes.size {
    if rng.below(3) == 0 { piece.sizes[size] = piece.sizes[rng.below(size)] }
    if rng.below(4) == 0 { piece.sizes[size][1].height = 1 }
  }

  piece
}

// Returns twelve sizes of a straight taper, with a point on each row, and a pattern that marks them
// all. The first is 8 inches wide, and gains `gain` ten-thousandths of an inch on each row.
pub fn traced_sleeve(row_count: Int, gain: Int, stitches: Int, edge_stitches: Int) -> Design {
  sizes: List<Outline> = List.filled_by(12, size => List.filled_by(row_count + 1, row => {
    (Inches.units(1250 * row), Inches.units(10_000 * (8 + size) + row * (gain + 30 * size)))
  }))

  pattern = pattern_of(stitches, edge_stitches, List.filled_by(row_count + 1, point => point))
  piece_of(sizes, [pattern])
}

// Lists the same sizes in a random order, and renumbers the pins to suit.
pub fn shuffled(piece: Design, seed: u64) -> Design {
  var rng = random.new(seed ^ 3), order = List.filled_by(piece.sizes.size, size => size)
  rng.shuffle(edit order)
  Design {
    ..piece,
    sizes: order.map(size => piece.sizes[size]),
    pins: piece.pins.map(pin => Pin { ..pin, size: order.find(pin.size) else pin.size }),
  }
}

// Returns `count` sizes like those of `design_with_sizes`, but the first has no width. Its error is
// far the worst, so the lesser errors decide which of the others are odd.
pub fn outsized_design(seed: u64, count: Int) -> Design {
  var piece = design_with_sizes(seed, count, 2)
  piece.patterns[0].repeat = Repeat { stitches: 1 + 2 * Int(seed % 3), edge_stitches: 12 }
  for size, edit outline in piece.sizes {
    for edit drawn in outline {
      drawn.width = if size == 0 { 0 } else { drawn.width + 12 }
    }
  }

  piece
}

// Adds from one to `most` pins. Most are near the count that the point has without them, so that
// they can often be used. A few are for a size or a point that doesn't exist.
pub fn with_random_pins(piece: Design, seed: u64, most: Int) -> Design {
  var rng = random.new(seed ^ 2)
  charts = grade(piece) catch _ { [] }
  pins = List.filled_by(1 + rng.below(most), _ => {
    size = rng.below(piece.sizes.size + Int(rng.below(20) == 0))
    point = rng.below(piece.point_count() + Int(rng.below(20) == 0))
    unpinned = charts.get(size)?.points.get(point)?.stitches else 20
    swing = rng.below(4) * rng.below(4)
    Pin { size, point, stitches: (unpinned + rng.below(2 * swing + 1) - swing).clamp(1, 1_000_000) }
  })

  Design { ..piece, pins }
}

fn small_pattern(edit rng: random.Rng, slope_count: Int, most_points: Int) -> Pattern {
  pattern_of(1 + rng.below(7), rng.below(4), random_points(edit rng, slope_count, most_points))
}

fn extreme_pattern(edit rng: random.Rng, slope_count: Int) -> Pattern {
  (stitches, edge_stitches) = (any_scale(edit rng, 1, 1_000_000), any_scale(edit rng, 0, 1_000_000))
  pattern_of(stitches, edge_stitches, random_points(edit rng, slope_count, 3))
}

fn random_points(edit rng: random.Rng, slope_count: Int, most: Int) -> List<Size> {
  List.filled_by(rng.below(most + 1), _ => Size(rng.below(slope_count + 1)))
}

fn random_outline(edit rng: random.Rng, slope_count: Int) -> List<Measurement> {
  var height = 0, width = rng.below(24)  // These are in half inches.
  var outline = List<Measurement>()
  for _ in 0..=slope_count {
    outline.push(Measurement {
      height: Inches.units(5000 * height),
      width: Inches.units(5000 * width),
    })

    rise = rng.below(12)
    swing = 3 + rise / 3
    height += rise
    width = max(0, width + rng.below(2 * swing + 1) - swing)
  }

  outline
}

// Returns up to three sizes, traced in up to 40 slopes that are often too short to have a permitted
// row. None changes by as much as `swing` quarters of a stitch at each side.
pub fn traced_design(seed: u64, swing: Int) -> Design {
  var rng = random.new(seed)
  slopes = List.filled_by(2 + rng.below(39), _ => {
    period = 1 + rng.below(4)
    SlopeRule { period, offset: rng.below(period), max_step: if rng.below(8) == 0 { 2 } else { 1 } }
  })

  Design {
    gauge: Gauge { stitches_per_inch: 5, rows_per_inch: 8 },
    patterns: [small_pattern(edit rng, slopes.size, 2)],
    sizes: List.filled_by(1 + rng.below(3), _ => traced_outline(edit rng, slopes.size, swing)),
    slopes,
    pins: [],
  }
}

fn traced_outline(edit rng: random.Rng, slope_count: Int, swing: Int) -> List<Measurement> {
  var height = 0, width = slope_count * swing  // These are in half rows and half stitches.
  var direction = 2 * rng.below(2) - 1
  var outline = List<Measurement>()
  for _ in 0..=slope_count {
    outline.push(Measurement {
      height: Inches.units(625 * height),
      width: Inches.units(1000 * width),
    })

    if rng.below(6) == 0 { direction = -direction }
    height += rng.below(4)
    width += direction * rng.below(swing)
  }

  outline
}

// Raises each point by a ten-thousandth of an inch more than the one before, so that no two have
// the same height, and no ledge is refused.
pub fn with_rising_ledges(take piece: Design) -> Design {
  for edit outline in piece.sizes {
    for point in 0..outline.size { outline[point].height += Inches.units(point) }
  }

  piece
}

// Returns a design whose numbers come from the whole of their ranges, and use every decimal place.
// Only the rows are limited, since each takes time: no height or period is over `most_rows`.
pub fn extreme_design(seed: u64, most_sizes: Int, most_slopes: Int, most_rows: Int) -> Design {
  var rng = random.new(seed)
  slopes = List.filled_by(rng.below(most_slopes + 1), _ => {
    period = any_scale(edit rng, 1, most_rows)
    SlopeRule { period, offset: rng.below(period), max_step: any_scale(edit rng, 1, 1_000_000) }
  })

  var piece = Design {
    gauge: Gauge {
      stitches_per_inch: PerInch.units(any_scale(edit rng, 1, 1_000_000)),
      rows_per_inch: PerInch.units(any_scale(edit rng, 1, 1_000_000)),
    },
    patterns: [extreme_pattern(edit rng, slopes.size)],
    sizes: [],
    slopes,
    pins: [],
  }

  // The sizes start within `spread` of one width, so that they often cross.
  (middle, spread) = (any_scale(edit rng, 0, longest), any_scale(edit rng, 0, longest))
  for _ in 0..=rng.below(most_sizes) {
    piece.sizes.push(extreme_outline(edit rng, piece, near(edit rng, middle, spread), most_rows))
  }

  piece
}

// Returns ten sizes, of which nine are within a stitch of each other and cross on slopes with
// little room, so that most choices of odd and even sizes are impossible. They're 10,000 to a
// million stitches wide. The first size is drawn with no width, so the edge stitches force a large
// error.
pub fn tangled_design(seed: u64) -> Design {
  var rng = random.new(seed)
  slopes = List.filled(1 + rng.below(3), SlopeRule { period: 2, offset: 1, max_step: 1 })
  width = any_scale(edit rng, longest / 100, longest - 100)
  Design {
    gauge: Gauge { stitches_per_inch: 100, rows_per_inch: 1 },
    patterns: [
      pattern_of(
        any_scale(edit rng, 1, 1000),
        rng.below(width / 100),
        random_points(edit rng, slopes.size, 3),
      ),
    ],
    sizes: List.filled_by(10, size => {
      List.filled_by(slopes.size + 1, point => Measurement {
        height: Inches.units(20_000 * point),
        width: Inches.units(if size == 0 { 0 } else { width + rng.below(100) }),
      })
    }),
    slopes,
    pins: [],
  }
}

// Returns one size with 3,000 slopes, whose points crowd onto a few rows. Its width drifts by a few
// stitches, and wobbles as it goes.
pub fn crowded_design(seed: u64) -> Design {
  var rng = random.new(seed)
  slopes = List.filled(3000, SlopeRule { period: 2, offset: 1, max_step: 20 })
  (drift, wobble) = (rng.below(21) - 10, rng.below(30))
  var height = 0, width = 200_000
  var outline = List<Measurement>()
  for _ in 0..=slopes.size {
    outline.push(Measurement { height: Inches.units(height), width: Inches.units(width) })
    if rng.below(1000) == 0 { height += rng.below(10_000) }
    width = near(edit rng, width + drift, wobble)
  }

  Design {
    gauge: Gauge { stitches_per_inch: 5, rows_per_inch: 8 },
    patterns: [small_pattern(edit rng, slopes.size, 2)],
    sizes: [outline],
    slopes,
    pins: [],
  }
}

const longest = 100_000_000  // Lengths are in ten-thousandths of an inch from here on.

fn extreme_outline(
  edit rng: random.Rng,
  piece: Design,
  cast_on: Int,
  most_rows: Int,
) -> List<Measurement> {
  (across, up) = (piece.gauge.stitches_per_inch.units, piece.gauge.rows_per_inch.units)
  highest = min(longest, most_rows * 100_000_000 / up)
  var height = 0, width = cast_on
  var outline: List<Measurement> = [Measurement { height: 0, width: Inches.units(width) }]
  for rule in piece.slopes {
    rise = any_scale(edit rng, 0, highest - height)

    // Up to this much is a fraction of a stitch steeper than the rows allow, or just too steep.
    shaping = max(1, rise * up / 100_000_000 / rule.period) * rule.max_step
    swing = (min(shaping, 1_000_000) + 1) * 200_000_000 / across
    height += rise
    width = near(edit rng, width, swing - min(swing, rng.below(30)))
    outline.push(Measurement { height: Inches.units(height), width: Inches.units(width) })
  }

  outline
}

fn near(edit rng: random.Rng, width: Int, swing: Int) -> Int {
  (width + any_scale(edit rng, 0, swing) * (2 * rng.below(2) - 1)).clamp(0, longest)
}

// Returns a number that's about as likely to have few digits as many, or else one near `high`.
fn any_scale(edit rng: random.Rng, low: Int, high: Int) -> Int {
  var widths: List<Int> = [1]
  while widths[0] <= high - low { widths.insert(0, min(2 * widths[0], high - low + 1)) }
  distance = rng.below(widths[rng.below(widths.size)])
  if rng.below(4) == 0 { high - distance } else { low + distance }
}
