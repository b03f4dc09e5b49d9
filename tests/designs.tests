// Generates designs for the tests in this folder.

import random
import /src/design { Design, Gauge, Inches, Measurement, PerInch, Repeat }
import /src/shaping { SlopeRule }

// The sizes are close together, so that they often tie, cross and compete for one count.
pub fn random_design(seed: u64, most_sizes: Int, most_slopes: Int) -> Design {
  var rng = random.new(seed)
  slopes = List.filled_by(rng.below(most_slopes + 1), _ => {
    period = 1 + rng.below(4)
    SlopeRule { period, offset: rng.below(period), max_step: 1 + rng.below(3) }
  })

  Design {
    gauge: Gauge {
      stitches_per_inch: PerInch.units(10_000 + 2500 * rng.below(5)),
      rows_per_inch: PerInch.units(10_000 + 2500 * rng.below(9)),
    },
    repeat: Repeat { stitches: 1 + rng.below(7), edge_stitches: rng.below(4) },
    marked_points: List.filled_by(rng.below(4), _ => Size(rng.below(slopes.size + 1))),
    sizes: List.filled_by(1 + rng.below(most_sizes), _ => random_outline(edit rng, slopes.size)),
    slopes,
  }
}

// Returns a design like those of `random_design`, with exactly `count` sizes, and none too steep.
pub fn design_with_sizes(seed: u64, count: Int, most_slopes: Int) -> Design {
  var piece = random_design(seed, 1, most_slopes), rng = random.new(~seed)
  var sizes = List<List<Measurement>>()
  while sizes.size < count {
    piece.sizes = [random_outline(edit rng, piece.slopes.size)]
    _ = piece.place_points() catch :too_steep(_, _, _, _) { continue }
    sizes.push(piece.sizes[0])
  }

  Design { ..piece, sizes }
}

fn random_outline(edit rng: random.Rng, slope_count: Int) -> List<Measurement> {
  var height = 0, width = rng.below(24)  // These are in half inches.
  var outline = List<Measurement>()
  for _ in 0..=slope_count {
    outline.push(Measurement {
      height: Inches.units(5000 * height),
      width: Inches.units(5000 * width),
    })

    rise = rng.below(12)
    swing = 3 + rise / 3
    height += rise
    width = max(0, width + rng.below(2 * swing + 1) - swing)
  }

  outline
}
