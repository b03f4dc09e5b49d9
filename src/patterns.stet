// Stitch patterns, the counts that fit them, and how they lie across a row.

part proofs/patterns

import ./bands { Band }
import ./shaping { Count, PositiveCount }

// A pattern over "a multiple of 6 stitches plus 3" has 6 `stitches` and 3 `edge_stitches`.
pub data Repeat {
  stitches: PositiveCount,
  // The stitches outside the repeats, at both edges together.
  edge_stitches: Count,
}

pub data Pattern {
  repeat: Repeat,
  // The most plain stitches that may be added at each side.
  max_filler: Count,
  // The measuring points whose counts must fit the pattern.
  marked_points: List<Size>,
}

spec fn Repeat.fits_whole(self, count: Int) -> Bool {
  count > @edge_stitches and (count - @edge_stitches) % @stitches == 0
}

pub spec fn Pattern.fits(self, count: Int) -> Bool {
  opaque

  any filler in 0..@max_filler + 1 { @repeat.fits_whole(count - 2 * filler) }
}

pub spec fn all_fit(patterns: [Pattern], point: Int, count: Int) -> Bool {
  every pattern in patterns {
    if pattern.marked_points.has(point) { pattern.fits(count) }
  }
}

// Returns the counts that fit, of those that are odd if `parity` is 1, or even if it's 0. The least
// is the band's start.
pub fn Pattern.band(self, parity: Int) -> Band? {
  proved require 0 <= parity <= 1
  claim every count: Int {
    if count % 2 == parity {
      @fits(count) == (result is some(band) and count >= band.start and band.has(count))
    }
  }

  Repeat { stitches, edge_stitches } = @repeat
  fewest = edge_stitches + stitches
  start = if fewest % 2 == parity { fewest } else { fewest + stitches }
  proof edges_give_parity(self)
  if start % 2 != parity { return none }
  step = if stitches % 2 == 0 { stitches } else { 2 * stitches }
  band = Band { start, step, spread: 2 * @max_filler }
  proof band_is_exact(self, band)
  band
}

// How one pattern lies across a row.
pub data Layout {
  // Its position in the design's patterns.
  pattern: Size,
  repeats: Int,
  // The plain stitches at one side.
  filler: Int,
}

spec fn Layout.adds_up(self, pattern: Pattern, count: Int) -> Bool {
  @repeats >= 1
    and 0 <= @filler <= pattern.max_filler
    and @repeats * pattern.repeat.stitches + pattern.repeat.edge_stitches + 2 * @filler == count
}

spec fn Layout.is_fullest(self, pattern: Pattern, count: Int) -> Bool {
  opaque

  @adds_up(pattern, count) and every other: Layout {
    if other.adds_up(pattern, count) { other.repeats <= @repeats }
  }
}

// There's one layout for each pattern that marks the point, in the patterns' order.
pub spec fn are_laid_out(layouts: [Layout], patterns: [Pattern], point: Int, count: Int) -> Bool {
  opaque

  (every layout in layouts {
    layout.pattern < patterns.size
      and patterns[layout.pattern].marked_points.has(point)
      and layout.is_fullest(patterns[layout.pattern], count)
  })
    and (every at in 1..layouts.size { layouts[at - 1].pattern < layouts[at].pattern })
    and every position, pattern in patterns {
      if pattern.marked_points.has(point) {
        any layout in layouts { layout.pattern == position }
      }
    }
}

// Takes one size's count at each point, and returns the layouts there.
pub fn list_layouts(patterns: [Pattern], counts: [Int]) -> List<List<Layout>> {
  proved require every point, count in counts { all_fit(patterns, point, count) }
  claim result.size == counts.size
  claim every point, layouts in result { are_laid_out(layouts, patterns, point, counts[point]) }

  marks = patterns.map(pattern => Set.of(pattern.marked_points))
  List.filled_by(counts.size, point => layouts_at(patterns, marks, point, counts[point]))
}

fn layouts_at(patterns: [Pattern], marks: [Set<Size>], point: Size, count: Int) -> List<Layout> {
  proved require all_fit(patterns, point, count), marks.size == patterns.size
  proved require every position, pattern in patterns {
    marks[position].has(point) == pattern.marked_points.has(point)
  }

  claim are_laid_out(result, patterns, point, count)

  var layouts = List<Layout>()
  for position, pattern in patterns {
    if marks[position].has(point) { layouts.push(pattern.lay_out(position, count)) }
  }

  layouts
}

fn Pattern.lay_out(self, position: Size, count: Int) -> Layout {
  proved require @fits(count)
  claim result.pattern == position and result.is_fullest(self, count)

  inside = count - @repeat.edge_stitches

  // An odd number of spare stitches can't be shared between the sides, so a repeat joins them.
  repeats = inside / @repeat.stitches - inside % @repeat.stitches % 2
  Layout { pattern: position, repeats, filler: (inside - repeats * @repeat.stitches) / 2 }
}
