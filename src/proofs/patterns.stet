// Why the counts of one parity that fit a pattern make a band.

part of patterns

// The band starts at the least count of its parity that needs no filler, and steps to the next.
spec fn is_band_for(pattern: Pattern, band: Band) -> Bool {
  (stitches, fewest) =
    (pattern.repeat.stitches, pattern.repeat.edge_stitches + pattern.repeat.stitches)
  band.spread == 2 * pattern.max_filler
    and band.step == (if stitches % 2 == 0 { stitches } else { 2 * stitches })
    and (band.start == fewest or (stitches % 2 == 1 and band.start == fewest + stitches))
}

proof fn band_counts_fit(pattern: Pattern, band: Band, count: Int) {
  require is_band_for(pattern, band), count % 2 == band.start % 2
  require count >= band.start, band.has(count)
  claim pattern.fits(count)

  spec spare = (count - band.start) % band.step
  filler_fits(pattern, count, spare / 2)
}

pub proof fn filler_fits(pattern: Pattern, count: Int, filler: Int) {
  require 0 <= filler <= pattern.max_filler, pattern.repeat.fits_whole(count - 2 * filler)
  claim pattern.fits(count)
}

proof fn band_has_fit(pattern: Pattern, band: Band, count: Int, filler: Int) {
  require is_band_for(pattern, band), count % 2 == band.start % 2
  require 0 <= filler <= pattern.max_filler, pattern.repeat.fits_whole(count - 2 * filler)
  claim count >= band.start and band.has(count)

  spec stitches = pattern.repeat.stitches
  spec first = if band.start == pattern.repeat.edge_stitches + stitches { 1 } else { 2 }
  spec more = (count - 2 * filler - pattern.repeat.edge_stitches) / stitches - first
  spec steps = if stitches % 2 == 0 { more } else { more / 2 }
  prove steps >= 0 and count - 2 * filler - band.start == steps * band.step
}

proof fn band_is_exact(pattern: Pattern, band: Band) {
  require is_band_for(pattern, band)
  claim every count: Int {
    if count % 2 == band.start % 2 {
      pattern.fits(count) == (count >= band.start and band.has(count))
    }
  } by {
    if count >= band.start and band.has(count) { band_counts_fit(pattern, band, count) }
    prove every filler in 0..pattern.max_filler + 1 {
      if pattern.repeat.fits_whole(count - 2 * filler) { count >= band.start and band.has(count) }
    } by {
      band_has_fit(pattern, band, count, filler)
    }
  }
}

proof fn edges_give_parity(pattern: Pattern) {
  claim every count: Int {
    if pattern.repeat.stitches % 2 == 0 and pattern.fits(count) {
      count % 2 == pattern.repeat.edge_stitches % 2
    }
  }
}
