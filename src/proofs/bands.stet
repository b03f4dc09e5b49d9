// Why rounding a count up never takes it a whole period nearer to another that's in the bands.

part of bands

// Any count that's in the band, less some whole steps, is in it too.
proof fn gap_is_skipped(band: Band, count: Int, other: Int) {
  require band.has(other), not band.has(count)

  spec below = count - (count - band.start).floor_mod(band.step)
  claim keeps_lead(other - count, other - (below + band.step), band.step)
  claim other > count or other <= below + band.spread

  spec times = (other - band.start).floor_div(band.step) - (count - band.start).floor_div(band.step)
  prove other == below + times * band.step + (other - band.start).floor_mod(band.step)
}

proof fn longer_lead_is_kept(before: Int, after: Int, shorter: Period, period: Period) {
  require keeps_lead(before, after, shorter), spans(period, shorter)
  require before < max_stitches, after > -max_stitches
  claim after >= before - before.floor_mod(period)
}

pub proof fn leads_carry_on(
  first: Int,
  second: Int,
  third: Int,
  one: Period,
  other: Period,
  period: Period,
) {
  require max(first.abs(), max(second.abs(), third.abs())) < max_stitches
  require spans(period, one), spans(period, other)
  require keeps_lead(first, second, one), keeps_lead(second, third, other)
  claim keeps_lead(first, third, period)

  // Each stage keeps the whole periods of any period that spans its own.
  longer_lead_is_kept(first, second, one, period)
  longer_lead_is_kept(second, third, other, period)
}
