// Sets of stitch counts that repeat at a regular step, and the nearest count that's in several.

part proofs/bands

// The largest count that can be chosen. Any larger one is disregarded.
pub const max_stitches = 5_000_000

pub type Stitches = Int where 0 <= it <= max_stitches

// How many stitches it takes for something to repeat. No two counts are `max_stitches` apart, so
// that stands for any longer period too.
pub type Period = Int where 1 <= it <= max_stitches

// The counts from `start` to `start + spread`, and all that are whole steps away from those.
pub data Band { start: Stitches, step: Period, spread: Stitches }

pub spec fn Band.has(self, count: Int) -> Bool { (count - @start).floor_mod(@step) <= @spread }

pub spec fn all_have(bands: [Band], count: Int) -> Bool {
  every band in bands { band.has(count) }
}

fn Band.phase(self, count: Stitches) -> Int { (count - @start).floor_mod(@step) }

// A count that was rounded up. Starting whole periods higher would have ended as much higher.
pub data Raised { count: Stitches, period: Period }

// One count was `before` ahead of another, and is now `after` ahead. It has lost no whole period.
pub spec fn keeps_lead(before: Int, after: Int, period: Period) -> Bool {
  opaque

  claim if result { after > before - period and (before < 0 or after >= 0) }
  claim if after >= before { result }

  after >= before - before.floor_mod(period)
}

// Returns the lowest count from `from` up that's in every band.
pub fn round_up(bands: [Band], from: Stitches) -> Raised? {
  proved require from >= 1
  claim if result is some(raised) { raised.count >= from and all_have(bands, raised.count) }
  claim every other in from..max_stitches + 1 {
    if all_have(bands, other) {
      result is some(raised) and keeps_lead(other - from, other - raised.count, raised.period)
    }
  }

  var count = from, period: Period = 1
  while bands.first_where(band => band.phase(count) > band.spread) is some(missed) {
    invariant every other in from..max_stitches + 1 {
      if all_have(bands, other) { keeps_lead(other - from, other - count, period) }
    }

    decreases max_stitches - count

    next = count - missed.phase(count) + missed.step
    longer = common_period(period, missed.step)
    prove every other in from..max_stitches + 1 {
      if all_have(bands, other) { keeps_lead(other - from, other - next, longer) }
    } by {
      gap_is_skipped(missed, count, other)
      leads_carry_on(other - from, other - count, other - next, period, missed.step, longer)
    }

    // Bands that share no count in a whole period share none at all.
    if next > max_stitches or next - from >= longer { return none }
    (count, period) = (next, longer)
  }

  Raised { count, period }
}

// Returns the highest count from `from` down to `least` that's in every band.
pub fn round_down(bands: [Band], from: Int, least: Size) -> Int? {
  proved require from <= max_stitches
  claim if result is some(count) { least <= count <= from and all_have(bands, count) }
  claim every other in least..from + 1 {
    if all_have(bands, other) { result is some(count) and other <= count }
  }

  var count = from
  while count >= least {
    decreases count

    missed = bands.first_where(band => band.phase(count) > band.spread) else return count
    prove every other in least..count + 1 {
      if missed.has(other) { other <= count - missed.phase(count) + missed.spread }
    }

    count -= missed.phase(count) - missed.spread
  }

  none
}

pub spec fn spans(period: Period, shorter: Period) -> Bool {
  period == max_stitches or period % shorter == 0
}

// Returns the least common multiple, as a Period.
pub fn common_period(one: Period, other: Period) -> Period {
  claim spans(result, one) and spans(result, other)

  if one % other == 0 { return one }
  if other % one == 0 { return other }
  min(one / one.gcd(other) * other, max_stitches)
}
