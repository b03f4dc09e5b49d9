type Small = Int where 0 <= it <= 7

test "rounding finds the nearest count that's in every band" (
  drawn: [(Small, Small, Small); 3],
  offset: u8,
) {
  bands = drawn.map(((start, step, spread)) => Band { start, step: step + 1, spread: spread / 3 })
  shared = List
    .filled_by(1000, count => count + 1)
    .filter(count => bands.all(band => (count + 840 - band.start) % band.step <= band.spread))
  from = Int(offset) + 1
  expect round_up(bands, from).map(raised => Int(raised.count))
    == shared.first_where(count => count >= from)
  expect round_down(bands, from, 1) == shared.last_where(count => count <= from)
}

fn multiples_of(step: Period) -> Band { Band { start: 0, step, spread: 0 } }

test "a count may be five million, but no more" {
  expect round_up([multiples_of(1_000_000)], 4_000_001)?.count == 5_000_000
  expect round_up([multiples_of(3)], 4_999_999) is none
  expect round_up([multiples_of(999_999), multiples_of(1_000_000)], 1) is none
}

test "the period is that of just the bands that moved the count" {
  wide = Band { start: 0, step: 1001, spread: 900 }
  expect round_up([wide, multiples_of(4), multiples_of(6)], 13) == Raised { count: 24, period: 12 }
}
