// Why following a slope's rhythms, row by row, ends on the count that was chosen.

part of chart

spec fn total_by(rhythms: [Rhythm], row: Int) -> Int { rhythms.sum(rhythm => rhythm.total_by(row)) }

proof fn steps_are_permitted(rhythm: Rhythm, rule: SlopeRule, row: Int) {
  require rhythm.obeys(rule), rhythm.first_row >= 0
  claim rhythm.step_on(row) == 0 or row % rule.period == rule.offset
}

proof fn totals_grow(rhythms: [Rhythm], row: Int) {
  claim total_by(rhythms, row) == total_by(rhythms, row - 1) + step_on(rhythms, row)

  prove every rhythm in rhythms {
    rhythm.total_by(row) == rhythm.total_by(row - 1) + rhythm.step_on(row)
  }
}

proof fn totals_at_ends(rhythms: [Rhythm], from: Int, to: Int) {
  require every rhythm in rhythms { rhythm.lies_between(from, to) }
  claim total_by(rhythms, from) == 0
  claim total_by(rhythms, to) == rhythms.sum(rhythm => rhythm.step * rhythm.times)
}

proof fn stays_in_bounds(rhythm: Rhythm, row: Int) {
  claim rhythm.step_on(row) == 0 or rhythm.first_row <= row <= rhythm.ends_on()
  claim rhythm.total_by(row) >= if rhythm.step > 0 { 0 } else { rhythm.step * rhythm.times }
  claim rhythm.total_by(row) <= if rhythm.step > 0 { rhythm.step * rhythm.times } else { 0 }
}

proof fn row_is_permitted(
  rhythms: [Rhythm],
  rule: SlopeRule,
  change: Int,
  from: Int,
  to: Int,
  row: Int,
) {
  require from >= 0, are_easy_to_follow(rhythms)
  require rhythms.sum(rhythm => rhythm.step * rhythm.times) == change
  require every rhythm in rhythms {
    rhythm.lies_between(from, to) and rhythm.obeys(rule) and rhythm.step.sign() == change.sign()
  }

  claim is_permitted(rule, change.sign(), row, step_on(rhythms, row))
  claim min(0, change) <= total_by(rhythms, row) <= max(0, change)

  if rhythms.size >= 1 {
    steps_are_permitted(rhythms[0], rule, row)
    stays_in_bounds(rhythms[0], row)
  }

  if rhythms.size == 2 {
    steps_are_permitted(rhythms[1], rule, row)
    stays_in_bounds(rhythms[1], row)
  }
}
