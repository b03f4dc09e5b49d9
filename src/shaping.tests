const right_side = SlopeRule { period: 2, offset: 1, max_step: 4 }

test "a sleeve is increased every 6th row, and then every 8th" {
  expect spread(right_side, 0, 100, 15) == [
    Rhythm { step: 1, first_row: 5, interval: 6, times: 10 },
    Rhythm { step: 1, first_row: 67, interval: 8, times: 5 },
  ]
}

test "a shoulder is bound off in steps of 4, and then 3" {
  expect spread(right_side, 100, 110, -17) == [
    Rhythm { step: -4, first_row: 101, interval: 2, times: 2 },
    Rhythm { step: -3, first_row: 105, interval: 2, times: 3 },
  ]
}

test "a slope that divides evenly has one rhythm, and a straight one has none" {
  expect spread(right_side, 1, 21, -5) == [Rhythm { step: -1, first_row: 5, interval: 4, times: 5 }]
  expect spread(right_side, 1, 5, 8) == [Rhythm { step: 4, first_row: 3, interval: 2, times: 2 }]
  expect spread(right_side, 1, 1, 0).is_empty()
}

test "every small slope is shaped in full, evenly, and on permitted rows" {
  period = each(1..=4)
  rule = SlopeRule { period, offset: each(0..period), max_step: 3 }
  from = each(0..4)
  for to in from..from + 16 {
    permitted =
      List.filled_by(to + 1, row => row).filter(row => row > from and row % period == rule.offset)
    expect rule.capacity(from, to) == 3 * permitted.size

    for change in -3 * permitted.size..=3 * permitted.size {
      rhythms = spread(rule, from, to, change)
      steps = List.filled_by(30, row => rhythms.sum(rhythm => rhythm.shaping_on(row)))
      expect rhythms.size <= 2 and steps.sum() == change
      for row, step in steps {
        expect step == 0 or (permitted.has(row) and 1 <= step * change.sign() <= 3)
      }

      if rhythms is [steep, gentle] {
        difference = (steep.step.abs() - gentle.step.abs(), gentle.interval - steep.interval)
        expect difference == (1, 0) or difference == (0, period)
      }
    }
  }
}
