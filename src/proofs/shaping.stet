// The facts about division that a slope's shaping relies on.

part of shaping

proof fn permitted_rows_are_counted(rule: SlopeRule, from: Int, to: Int) {
  require 0 <= from <= to
  decreases to - from
  claim range_list(from + 1, to + 1).count(row => rule.permits(row))
    == (to - rule.offset).floor_div(rule.period) - (from - rule.offset).floor_div(rule.period)

  if from < to { permitted_rows_are_counted(rule, from, to - 1) }
}

proof fn equal_shares_fit(stitches: Int, rows: Int, max_step: Int) {
  require max_step >= 1, 1 <= stitches <= rows * max_step
  claim rows >= 1 and stitches.ceil_div(rows) <= max_step
}
