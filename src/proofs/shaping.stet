// Why dividing by the period counts the permitted rows.

part of shaping

proof fn permitted_rows_are_counted(rule: SlopeRule, from: Int, to: Int) {
  require 0 <= from <= to
  decreases to - from
  claim range_list(from + 1, to + 1).count(row => rule.permits(row))
    == (to - rule.offset).floor_div(rule.period) - (from - rule.offset).floor_div(rule.period)

  if from < to { permitted_rows_are_counted(rule, from, to - 1) }
}
