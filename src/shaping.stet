// Spreads the increases or decreases of one slope over its permitted rows.

part proofs/shaping

// The largest number in a pattern, a slope's rule or a pin, and the most stitches or rows that can
// be drawn. The counts that are chosen can be larger, up to `max_stitches`.
pub const max_input = max_count

// Rust's `InvalidArgument` messages quote this name and its value, so it has to stay as it is.
const max_count = 1_000_000

pub type Count = Int where 0 <= it <= max_count
pub type PositiveCount = Int where 1 <= it <= max_count

// A chart with this many rows would take 640 GB.
pub const max_row = 40_000 * max_input

pub type RowNumber = Int where 0 <= it <= max_row

// How a slope may be shaped. Row r is permitted if `r % period == offset`, where the cast-on is
// row 0. So a period of 2 with an offset of 1 permits rows 1, 3, 5 and so on.
pub data SlopeRule {
  period: PositiveCount,
  offset: Count,
  // The most stitches that one row may add or remove at each side.
  max_step: PositiveCount,
} where offset < period

// One instruction, such as "from row 5, increase 1 stitch at each side of every 6th row, 4 times".
pub data Rhythm {
  // The stitches to add at each side, which is negative for a decrease.
  step: Int,
  first_row: Int,
  // The rows from one shaping row to the next.
  interval: Int,
  times: Int,
} where interval >= 1 and times >= 1

pub spec fn Rhythm.ends_on(self) -> Int { @first_row + (@times - 1) * @interval }

// What a knitter who follows the rhythm does at each side of a row.
pub spec fn Rhythm.step_on(self, row: Int) -> Int {
  since = row - @first_row
  if since >= 0 and since % @interval == 0 and since / @interval < @times { @step } else { 0 }
}

// What the rhythm has added to each side once a row has been worked.
pub spec fn Rhythm.total_by(self, row: Int) -> Int {
  if row < @first_row { 0 } else { @step * min((row - @first_row) / @interval + 1, @times) }
}

pub spec fn Rhythm.lies_between(self, from: Int, to: Int) -> Bool {
  from < @first_row and @ends_on() <= to
}

pub spec fn Rhythm.is_in_range(self) -> Bool { @first_row >= 0 and @ends_on() <= max_row }

pub spec fn Rhythm.obeys(self, rule: SlopeRule) -> Bool {
  @first_row % rule.period == rule.offset
    and @interval % rule.period == 0
    and 1 <= @step.abs() <= rule.max_step
}

// There are two at most, and the second counts its rows from where the first ends.
pub spec fn are_easy_to_follow(rhythms: [Rhythm]) -> Bool {
  rhythms.size <= 1
    or (rhythms.size == 2 and rhythms[1].first_row == rhythms[0].ends_on() + rhythms[1].interval)
}

// The rhythms span all of a slope's permitted rows, skip none if they take several stitches at
// once, and differ as little as they can, with the steeper first.
pub spec fn are_even(rhythms: [Rhythm], rule: SlopeRule, from: Int, to: Int) -> Bool {
  rhythms.is_empty()
    or (are_even_from(rhythms, rule.first_above(from), rule.period)
      and rhythms[rhythms.size - 1].ends_on() + rule.period > to)
}

spec fn are_even_from(rhythms: [Rhythm], first_permitted: Int, period: Int) -> Bool {
  steep = rhythms.first() else return false
  gentle = rhythms[rhythms.size - 1]
  difference = (steep.step.abs() - gentle.step.abs(), gentle.interval - steep.interval)
  steep.first_row - steep.interval == first_permitted - period
    and (rhythms.size == 1 or difference == (1, 0) or difference == (0, period))
    and every rhythm in rhythms {
      rhythm.step.abs() == 1 or (rhythm.step.abs() > 1 and rhythm.interval == period)
    }
}

pub spec fn SlopeRule.permits(self, row: Int) -> Bool { row % @period == @offset }

pub spec fn SlopeRule.first_above(self, row: Int) -> Int {
  claim row < result <= row + @period
  claim if row >= 0 { @permits(result) }
  claim if row >= 0 {
    every skipped in row + 1..result { not @permits(skipped) }
  }

  row + @period - (row - @offset).floor_mod(@period)
}

// What each side can gain or lose above row `from`, up to and including row `to`.
pub spec fn SlopeRule.room(self, from: Int, to: Int) -> Int {
  claim if 0 <= from <= to {
    result == range_list(from + 1, to + 1).count(row => @permits(row)) * @max_step
  } by {
    permitted_rows_are_counted(self, from, to)
  }

  ((to - @offset).floor_div(@period) - (from - @offset).floor_div(@period)) * @max_step
}

// Returns the first permitted row above `row`.
pub fn SlopeRule.next_row(self, row: RowNumber) -> Int {
  claim result == @first_above(row)

  (@cycle(row) + 1) * @period + @offset
}

// Counts the permitted rows above `from`, up to and including `to`.
fn SlopeRule.rows_between(self, from: RowNumber, to: RowNumber) -> Int { @cycle(to) - @cycle(from) }

// Numbers the permitted rows, and returns the number of the last one at or below `row`.
fn SlopeRule.cycle(self, row: RowNumber) -> Int { (row - @offset).floor_div(@period) }

// Returns the most stitches that each side can gain or lose between two rows.
pub fn SlopeRule.capacity(self, from: RowNumber, to: RowNumber) -> Int {
  claim result == @room(from, to)

  @rows_between(from, to) * @max_step
}

// Returns the rhythms that add `change` stitches to each side above row `from`, as evenly as
// possible. The steeper one comes first, and the last ends on the last permitted row up to `to`.
pub fn spread(rule: SlopeRule, from: RowNumber, to: RowNumber, change: Int) -> List<Rhythm> {
  proved require change.abs() <= rule.room(from, to)
  claim are_easy_to_follow(result) and are_even(result, rule, from, to)
  claim result.sum(rhythm => rhythm.step * rhythm.times) == change
  claim every rhythm in result { rhythm.lies_between(from, to) }
  claim every rhythm in result { rhythm.obeys(rule) and rhythm.step.sign() == change.sign() }

  if change == 0 { return [] }
  rows = rule.rows_between(from, to)
  if change.abs() <= rows {
    vary_interval(rule.next_row(from), rule.period, rows, change)
  } else {
    proof equal_shares_fit(change.abs(), rows, rule.max_step)
    vary_step(rule.next_row(from), rule.period, rows, change)
  }
}

// The rhythms make the whole change, on some of the `rows` rows that are a period apart from
// `first`.
spec fn fills(rhythms: [Rhythm], first: Int, period: Int, rows: Int, change: Int) -> Bool {
  are_easy_to_follow(rhythms)
    and are_even_from(rhythms, first, period)
    and rhythms[rhythms.size - 1].ends_on() == first + (rows - 1) * period
    and rhythms.sum(rhythm => rhythm.step * rhythm.times) == change
    and every rhythm in rhythms {
      rhythm.lies_between(first - 1, first + (rows - 1) * period)
        and (rhythm.first_row - first) % period == 0
        and rhythm.interval % period == 0
    }
}

// A gentle slope takes one stitch at a time, at two intervals that are one period apart.
fn vary_interval(
  first_permitted: RowNumber,
  period: PositiveCount,
  rows: Int,
  change: Int,
) -> List<Rhythm> {
  proved require 1 <= change.abs() <= rows, first_permitted + (rows - 1) * period <= max_row
  claim fills(result, first_permitted, period, rows, change)
  claim every rhythm in result { rhythm.step == change.sign() }

  (step, stitches) = (change.sign(), change.abs())
  interval = rows / stitches * period
  slow_times = rows % stitches
  first_row = first_permitted - period + interval
  fast = Rhythm { step, first_row, interval, times: stitches - slow_times }
  if slow_times == 0 {
    [fast]
  } else {
    [fast, fast.followed_by(step, interval + period, slow_times)]
  }
}

// A steep slope uses every permitted row, with two steps that are one stitch apart.
fn vary_step(
  first_row: RowNumber,
  interval: PositiveCount,
  rows: Int,
  change: Int,
) -> List<Rhythm> {
  proved require 1 <= rows < change.abs() <= Int.max_value(),
    first_row + (rows - 1) * interval <= max_row
  claim fills(result, first_row, interval, rows, change)
  claim every rhythm in result {
    rhythm.step.sign() == change.sign() and rhythm.step.abs() <= change.abs().ceil_div(rows)
  }

  step = change / rows
  large_times = change.abs() % rows
  if large_times == 0 { return [Rhythm { step, first_row, interval, times: rows }] }

  large = Rhythm { step: step + change.sign(), first_row, interval, times: large_times }
  [large, large.followed_by(step, interval, rows - large_times)]
}

// Returns a rhythm that starts counting its rows where this one ends.
fn Rhythm.followed_by(self, step: Int, interval: Int, times: Int) -> Rhythm {
  proved require @is_in_range(), 1 <= interval <= 2 * max_row, times >= 1

  Rhythm { step, first_row: @last_row() + interval, interval, times }
}

fn Rhythm.last_row(self) -> Int {
  proved require @is_in_range()

  @first_row + (@times - 1) * @interval
}

// Returns the stitches that this rhythm adds to each side of a row.
pub fn Rhythm.shaping_on(self, row: Int) -> Int {
  proved require @is_in_range()
  claim result == @step_on(row)

  if @first_row <= row <= @last_row() and (row - @first_row) % @interval == 0 { @step } else { 0 }
}
