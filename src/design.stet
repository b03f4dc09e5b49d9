// What the designer draws, the rows that her heights fall on, and why a design can be refused.

part refusals, proofs/design

import ./patterns { Pattern }
import ./runs { Progress, Run, worse_of, worst_run }
import ./shaping { PositiveCount, SlopeRule, max_input, max_row }

// Four places hold a sixteenth of an inch exactly.
pub type Inches = Decimal(4)
pub type PerInch = Decimal(4)

// At these limits, a piece is a million stitches wide and a million rows high, apart from the
// rows that its ledges wait for.
pub type Length = Inches where 0 <= it <= 10_000
pub type Density = PerInch where 0 < it <= 100

pub data Gauge { stitches_per_inch: Density, rows_per_inch: Density }

// The full width of the piece, at a height above the cast-on.
pub data Measurement { height: Length, width: Length }

// The exact count that a size must have at a measuring point.
pub data Pin { size: Size, point: Size, stitches: PositiveCount }

// One symmetrical piece, such as a back or a sleeve, in all of its sizes.
pub data Design {
  gauge: Gauge,
  patterns: List<Pattern>,
  // Slope n runs from measuring point n up to point n + 1, and point 0 is the cast-on.
  slopes: List<SlopeRule>,
  // Each size's outline, with a measurement for each point. The sizes can be in any order.
  sizes: List<List<Measurement>>,
  pins: List<Pin>,
}

// Why a design was refused. Sizes, points, slopes and pins are numbered from 0.
pub type Problem =
  | no_such_point(point: Size)
  | wrong_point_count(size: Size, expected: Size, found: Size)
  | cast_on_not_at_zero(size: Size)
  | height_goes_down(size: Size, point: Size)
  // `needed` and `possible` count the stitches at one side.
  | too_steep(size: Size, slope: Size, needed: Int, possible: Int)
  | run_too_steep(size: Size, first_slope: Size, last_slope: Size, needed: Int, possible: Int)
  // The point is a whole stitch, at each side, from an earlier one with its height and its row.
  | ledge_too_fine(size: Size, point: Size)
  // Even alone, the size can't have counts at all of points 0 to `point`.
  | patterns_clash(size: Size, point: Size)
  // Each size can be graded alone, but they can't be together.
  | sizes_clash
  // The design can be graded with the pins before this one, but not with this one too.
  | bad_pin(pin: Size)

pub Problem is Shown {
  fn text(self) -> Text {
    match self {
      :no_such_point(point) => "point {point} is marked, but there's no such measuring point"
      :wrong_point_count(size, expected, found) =>
        "size {size} needs {expected.with_noun("measurement")}, but has {found}"
      :cast_on_not_at_zero(size) => "size {size} doesn't start at height 0"
      :height_goes_down(size, point) => "size {size}: point {point} is below the point before it"
      :too_steep(size, slope, needed, possible) =>
        "size {size}: slope {slope} needs {needed.with_noun("stitch", "stitches")} of shaping "
          + "at each side, but its rows allow {possible}"
      :run_too_steep(size, first_slope, last_slope, needed, possible) =>
        "size {size}: slopes {first_slope} to {last_slope} need {needed} stitches of shaping "
          + "at each side, but their rows allow {possible}"
      :ledge_too_fine(size, point) =>
        "size {size}: the ledge up to point {point} is drawn in too many steps"
      :patterns_clash(size, point) =>
        "size {size}: no stitch counts fit the patterns up to point {point}"
      :sizes_clash => "no stitch counts fit the patterns and keep the sizes in order"
      :bad_pin(pin) => "pin {pin} can't be used"
    }
  }
}

// A length times a density has eight decimal places. So what's drawn is a whole number of these
// parts of a stitch or a row.
pub const parts = 100_000_000

pub fn Design.point_count(self) -> Size { @slopes.size + 1 }

pub fn Design.with_first_pins(self, count: Size) -> Design {
  proved require count <= @pins.size
  claim result.pins.size == count and result.pins.is_prefix_of(@pins)
  claim Design { ..result, pins: @pins } == self

  Design { ..self, pins: @pins[..count] }
}

// A row has at least one stitch, and at least the fewest edge stitches that any pattern has.
pub spec fn Design.is_enough(self, count: Int) -> Bool {
  count >= 1
    and (@patterns.is_empty() or any pattern in @patterns { count >= pattern.repeat.edge_stitches })
}

pub fn Design.fewest_stitches(self) -> PositiveCount {
  claim every count: Int { @is_enough(count) == (count >= result) }

  max(1, @patterns.min_by(pattern => pattern.repeat.edge_stitches)?.repeat.edge_stitches else 1)
}

pub spec fn Design.width(self, size: Int, point: Int) -> Int { @sizes[size][point].width.units }

// This is 1 for a slope that's drawn widening, -1 for one that narrows, and 0 for a straight one.
pub spec fn Design.direction(self, size: Int, slope: Int) -> Int {
  (@width(size, slope + 1) - @width(size, slope)).sign()
}

// The width that's drawn, in `parts` of a stitch.
pub spec fn Design.ideal_count(self, size: Int, point: Int) -> Int {
  @width(size, point) * @gauge.stitches_per_inch.units
}

// The height that's drawn, in `parts` of a row.
pub spec fn Design.ideal_row(self, size: Int, point: Int) -> Int {
  @sizes[size][point].height.units * @gauge.rows_per_inch.units
}

// The row that a point belongs on.
pub spec fn Design.row_of(self, size: Int, point: Int) -> Int {
  require 0 <= size < @sizes.size, 0 <= point < @sizes[size].size, point <= @slopes.size
  claim 0 <= result <= point * max_input

  if point == 0 { return 0 }
  below = @row_of(size, point - 1)
  nearest = (2 * @ideal_row(size, point) + parts) / (2 * parts)
  rule = @slopes[point - 1]
  needs_row = @direction(size, point - 1) != 0
    and (@shaping_needed(size, point - 1) > 0 or rule.first_above(below) <= nearest + rule.period)
  max(nearest, if needs_row { rule.first_above(below) } else { below })
}

// A size has a measurement and a row for each point, and the rows go up from the cast-on.
pub spec fn Design.is_placed(self, size: Int, rows: [Int]) -> Bool {
  0 <= size < @sizes.size
    and @sizes[size].size == @slopes.size + 1
    and rows.size == @slopes.size + 1
    and rows[0] == 0
    and (every slope in 0..@slopes.size { 0 <= rows[slope] <= rows[slope + 1] <= max_row })
    and every point, row in rows { row == @row_of(size, point) }
}

pub spec fn Design.are_placed(self, point_rows: [List<Int>]) -> Bool {
  point_rows.size == @sizes.size and every size, rows in point_rows { @is_placed(size, rows) }
}

// Returns the width that's drawn, in `parts` of a stitch.
pub fn Design.drawn_stitches(self, size: Size, point: Size) -> Int {
  proved require @has_every_point(size), point <= @slopes.size

  @sizes[size][point].width.units * @gauge.stitches_per_inch.units
}

// Returns the whole stitches that a slope is drawn to gain or lose at each side.
fn Design.drawn_shaping(self, size: Size, slope: Size) -> Int {
  proved require @has_every_point(size), slope < @slopes.size

  (@drawn_stitches(size, slope + 1) - @drawn_stitches(size, slope)).abs() / (2 * parts)
}

// Returns the row of each measuring point, for each size, or fails if the design can't be knitted.
pub fn Design.place_points(self) -> List<List<Int>> fails Problem {
  claim if succeeds { @are_placed(result) }
  claim succeeds == @is_acceptable()
  claim if fails problem { @has_first_problem(problem) }

  for pattern in @patterns {
    for point in pattern.marked_points {
      if point >= @point_count() { fail :no_such_point(point) }
    }
  }

  var point_rows = List<List<Int>>()
  for size in 0..@sizes.size {
    @check_outline(size)
    rows = @rows_of_points(size)
    @check_steepness(size, rows)
    @check_runs(size, rows)
    @check_ledges(size, rows)
    point_rows.push(rows)
  }

  point_rows
}

fn Design.check_outline(self, size: Size) fails Problem {
  proved require size < @sizes.size, @is_acceptable_before(size)
  claim succeeds == @is_well_formed(size)
  claim if fails problem { @has_first_problem(problem) }

  outline = @sizes[size]
  if outline.size != @point_count() { fail :wrong_point_count(size, @point_count(), outline.size) }

  if outline[0].height != 0 { fail :cast_on_not_at_zero(size) }
  for point in 1..outline.size {
    if outline[point].height < outline[point - 1].height { fail :height_goes_down(size, point) }
  }
}

// Each point goes on the nearest row. But a change of width needs a permitted row, so the top of a
// ledge, such as an underarm that's drawn as two widths at one height, moves up to the next one.
// A change of under a stitch at each side does without one that's over a period too high, or else
// the waits would add up along a finely drawn curve.
fn Design.rows_of_points(self, size: Size) -> List<Int> {
  proved require size < @sizes.size, @sizes[size].size == @slopes.size + 1
  claim @is_placed(size, result)

  outline = @sizes[size]
  var rows: List<Int> = [0]
  for slope, rule in @slopes {
    top = outline[slope + 1]
    nearest = (top.height.units * @gauge.rows_per_inch.units + parts / 2) / parts
    permitted = rule.next_row(rows[slope])
    needs_row = top.width != outline[slope].width
      and (@drawn_shaping(size, slope) > 0 or permitted <= nearest + rule.period)
    row = max(nearest, if needs_row { permitted } else { rows[slope] })

    // Without this, it takes a long search to show that only a huge design can panic here.
    prove row <= (slope + 1) * max_input
    if row > max_row { @exceeds_memory() }
    rows.push(row)
  }

  rows
}

// Less than a whole stitch too many at each side is only rounding, which the counts absorb.
fn Design.check_steepness(self, size: Size, rows: [Int]) fails Problem {
  proved require @is_placed(size, rows), @is_acceptable_before(size), @is_well_formed(size)
  claim succeeds == @is_gentle_before(size, @slopes.size)
  claim if fails problem { @has_first_problem(problem) }

  for slope, rule in @slopes {
    needed = @drawn_shaping(size, slope)
    possible = rule.capacity(rows[slope], rows[slope + 1])
    if needed > possible { fail :too_steep(size, slope, needed, possible) }
  }
}

// Rounding is allowed for only once in a run, or else it would add up and flatten a steep line.
fn Design.check_runs(self, size: Size, rows: [Int]) fails Problem {
  proved require @is_placed(size, rows), @is_acceptable_before(size)
  proved require @is_gentle_before(size, @slopes.size)
  claim succeeds == @has_gentle_runs(size)
  claim if fails problem { @has_first_problem(problem) }

  if worse_of(@worst_run_toward(size, 1, rows), @worst_run_toward(size, -1, rows)) is some(run) {
    fail :run_too_steep(size, run.first, run.last, run.needed, run.possible)
  }
}

// `direction` is 1 for the runs that widen, and -1 for those that narrow.
fn Design.worst_run_toward(self, size: Size, direction: Int, rows: [Int]) -> Run? {
  proved require @is_placed(size, rows), @is_gentle_before(size, @slopes.size), direction.abs() == 1
  claim @is_worst_toward(size, direction, result)

  points = @progress_toward(size, direction, rows)
  proof room_never_falls(self, size, direction)
  found = worst_run(points)
  proof search_speaks_for_design(self, size, direction, points, found)
  found
}

fn Design.progress_toward(self, size: Size, direction: Int, rows: [Int]) -> List<Progress> {
  proved require @is_placed(size, rows), direction.abs() == 1
  claim @has_progress(size, direction, result)

  var points: List<Progress> = [Progress { drawn: direction * @drawn_stitches(size, 0), room: 0 }]
  for slope, rule in @slopes {
    invariant points.size == slope + 1 and points[slope].room <= rows[slope] * max_input
    invariant every point, reached in points {
      reached.drawn == direction * @ideal_count(size, point)
        and reached.room == @room_toward(size, direction, 0, point)
    }

    (below, drawn) = (points[slope], direction * @drawn_stitches(size, slope + 1))
    added = if drawn > below.drawn { rule.capacity(rows[slope], rows[slope + 1]) } else { 0 }
    points.push(Progress { drawn, room: below.room + added })
  }

  points
}

// Points that share a row share a count, so a ledge whose small steps are on one row would be lost.
fn Design.check_ledges(self, size: Size, rows: [Int]) fails Problem {
  proved require @is_placed(size, rows), @is_acceptable_before(size)
  proved require @is_gentle_before(size, @slopes.size), @has_gentle_runs(size)
  claim succeeds == @keeps_ledges_before(size, @slopes.size + 1)
  claim if fails problem { @has_first_problem(problem) }

  outline = @sizes[size]

  // Of the points so far that have the latest one's height and row.
  var narrowest: Size = 0, widest: Size = 0
  for point in 1..outline.size {
    invariant @keeps_ledges_before(size, point)
      and @are_extremes(size, narrowest, widest, point - 1)

    proof levels_are_unbroken(self, size, rows, point)
    if outline[point].height != outline[point - 1].height or rows[point] != rows[point - 1] {
      (narrowest, widest) = (point, point)
    }

    drawn = @drawn_stitches(size, point)
    if drawn < @drawn_stitches(size, narrowest) { narrowest = point }
    if drawn > @drawn_stitches(size, widest) { widest = point }
    if @drawn_stitches(size, widest) - @drawn_stitches(size, narrowest) >= 2 * parts {
      fail :ledge_too_fine(size, point)
    }
  }
}

// The only panic that can be reached. It takes hundreds of gigabytes of design or of rows.
pub fn Design.exceeds_memory(self) -> never {
  proved require @slopes.size > 40_000 or @sizes.size > 1_000_000_000_000

  panic("the charts would be too large for memory")
}
