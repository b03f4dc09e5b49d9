// Says which designs are soundly drawn, and which problem has to be reported for any other.
// grading.stet says when one that's soundly drawn is refused for a clash or a pin.

part of design

pub spec fn Design.is_acceptable(self) -> Bool { @is_acceptable_before(@sizes.size) }

// The problem is real, its numbers are right, and no other comes before it. The marked points come
// first, and then each size in turn: its count of points, its cast-on, its heights, its slopes, its
// runs and its ledges.
pub spec fn Design.has_first_problem(self, problem: Problem) -> Bool {
  match problem {
    :no_such_point(point) => any position, pattern in @patterns {
      @has_marked_points_before(position)
        and pattern.marked_points.first_where(marked => marked > @slopes.size) == point
    }
    :wrong_point_count(size, expected, found) => size < @sizes.size
      and @is_acceptable_before(size)
      and expected == @slopes.size + 1
      and found == @sizes[size].size
      and found != expected
    :cast_on_not_at_zero(size) =>
      @is_acceptable_before(size) and @has_every_point(size) and @sizes[size][0].height.units != 0
    :height_goes_down(size, point) => @is_acceptable_before(size)
      and point <= @slopes.size
      and @rises_to(size, point - 1)
      and not @rises_to(size, point)
    :too_steep(size, slope, needed, possible) => @is_acceptable_before(size)
      and slope < @slopes.size
      and @is_gentle_before(size, slope)
      and needed == @shaping_needed(size, slope)
      and possible == @shaping_possible(size, slope)
      and needed > possible
    :run_too_steep(size, first, last, needed, possible) => @is_acceptable_before(size)
      and @is_gentle_before(size, @slopes.size)
      and @is_worst_run(size, first, last)
      and needed == @run_needs(size, first, last)
      and possible == @run_allows(size, first, last)
      and needed > possible
    :ledge_too_fine(size, point) => @is_acceptable_before(size)
      and @is_gentle_before(size, @slopes.size)
      and @has_gentle_runs(size)
      and point <= @slopes.size
      and @keeps_ledges_before(size, point)
      and not @keeps_ledges_before(size, point + 1)
    :patterns_clash(_, _) | :sizes_clash | :bad_pin(_) => false
  }
}

pub spec fn Design.has_marked_points(self) -> Bool { @has_marked_points_before(@patterns.size) }

// The patterns before `end` only mark points that exist.
spec fn Design.has_marked_points_before(self, end: Int) -> Bool {
  end <= @patterns.size and every position in 0..end {
    every point in @patterns[position].marked_points { point <= @slopes.size }
  }
}

// Nothing is wrong with the marked points, or with any size before `end`.
spec fn Design.is_acceptable_before(self, end: Int) -> Bool {
  @has_marked_points_before(@patterns.size) and every size in 0..end {
    @is_gentle_before(size, @slopes.size)
      and @has_gentle_runs(size)
      and @keeps_ledges_before(size, @slopes.size + 1)
  }
}

pub spec fn Design.has_every_point(self, size: Int) -> Bool {
  0 <= size < @sizes.size and @sizes[size].size == @slopes.size + 1
}

// The outline starts at height 0, and doesn't go down on its way to point `last`.
spec fn Design.rises_to(self, size: Int, last: Int) -> Bool {
  @has_every_point(size)
    and 0 <= last <= @slopes.size
    and @sizes[size][0].height.units == 0
    and every point in 1..last + 1 {
      @sizes[size][point - 1].height.units <= @sizes[size][point].height.units
    }
}

spec fn Design.is_well_formed(self, size: Int) -> Bool { @rises_to(size, @slopes.size) }

// The outline is well formed, and no slope before `end` is too steep.
spec fn Design.is_gentle_before(self, size: Int, end: Int) -> Bool {
  @is_well_formed(size) and end <= @slopes.size and every slope in 0..end {
    @shaping_needed(size, slope) <= @shaping_possible(size, slope)
  }
}

// The whole stitches that a slope is drawn to gain or lose at each side.
spec fn Design.shaping_needed(self, size: Int, slope: Int) -> Int {
  (@ideal_count(size, slope + 1) - @ideal_count(size, slope)).abs() / (2 * parts)
}

pub spec fn Design.shaping_possible(self, size: Int, slope: Int) -> Int {
  @slopes[slope].room(@row_of(size, slope), @row_of(size, slope + 1))
}

// The slopes at the two ends both widen or both narrow, and each has a permitted row.
spec fn Design.is_run(self, size: Int, first: Int, last: Int) -> Bool {
  @has_every_point(size)
    and 0 <= first < last < @slopes.size
    and @direction(size, first) != 0
    and @direction(size, first) == @direction(size, last)
    and @shaping_possible(size, first) > 0
    and @shaping_possible(size, last) > 0
}

// The whole stitches that each side is drawn to move in the run's direction, from end to end.
spec fn Design.run_needs(self, size: Int, first: Int, last: Int) -> Int {
  change = @ideal_count(size, last + 1) - @ideal_count(size, first)
  (if @direction(size, first) > 0 { change } else { -change }).floor_div(2 * parts)
}

spec fn Design.run_allows(self, size: Int, first: Int, last: Int) -> Int {
  @room_toward(size, @direction(size, first), first, last + 1)
}

// What each side can shape between two points, on just the slopes that are drawn in one direction.
spec fn Design.room_toward(self, size: Int, direction: Int, from: Int, to: Int) -> Int {
  require @has_every_point(size), 0 <= from <= to <= @slopes.size
  claim result >= 0

  if to == from { return 0 }
  top = if @direction(size, to - 1) == direction { @shaping_possible(size, to - 1) } else { 0 }
  @room_toward(size, direction, from, to - 1) + top
}

spec fn Design.shortfall(self, size: Int, first: Int, last: Int) -> Int {
  @run_needs(size, first, last) - @run_allows(size, first, last)
}

spec fn Design.has_gentle_runs(self, size: Int) -> Bool {
  every last in 0..@slopes.size {
    every first in 0..last {
      if @is_run(size, first, last) { @shortfall(size, first, last) <= 0 }
    }
  }
}

// No run falls further short. Of those that tie, none ends lower, or ends as low with fewer slopes.
spec fn Design.is_worst_run(self, size: Int, first: Int, last: Int) -> Bool {
  @is_run(size, first, last) and every end in 0..@slopes.size {
    every start in 0..end {
      if @is_run(size, start, end) {
        lead = @shortfall(size, first, last) - @shortfall(size, start, end)
        lead > 0 or (lead == 0 and (last < end or (last == end and first >= start)))
      }
    }
  }
}

// No point before `end` is a whole stitch, at each side, from an earlier one on its level.
spec fn Design.keeps_ledges_before(self, size: Int, end: Int) -> Bool {
  @has_every_point(size) and end <= @slopes.size + 1 and every point in 0..end {
    every earlier in 0..point {
      if @are_level(size, earlier, point) {
        (@ideal_count(size, point) - @ideal_count(size, earlier)).abs() < 2 * parts
      }
    }
  }
}

// The points are drawn at exactly the same height, and belong on the same row.
spec fn Design.are_level(self, size: Int, one: Int, other: Int) -> Bool {
  @sizes[size][one].height.units == @sizes[size][other].height.units
    and @row_of(size, one) == @row_of(size, other)
}
