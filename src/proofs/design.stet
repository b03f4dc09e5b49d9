// Why the search for a steep run sees the same runs as the design has.

part of design

spec fn Design.has_progress(self, size: Int, direction: Int, points: [Progress]) -> Bool {
  @has_every_point(size) and points.size == @slopes.size + 1 and every point, reached in points {
    reached.drawn == direction * @ideal_count(size, point)
      and reached.room == @room_toward(size, direction, 0, point)
  }
}

proof fn room_adds_up(design: Design, size: Int, direction: Int, from: Int, to: Int) {
  require design.has_every_point(size), 0 <= from <= to <= design.slopes.size
  decreases to - from
  claim design.room_toward(size, direction, 0, to)
    == design.room_toward(size, direction, 0, from) + design.room_toward(size, direction, from, to)

  if from < to { room_adds_up(design, size, direction, from, to - 1) }
}

proof fn room_never_falls(design: Design, size: Int, direction: Int) {
  require design.has_every_point(size)
  claim every to in 0..design.slopes.size + 1 {
    every from in 0..to {
      design.room_toward(size, direction, 0, from) <= design.room_toward(size, direction, 0, to)
    }
  }
}

spec fn measures_run(
  design: Design,
  size: Int,
  direction: Int,
  points: [Progress],
  first: Int,
  last: Int,
) -> Bool {
  if runs.is_run(points, first, last) {
    design.direction(size, first) == direction
      and (if first == last {
        runs.shortfall(points, first, last)
          == design.shaping_needed(size, first) - design.shaping_possible(size, first)
      } else {
        design.is_run(size, first, last)
      })
      and runs.needed(points, first, last) == design.run_needs(size, first, last)
      and runs.possible(points, first, last) == design.run_allows(size, first, last)
  } else {
    not design.is_run(size, first, last) or design.direction(size, first) != direction
  }
}

proof fn progress_measures_run(
  design: Design,
  size: Int,
  direction: Int,
  points: [Progress],
  first: Int,
  last: Int,
) {
  require design.has_progress(size, direction, points), direction == 1 or direction == -1
  require points.size <= 1 << 48, 0 <= first <= last < design.slopes.size
  claim measures_run(design, size, direction, points, first, last)

  room_adds_up(design, size, direction, first, last + 1)
  room_adds_up(design, size, direction, first, first + 1)
  room_adds_up(design, size, direction, last, last + 1)
}

spec fn Design.is_worst_toward(self, size: Int, direction: Int, found: Run?) -> Bool {
  is_real = if found is some(run) {
    @is_run(size, run.first, run.last)
      and @direction(size, run.last) == direction
      and run.needed == @run_needs(size, run.first, run.last)
      and run.possible == @run_allows(size, run.first, run.last)
  } else {
    true
  }

  is_real and every last in 0..@slopes.size {
    every first in 0..last {
      if @is_run(size, first, last) and @direction(size, last) == direction {
        runs.outranks(found, first, last, @shortfall(size, first, last))
      }
    }
  }
}

proof fn search_speaks_for_design(
  design: Design,
  size: Int,
  direction: Int,
  points: [Progress],
  found: Run?,
) {
  require design.has_progress(size, direction, points), direction.abs() == 1
  require design.is_gentle_before(size, design.slopes.size)
  require points.size <= 1 << 48, runs.is_worst(points, found)
  claim design.is_worst_toward(size, direction, found)

  if found is some(run) {
    progress_measures_run(design, size, direction, points, run.first, run.last)
  }

  prove every last in 0..design.slopes.size {
    every first in 0..last {
      if design.is_run(size, first, last) and design.direction(size, last) == direction {
        runs.outranks(found, first, last, design.shortfall(size, first, last))
      }
    }
  } by {
    progress_measures_run(design, size, direction, points, first, last)
  }
}

// No point up to `last` that's level with it is drawn narrower than the one, or wider than the
// other.
spec fn Design.are_extremes(self, size: Int, narrowest: Int, widest: Int, last: Int) -> Bool {
  @has_every_point(size)
    and 0 <= narrowest <= last <= @slopes.size
    and 0 <= widest <= last
    and @are_level(size, narrowest, last)
    and @are_level(size, widest, last)
    and every point in 0..last + 1 {
      if @are_level(size, point, last) {
        @ideal_count(size, narrowest) <= @ideal_count(size, point) <= @ideal_count(size, widest)
      }
    }
}

// Heights and rows never go down, so level points come one after another.
proof fn levels_are_unbroken(design: Design, size: Int, rows: [Int], point: Int) {
  require design.is_placed(size, rows), design.is_well_formed(size), 1 <= point < rows.size
  claim every earlier in 0..point {
    design.sizes[size][earlier].height.units <= design.sizes[size][point - 1].height.units
      and rows[earlier] <= rows[point - 1]
  }

  if point > 1 { levels_are_unbroken(design, size, rows, point - 1) }
}
