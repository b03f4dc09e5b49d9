// Finds the run of slopes that falls furthest short of the drawing, in one direction. There are too
// many runs to try them all, so the search takes one pass up the outline, and part of one down.

import ./design { parts }
import ./shaping { max_input, max_row }

// How far the drawing has come at a measuring point, and how far the knitting could have.
pub data Progress {
  // The width in `parts` of a stitch, which is negated for the runs that narrow.
  drawn: Int,
  // What the slopes below can shape at each side, counting only those in the runs' direction.
  room: Int,
} where -max_input * parts <= drawn <= max_input * parts and 0 <= room <= max_row * max_input

// Slopes `first` to `last` are too steep. `needed` and `possible` count the stitches at one side.
pub data Run { first: Size, last: Size, needed: Int, possible: Int } where 0 <= possible < needed

pub fn Run.shortfall(self) -> Int { @needed - @possible }

// A single slope counts as a run here, which is harmless once none is too steep by itself.
pub spec fn is_run(points: [Progress], first: Int, last: Int) -> Bool {
  0 <= first <= last < points.size - 1
    and points[first + 1].room > points[first].room
    and points[last + 1].room > points[last].room
}

// What was found is a real run, and no other should have been found in its place.
pub spec fn is_worst(points: [Progress], found: Run?) -> Bool {
  require points.size <= 1 << 48  // This is the longest list that code can take.

  is_real = if found is some(run) {
    is_run(points, run.first, run.last)
      and run.needed == needed(points, run.first, run.last)
      and run.possible == possible(points, run.first, run.last)
  } else {
    true
  }

  is_real and every last in 0..points.size - 1 {
    every first in 0..last + 1 {
      if is_run(points, first, last) {
        outranks(found, first, last, shortfall(points, first, last))
      }
    }
  }
}

// Compares what was found with a run that's `missing` stitches short.
pub spec fn outranks(found: Run?, first: Int, last: Int, missing: Int) -> Bool {
  run = found else return missing <= 0
  lead = run.shortfall() - missing
  lead > 0 or (lead == 0 and (run.last < last or (run.last == last and run.first >= first)))
}

// Returns none if no run is too steep. Of those that tie, it takes the one that ends lowest, and
// then the shortest.
pub fn worst_run(points: [Progress]) -> Run? {
  proved require every upper in 0..points.size {
    every lower in 0..upper { points[lower].room <= points[upper].room }
  }

  claim is_worst(points, result)

  var start: Size? = none  // Where the worst of the runs that end on the latest slope begins.
  var last: Size = 0, worst = 0
  spec var worst_start = 0
  for slope in 0..points.size - 1 {
    invariant if start is some(lower) { lower < slope and can_end_run(points, lower) }
    invariant every from in 0..slope {
      if is_run(points, from, from) {
        start is some(lower) and points[lower].lag() <= points[from].lag()
      }
    }

    invariant (worst == 0 and last == 0)
      or (worst > 0
        and last < slope
        and is_run(points, worst_start, last)
        and worst == shortfall(points, worst_start, last))
    invariant every end in 0..slope {
      every from in 0..end + 1 {
        if is_run(points, from, end) { shortfall(points, from, end) + Int(end < last) <= worst }
      }
    }

    if not can_end_run(points, slope) { continue }

    // If the slopes below have room to spare, a run is worse without them.
    from = match start {
      some(lower) if shortfall(points, lower, slope - 1) >= 0 => lower
      else => slope
    }

    start = from
    if shortfall(points, from, slope) > worst {
      worst = shortfall(points, from, slope)
      last = slope
      spec worst_start = from
    }
  }

  if worst == 0 { return none }

  // A shorter run may differ by only a fraction of a stitch, which is rounded off.
  var first = last
  while not can_end_run(points, first) or shortfall(points, first, last) < worst {
    invariant worst_start <= first <= last
    decreases first

    first -= 1
  }

  Run { first, last, needed: needed(points, first, last), possible: possible(points, first, last) }
}

// Takes a run in each direction, so they can't end on the same slope.
pub fn worse_of(widening: Run?, narrowing: Run?) -> Run? {
  one = widening else return narrowing
  other = narrowing else return widening
  if (-one.shortfall(), one.last) < (-other.shortfall(), other.last) { one } else { other }
}

// The slope goes in the runs' direction, and has a permitted row.
fn can_end_run(points: [Progress], slope: Size) -> Bool {
  proved require slope + 1 < points.size

  possible(points, slope, slope) > 0
}

pub fn needed(points: [Progress], first: Size, last: Size) -> Int {
  proved require first <= last, last + 1 < points.size

  (points[last + 1].drawn - points[first].drawn).floor_div(2 * parts)
}

pub fn possible(points: [Progress], first: Size, last: Size) -> Int {
  proved require first <= last, last + 1 < points.size

  points[last + 1].room - points[first].room
}

pub fn shortfall(points: [Progress], first: Size, last: Size) -> Int {
  proved require first <= last, last + 1 < points.size

  needed(points, first, last) - possible(points, first, last)
}

// A run's shortfall, before rounding, is how much this grows along it.
spec fn Progress.lag(self) -> Int { @drawn - 2 * parts * @room }
