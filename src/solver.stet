// Finds stitch counts that are near their ideals, under limits on how far one may exceed another.
//
// If two sets of counts meet such limits, so do the larger of each pair, and so do the smaller.
// That's why moving one count, and pushing others along only as far as they have to go, can't get
// stuck short of the smallest possible worst error.

part proofs/solver, proofs/progress

import ./bands { Band, Period, Raised, Stitches, all_have, common_period, keeps_lead, max_stitches }
import ./design { parts }
import ./shaping { max_input }

// This allows an error of ten million stitches, which is more than any design needs.
pub const max_tolerance = 20 * max_input * parts

pub type Tolerance = Int where 0 <= it <= max_tolerance

// A count to choose, of at least `least`, and in all the bands. `ideal` is in `parts` of a stitch.
pub data Cell { ideal: Int, least: Size, bands: List<Band> }
  where 0 <= ideal <= max_input * parts and least >= 1

pub spec fn Cell.allows(self, count: Int) -> Bool {
  @least <= count <= max_stitches and all_have(@bands, count)
}

pub spec fn are_allowed(cells: [Cell], counts: [Int]) -> Bool {
  counts.size == cells.size and every at in 0..cells.size { cells[at].allows(counts[at]) }
}

// How badly a count fits. Of two that are equally far off, the roomier fits better.
pub spec fn misfit_of(ideal: Int, count: Int) -> Int {
  2 * (count * parts - ideal).abs() + if count * parts < ideal { 1 } else { 0 }
}

pub spec fn fit_within(cells: [Cell], counts: [Int], tolerance: Int) -> Bool {
  counts.size == cells.size
    and every at in 0..cells.size { misfit_of(cells[at].ideal, counts[at]) < tolerance }
}

pub fn Cell.misfit(self, count: Int) -> Int {
  proved require 0 <= count <= 100 * max_input
  claim result == misfit_of(@ideal, count)

  excess = count * parts - @ideal
  if excess >= 0 { 2 * excess } else { 1 - 2 * excess }
}

fn Cell.round_up(self, count: Int) -> Raised? {
  proved require count >= @least

  bands.round_up(@bands, try Stitches.of(count))
}

fn Cell.round_down(self, count: Int) -> Int? {
  proved require count <= max_stitches

  bands.round_down(@bands, count, @least)
}

// Returns the lowest count whose misfit is below `tolerance`.
fn Cell.lowest_within(self, tolerance: Tolerance) -> Int? {
  claim if result is some(lowest) { @allows(lowest) }
  claim every count: Int {
    if @allows(count) and misfit_of(@ideal, count) < tolerance {
      result is some(lowest) and lowest <= count
    }
  }

  too_few = (@ideal - max(1, tolerance / 2)).floor_div(parts)
  raised = try @round_up(max(@least, too_few + 1))
  if @misfit(raised.count) < tolerance { raised.count } else { none }
}

// The count of `cell` may be at most `slack` more than that of `other`.
pub data Limit { cell: Size, other: Size, slack: Size }

pub spec fn Limit.is_met(self, counts: [Int]) -> Bool {
  @cell < counts.size and @other < counts.size and counts[@cell] <= counts[@other] + @slack
}

type Direction = up | down

pub type Solver {
  pub readonly limits: List<Limit>,
  // For each cell, the positions of the limits that name it.
  limits_on: List<List<Size>>,
  // For each cell, whether the limits force the next one to have the same count.
  is_tied_to_next: List<Bool>,
}
  claim @is_tied_to_next.size == @limits_on.size
  claim every at, is_tied in @is_tied_to_next {
    if is_tied {
      keeps_below(@limits, at, at + 1) and keeps_below(@limits, at + 1, at)
    }
  }
  claim every position, limit in @limits { is_indexed(@limits_on, limit, position) }
  claim every positions in @limits_on {
    every position in positions { position < @limits.size }
  }

spec fn is_indexed(limits_on: [List<Size>], limit: Limit, position: Int) -> Bool {
  limit.cell < limits_on.size
    and limits_on[limit.cell].has(position)
    and limit.other < limits_on.size
    and limits_on[limit.other].has(position)
}

spec fn keeps_below(limits: [Limit], cell: Int, other: Int) -> Bool {
  any limit in limits {
    limit.cell == cell and limit.other == other and limit.slack == 0
  }
}

pub spec fn Solver.cell_count(self) -> Int { @limits_on.size }

pub spec fn Solver.accepts(self, cells: [Cell], counts: [Int]) -> Bool {
  are_allowed(cells, counts) and every limit in @limits { limit.is_met(counts) }
}

// Each limit is one of the whole's, whose cell at `first` is this one's first.
pub spec fn Solver.is_part_of(self, whole: Solver, first: Int) -> Bool {
  every limit in @limits {
    max(limit.cell, limit.other) < @cell_count() and any same in whole.limits {
      same.cell == first + limit.cell
        and same.other == first + limit.other
        and same.slack == limit.slack
    }
  }
}

// Any other counts, to compare with those that the solver finds.
pub spec data Rival { counts: List<Int> }

// No counts meet the limits with every misfit below `tolerance`.
pub spec fn Solver.rules_out(self, cells: [Cell], tolerance: Int) -> Bool {
  every rival: Rival {
    not (@accepts(cells, rival.counts) and fit_within(cells, rival.counts, tolerance))
  }
}

// Any counts that meet the limits with every misfit below `tolerance` are at least these.
pub spec fn Solver.is_lower_bound(self, cells: [Cell], counts: [Int], tolerance: Int) -> Bool {
  counts.size == cells.size and every rival: Rival {
    if @accepts(cells, rival.counts) and fit_within(cells, rival.counts, tolerance) {
      every at in 0..cells.size { counts[at] <= rival.counts[at] }
    }
  }
}

// A count can't fit better, unless another is changed to one that fits as badly as it did.
pub spec fn Solver.is_stuck(self, cells: [Cell], counts: [Int], at: Int) -> Bool {
  every rival: Rival { not @is_better_at(cells, rival.counts, counts, at) }
}

pub spec fn Solver.is_better_at(self, cells: [Cell], rival: [Int], counts: [Int], at: Int) -> Bool {
  @accepts(cells, rival)
    and counts.size == cells.size
    and 0 <= at < cells.size
    and rival[at] != counts[at]
    and every other in 0..cells.size {
      rival[other] == counts[other]
        or misfit_of(cells[other].ideal, rival[other]) < misfit_of(cells[at].ideal, counts[at])
    }
}

pub fn Solver.new(cell_count: Size, take limits: List<Limit>) -> Solver {
  proved require every limit in limits { limit.cell < cell_count and limit.other < cell_count }
  claim result.limits == old limits and result.cell_count() == cell_count

  var limits_on = List.filled(cell_count, List<Size>())
  for position, limit in limits {
    invariant every positions in limits_on {
      every earlier in positions { earlier < position }
    }

    limits_on[limit.cell].push(position)
    limits_on[limit.other].push(position)
  }

  is_tied_to_next = List.filled_by(cell_count, at => {
    no_more = Limit { cell: at, other: at + 1, slack: 0 }
    no_fewer = Limit { cell: at + 1, other: at, slack: 0 }
    limits_on[at].any(position => limits[position] == no_more)
      and limits_on[at].any(position => limits[position] == no_fewer)
  })

  Solver { limits, limits_on, is_tied_to_next }
}

// Returns a solver for just the cells from `first` to `last`, as if there were no others.
pub fn Solver.between(self, first: Size, last: Size) -> Solver {
  proved require first <= last < @cell_count()
  claim result.cell_count() == last - first + 1 and result.is_part_of(self, first)

  within = @limits.filter(limit => first <= limit.cell <= last and first <= limit.other <= last)
  Solver.new(last - first + 1, within.map(limit => Limit {
    ..limit,
    cell: limit.cell - first,
    other: limit.other - first,
  }))
}

// Returns the lowest counts that meet the limits with every misfit below `tolerance`, if any do.
pub fn Solver.find_lowest(self, cells: [Cell], tolerance: Tolerance) -> List<Int>? {
  proved require cells.size == @cell_count()
  claim if result is some(found) {
    @accepts(cells, found) and fit_within(cells, found, tolerance)
  }

  claim if result is some(found) { @is_lower_bound(cells, found, tolerance) }
  claim if result is none { @rules_out(cells, tolerance) }

  var lowest = List<Int>()
  for at, cell in cells {
    invariant lowest.size == at and every done in 0..at { cells[done].allows(lowest[done]) }
    invariant every rival: Rival {
      if are_allowed(cells, rival.counts) and fit_within(cells, rival.counts, tolerance) {
        every done in 0..at { lowest[done] <= rival.counts[done] }
      }
    }

    lowest.push(try cell.lowest_within(tolerance))
  }

  all_limits: List<Size> = List.filled_by(@limits.size, position => position)
  chains = List.filled_by(cells.size, at => Chain { anchor: at, count: lowest[at] })
  @settle(cells, lowest, all_limits, :up, tolerance, chains)
}

// Returns counts that meet the limits, of which none can fit better unless another comes to fit as
// badly. It returns none if no such counts have every misfit below `tolerance`.
pub fn Solver.solve(self, cells: [Cell], tolerance: Tolerance) -> List<Int>? {
  proved require cells.size == @cell_count()
  claim if result is some(found) { fit_within(cells, found, tolerance) }
  claim if result is some(found) { @accepts(cells, found) }
  claim if result is some(found) {
    every at in 0..cells.size { @is_stuck(cells, found, at) }
  }

  claim if result is none { @rules_out(cells, tolerance) }

  lowest = try @find_lowest(cells, tolerance)
  var counts = lowest

  // This ends, since each move lowers the list of misfits, when that's compared worst first.
  var has_moved = true
  while has_moved {
    invariant @accepts(cells, counts) and fit_within(cells, counts, tolerance)
    decreases (badness(cells, counts, cells.size), Int(has_moved))

    spec before = badness(cells, counts, cells.size)
    has_moved = false

    // Tied counts move together, so none can fit better unless the worst of them can. Trying each
    // would push all the others along every time.
    var worst_tied: Size? = none
    for at in 0..cells.size {
      invariant @accepts(cells, counts) and fit_within(cells, counts, tolerance)
      invariant if worst_tied is some(tied) {
        tied < at < cells.size and @are_tied(cells, tied, at)
      }

      invariant has_moved
        or (worst_tied is some(tied) and not @is_stuck(cells, counts, tied))
        or every done in 0..at { @is_stuck(cells, counts, done) }
      invariant badness(cells, counts, cells.size) <= before - Int(has_moved)

      worst = match worst_tied {
        some(tied) if cells[tied].misfit(counts[tied]) >= cells[at].misfit(counts[at]) => tied
        else => at
      }

      if @is_tied_to_next[at] {
        worst_tied = worst
      } else {
        worst_tied = none

        // Patterns that seldom agree can leave a count far too large, and trying to lower it would
        // push the others a long way down for nothing.
        if counts[worst] == lowest[worst] and counts[worst] * parts >= cells[worst].ideal {
          continue
        }

        if @improve(cells, counts, worst) is some(better) { (counts, has_moved) = (better, true) }
      }
    }
  }

  counts
}

// Moves one count toward its ideal, by the whole way, or else by half of it, and so on.
fn Solver.improve(self, cells: [Cell], counts: [Int], at: Size) -> List<Int>? {
  proved require cells.size == @cell_count(), at < cells.size
  proved require @accepts(cells, counts)
  claim if result is some(found) {
    only_worsen_within(cells, counts, found, misfit_of(cells[at].ideal, counts[at]))
  }

  claim if result is some(found) { @accepts(cells, found) }
  claim if result is none { @is_stuck(cells, counts, at) }
  claim if result is some(found) {
    badness(cells, found, cells.size) < badness(cells, counts, cells.size)
  }

  cell = cells[at]
  misfit = cell.misfit(counts[at])
  shortfall = cell.ideal - counts[at] * parts
  direction: Direction = if shortfall > 0 { :up } else { :down }

  var distance = shortfall.abs().ceil_div(parts)
  while distance > 0 {
    // The last distance is 1, and the next count is on the way to any that fits better.
    invariant distance > 0 or @is_stuck(cells, counts, at)

    target = match direction {
      :up => cell.round_up(counts[at] + distance).map(raised => Int(raised.count))
      :down => cell.round_down(counts[at] - distance)
    }

    if target is some(count) and cell.misfit(count) < misfit {
      var moved = copy counts
      moved[at] = count

      // Since `counts` met the limits, these pushes can't go round forever, and needn't be watched.
      if @settle(cells, moved, @limits_on[at], direction, misfit, []) is some(better) {
        proof move_lowers_badness(cells, counts, better, at)
        return better
      }
    }

    distance /= 2
  }

  none
}

// Pushes counts in one direction until they meet the limits, of which only those in `pending` can
// be broken so far. Returns none if they can't, or if a misfit would grow to `tolerance` or beyond.
// It watches for loops if it's given a chain for each cell.
fn Solver.settle(
  self,
  cells: [Cell],
  take counts: List<Int>,
  take pending: List<Size>,
  direction: Direction,
  tolerance: Tolerance,
  take chains: List<Chain>,
) -> List<Int>? {
  proved require cells.size == @cell_count(), every position in pending { position < @limits.size }
  proved require are_allowed(cells, counts)
  proved require every index, limit in @limits { limit.is_met(counts) or pending.has(index) }
  proved require chains.is_empty() or (direction == :up and chains.size == cells.size)
  proved require every at, chain in chains { chain.anchor == at and chain.count == counts[at] }
  claim if result is some(found) { @accepts(cells, found) }
  claim if result is none {
    every rival: Rival {
      not @is_guided(cells, old counts, rival, direction, tolerance)
    }
  }

  claim if result is some(found) {
    every rival: Rival {
      if @is_guided(cells, old counts, rival, direction, tolerance) {
        rival.stays_ahead(old counts, found, direction)
      }
    }
  }

  claim if result is some(found) { only_worsen_within(cells, old counts, found, tolerance) }

  while pending.pop() is some(position) {
    invariant are_allowed(cells, counts) and chains.size == old chains.size
    invariant every index, limit in @limits { limit.is_met(counts) or pending.has(index) }
    invariant every rival: Rival {
      if @is_guided(cells, old counts, rival, direction, tolerance) {
        @is_guided(cells, counts, rival, direction, tolerance)
          and all_trail(chains, rival, counts)
          and rival.stays_ahead(old counts, counts, direction)
      }
    }

    invariant only_worsen_within(cells, old counts, counts, tolerance)
    decreases (room_to_push(counts, direction), pending.size)

    Limit { cell, other, slack } = @limits[position]
    if counts[cell] <= counts[other] + slack { continue }

    (at, count) = match direction {
      :up => (other, try push_up(cells, counts, @limits[position], edit chains))
      :down => (cell, try cells[cell].round_down(counts[other] + slack))
    }

    if cells[at].misfit(count) >= max(tolerance, cells[at].misfit(counts[at])) { return none }

    counts[at] = count
    pending.extend(@limits_on[at])
  }

  counts
}

// Takes a broken limit, and returns the lowest count for its `other` cell that mends it.
fn push_up(cells: [Cell], counts: [Int], limit: Limit, edit chains: List<Chain>) -> Int? {
  proved require are_allowed(cells, counts), chains.is_empty() or chains.size == cells.size
  proved require limit.cell < cells.size, limit.other < cells.size, not limit.is_met(counts)
  claim chains.size == old chains.size
  claim if result is some(count) {
    cells[limit.other].allows(count) and count > counts[limit.other]
  }

  claim every rival: Rival {
    if rival.guides_push(cells, counts, limit) and all_trail(old chains, rival, counts) {
      result is some(count)
        and count <= rival.counts[limit.other]
        and all_trail(chains, rival, counts.with_item_at(limit.other, count))
    }
  }

  Limit { cell, other, slack } = limit
  raised = try cells[other].round_up(counts[cell] - slack)
  if not chains.is_empty() {
    extended = chains[cell].extend(other, raised)
    prove every rival: Rival {
      if rival.guides_push(cells, counts, limit) and all_trail(chains, rival, counts) {
        extended is some(chain) and chain.trails(rival, other, raised.count)
      }
    } by {
      chain_keeps_trailing(chains[cell], rival, cell, counts[cell], other, raised)
    }

    chains[other] = try extended
  }

  raised.count
}

// The pushes that led to a cell's count, since the cell at `anchor` had `count`. Had that been
// whole periods higher, they would all have ended as much higher. So if they push the anchor itself
// on by a period, they would do the same from there, forever.
data Chain { anchor: Size, count: Stitches, period: Period = 1, pushes: u64 = 0 }

// Adds a push of the cell at `at`. Returns none if that shows that the pushes can never end.
fn Chain.extend(self, at: Size, raised: Raised) -> Chain? {
  period = common_period(@period, raised.period)
  if at == @anchor and raised.count - @count >= period { return none }

  // The anchor may not be on the loop, so it's moved up, after twice as many pushes each time.
  pushes = @pushes +% 1
  if pushes.is_power_of_two() {
    Chain { anchor: at, count: raised.count, pushes }
  } else {
    Chain { ..self, period, pushes }
  }
}
