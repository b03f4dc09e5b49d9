// Why the solver only gives up when there are no better counts.
//
// Suppose that there are some, and call them the rival. No push takes a count past the rival's,
// since the rival meets the limit too. So no misfit grows too large, and no cell pushes itself.

part of solver

// How far the rival's count is ahead, in the direction of the pushes.
spec fn Rival.lead(self, counts: [Int], direction: Direction, at: Int) -> Int {
  if direction == :up { @counts[at] - counts[at] } else { counts[at] - @counts[at] }
}

spec fn Rival.leads(self, counts: [Int], direction: Direction) -> [Int] {
  require @counts.size == counts.size
  claim result.size == counts.size
  claim every at in 0..counts.size { result[at] == @lead(counts, direction, at) }

  range_list(0, counts.size).map(at => @lead(counts, direction, at))
}

spec fn Limit.pusher(self, direction: Direction) -> Int {
  if direction == :up { @cell } else { @other }
}

spec fn Limit.pushed(self, direction: Direction) -> Int {
  if direction == :up { @other } else { @cell }
}

// The rival fits well wherever it's ahead, and no count that has yet to push has passed it.
spec fn Solver.is_guided(
  self,
  cells: [Cell],
  counts: [Int],
  rival: Rival,
  direction: Direction,
  tolerance: Int,
) -> Bool {
  @accepts(cells, rival.counts)
    and are_allowed(cells, counts)
    and (every at in 0..cells.size {
      rival.lead(counts, direction, at) <= 0
        or misfit_of(cells[at].ideal, rival.counts[at]) < tolerance
    })
    and every limit in @limits {
      limit.is_met(counts) or rival.lead(counts, direction, limit.pusher(direction)) >= 0
    }
}

proof fn start_is_below_rivals(solver: Solver, cells: [Cell], start: [Int], tolerance: Int) {
  require are_allowed(cells, start)
  require every at, cell in cells {
    start[at] == cell.least or (start[at] - cell.step) * parts < cell.ideal - tolerance / 2
  }

  claim every rival: Rival {
    if solver.accepts(cells, rival.counts) and fit_within(cells, rival.counts, tolerance) {
      solver.is_guided(cells, start, rival, :up, tolerance)
    }
  }
}

// Mends a broken limit, by giving one of its cells a new count and a new length of chain.
spec data Push { limit: Limit, direction: Direction, count: Int, length: Int }

// The push goes no further than it has to.
spec fn Push.is_forced(self, cells: [Cell], counts: [Int], lengths: [Int]) -> Bool {
  (pusher, at) = (@limit.pusher(@direction), @limit.pushed(@direction))
  are_allowed(cells, counts)
    and lengths.size == cells.size
    and pusher < cells.size
    and at < cells.size
    and not @limit.is_met(counts)
    and cells[at].allows(@count)
    and 0
      <= @limit.slack
        + (if @direction == :up { @count - counts[pusher] } else { counts[pusher] - @count })
      < cells[at].step
    and @length == if cells[at].step == cells[pusher].step { lengths[pusher] + 1 } else { 0 }
}

proof fn push_is_guided(
  solver: Solver,
  cells: [Cell],
  counts: [Int],
  lengths: [Int],
  push: Push,
  tolerance: Int,
) {
  require solver.limits.has(push.limit), push.is_forced(cells, counts, lengths)

  spec at = push.limit.pushed(push.direction)
  spec pushed = counts.with_item_at(at, push.count)
  claim every rival: Rival {
    if solver.is_guided(cells, counts, rival, push.direction, tolerance)
        and are_ranked(rival.leads(counts, push.direction), lengths) {
      solver.is_guided(cells, pushed, rival, push.direction, tolerance)
        and are_ranked(rival.leads(pushed, push.direction), lengths.with_item_at(at, push.length))
        and misfit_of(cells[at].ideal, push.count)
          < max(tolerance, misfit_of(cells[at].ideal, counts[at]))
        and push.length < cells.size
    }
  } by {
    push_stays_behind(cells, counts, lengths, push, rival)
    push_keeps_ranks(
      rival.leads(counts, push.direction),
      rival.leads(pushed, push.direction),
      lengths,
      push.limit.pusher(push.direction),
      at,
      push.length,
    )
  }
}

proof fn push_stays_behind(cells: [Cell], counts: [Int], lengths: [Int], push: Push, rival: Rival) {
  require push.is_forced(cells, counts, lengths)
  require are_allowed(cells, rival.counts), push.limit.is_met(rival.counts)

  spec pusher = push.limit.pusher(push.direction)
  spec at = push.limit.pushed(push.direction)
  spec pushers_lead = rival.lead(counts, push.direction, pusher)
  spec lead = rival.lead(counts.with_item_at(at, push.count), push.direction, at)

  require pushers_lead >= 0

  claim 0 <= lead < rival.lead(counts, push.direction, at)
  claim if cells[at].step == cells[pusher].step { lead >= pushers_lead }

  // The push overshoots by less than a step, and each lead is a whole number of steps.
  prove lead > pushers_lead - cells[at].step
  prove lead % cells[at].step == 0 and pushers_lead % cells[pusher].step == 0
}

// The rival's lead never shrinks along a chain of pushes. So if the cells are ranked by their
// leads, and then by their chains' lengths, a cell's rank is at least the length of its chain.
spec fn are_ranked(leads: [Int], lengths: [Int]) -> Bool {
  lengths.size == leads.size
    and every at in 0..leads.size { lengths[at] <= rank(leads, lengths, at, leads.size) }
}

// How many of the cells before `end` rank below the one at `at`.
spec fn rank(leads: [Int], lengths: [Int], at: Int, end: Int) -> Int {
  require lengths.size == leads.size, 0 <= at < leads.size, 0 <= end <= leads.size
  claim 0 <= result <= end and (at >= end or result < end)

  if end == 0 {
    0
  } else {
    rank(leads, lengths, at, end - 1) + Int(ranks_below(leads, lengths, end - 1, at))
  }
}

spec fn ranks_below(leads: [Int], lengths: [Int], low: Int, high: Int) -> Bool {
  leads[low] < leads[high] or (leads[low] == leads[high] and lengths[low] < lengths[high])
}

proof fn push_keeps_ranks(
  leads: [Int],
  new_leads: [Int],
  lengths: [Int],
  pusher: Int,
  at: Int,
  length: Int,
) {
  require are_ranked(leads, lengths), 0 <= pusher < leads.size, falls_at(leads, new_leads, at)
  require length == 0 or (length == lengths[pusher] + 1 and new_leads[at] >= leads[pusher])

  spec new_lengths = lengths.with_item_at(at, length)
  claim are_ranked(new_leads, new_lengths) and length < leads.size

  ranks_grow(leads, new_leads, lengths, pusher, at, length, leads.size)
}

spec fn falls_at(before: [Int], after: [Int], at: Int) -> Bool {
  after.size == before.size
    and 0 <= at < before.size
    and after[at] < before[at]
    and every other in 0..before.size { other == at or after[other] == before[other] }
}

// Any other cell keeps its rank, and the pushed one outranks it if it's next in its chain.
proof fn ranks_grow(
  leads: [Int],
  new_leads: [Int],
  lengths: [Int],
  cell: Int,
  at: Int,
  length: Int,
  end: Int,
) {
  require lengths.size == leads.size, falls_at(leads, new_leads, at)
  require 0 <= cell < leads.size, 0 <= end <= leads.size
  decreases end

  spec new_lengths = lengths.with_item_at(at, length)
  claim cell == at or rank(new_leads, new_lengths, cell, end) >= rank(leads, lengths, cell, end)
  claim if length > lengths[cell] and new_leads[at] >= leads[cell] {
    rank(new_leads, new_lengths, at, end) >= rank(leads, lengths, cell, end) + Int(cell < end)
  }

  if end > 0 {
    ranks_grow(leads, new_leads, lengths, cell, at, length, end - 1)
  }
}
