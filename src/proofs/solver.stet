// Why the solver only gives up when there are no better counts.
//
// Suppose that there are some, and call them the rival. No push takes a count past the rival's,
// since the rival meets the limit too. So no misfit grows too large, and no cell pushes itself.

part of solver

// How far the rival's count is ahead, in the direction of the pushes.
spec fn Rival.lead(self, counts: [Int], direction: Direction, at: Int) -> Int {
  if direction == :up { @counts[at] - counts[at] } else { counts[at] - @counts[at] }
}

spec fn Rival.leads(self, counts: [Int], direction: Direction) -> [Int] {
  require @counts.size == counts.size
  claim result.size == counts.size
  claim every at in 0..counts.size { result[at] == @lead(counts, direction, at) }

  range_list(0, counts.size).map(at => @lead(counts, direction, at))
}

spec fn Limit.pusher(self, direction: Direction) -> Int {
  if direction == :up { @cell } else { @other }
}

spec fn Limit.pushed(self, direction: Direction) -> Int {
  if direction == :up { @other } else { @cell }
}

// The rival fits well wherever it's ahead, and no count that has yet to push has passed it.
spec fn Solver.is_guided(
  self,
  cells: [Cell],
  counts: [Int],
  rival: Rival,
  direction: Direction,
  tolerance: Int,
) -> Bool {
  @accepts(cells, rival.counts)
    and are_allowed(cells, counts)
    and (every at in 0..cells.size {
      rival.lead(counts, direction, at) <= 0
        or misfit_of(cells[at].ideal, rival.counts[at]) < tolerance
    })
    and every limit in @limits {
      limit.is_met(counts) or rival.lead(counts, direction, limit.pusher(direction)) >= 0
    }
}

// Mends a broken limit, by giving one of its cells a new count.
spec data Push { limit: Limit, direction: Direction, count: Int }

// The push goes no further than it has to.
spec fn Push.is_forced(self, cells: [Cell], counts: [Int]) -> Bool {
  (pusher, at) = (@limit.pusher(@direction), @limit.pushed(@direction))
  are_allowed(cells, counts)
    and pusher < cells.size
    and at < cells.size
    and not @limit.is_met(counts)
    and cells[at].allows(@count)
    and 0
      <= @limit.slack
        + (if @direction == :up { @count - counts[pusher] } else { counts[pusher] - @count })
      < cells[at].step
}

proof fn push_is_guided(
  solver: Solver,
  cells: [Cell],
  counts: [Int],
  before: [Chains],
  after: [Chains],
  push: Push,
  tolerance: Int,
) {
  require solver.limits.has(push.limit), push.is_forced(cells, counts)

  spec pusher = push.limit.pusher(push.direction)
  spec at = push.limit.pushed(push.direction)
  spec pushed = counts.with_item_at(at, push.count)

  require after.size == before.size
  require every index, chains in after { chains.follow(before[index], cells, pusher, at) }

  claim every rival: Rival {
    if solver.is_guided(cells, counts, rival, push.direction, tolerance)
        and (every chains in before { chains.trail(cells, rival.leads(counts, push.direction)) }) {
      solver.is_guided(cells, pushed, rival, push.direction, tolerance)
        and misfit_of(cells[at].ideal, push.count)
          < max(tolerance, misfit_of(cells[at].ideal, counts[at]))
        and every chains in after {
          chains.trail(cells, rival.leads(pushed, push.direction))
            and chains.lengths[at] <= cells.size
        }
    }
  } by {
    prove every index, chains in after {
      chains.trail(cells, rival.leads(pushed, push.direction)) and chains.lengths[at] <= cells.size
    } by {
      push_keeps_ranks(
        cells,
        before[index],
        chains,
        rival.leads(counts, push.direction),
        rival.leads(pushed, push.direction),
        pusher,
        at,
      )
    }
  }
}

// The pushed count gains whole steps on the rival's, but doesn't get a step nearer than its pusher.
spec fn gains_ground(cells: [Cell], before: [Int], after: [Int], pusher: Int, at: Int) -> Bool {
  before.size == cells.size
    and after.size == cells.size
    and 0 <= pusher < cells.size
    and 0 <= at < cells.size
    and before[pusher] - cells[at].step < after[at] < before[at]
    and before[at] % cells[at].step == 0
    and after[at] % cells[at].step == 0
    and every other in 0..cells.size { other == at or after[other] == before[other] }
}

spec fn Chains.are_new(self, cells: [Cell]) -> Bool {
  @lengths.size == cells.size and every length in @lengths { length == 0 }
}

spec fn Chains.are_short(self, cells: [Cell]) -> Bool {
  @lengths.size == cells.size and every length in @lengths { 0 <= length <= cells.size }
}

// The pushed cell starts a new chain, or else carries on its pusher's.
spec fn Chains.follow(self, before: Chains, cells: [Cell], pusher: Int, at: Int) -> Bool {
  @step == before.step
    and @lengths.size == cells.size
    and before.lengths.size == cells.size
    and 0 <= pusher < cells.size
    and 0 <= at < cells.size
    and (@lengths[at] == 0
      or (@step % cells[at].step == 0
        and @lengths[at] == before.lengths[pusher] + Int(cells[at].step == @step)))
    and every other in 0..cells.size { other == at or @lengths[other] == before.lengths[other] }
}

// In whole steps of the chains, the rival's lead never shrinks along one. So if the cells are
// ranked by those leads, and then by their chains' lengths, no chain is longer than its cell's
// rank.
spec fn Chains.trail(self, cells: [Cell], leads: [Int]) -> Bool {
  @lengths.size == cells.size
    and leads.size == cells.size
    and every at in 0..cells.size { @lengths[at] <= @rank(cells, leads, at, cells.size) }
}

// How many of the cells before `end` have the chains' step, and rank no higher than the one at
// `at`.
spec fn Chains.rank(self, cells: [Cell], leads: [Int], at: Int, end: Int) -> Int {
  require @lengths.size == cells.size, leads.size == cells.size
  require 0 <= at < cells.size, 0 <= end <= cells.size
  claim 0 <= result <= end

  if end == 0 { return 0 }
  @rank(cells, leads, at, end - 1)
    + Int(cells[end - 1].step == @step and @ranks_no_higher(leads, end - 1, at))
}

spec fn Chains.ranks_no_higher(self, leads: [Int], low: Int, high: Int) -> Bool {
  (lows, highs) = (@in_steps(leads[low]), @in_steps(leads[high]))
  lows < highs or (lows == highs and @lengths[low] <= @lengths[high])
}

spec fn Chains.in_steps(self, lead: Int) -> Int { lead.floor_div(@step) }

proof fn push_keeps_ranks(
  cells: [Cell],
  before: Chains,
  after: Chains,
  leads: [Int],
  new_leads: [Int],
  pusher: Int,
  at: Int,
) {
  require before.trail(cells, leads), after.follow(before, cells, pusher, at)
  require gains_ground(cells, leads, new_leads, pusher, at)
  claim after.trail(cells, new_leads) and after.lengths[at] <= cells.size

  prove every cell in 0..cells.size {
    after.lengths[cell] <= after.rank(cells, new_leads, cell, cells.size)
  } by {
    ranks_grow(cells, before, after, leads, new_leads, pusher, at, cell, cells.size)
  }
}

// Any other cell keeps its rank, and the pushed one ranks as far above its pusher as its chain
// does.
proof fn ranks_grow(
  cells: [Cell],
  before: Chains,
  after: Chains,
  leads: [Int],
  new_leads: [Int],
  pusher: Int,
  at: Int,
  cell: Int,
  end: Int,
) {
  require after.follow(before, cells, pusher, at), gains_ground(cells, leads, new_leads, pusher, at)
  require 0 <= cell < cells.size, 0 <= end <= cells.size
  decreases end

  claim cell == at
    or after.rank(cells, new_leads, cell, end) >= before.rank(cells, leads, cell, end)
  claim after.lengths[at] == 0
    or after.rank(cells, new_leads, at, end)
      >= before.rank(cells, leads, pusher, end) + Int(cells[at].step == after.step and at < end)

  if end > 0 {
    if after.step % cells[at].step == 0 {
      whole_steps_are_kept(after.step, cells[at].step, leads[pusher], new_leads[at])
    }

    ranks_grow(cells, before, after, leads, new_leads, pusher, at, cell, end - 1)
  }
}

proof fn whole_steps_are_kept(large: Int, small: Int, pushers_lead: Int, lead: Int) {
  require large >= 1, small >= 1, large % small == 0, lead % small == 0, lead > pushers_lead - small
  claim lead.floor_div(large) >= pushers_lead.floor_div(large)

  spec whole = pushers_lead.floor_div(large)
  prove whole * large == whole * (large / small) * small
}

spec fn Solver.are_tied(self, cells: [Cell], one: Int, other: Int) -> Bool {
  0 <= one < cells.size and 0 <= other < cells.size and every rival: Rival {
    if @accepts(cells, rival.counts) { rival.counts[one] == rival.counts[other] }
  }
}
