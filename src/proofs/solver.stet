// Why the solver only gives up when there are no better counts.
//
// Suppose that there are some, and call them the rival. No push takes a count past the rival's,
// since the rival meets the limit too. So no misfit grows too large, and no cell pushes itself.

part of solver

// How far the rival's count is ahead, in the direction of the pushes.
spec fn Rival.lead(self, counts: [Int], direction: Direction, at: Int) -> Int {
  if direction == :up { @counts[at] - counts[at] } else { counts[at] - @counts[at] }
}

spec fn Rival.stays_ahead(self, before: [Int], after: [Int], direction: Direction) -> Bool {
  before.size == @counts.size and after.size == @counts.size and every at in 0..@counts.size {
    if @lead(before, direction, at) >= 0 { @lead(after, direction, at) >= 0 }
  }
}

spec fn Limit.pusher(self, direction: Direction) -> Int {
  if direction == :up { @cell } else { @other }
}

// The rival fits well wherever it's ahead, and no count that has yet to push has passed it.
spec fn Solver.is_guided(
  self,
  cells: [Cell],
  counts: [Int],
  rival: Rival,
  direction: Direction,
  tolerance: Int,
) -> Bool {
  @accepts(cells, rival.counts)
    and are_allowed(cells, counts)
    and (every at in 0..cells.size {
      rival.lead(counts, direction, at) <= 0
        or misfit_of(cells[at].ideal, rival.counts[at]) < tolerance
    })
    and every limit in @limits {
      limit.is_met(counts) or rival.lead(counts, direction, limit.pusher(direction)) >= 0
    }
}

// The rival is as many whole periods ahead of the count at `at` as it was ahead of the anchor's.
spec fn Chain.trails(self, rival: Rival, at: Int, count: Int) -> Bool {
  @anchor < rival.counts.size
    and 0 <= at < rival.counts.size
    and @count >= 1
    and keeps_lead(rival.counts[@anchor] - @count, rival.counts[at] - count, @period)
}

spec fn all_trail(chains: [Chain], rival: Rival, counts: [Int]) -> Bool {
  chains.size <= counts.size and every at, chain in chains { chain.trails(rival, at, counts[at]) }
}

spec fn Rival.guides_push(self, cells: [Cell], counts: [Int], limit: Limit) -> Bool {
  are_allowed(cells, @counts)
    and counts.size == cells.size
    and limit.is_met(@counts)
    and @counts[limit.cell] >= counts[limit.cell]
}

proof fn chain_keeps_trailing(
  chain: Chain,
  rival: Rival,
  pusher: Size,
  count: Int,
  at: Size,
  raised: Raised,
) {
  require every theirs in rival.counts { 1 <= theirs <= max_stitches }
  require 1 <= count <= max_stitches, raised.count >= 1, at < rival.counts.size
  require chain.trails(rival, pusher, count)
  require keeps_lead(rival.counts[pusher] - count, rival.counts[at] - raised.count, raised.period)
  claim chain.extend(at, raised) is some(longer) and longer.trails(rival, at, raised.count)

  bands.leads_carry_on(
    rival.counts[chain.anchor] - chain.count,
    rival.counts[pusher] - count,
    rival.counts[at] - raised.count,
    chain.period,
    raised.period,
    common_period(chain.period, raised.period),
  )
}

spec fn Solver.are_tied(self, cells: [Cell], one: Int, other: Int) -> Bool {
  0 <= one < cells.size and 0 <= other < cells.size and every rival: Rival {
    if @accepts(cells, rival.counts) { rival.counts[one] == rival.counts[other] }
  }
}
