// Why the search for parities misses none, and ends.

part of counts

spec fn lists_sizes(design: Design, order: [Size]) -> Bool {
  order.size == design.sizes.size
    and (every size in order { size < design.sizes.size })
    and every size in 0..design.sizes.size {
      any listed in order { listed == size }
    }
}

// The parities lead to the dead end, which blames no size that's before `first` in the order.
spec fn is_blocked_from(
  design: Design,
  order: [Size],
  parities: [Int],
  dead_end: DeadEnd,
  first: Int,
) -> Bool {
  is_dead_end(design, dead_end, max_tolerance)
    and dead_end.parities.size == parities.size
    and (every size, entry in dead_end.parities {
      if entry is some(parity) { parity == parities[size] }
    })
    and every rank, size in order {
      size < dead_end.parities.size and (rank >= first or dead_end.parities[size] is none)
    }
}

// Changing just one size's parity would lead to the dead end that's kept for it.
spec fn are_tried(design: Design, order: [Size], parities: [Int], tried: [DeadEnd?]) -> Bool {
  tried.size == order.size and every rank, entry in tried {
    size = order[rank]
    if entry is some(dead_end) {
      size < parities.size
        and is_blocked_from(
          design,
          order,
          parities.with_item_at(size, 1 - parities[size]),
          dead_end,
          rank,
        )
    }
  }
}

// Has a bit for each size before `end`, which is set if its other parity is still to try.
spec fn choices_left(tried: [DeadEnd?], end: Int) -> Int {
  require 0 <= end <= tried.size
  claim 0 <= result < 2.power(end)

  if end == 0 { return 0 }
  choices_left(tried, end - 1) + if tried[end - 1] is none { 2.power(end - 1) } else { 0 }
}

proof fn trying_leaves_fewer(before: [DeadEnd?], after: [DeadEnd?], rank: Int, end: Int) {
  require 0 <= rank < end <= before.size, after.size == before.size
  require before[rank] is none, after[rank] is not none
  require every later in rank + 1..end { (after[later] is none) == (before[later] is none) }
  claim choices_left(after, end) < choices_left(before, end)

  if end > rank + 1 { trying_leaves_fewer(before, after, rank, end - 1) }
}
