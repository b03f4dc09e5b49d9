// Why the search for parities misses none, and ends.

part of counts

// The parities lead to the dead end, which blames no size before `first`.
spec fn is_blocked_from(design: Design, parities: [Int], dead_end: [Int?], first: Int) -> Bool {
  is_dead_end(design, dead_end, max_tolerance)
    and dead_end.size == parities.size
    and every size, given in dead_end {
      if given is some(parity) { size >= first and parity == parities[size] }
    }
}

// Changing just one size's parity would lead to the dead end that's kept for it.
spec fn are_tried(design: Design, parities: [Int], tried: [List<Int?>?]) -> Bool {
  tried.size == parities.size and every size, known in tried {
    if known is some(dead_end) {
      is_blocked_from(design, parities.with_item_at(size, 1 - parities[size]), dead_end, size)
    }
  }
}

// Has a bit for each size before `end`, which is set if its other parity is still to try.
spec fn choices_left(tried: [List<Int?>?], end: Int) -> Int {
  require 0 <= end <= tried.size
  claim 0 <= result < 2.power(end)

  if end == 0 { return 0 }
  choices_left(tried, end - 1) + if tried[end - 1] is none { 2.power(end - 1) } else { 0 }
}

proof fn trying_leaves_fewer(before: [List<Int?>?], after: [List<Int?>?], size: Int, end: Int) {
  require 0 <= size < end <= before.size, after.size == before.size
  require before[size] is none, after[size] is not none
  require every later in size + 1..end { (after[later] is none) == (before[later] is none) }
  claim choices_left(after, end) < choices_left(before, end)

  if end > size + 1 { trying_leaves_fewer(before, after, size, end - 1) }
}
