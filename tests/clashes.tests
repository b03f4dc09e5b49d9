// Checks generated designs with several patterns against a plain search.

import ./answers { refusal_of }
import ./designs { knotted_design, patterned_design }
import ./plain_search { expect_same_as_plain_search, first_clash }

test "a design is refused just when its patterns clash, and otherwise fits best" (seed: u64) {
  expect_same_as_plain_search(patterned_design(seed, 1 + Int(seed % 5), 3))
}

test "sizes that cross with little room are refused just when they clash, and otherwise fit best" {
  expect_same_as_plain_search(knotted_design(u64(each(0..600)), 3))
}

test "knotted designs are often graded, and often have each kind of clash" {
  problems = List.filled_by(600, seed => refusal_of(knotted_design(u64(seed), 3)))
  expect problems.count(problem => problem is none) >= 100
  expect problems.count(problem => problem is some(:patterns_clash(1..=2, _))) >= 10
  expect problems.count(problem => problem is some(:sizes_clash)) >= 10
}

test "over twelve sizes clash only if they do when all are odd, and when all are even" (seed: u64) {
  piece = knotted_design(seed, 13)
  expect refusal_of(piece) == first_clash(piece, [0, (1 << 13) - 1])
}
