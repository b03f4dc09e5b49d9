// Checks which pins are refused, on generated designs.

import /src/design { Design, Pin }
import /stitches { grade }
import ./answers { refusal_of }
import ./designs { close_design, knotted_design, patterned_design, with_random_pins }
import ./plain_search { expect_same_as_plain_search }

test "the first pin that can't be added is refused, and otherwise the rest fit best" (seed: u64) {
  expect_same_as_plain_search(
    with_random_pins(patterned_design(seed, 1 + Int(seed % 5), 3), seed, 5)
  )
  expect_same_as_plain_search(with_random_pins(knotted_design(seed, 3), seed, 5))
}

test "random pins are often used, and often refused, and not only the first" {
  problems = List.filled_by(200, seed => {
    refusal_of(with_random_pins(patterned_design(u64(seed), 3, 3), u64(seed), 5))
  })

  expect problems.count(problem => problem is none) >= 50
  expect problems.count(problem => problem is some(:bad_pin(0))) >= 10
  expect problems.count(problem => problem is some(:bad_pin(2..=4))) >= 10
}

// A copy of a size can have that size's counts, so it makes no pin harder to meet.
test "over twelve sizes refuse just the pins that fewer would" (seed: u64) {
  for unpinned in [close_design(seed, 6), patterned_design(seed, 6, 3), knotted_design(seed, 3)] {
    few = with_random_pins(unpinned, seed, 5)
    var many = Design { ..few, sizes: List.filled_by(14, size => few.sizes[size % few.sizes.size]) }
    for edit pin in many.pins {
      if pin.size == few.sizes.size { pin.size = many.sizes.size }
    }

    expect refusal_of(many) == (refusal_of(Design { ..many, pins: [] }) else refusal_of(few))
  }
}

test "any of the counts that a design was given can be pinned" (seed: u64) {
  var piece = close_design(seed, each(5, 14))
  charts = grade(piece)
  for size in 0..charts.size by 1 + Int(seed % 5) {
    piece.pins.push(Pin { size, point: size % 3, stitches: charts[size].points[size % 3].stitches })
  }

  expect refusal_of(piece) is none
}

test "over twelve sizes that clash still do, with pins that would show the way" {
  pair = knotted_design(1458, 2)
  var piece = Design { ..pair, sizes: List.filled_by(13, size => pair.sizes[size % 2]) }
  expect refusal_of(piece) == :sizes_clash

  cast_ons = grade(pair).map(graded => graded.rows[0].stitches)
  piece.pins = List.filled_by(13, size => Pin { size, point: 0, stitches: cast_ons[size % 2] })
  expect refusal_of(piece) == :sizes_clash
}
