// Checks designs with several patterns, or with pins, against a plain search, which raises one
// count at a time.

import /src/design { Design, Pin, Problem }
import /stitches { grade }
import ./answers { refusal_of }
import ./designs { close_design, knotted_design, patterned_design, with_random_pins }
import ./plain_rules { distance, fewest_allowed, fits_patterns, worst_distance }

// This is 2,000 stitches. Such small patterns agree well within it, or else never.
const any_distance = 2000 * 100_000_000

test "a design is refused just when its patterns clash, and otherwise fits best" (seed: u64) {
  expect_same_outcome(patterned_design(seed, 1 + Int(seed % 5), 3))
}

test "so it is where the sizes cross and have little room" {
  expect_same_outcome(knotted_design(u64(each(0..600)), 3))
}

test "those designs are graded, or have either clash" {
  problems = List.filled_by(600, seed => refusal_of(knotted_design(u64(seed), 3)))
  expect problems.count(problem => problem is none) >= 100
  expect problems.count(problem => problem is some(:patterns_clash(1..=2, _))) >= 10
  expect problems.count(problem => problem is some(:sizes_clash)) >= 10
}

test "over twelve sizes clash only if they do when all are odd, and when all are even" (seed: u64) {
  piece = knotted_design(seed, 13)
  expect refusal_of(piece) == first_clash(piece, [0, (1 << 13) - 1])
}

test "the first pin that can't be added is refused, and otherwise the rest fit best" (seed: u64) {
  expect_same_outcome(with_random_pins(patterned_design(seed, 1 + Int(seed % 5), 3), seed, 5))
  expect_same_outcome(with_random_pins(knotted_design(seed, 3), seed, 5))
}

test "those pins are often used, and often refused, and not only the first" {
  problems = List.filled_by(200, seed => {
    refusal_of(with_random_pins(patterned_design(u64(seed), 3, 3), u64(seed), 5))
  })

  expect problems.count(problem => problem is none) >= 50
  expect problems.count(problem => problem is some(:bad_pin(0))) >= 10
  expect problems.count(problem => problem is some(:bad_pin(2..=4))) >= 10
}

// A copy of a size can have that size's counts, so it makes no pin harder to meet.
test "over twelve sizes refuse just the pins that fewer would" (seed: u64) {
  for unpinned in [close_design(seed, 6), patterned_design(seed, 6, 3), knotted_design(seed, 3)] {
    few = with_random_pins(unpinned, seed, 5)
    var many = Design { ..few, sizes: List.filled_by(14, size => few.sizes[size % few.sizes.size]) }
    for edit pin in many.pins {
      if pin.size == few.sizes.size { pin.size = many.sizes.size }
    }

    expect refusal_of(many) == (refusal_of(Design { ..many, pins: [] }) else refusal_of(few))
  }
}

test "any of the counts that a design was given can be pinned" (seed: u64) {
  var piece = close_design(seed, each(5, 14))
  charts = grade(piece)
  for size in 0..charts.size by 1 + Int(seed % 5) {
    piece.pins.push(Pin { size, point: size % 3, stitches: charts[size].points[size % 3].stitches })
  }

  expect refusal_of(piece) is none
}

test "over twelve sizes that clash still do, with pins that would show the way" {
  pair = knotted_design(1458, 2)
  var piece = Design { ..pair, sizes: List.filled_by(13, size => pair.sizes[size % 2]) }
  expect refusal_of(piece) == :sizes_clash

  cast_ons = grade(pair).map(graded => graded.rows[0].stitches)
  piece.pins = List.filled_by(13, size => Pin { size, point: 0, stitches: cast_ons[size % 2] })
  expect refusal_of(piece) == :sizes_clash
}

fn expect_same_outcome(piece: Design) {
  choices = List.filled_by(1 << piece.sizes.size, odd_sizes => Int(odd_sizes))
  unpinned = Design { ..piece, pins: [] }
  expect refusal_of(piece) == (first_clash(unpinned, choices) else first_bad_pin(piece, choices))

  charts = grade(piece) catch :patterns_clash(_, _) | :sizes_clash | :bad_pin(_) { return }
  worst = worst_distance(piece, charts)
  expect choices.any(odd_sizes => has_counts(piece, piece.slopes.size, odd_sizes, worst + 1))
  expect not choices.any(odd_sizes => has_counts(piece, piece.slopes.size, odd_sizes, worst))
}

// Each of `choices` has a bit set for each size that's odd.
fn first_clash(piece: Design, choices: [Int]) -> Problem? {
  for size, outline in piece.sizes {
    alone = Design { ..piece, sizes: [outline] }
    for point in 0..outline.size {
      if not [0, 1].any(odd_sizes => has_counts(alone, point, odd_sizes, any_distance)) {
        return :patterns_clash(size, point)
      }
    }
  }

  is_graded =
    choices.any(odd_sizes => has_counts(piece, piece.slopes.size, odd_sizes, any_distance))
  if is_graded { none } else { :sizes_clash }
}

fn first_bad_pin(piece: Design, choices: [Int]) -> Problem? {
  var so_far = Design { ..piece, pins: [] }
  for position, pin in piece.pins {
    so_far.pins.push(pin)
    is_usable = pin.size < piece.sizes.size
      and pin.point <= piece.slopes.size
      and choices.any(odd_sizes => has_counts(so_far, piece.slopes.size, odd_sizes, any_distance))
    if not is_usable { return :bad_pin(position) }
  }

  none
}

// Returns whether points 0 to `last` can have counts that are all nearer than `worst`.
fn has_counts(piece: Design, last: Int, odd_sizes: Int, worst: Int) -> Bool {
  rooms = list_rooms(piece)
  var counts =
    List.filled_by(piece.sizes.size, size => List.filled(last + 1, (odd_sizes >> size) % 2))
  loop {
    var has_risen = false
    for size, outline in piece.sizes {
      for point in 0..=last {
        drawn = outline[point].width.units * piece.gauge.stitches_per_inch.units
        while counts[size][point] * 100_000_000 <= drawn - worst
            or must_rise(piece, rooms[size], counts, size, point) {
          counts[size][point] += 2
          has_risen = true
          if counts[size][point] * 100_000_000 >= drawn + worst { return false }
        }

        if distance(piece, size, point, counts[size][point]) >= worst { return false }
      }
    }

    if piece.pins.any(pin => counts[pin.size][pin.point] > pin.stitches) { return false }
    if not has_risen { return true }
  }
}

// The count breaks a rule that raising the others can't mend.
fn must_rise(piece: Design, rooms: [Int], counts: [List<Int>], size: Int, point: Int) -> Bool {
  (count, width) = (counts[size][point], piece.sizes[size][point].width)
  for other, outline in piece.sizes {
    if outline[point].width < width and counts[other][point] > count { return true }
  }

  for next in [point - 1, point + 1] {
    beside = counts[size].get(next) else continue
    room = if piece.sizes[size][next].width > width { rooms[min(point, next)] } else { 0 }
    if beside - count > room { return true }
  }

  count < fewest_allowed(piece)
    or not fits_patterns(piece, point, count)
    or piece.pins.any(pin => pin.size == size and pin.point == point and count < pin.stitches)
}

// Lists the stitches that each size's slopes can gain or lose, at both sides together.
fn list_rooms(piece: Design) -> List<List<Int>> {
  piece.place_points().map(rows => List.filled_by(piece.slopes.size, slope => {
    rule = piece.slopes[slope]
    var room = 0
    for row in rows[slope] + 1..=rows[slope + 1] {
      if row % rule.period == rule.offset { room += 2 * rule.max_step }
    }

    room
  }))
}
