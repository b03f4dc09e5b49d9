// A slow model of choosing counts, which raises one count at a time. It finds the clashes, the bad
// pins and the smallest worst error without the library's searches.

import /src/design { Design, Problem }
import /stitches { grade }
import ./answers { refusal_of }
import ./plain_rules { distance, fewest_allowed, fits_patterns, worst_distance }

// This is 2,000 stitches. Such small patterns agree well within it, or else never.
const any_distance = 2000 * 100_000_000

pub fn expect_same_as_plain_search(piece: Design) {
  choices = List.filled_by(1 << piece.sizes.size, odd_sizes => Int(odd_sizes))
  unpinned = Design { ..piece, pins: [] }
  expect refusal_of(piece) == (first_clash(unpinned, choices) else first_bad_pin(piece, choices))

  charts = grade(piece) catch :patterns_clash(_, _) | :sizes_clash | :bad_pin(_) { return }
  worst = worst_distance(piece, charts)
  expect choices.any(odd_sizes => has_counts(piece, piece.slopes.size, odd_sizes, worst + 1))
  expect not choices.any(odd_sizes => has_counts(piece, piece.slopes.size, odd_sizes, worst))
}

// Each of `choices` has a bit set for each size that's odd.
pub fn first_clash(piece: Design, choices: [Int]) -> Problem? {
  for size, outline in piece.sizes {
    alone = Design { ..piece, sizes: [outline] }
    for point in 0..outline.size {
      if not [0, 1].any(odd_sizes => has_counts(alone, point, odd_sizes, any_distance)) {
        return :patterns_clash(size, point)
      }
    }
  }

  is_graded =
    choices.any(odd_sizes => has_counts(piece, piece.slopes.size, odd_sizes, any_distance))
  if is_graded { none } else { :sizes_clash }
}

fn first_bad_pin(piece: Design, choices: [Int]) -> Problem? {
  var so_far = Design { ..piece, pins: [] }
  for position, pin in piece.pins {
    so_far.pins.push(pin)
    is_usable = pin.size < piece.sizes.size
      and pin.point <= piece.slopes.size
      and choices.any(odd_sizes => has_counts(so_far, piece.slopes.size, odd_sizes, any_distance))
    if not is_usable { return :bad_pin(position) }
  }

  none
}

// Returns whether points 0 to `last` can have counts that are all nearer than `worst`.
fn has_counts(piece: Design, last: Int, odd_sizes: Int, worst: Int) -> Bool {
  rooms = list_rooms(piece)
  var counts =
    List.filled_by(piece.sizes.size, size => List.filled(last + 1, (odd_sizes >> size) % 2))
  loop {
    var has_risen = false
    for size, outline in piece.sizes {
      for point in 0..=last {
        drawn = outline[point].width.units * piece.gauge.stitches_per_inch.units
        while counts[size][point] * 100_000_000 <= drawn - worst
            or must_rise(piece, rooms[size], counts, size, point) {
          counts[size][point] += 2
          has_risen = true
          if counts[size][point] * 100_000_000 >= drawn + worst { return false }
        }

        if distance(piece, size, point, counts[size][point]) >= worst { return false }
      }
    }

    if piece.pins.any(pin => counts[pin.size][pin.point] > pin.stitches) { return false }
    if not has_risen { return true }
  }
}

// The count breaks a rule that raising the others can't mend.
fn must_rise(piece: Design, rooms: [Int], counts: [List<Int>], size: Int, point: Int) -> Bool {
  (count, width) = (counts[size][point], piece.sizes[size][point].width)
  for other, outline in piece.sizes {
    if outline[point].width < width and counts[other][point] > count { return true }
  }

  for next in [point - 1, point + 1] {
    beside = counts[size].get(next) else continue
    room = if piece.sizes[size][next].width > width { rooms[min(point, next)] } else { 0 }
    if beside - count > room { return true }
  }

  count < fewest_allowed(piece)
    or not fits_patterns(piece, point, count)
    or piece.pins.any(pin => pin.size == size and pin.point == point and count < pin.stitches)
}

// Lists the stitches that each size's slopes can gain or lose, at both sides together.
fn list_rooms(piece: Design) -> List<List<Int>> {
  piece.place_points().map(rows => List.filled_by(piece.slopes.size, slope => {
    rule = piece.slopes[slope]
    var room = 0
    for row in rows[slope] + 1..=rows[slope + 1] {
      if row % rule.period == rule.offset { room += 2 * rule.max_step }
    }

    room
  }))
}
