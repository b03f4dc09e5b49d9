// Checks that the quicker search's fit doesn't depend on things that shouldn't matter.

import random
import /src/design { Design, Inches, Pin }
import /src/samples { pattern_of }
import /stitches { grade }
import ./answers { Checksum, answer_of, worst_error }
import ./designs {
  awkward_design, knotted_design, patterned_design, shuffled, tapers, with_random_pins,
}
import ./plain_rules { worst_distance }

test "thirteen sizes fit as well in reverse" {
  var widths: List<(Int, Int)> = [(76, 77), (88, 96), (74, 73), (81, 79)]
  for k in 0..=8 { widths.push((104 + 8 * k, 128 + 8 * k)) }
  if each(false, true) { widths.reverse() }
  expect worst_error(tapers(widths, [pattern_of(5, 0, [0]), pattern_of(21, 3, [1])])) == 3.5
}

test "the order of the sizes changes neither the worst error nor whether they're graded" (
  seed: u64,
) {
  count = 2 + Int(seed % 15)
  for piece in [
    awkward_design(seed),
    patterned_design(seed, count, 3),
    knotted_design(seed, count),
  ] {
    expect_any_order(piece, seed)
  }
}

// Only a few designs in a hundred would show a difference.
test "shuffling the sizes of hundreds of awkward designs changes no worst error" {
  seed = u64(each(0..400))
  expect_any_order(awkward_design(seed), seed)
}

fn expect_any_order(unpinned: Design, seed: u64) {
  for piece in [unpinned, with_random_pins(unpinned, seed, 3)] {
    expect worst_error(shuffled(piece, seed)) == worst_error(piece)
  }
}

// The checksum was taken when the search took the sizes as they were listed.
test "sizes that are each wider than the one before, at every point, keep their charts" {
  var checksum = Checksum()
  for seed in u64(0)..200 {
    var piece = awkward_design(seed)
    for point in 0..=1 {
      widths = piece.sizes.map(outline => outline[point].width).sorted()
      for size, width in widths { piece.sizes[size][point].width = width + Inches.units(size) }
    }

    checksum.add(answer_of(piece))
  }

  expect checksum.value == 646_733_999
}

test "pinning the cast-on that one of fourteen sizes was given spoils no other" {
  widths = List.filled_by(14, size => (64 + 2 * size, 62 + size / 2 * 4 - size % 2 * 2))
  piece = tapers(widths, [pattern_of(5, 2, [0]), pattern_of(21, 1, [1])])
  expect grade(piece)[8].rows[0].stitches == 87 and worst_error(piece) == 2.5
  expect worst_error(Design { ..piece, pins: [Pin { size: 8, point: 0, stitches: 87 }] }) == 2.5
}

test "pinning counts that a design was given never makes its worst error larger" (seed: u64) {
  expect_no_harm(patterned_design(seed, 2 + Int(seed % 15), 3), seed)
}

test "pinning counts that hundreds of awkward designs were given makes no worst error larger" {
  seed = u64(each(0..400))
  expect_no_harm(awkward_design(seed), seed)
}

fn expect_no_harm(unpinned: Design, seed: u64) {
  charts = grade(unpinned) catch :patterns_clash(_, _) | :sizes_clash { return }
  var rng = random.new(~seed)
  pins = List.filled_by(1 + rng.below(4), _ => {
    (size, point) = (rng.below(charts.size), rng.below(unpinned.point_count()))
    Pin { size, point, stitches: charts[size].points[point].stitches }
  })

  piece = Design { ..unpinned, pins }
  expect worst_distance(piece, grade(piece)) <= worst_distance(piece, charts)
}
