import ./design { Inches }
import ./samples { Outline, drawing, pattern_of }

fn chosen_counts(design: Design) -> List<List<Int>> {
  choose_counts(design, design.place_points()) else panic("one pattern can't clash")
}

fn patterned(design: Design, stitches: Int, edge_stitches: Int, marked_points: [Size]) -> Design {
  Design { ..design, patterns: [pattern_of(stitches, edge_stitches, marked_points)] }
}

test "only a marked point is rounded to whole repeats" {
  design = drawing([[(0, 41), (40, 61)]])
  expect chosen_counts(patterned(design, 6, 3, [0])) == [[39, 61]]
  expect chosen_counts(patterned(design, 6, 3, [0, 1])) == [[39, 63]]
}

test "with an odd repeat, each size is odd or even as suits it" {
  design = drawing([[(0, 72), (9, 76)], [(0, 79), (9, 83)], [(0, 86), (9, 90)]])
  expect chosen_counts(patterned(design, 7, 2, [0])) == [[72, 76], [79, 83], [86, 90]]
}

test "one size's large error doesn't leave the others with the wrong parity" {
  // The first size can't go below its 10 edge stitches. The others can all be exact.
  widths = List.filled_by(each(3, 10, 13), size => 21 * size)
  design = patterned(drawing(widths.map(cast_on_only)), 1, 10, [])
  expect chosen_counts(design).map(counts => counts[0]) == widths.map(width => max(width, 10))
}

test "a straight side stays straight when one end is rounded to the repeat" {
  expect chosen_counts(patterned(drawing([[(0, 44), (20, 44)]]), 10, 0, [1])) == [[40, 40]]
}

test "rounding to the repeat doesn't make a slope too steep" {
  // The nearest are 40 and 50, but two rows can only add 4 stitches.
  expect chosen_counts(patterned(drawing([[(0, 44), (4, 47)]]), 10, 0, [0, 1])) == [[50, 50]]
}

test "a wider size doesn't fall behind one that was rounded up" {
  // Alone, the second size would cast on 48.
  design = drawing([[(0, 46), (20, 46)], [(0, 48), (20, 60)]])
  expect chosen_counts(patterned(design, 10, 0, [1])) == [[50, 50], [50, 60]]
}

test "sizes whose outlines cross are ordered at each point" {
  design = drawing([[(0, 41), (20, 51)], [(0, 44), (20, 48)]])
  expect chosen_counts(design) == [[41, 51], [44, 48]]
}

test "a tip keeps a stitch, its edge stitches, or one repeat if it's marked" {
  design = drawing([[(0, 21), (40, 0)]])
  expect chosen_counts(design) == [[21, 1]]
  expect chosen_counts(patterned(design, 6, 3, [0])) == [[21, 3]]
  expect chosen_counts(patterned(design, 6, 3, [0, 1])) == [[21, 9]]
}

test "parities are still mixed when there are too many sizes to try every choice" {
  design = drawing(List.filled_by(20, size => cast_on_only(72 + 7 * size)))
  expect chosen_counts(patterned(design, 7, 2, [0])).map(counts => counts[0])
    == List.filled_by(20, size => 72 + 7 * size)
}

fn cast_on_only(width: Int) -> Outline { [(0, Inches.units(10_000 * width))] }

test "of the quicker search's odd and even results, the better is kept" {
  // Every two sizes cross, so none can change its parity alone, and each search stays where it
  // began.
  count = each(20, 21)
  design = drawing(List.filled_by(13, size => crossing_near(count, size)))
  expect chosen_counts(design).all(counts => counts == [count, count])
}

test "if the quicker search's odd and even results share a worst error, the lesser ones decide" {
  // The last size has the worst error either way, as it can't go below its 10 edge stitches.
  count = each(20, 21)
  outlines = List.filled_by(13, size => crossing_near(count, size)) + [[(0, 0), (20, 0)]]
  chosen = chosen_counts(patterned(drawing(outlines), 1, 10, []))
  expect chosen[..13].all(counts => counts == [count, count]) and chosen[13] == [10, 10]
}

test "a worst error that's too wide beats one that's as much too narrow, whatever the others are" {
  // 10, 14 and 18 are off by -0.7, -0.3 and -0.4, and these by 0.3, 0.7 and 0.6.
  expect chosen_counts(drawing([[(0, 10.7), (9, 14.3), (18, 18.4)]])) == [[11, 15, 19]]
}

fn crossing_near(width: Int, size: Int) -> Outline {
  (middle, flare) = (10_000 * width + 2500, 100 * (size + 1))
  [(0, Inches.units(middle - flare)), (20, Inches.units(middle + flare))]
}
