import ./samples { drawing, pattern_of }

test "a point goes on the nearest row, and on the higher of two that are as near" {
  var design = drawing([[(0, 20), (1, 20), (2.05, 20), (14.25, 20)]])
  design.gauge.rows_per_inch = 7.5
  expect design.place_points() == [[0, 8, 15, 107]]
}

test "a ledge waits for the next permitted row, without moving the points far above it" {
  design = drawing([[(0, 20), (11, 20), (11, 18), (12, 18), (20, 18)]])
  expect design.place_points() == [[0, 11, 13, 13, 20]]
}

test "a slope is too steep once it needs a whole stitch more than its rows allow" {
  expect drawing([[(0, 20), (10, 31.9999)]]).place_points() == [[0, 10]]
  expect drawing([[(0, 20), (10, 32)]]).place_points() fails :too_steep(0, 0, 6, 5)
  expect drawing([[(0, 20), (10, 8)]]).place_points() fails :too_steep(0, 0, 6, 5)
}

test "a malformed outline is refused" {
  expect drawing([[(0, 9), (5, 9)], []]).place_points() fails :wrong_point_count(1, 2, 0)
  expect drawing([[(1, 9), (5, 9)]]).place_points() fails :cast_on_not_at_zero(0)
  expect drawing([[(0, 9), (5, 9), (4, 9)]]).place_points() fails :height_goes_down(0, 2)
}

test "only a point that exists can be marked" {
  design = Design { ..drawing([[(0, 9), (5, 9)]]), patterns: [pattern_of(1, 0, [1, 2])] }
  expect design.place_points() fails :no_such_point(2)
}

test "the first missing point is that of the first pattern that has one" {
  patterns: List<Pattern> = [
    pattern_of(4, 2, [1]),
    pattern_of(4, 1, [1, 7, 3]),
    pattern_of(6, 0, [2]),
  ]
  expect Design { ..drawing([[(1, 9), (5, 9)]]), patterns }.place_points() fails :no_such_point(7)
}

test "each problem is worded with its numbers" {
  expect "{Problem.no_such_point(4)}" == "point 4 is marked, but there's no such measuring point"
  expect "{Problem.wrong_point_count(3, 2, 1)}" == "size 3 needs 2 measurements, but has 1"
  expect "{Problem.cast_on_not_at_zero(3)}" == "size 3 doesn't start at height 0"
  expect "{Problem.height_goes_down(3, 2)}" == "size 3: point 2 is below the point before it"
  expect "{Problem.too_steep(3, 1, 6, 5)}"
    == "size 3: slope 1 needs 6 stitches of shaping at each side, but its rows allow 5"
  expect "{Problem.run_too_steep(3, 1, 19, 37, 20)}"
    == "size 3: slopes 1 to 19 need 37 stitches of shaping at each side, but their rows allow 20"
  expect "{Problem.patterns_clash(1, 2)}"
    == "size 1: no stitch counts fit the patterns up to point 2"
  expect "{Problem.sizes_clash}" == "no stitch counts fit the patterns and keep the sizes in order"
}
