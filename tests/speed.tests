// Checks that very wide, very finely drawn and awkwardly patterned pieces are quick too. A test
// counts CPU time in steps, so the limit is the same on any machine.

import tasks
import /src/design { Design, Inches, Length }
import /src/samples { drawing, pattern_of }
import /stitches { grade }
import ./designs {
  crowded_design, knotted_design, tangled_design, with_random_pins, with_rising_ledges,
}
import ./refusals { refusal_of }

test "ten sizes are graded quickly, however wide they are and whichever points are marked" (
  seed: u64,
) {
  piece = tangled_design(seed)
  charts = tasks.isolated(limits: tasks.Limits { cpu: :total(1s) }, () => grade(piece))
  expect charts.size == 10
}

test "thousands of points that share a few rows are graded quickly" (seed: u64) {
  piece = with_rising_ledges(crowded_design(seed))
  charts = tasks.isolated(limits: tasks.Limits { cpu: :total(1s) }, () => grade(piece))
  expect charts.size == 1
}

test "so they are at a few heights, unless a ledge is refused" (seed: u64) {
  piece = crowded_design(seed)
  problem = tasks.isolated(limits: tasks.Limits { cpu: :total(1s) }, () => refusal_of(piece))
  expect problem is none | some(:ledge_too_fine(0, _))
}

test "ten sizes that cross are graded or refused quickly, with three patterns" (seed: u64) {
  piece = knotted_design(seed, 10)
  problem = tasks.isolated(limits: tasks.Limits { cpu: :total(1s) }, () => refusal_of(piece))
  expect problem is none | some(:patterns_clash(_, _)) | some(:sizes_clash)
}

test "a clash that's slow to find isn't found again for each choice of odd and even sizes" {
  var piece = ten_rectangles()
  piece.patterns = [pattern_of(39, 5, [0]), pattern_of(31, 0, [1]), pattern_of(51, 1, [2])]
  problem = tasks.isolated(limits: tasks.Limits { cpu: :total(100ms) }, () => refusal_of(piece))
  expect problem == :patterns_clash(0, 2)
}

test "patterns that only agree far above the drawing are graded quickly" {
  var piece = ten_rectangles()
  piece.patterns = [pattern_of(43, 0, [0]), pattern_of(45, 0, [1]), pattern_of(47, 0, [2])]
  charts = tasks.isolated(limits: tasks.Limits { cpu: :total(1s) }, () => grade(piece))
  expect charts.all(graded => graded.rows[0].stitches == 43 * 45 * 47)
}

test "pins on twenty sizes that cross are met or refused quickly" (seed: u64) {
  piece = with_random_pins(Design { ..knotted_design(seed, 20), patterns: [] }, seed, 4)
  problem = tasks.isolated(limits: tasks.Limits { cpu: :total(1s) }, () => refusal_of(piece))
  expect problem is none | some(:bad_pin(_))
}

fn ten_rectangles() -> Design {
  drawing(List.filled_by(10, size => rectangle(90 + 10 * size)))
}

fn rectangle(stitches: Int) -> List<(Length, Length)> {
  width = Inches.units(10_000 * stitches)
  [(0, width), (20, width), (100, width)]
}
