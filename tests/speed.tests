// Checks that very wide, very finely drawn and awkwardly patterned pieces are quick too. A test
// counts CPU time in steps, so the limit is the same on any machine.

import random
import tasks
import /src/chart { Chart }
import /src/design { Design, Inches, Pin, Problem }
import /src/samples { Outline, drawing, pattern_of }
import /stitches { grade }
import ./designs {
  crowded_design, fitted_design, knotted_design, made_to_measure, shuffled, tangled_design,
  traced_sleeve, with_random_pins, with_rising_ledges, with_sample_pinned,
}

test "ten sizes are graded quickly, however wide they are and whichever points are marked" (
  seed: u64,
) {
  piece = tangled_design(seed)
  expect grade_quickly(piece).size == 10
}

test "thousands of points that share a few rows are graded quickly" (seed: u64) {
  piece = with_rising_ledges(crowded_design(seed))
  expect grade_quickly(piece).size == 1
}

test "thousands of points at a few heights are quickly graded, or refused for a ledge" (seed: u64) {
  piece = crowded_design(seed)
  expect quick_refusal_of(piece) is none | some(:ledge_too_fine(0, _))
}

test "ten sizes that cross are graded or refused quickly, with three patterns" (seed: u64) {
  piece = knotted_design(seed, 10)
  problem = quick_refusal_of(piece)
  expect problem is none | some(:patterns_clash(_, _)) | some(:sizes_clash)
}

test "a clash that's slow to find isn't found again for each choice of odd and even sizes" {
  var piece = ten_rectangles()
  piece.patterns = [pattern_of(39, 5, [0]), pattern_of(31, 0, [1]), pattern_of(51, 1, [2])]
  expect quick_refusal_of(piece, 100ms) == :patterns_clash(0, 2)
}

test "patterns that only agree far above the drawing are graded quickly" {
  var piece = ten_rectangles()
  piece.patterns = [pattern_of(43, 0, [0]), pattern_of(45, 0, [1]), pattern_of(47, 0, [2])]
  expect grade_quickly(piece).all(graded => graded.rows[0].stitches == 43 * 45 * 47)
}

test "pins on twenty sizes that cross are met or refused quickly" (seed: u64) {
  piece = with_random_pins(Design { ..knotted_design(seed, 20), patterns: [] }, seed, 4)
  expect quick_refusal_of(piece) is none | some(:bad_pin(_))
}

test "a pin on one of forty made-to-measure sizes is refused quickly, in any order" {
  var piece = made_to_measure(forty_sizes(), [pattern_of(11, 1, [3]), pattern_of(15, 3, [2])])
  sample = [59, 59, 63, 45, 45, 45, 45]
  piece.pins = List.filled_by(each(7, 1), point => Pin { size: 2, point, stitches: sample[point] })
  if each(none, some(0), some(1), some(2)) is some(seed) { piece = shuffled(piece, u64(seed)) }
  expect quick_refusal_of(piece, 5s) == :bad_pin(0)
}

// The search can't be quick on every design, so these seeds are fixed.
test "a sample's pins are met or refused quickly, among forty random made-to-measure sizes" {
  piece = with_sample_pinned(fitted_design(u64(each(0..40)), 40), 0) catch :patterns_clash(_, _) {
    return
  }

  problem = quick_refusal_of(piece, 5s)
  expect problem is none | some(:patterns_clash(_, _)) | some(:sizes_clash) | some(:bad_pin(_))
}

test "a sleeve in twelve sizes, with a point on each row, is graded quickly" {
  var piece = traced_sleeve(160, 300, 3, 1)
  max_step = each(1, 2)
  for edit rule in piece.slopes { rule.max_step = max_step }
  charts = grade_quickly(piece, 5s)
  for size, count in [52, 58, 64, 70, 76, 82, 88, 94, 103, 109, 115, 121] {
    expect charts[size].rows.all(row => row.stitches == count)
  }
}

test "a traced sleeve is graded quickly, whatever its taper, its odd repeat and its sizes' order" (
  seed: u64,
) {
  var rng = random.new(seed)
  sleeve =
    traced_sleeve(20 + rng.below(21), 100 + rng.below(900), 3 + 2 * rng.below(3), rng.below(3))
  piece = shuffled(sleeve, seed)
  expect grade_quickly(piece).size == 12
}

const usual_limit = 1s

// Fails the test if grading takes longer than the limit.
fn grade_quickly(piece: Design, limit: Duration = usual_limit) -> List<Chart> {
  tasks.isolated(limits: tasks.Limits { cpu: :total(limit) }, () => grade(piece))
}

fn quick_refusal_of(piece: Design, limit: Duration = usual_limit) -> Problem? {
  _ = grade_quickly(piece, limit) catch Problem(problem) { return problem }
  none
}

fn forty_sizes() -> List<List<Int>> {
  listed = """
    97,89,98,86 82,79,78,74 78,85,78,76 95,95,95,83 86,83,92,80 80,72,82,68 86,98,88,84 59,71,69,57
    81,88,80,74 74,70,69,64 92,85,85,81 68,66,67,57 70,69,64,58 88,82,86,80 68,68,68,64 73,73,69,63
    81,79,80,72 71,69,75,62 99,88,88,85 78,85,88,74 71,65,65,62 66,64,73,59 68,63,65,60 70,68,80,66
    58,63,62,56 82,83,91,77 77,72,77,63 99,96,93,87 88,90,87,81 67,73,70,59 68,73,66,64 70,78,71,64
    80,84,80,74 68,73,71,65 58,58,66,56 89,91,84,79 78,78,75,72 89,78,85,75 77,77,75,65 91,96,95,85
    """
  listed.words().map(size => size.split(',').filter_map(width => width.to_int()))
}

fn ten_rectangles() -> Design {
  drawing(List.filled_by(10, size => rectangle(90 + 10 * size)))
}

fn rectangle(stitches: Int) -> Outline {
  width = Inches.units(10_000 * stitches)
  [(0, width), (20, width), (100, width)]
}
