// Checks that very wide and very finely drawn pieces are graded quickly too. A test counts CPU time
// in steps, so the limit is the same on any machine.

import tasks
import /stitches { grade }
import ./designs { crowded_design, tangled_design }

test "ten sizes are graded quickly, however wide they are and whichever points are marked" (
  seed: u64,
) {
  piece = tangled_design(seed)
  charts = tasks.isolated(limits: tasks.Limits { cpu: :total(1s) }, () => grade(piece))
  expect charts.size == 10
}

test "thousands of points that share a few rows are graded quickly" (seed: u64) {
  piece = crowded_design(seed)
  charts = tasks.isolated(limits: tasks.Limits { cpu: :total(1s) }, () => grade(piece))
  expect charts.size == 1
}
