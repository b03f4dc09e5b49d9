import tasks

fn stepped(ideal: Int, least: Int, step: Int, spread: Int = 0) -> Cell {
  Cell { ideal, least, bands: [Band { start: least, step, spread }] }
}

fn even_cell(ideal: Int) -> Cell { stepped(ideal * parts, 2, 2) }

const tied: List<Limit> = [
  Limit { cell: 0, other: 1, slack: 0 },
  Limit { cell: 1, other: 0, slack: 0 },
]

test "a free count is the nearest, and the roomier of two that are as near" {
  cells = [even_cell(0), even_cell(40), even_cell(41)]
  expect Solver.new(3, []).solve(cells, max_tolerance) == [2, 40, 42]
}

test "an exact count is within the smallest tolerance" {
  expect Solver.new(1, []).solve([even_cell(40)], 1) == [40]
}

test "two counts that are tied share the error" {
  cells = [even_cell(0), even_cell(1_000_000)]
  expect Solver.new(2, tied).solve(cells, max_tolerance) == [500_000, 500_000]
}

test "the solver gives up on an odd count that's tied to an even one" {
  cells = [even_cell(40), stepped(40 * parts, 1, 2)]
  expect Solver.new(2, tied).solve(cells, each(20 * parts, max_tolerance)) is none
}

test "a loop of pushes is given up long before the counts reach their limit" {
  cells = [stepped(0, 12, 12, 2), stepped(0, 22, 18)]
  found = tasks.isolated(limits: tasks.Limits { cpu: :total(1ms) }, () => {
    Solver.new(2, tied).solve(cells, max_tolerance)
  })

  expect found is none
}

test "tied counts that agree only far up aren't taken for a loop" {
  cells = [stepped(0, 1999, 1999), stepped(0, 2000, 2000)]
  expect Solver.new(2, tied).solve(cells, max_tolerance) == [3_998_000, 3_998_000]
}

test "no time is spent on trying to lower tied counts that agree only far up" {
  cells = [stepped(0, 1999, 1999), stepped(0, 2000, 2000)]
  found = tasks.isolated(limits: tasks.Limits { cpu: :total(4ms) }, () => {
    Solver.new(2, tied).solve(cells, max_tolerance)
  })

  expect found == [3_998_000, 3_998_000]
}

type Position = Size where it < 3
type Small = Int where 1 <= it <= 5
type Quarters = Int where 0 <= it <= 60

test "no counts have a smaller worst misfit" (
  drawn: [(Quarters, Small, Small); 3],
  links: List<(Position, Position, Small)>,
  leeway: Small,
) {
  spread = each(0, 1)
  cells = drawn.map(((quarters, least, step)) => stepped(quarters * parts / 4, least, step, spread))
  limits = links.map(((cell, other, slack)) => Limit { cell, other, slack: slack - 1 })
  tolerance = 4 * leeway * parts

  choices = drawn.map(((_, least, step)) => {
    List
      .filled_by(30 - least, above => least + above)
      .filter(count => (count - least) % step <= spread)
  })

  var best = tolerance
  for a in choices[0] {
    for b in choices[1] {
      for c in choices[2] {
        if meets_all(limits, [a, b, c]) { best = min(best, worst_misfit(cells, [a, b, c])) }
      }
    }
  }

  if Solver.new(3, limits).solve(cells, tolerance) is some(counts) {
    expect meets_all(limits, counts)
    expect min(worst_misfit(cells, counts), tolerance) == best
  } else {
    expect best == tolerance
  }
}

fn meets_all(limits: [Limit], counts: [Int]) -> Bool {
  limits.all(limit => counts[limit.cell] - counts[limit.other] <= limit.slack)
}

fn worst_misfit(cells: [Cell], counts: [Int]) -> Int {
  max(cells[0].misfit(counts[0]), max(cells[1].misfit(counts[1]), cells[2].misfit(counts[2])))
}
