// Checks how well the counts fit the drawing, against trying every count.

import /src/chart { Chart }
import /src/design { Design }
import /stitches { grade }
import ./answers { Checksum, answer_of }
import ./designs {
  design_with_sizes, outsized_design, patterned_design, random_design, with_random_pins,
}
import ./plain_rules { distance, fewest_allowed, fits_patterns, worst_distance }

test "no other counts have a smaller worst error" (seed: u64) {
  expect_best_fit(random_design(seed, 6, 2)) catch :too_steep(_, _, _, _)
    | :run_too_steep(_, _, _, _, _) {}
}

test "no other counts have a smaller worst error, with seven to twelve sizes" (seed: u64) {
  expect_best_fit(design_with_sizes(seed, 7 + Int(seed % 6), 2))
}

test "the best fit is found where changing one size's parity at a time would miss it" {
  var piece = random_design(each(684, 1511, 1665), 6, 2)
  size_count = each(piece.sizes.size..=12)
  piece.sizes.grow_to(size_count, piece.sizes[0])
  expect_best_fit(piece)
}

test "over twelve sizes fit no better if all are odd, all are even, or one changes parity" (
  seed: u64,
) {
  expect_no_better_parities(design_with_sizes(seed, 13 + Int(seed % 4), 2))
}

test "over twelve sizes with pins fit no better if the unpinned share a parity, or one changes" (
  seed: u64,
) {
  piece = with_random_pins(design_with_sizes(seed, 13 + Int(seed % 4), 2), seed, 3)
  expect_no_better_parities(piece) catch :bad_pin(_) {}
}

fn expect_no_better_parities(piece: Design) {
  charts = grade(piece)
  choices = list_choices(piece, charts, worst_distance(piece, charts))
  for parity in 0..=1 {
    var parities = List.filled(charts.size, parity)
    for pin in piece.pins { parities[pin.size] = pin.stitches % 2 }
    expect not can_pick(piece, with_parities(choices, parities))
  }

  for size in 0..charts.size {
    var parities = charts.map(graded => graded.rows[0].stitches % 2)
    parities[size] = 1 - parities[size]
    expect not can_pick(piece, with_parities(choices, parities))
  }
}

test "of the counts with the smallest worst error, none have smaller lesser errors" (seed: u64) {
  expect_least_errors(design_with_sizes(seed, 1 + Int(seed % 3), 2))
}

test "the lesser errors are the smallest possible with several patterns, and filler" (seed: u64) {
  expect_least_errors(patterned_design(seed, 2, 1)) catch :patterns_clash(_, _) | :sizes_clash {}
}

test "the lesser errors are the smallest possible with pins" (seed: u64) {
  expect_least_errors(with_random_pins(design_with_sizes(seed, 2, 1), seed, 2)) catch :bad_pin(_) {}
}

// The checksum was taken when every choice of odd and even sizes within the worst error was solved.
test "up to twelve sizes keep their charts where many choices are as good, or nearly" {
  var checksum = Checksum()
  for seed in u64(0)..100 {
    piece = outsized_design(seed, 5 + Int(seed % 8))
    checksum.add(answer_of(piece))
    checksum.add(answer_of(with_random_pins(piece, seed, 2)))
  }

  expect checksum.value == 141_960_504
}

fn expect_least_errors(piece: Design) {
  charts = grade(piece)
  chosen = charts.map(graded => graded.points.map(point => point.stitches))
  rivals = list_picks(piece, list_choices(piece, charts, worst_distance(piece, charts) + 1))
  expect rivals.map(counts => list_errors(piece, counts)).min() == list_errors(piece, chosen)
}

// Lists each count's distance and whether it's too narrow, with the worst first.
fn list_errors(piece: Design, counts: [List<Int>]) -> List<(Int, Bool)> {
  var errors = List<(Int, Bool)>()
  for size, way in counts {
    for point, count in way {
      drawn = piece.sizes[size][point].width.units * piece.gauge.stitches_per_inch.units
      errors.push((distance(piece, size, point, count), count * 100_000_000 < drawn))
    }
  }

  errors.sorted().reversed()
}

fn expect_best_fit(piece: Design) {
  charts = grade(piece)
  worst = worst_distance(piece, charts)
  expect can_pick(piece, list_choices(piece, charts, worst + 1))
  expect not can_pick(piece, list_choices(piece, charts, worst))
}

// The ways to knit one size, each of which has a count for every point.
data Choices { size: Int, ways: List<List<Int>> }

// Lists the ways to knit each size, taken alone, with every count nearer than `worst`.
fn list_choices(piece: Design, charts: [Chart], worst: Int) -> List<Choices> {
  List.filled_by(charts.size, size => {
    var ways: List<List<Int>> = [[]]
    for point in 0..=piece.slopes.size {
      pins = piece.pins.filter(pin => pin.size == size and pin.point == point)
      var longer = List<List<Int>>()
      for count in fewest_allowed(piece)..60 + worst / 100_000_000 {
        if distance(piece, size, point, count) >= worst { continue }
        if not fits_patterns(piece, point, count) { continue }
        if pins.any(pin => pin.stitches != count) { continue }
        for way in ways {
          if point == 0
              or can_change(piece, size, charts[size], point - 1, count - way[point - 1]) {
            longer.push(way + [count])
          }
        }
      }

      ways = longer
    }

    Choices { size, ways }
  })
}

fn can_change(piece: Design, size: Int, graded: Chart, slope: Int, change: Int) -> Bool {
  (rule, outline) = (piece.slopes[slope], piece.sizes[size])
  var most = 0
  for row in graded.points[slope].row + 1..=graded.points[slope + 1].row {
    if row % rule.period == rule.offset { most += 2 * rule.max_step }
  }

  direction = (outline[slope + 1].width.units - outline[slope].width.units).sign()
  change % 2 == 0 and change * direction == change.abs() and change.abs() <= most
}

fn with_parities(choices: [Choices], parities: [Int]) -> List<Choices> {
  choices.map(choice => {
    Choices { ..choice, ways: choice.ways.filter(way => way[0] % 2 == parities[choice.size]) }
  })
}

// Tries to pick a way for each size, so that they're in order. It starts with the size that has the
// fewest, to reach a dead end sooner.
fn can_pick(piece: Design, choices: [Choices]) -> Bool {
  first = choices.min_by(choice => choice.ways.size) else return true
  others = choices.filter(choice => choice.size != first.size)
  first.ways.any(way => can_pick(piece, others.map(other => other.beside(piece, first.size, way))))
}

// Lists every pick of a way for each size that has them in order.
fn list_picks(piece: Design, choices: [Choices]) -> List<List<List<Int>>> {
  first = choices.first() else return [[]]
  first.ways.flat_map(way => {
    others = choices[1..].map(other => other.beside(piece, first.size, way))
    list_picks(piece, others).map(rest => [way] + rest)
  })
}

// Keeps the ways that are in order with another size's counts.
fn Choices.beside(self, piece: Design, other: Int, counts: [Int]) -> Choices {
  ways = @ways.filter(way => {
    way.size.all_below(point => {
      wider_by = piece.sizes[@size][point].width.units - piece.sizes[other][point].width.units
      wider_by * (way[point] - counts[point]) >= 0
    })
  })

  Choices { size: @size, ways }
}
