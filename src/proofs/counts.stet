// Why counts that meet the solver's limits suit the design.

part of counts

spec fn place(design: Design, size: Int, point: Int) -> Int {
  claim if 0 <= size < design.sizes.size and 0 <= point <= design.slopes.size {
    0 <= result < cell_count(design)
      and size_at(design, result) == size
      and point_at(design, result) == point
  }

  size * (design.slopes.size + 1) + point
}

spec fn cell_count(design: Design) -> Int { design.sizes.size * (design.slopes.size + 1) }

spec fn size_at(design: Design, at: Int) -> Int {
  claim if 0 <= at < cell_count(design) { 0 <= result < design.sizes.size }

  at / (design.slopes.size + 1)
}

spec fn point_at(design: Design, at: Int) -> Int { at % (design.slopes.size + 1) }

spec fn has_limit(limits: [Limit], cell: Int, other: Int, slack: Int) -> Bool {
  any limit in limits {
    limit.cell == cell and limit.other == other and limit.slack == slack
  }
}

// The most stitches that a slope may gain if `direction` is 1, or lose if it's -1.
spec fn most_change(design: Design, size: Int, slope: Int, direction: Int) -> Int {
  if design.direction(size, slope) == direction {
    2 * design.shaping_possible(size, slope)
  } else {
    0
  }
}

pub spec fn is_gain(design: Design, size: Int, slope: Int, bottom: Int, limit: Limit) -> Bool {
  limit.cell == bottom + 1
    and limit.other == bottom
    and limit.slack == most_change(design, size, slope, 1)
}

pub spec fn is_loss(design: Design, size: Int, slope: Int, bottom: Int, limit: Limit) -> Bool {
  limit.cell == bottom
    and limit.other == bottom + 1
    and limit.slack == most_change(design, size, slope, -1)
}

spec fn limits_slope(limits: [Limit], design: Design, size: Int, slope: Int) -> Bool {
  bottom = place(design, size, slope)
  (any limit in limits { is_gain(design, size, slope, bottom, limit) })
    and any limit in limits { is_loss(design, size, slope, bottom, limit) }
}

spec fn limits_order(limits: [Limit], design: Design, size: Int, other: Int, point: Int) -> Bool {
  design.width(size, point) >= design.width(other, point)
    or has_limit(limits, place(design, size, point), place(design, other, point), 0)
}

// The limits cover a size's slopes, and its order against the first `others` sizes.
spec fn limits_size(limits: [Limit], design: Design, size: Int, others: Int) -> Bool {
  (every slope in 0..design.slopes.size { limits_slope(limits, design, size, slope) })
    and every other in 0..others {
      every point in 0..design.slopes.size + 1 { limits_order(limits, design, size, other, point) }
    }
}

spec fn limits_design(limits: [Limit], design: Design) -> Bool {
  every size in 0..design.sizes.size { limits_size(limits, design, size, design.sizes.size) }
}

spec fn Candidate.is_sound(self, design: Design, solver: Solver) -> Bool {
  (every limit in solver.limits { limit.is_met(@counts) })
    and (every parity in @parities { 0 <= parity <= 1 })
    and every size in 0..design.sizes.size {
      every point in 0..design.slopes.size + 1 { @suits(design, size, point) }
    }
}

spec fn Candidate.suits(self, design: Design, size: Int, point: Int) -> Bool {
  at = place(design, size, point)
  size < @parities.size
    and 0 <= at < @counts.size
    and suits_point(design, point, @counts[at])
    and meets_pins(design, at, @counts[at], design.pins.size)
    and @counts[at] % 2 == @parities[size]
}

spec fn are_parities(design: Design, parities: [Int]) -> Bool {
  parities.size == design.sizes.size and every parity in parities { 0 <= parity <= 1 }
}

// The count suits the point, as far as the patterns before `end` go.
spec fn suits_before(design: Design, point: Int, count: Int, end: Int) -> Bool {
  design.is_enough(count) and count <= max_stitches and every position, pattern in design.patterns {
    if position < end and pattern.marked_points.has(point) { pattern.fits(count) }
  }
}

// The cell allows just the counts that suit its point and its parity.
pub spec fn is_cell_for(design: Design, size: Int, point: Int, parity: Int, cell: Cell) -> Bool {
  design.has_every_point(size)
    and 0 <= point <= design.slopes.size
    and cell.ideal == design.ideal_count(size, point)
    and every count: Int {
      cell.allows(count) == (suits_point(design, point, count) and count % 2 == parity)
    }
}

// The cell at `at` may have the count, as far as the pins before `end` go.
spec fn meets_pins(design: Design, at: Int, count: Int, end: Int) -> Bool {
  every position, pin in design.pins {
    if position < end and place(design, pin.size, pin.point) == at { count == pin.stitches }
  }
}

spec fn is_narrowed(design: Design, at: Int, before: Cell, after: Cell, end: Int) -> Bool {
  after.ideal == before.ideal and every count: Int {
    after.allows(count) == (before.allows(count) and meets_pins(design, at, count, end))
  }
}

spec fn is_pinned_cell_for(design: Design, at: Int, parity: Int, cell: Cell) -> Bool {
  (size, point) = (size_at(design, at), point_at(design, at))
  design.has_every_point(size)
    and 0 <= point <= design.slopes.size
    and cell.ideal == design.ideal_count(size, point)
    and every count: Int {
      cell.allows(count)
        == (suits_point(design, point, count)
          and count % 2 == parity
          and meets_pins(design, at, count, design.pins.size))
    }
}

spec fn are_cells_for(design: Design, parities: [Int], cells: [Cell]) -> Bool {
  are_parities(design, parities) and cells.size == cell_count(design) and every at, cell in cells {
    is_pinned_cell_for(design, at, parities[size_at(design, at)], cell)
  }
}

proof fn slope_is_kept(design: Design, solver: Solver, best: Candidate, size: Int, slope: Int) {
  require best.is_sound(design, solver),
    design.has_every_point(size),
    0 <= slope < design.slopes.size
  require limits_slope(solver.limits, design, size, slope)
  claim can_shape(
    design,
    size,
    slope,
    best.count(design, size, slope + 1) - best.count(design, size, slope),
  )
}

proof fn size_is_suited(design: Design, solver: Solver, best: Candidate, size: Int, counts: [Int]) {
  require best.is_sound(design, solver), design.has_every_point(size)
  require every outline in design.sizes { outline.size == design.slopes.size + 1 }
  require limits_size(solver.limits, design, size, design.sizes.size)
  require best.has_counts(design, size, counts)
  claim suits_size(design, size, counts)

  prove every slope in 0..design.slopes.size {
    can_shape(design, size, slope, counts[slope + 1] - counts[slope])
  } by {
    slope_is_kept(design, solver, best, size, slope)
  }
}

spec fn Candidate.count(self, design: Design, size: Int, point: Int) -> Int {
  @counts[place(design, size, point)]
}

spec fn Candidate.has_counts(self, design: Design, size: Int, counts: [Int]) -> Bool {
  counts.size == design.slopes.size + 1
    and every point, count in counts { count == @count(design, size, point) }
}

spec fn Candidate.gives(self, design: Design, chosen: Grading) -> Bool {
  @counts.size == cell_count(design)
    and chosen.is_complete(design)
    and every size, counts in chosen.counts { @has_counts(design, size, counts) }
}

proof fn choice_keeps_rules(design: Design, solver: Solver, best: Candidate, chosen: Grading) {
  require best.is_sound(design, solver), best.gives(design, chosen)
  require limits_design(solver.limits, design), has_pinned_points(design)
  claim chosen.keeps_rules(design)

  prove every size, counts in chosen.counts { suits_size(design, size, counts) } by {
    size_is_suited(design, solver, best, size, counts)
  }
}

spec fn Candidate.grading(self, design: Design) -> Grading {
  opaque

  require @is_measured(design)
  claim @gives(design, result)

  Grading {
    counts: range_list(0, design.sizes.size).map(size => {
      range_list(0, design.slopes.size + 1).map(point => @count(design, size, point))
    }),
  }
}

// Unless the solver lacks some of the design's limits, there's no clash to report.
spec fn rules_out_clash(design: Design, solver: Solver) -> Bool {
  if limits_design(solver.limits, design) { not has_no_counts(design) }
}

proof fn solution_is_grading(design: Design, solver: Solver, solution: Candidate?) {
  require is_for(design, solver), if solution is some(found) { found.is_solved(design, solver) }
  claim if solution is some(found) and limits_design(solver.limits, design) {
    found.grading(design).keeps_rules(design)
      and has_parities(found.grading(design), found.parities)
  }

  if solution is some(found) and limits_design(solver.limits, design) {
    choice_keeps_rules(design, solver, found, found.grading(design))
  }
}
