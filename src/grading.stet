// Says which counts a design's measuring points may have, and what it means to fit it best.

import ./bands { max_stitches }
import ./design { Design, Problem }
import ./patterns { all_fit }
import ./solver { misfit_of }

// Any choice of a count for each size at each measuring point.
pub spec data Grading { counts: List<List<Int>> }

pub spec fn Grading.is_complete(self, design: Design) -> Bool {
  @counts.size == design.sizes.size and every size in 0..design.sizes.size {
    design.has_every_point(size) and @counts[size].size == design.slopes.size + 1
  }
}

pub spec fn Grading.keeps_rules(self, design: Design) -> Bool {
  @is_complete(design)
    and @keeps_pins(design)
    and (every size in 0..design.sizes.size { suits_size(design, size, @counts[size]) })
    and every size in 0..design.sizes.size {
      every other in 0..design.sizes.size {
        every point in 0..design.slopes.size + 1 {
          design.width(size, point) >= design.width(other, point)
            or @counts[size][point] <= @counts[other][point]
        }
      }
    }
}

pub spec fn Grading.keeps_pins(self, design: Design) -> Bool {
  every pin in design.pins {
    pin.size < @counts.size
      and pin.point < @counts[pin.size].size
      and @counts[pin.size][pin.point] == pin.stitches
  }
}

pub spec fn suits_point(design: Design, point: Int, count: Int) -> Bool {
  design.is_enough(count) and count <= max_stitches and all_fit(design.patterns, point, count)
}

// A slope's rows can add `change` stitches, half at each side, without going against the drawing.
pub spec fn can_shape(design: Design, size: Int, slope: Int, change: Int) -> Bool {
  change % 2 == 0
    and change.abs() <= 2 * design.shaping_possible(size, slope)
    and (change == 0 or change.sign() == design.direction(size, slope))
}

pub spec fn suits_size(design: Design, size: Int, counts: [Int]) -> Bool {
  counts.size == design.slopes.size + 1
    and (every point, count in counts { suits_point(design, point, count) })
    and every slope in 0..design.slopes.size {
      can_shape(design, size, slope, counts[slope + 1] - counts[slope])
    }
}

// Any choice of counts for one size's first points.
pub spec data Start { counts: List<Int> }

pub spec fn Start.suits(self, design: Design, size: Int, last: Int) -> Bool {
  design.has_every_point(size)
    and 0 <= last <= design.slopes.size
    and last < @counts.size
    and (every point in 0..last + 1 { suits_point(design, point, @counts[point]) })
    and every slope in 0..last {
      can_shape(design, size, slope, @counts[slope + 1] - @counts[slope])
    }
}

// Taken alone, the size can have counts at points 0 to `last`.
pub spec fn can_reach(design: Design, size: Int, last: Int) -> Bool {
  any start: Start { start.suits(design, size, last) }
}

// The clash is real, and no size or point has one before it.
pub spec fn has_clash(design: Design, problem: Problem) -> Bool {
  if problem is :patterns_clash(size, point) {
    size < design.sizes.size
      and point <= design.slopes.size
      and not can_reach(design, size, point)
      and (every lower in 0..point { can_reach(design, size, lower) })
      and every earlier in 0..size { can_reach(design, earlier, design.slopes.size) }
  } else {
    problem is :sizes_clash
      and has_no_counts(design)
      and every size in 0..design.sizes.size { can_reach(design, size, design.slopes.size) }
  }
}

pub spec fn can_grade(design: Design) -> Bool {
  any rival: Grading { rival.keeps_rules(design) }
}

// Some counts keep the rules with the pins before this one, and none do with this one too.
pub spec fn is_first_bad_pin(design: Design, pin: Size) -> Bool {
  pin < design.pins.size
    and can_grade(design.with_first_pins(pin))
    and not can_grade(design.with_first_pins(pin + 1))
}

// No counts keep the rules. With over twelve sizes, none that are all odd or all even do.
pub spec fn has_no_counts(design: Design) -> Bool {
  every rival: Grading {
    if rival.keeps_rules(design) {
      design.sizes.size > 12 and not rival.unpinned_sizes_agree(design)
    }
  }
}

// No counts that keep the rules have a smaller worst misfit. With over twelve sizes, that's only
// promised of counts that are all odd or all even, apart from the pinned sizes.
pub spec fn Grading.is_best(self, design: Design) -> Bool {
  every rival: Grading {
    if rival.keeps_rules(design)
        and (design.sizes.size <= 12 or rival.unpinned_sizes_agree(design)) {
      not rival.beats(design, self)
    }
  }
}

// Each of these counts fits better than some one count of the other's.
pub spec fn Grading.beats(self, design: Design, other: Grading) -> Bool {
  other.is_complete(design) and any size in 0..design.sizes.size {
    any point in 0..design.slopes.size + 1 {
      @fits_within(design, other.misfit(design, size, point))
    }
  }
}

// Each count is as near as it can be too, and not only the worst. While the sizes keep their
// parities, none can fit better unless another is changed to fit as badly as that one did.
pub spec fn Grading.is_settled(self, design: Design) -> Bool {
  every rival: Grading {
    if rival.keeps_rules(design) and rival.has_parities_of(self) {
      not rival.improves(design, self)
    }
  }
}

pub spec fn Grading.improves(self, design: Design, other: Grading) -> Bool {
  @is_complete(design) and other.is_complete(design) and any size in 0..design.sizes.size {
    any point in 0..design.slopes.size + 1 { @improves_at(design, other, size, point) }
  }
}

// The count at this point differs from the other's, and each that differs fits better than it did.
pub spec fn Grading.improves_at(
  self,
  design: Design,
  other: Grading,
  size: Int,
  point: Int,
) -> Bool {
  @counts[size][point] != other.counts[size][point] and every changed in 0..design.sizes.size {
    every at in 0..design.slopes.size + 1 {
      @counts[changed][at] == other.counts[changed][at]
        or @misfit(design, changed, at) < other.misfit(design, size, point)
    }
  }
}

pub spec fn Grading.fits_within(self, design: Design, tolerance: Int) -> Bool {
  @is_complete(design) and every size in 0..design.sizes.size {
    every point in 0..design.slopes.size + 1 { @misfit(design, size, point) < tolerance }
  }
}

pub spec fn Grading.misfit(self, design: Design, size: Int, point: Int) -> Int {
  misfit_of(design.ideal_count(size, point), @counts[size][point])
}

// The sizes that have no pins are all even, or all odd.
pub spec fn Grading.unpinned_sizes_agree(self, design: Design) -> Bool {
  @unpinned_sizes_have(design, 0) or @unpinned_sizes_have(design, 1)
}

pub spec fn Grading.unpinned_sizes_have(self, design: Design, parity: Int) -> Bool {
  every size in 0..@counts.size {
    @parity(size) == parity or any pin in design.pins { pin.size == size }
  }
}

pub spec fn Grading.has_parities_of(self, other: Grading) -> Bool {
  @counts.size == other.counts.size
    and every size in 0..@counts.size { @parity(size) == other.parity(size) }
}

pub spec fn Grading.parity(self, size: Int) -> Int { (@counts[size].first() else 0).floor_mod(2) }
