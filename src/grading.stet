// Says which counts a design's measuring points may have.

import ./design { Design }

// Any choice of a count for each size at each measuring point.
pub spec data Grading { counts: List<List<Int>> }

pub spec fn Grading.is_complete(self, design: Design) -> Bool {
  @counts.size == design.sizes.size and every size in 0..design.sizes.size {
    design.has_every_point(size) and @counts[size].size == design.slopes.size + 1
  }
}

pub spec fn Grading.keeps_rules(self, design: Design) -> Bool {
  @is_complete(design)
    and (every size in 0..design.sizes.size { suits_size(design, size, @counts[size]) })
    and every size in 0..design.sizes.size {
      every other in 0..design.sizes.size {
        every point in 0..design.slopes.size + 1 {
          design.width(size, point) >= design.width(other, point)
            or @counts[size][point] <= @counts[other][point]
        }
      }
    }
}

pub spec fn suits_point(design: Design, point: Int, count: Int) -> Bool {
  count >= max(1, design.repeat.edge_stitches)
    and (not design.marked_points.has(point) or design.repeat.fits_whole(count))
}

// A slope's rows can add `change` stitches, half at each side, without going against the drawing.
pub spec fn can_shape(design: Design, size: Int, slope: Int, change: Int) -> Bool {
  change % 2 == 0
    and change.abs() <= 2 * design.shaping_possible(size, slope)
    and (change == 0 or change.sign() == design.direction(size, slope))
}

pub spec fn suits_size(design: Design, size: Int, counts: [Int]) -> Bool {
  counts.size == design.slopes.size + 1
    and (every point, count in counts { suits_point(design, point, count) })
    and every slope in 0..design.slopes.size {
      can_shape(design, size, slope, counts[slope + 1] - counts[slope])
    }
}
