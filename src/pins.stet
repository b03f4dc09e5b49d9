// Finds the first pin that can't be used, in a design that only has counts without its pins.

import ./counts { has_counts }
import ./design { Design }
import ./grading { can_grade, is_first_bad_pin }

// Takes the row of each measuring point, for each size.
pub fn find_bad_pin(design: Design, point_rows: [List<Int>]) -> Size {
  proved require design.are_placed(point_rows), design.has_marked_points()
  proved require can_grade(design.with_first_pins(0)), not can_grade(design)
  claim is_first_bad_pin(design, result)

  var usable: Size = 0, too_many: Size = design.pins.size
  while usable + 1 < too_many {
    // Another pin can only take choices away, so the first bad one is between these.
    invariant can_grade(design.with_first_pins(usable))
    invariant not can_grade(design.with_first_pins(too_many))
    decreases too_many - usable

    middle = (usable + too_many) / 2
    if has_counts(design.with_first_pins(middle), point_rows) {
      usable = middle
    } else {
      too_many = middle
    }
  }

  usable
}
