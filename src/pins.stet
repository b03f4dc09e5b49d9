// Finds the first pin that can't be used, in a design that only has counts without its pins.

import ./counts { has_counts }
import ./design { Design, pins_move_no_rows }
import ./grading { can_grade, is_first_bad_pin }

// Takes the row of each measuring point, for each size.
pub fn find_bad_pin(design: Design, point_rows: [List<Int>]) -> Size {
  proved require design.are_placed(point_rows), design.has_marked_points()
  proved require can_grade(design.with_first_pins(0)), not can_grade(design)
  claim is_first_bad_pin(design, result)

  // Another pin can only take choices away, so these numbers of pins can close in by halves.
  var usable: Size = 0, too_many: Size = design.pins.size
  while usable + 1 < too_many {
    invariant usable < too_many <= design.pins.size
    invariant can_grade(design.with_first_pins(usable))
    invariant not can_grade(design.with_first_pins(too_many))
    decreases too_many - usable

    middle = (usable + too_many) / 2
    proof pins_move_no_rows(design, middle, point_rows)
    if has_counts(design.with_first_pins(middle), point_rows) {
      usable = middle
    } else {
      too_many = middle
    }
  }

  usable
}
