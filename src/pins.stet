// Finds the first pin that can't be used, in a design that only has counts without its pins.

import ./counts { has_counts }
import ./design { Design }

// Takes the row of each measuring point, for each size.
pub fn find_bad_pin(design: Design, point_rows: [List<Int>]) -> Size {
  // Another pin can only take choices away, so these numbers of pins can close in by halves.
  var usable: Size = 0, too_many: Size = design.pins.size
  while usable + 1 < too_many {
    decreases too_many - usable

    middle = (usable + too_many) / 2
    if has_counts(design.with_first_pins(middle), point_rows) {
      usable = middle
    } else {
      too_many = middle
    }
  }

  usable
}
