// The parities that the patterns and the pins force, and the order in which to change the others.

part of counts

// Any number of even repeats is even, so a pattern's edge stitches may leave no choice.
fn forced_parity(design: Design) -> Int? {
  proved require design.has_marked_points()
  claim if result is some(parity) { 0 <= parity <= 1 and all_must_have(design, parity) }

  even = try design.patterns.first_where(pattern => {
    pattern.repeat.stitches % 2 == 0 and not pattern.marked_points.is_empty()
  })

  proof even_repeat_forces_parity(design, even)
  even.repeat.edge_stitches % 2
}

// Gives a pinned size the parity of its pin, and every other size the default `parity`.
fn default_parities(design: Design, parity: Int) -> List<Int> {
  proved require has_pinned_points(design), 0 <= parity <= 1
  claim are_parities(design, result)
  claim every rival: Grading {
    if rival.keeps_rules(design) {
      rival.unpinned_sizes_have(design, parity) == has_parities(rival, result)
    }
  }

  proof pins_force_parity(design)
  var parities = List.filled(design.sizes.size, parity)
  for position, pin in design.pins {
    invariant every size, given in parities { given == parity or is_pinned_to(design, size, given) }
    invariant every done in 0..position {
      is_pinned_to(design, design.pins[done].size, parities[design.pins[done].size])
    }

    parities[pin.size] = pin.stitches % 2
  }

  parities
}

// Lists the sizes from the narrowest, so that no search depends on how the designer listed them.
// Two only tie if they're drawn and pinned alike, and then it makes no difference which is first.
fn search_order(design: Design) -> List<Size> {
  proved require has_pinned_points(design)
  claim lists_sizes(design, result)

  var pins = List.filled(design.sizes.size, List<(Int, Int)>())
  for pin in design.pins { pins[pin.size].push((pin.point, pin.stitches)) }
  keys = List.filled_by(design.sizes.size, size => {
    outline = design.sizes[size].map(drawn => (drawn.width.units, drawn.height.units))
    (outline, pins[size].sorted())
  })

  var order: List<Size> = List.filled_by(keys.size, size => size)
  order.sort_with((one, other) => keys[one] < keys[other])
  order
}
