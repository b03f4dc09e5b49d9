// Why the solver finds counts for a size's first points just when the rules allow some.

part of clashes

proof fn lower_points_are_reached(design: Design, size: Int, last: Int) {
  claim if can_reach(design, size, last) {
    every point in 0..last + 1 { can_reach(design, size, point) }
  }
}
