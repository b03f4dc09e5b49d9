// Why no size fits better among the others than it does alone.

part of counts

// No counts that give the size this parity keep the rules with every misfit below `tolerance`.
spec fn is_floor(design: Design, size: Int, parity: Int, tolerance: Int) -> Bool {
  0 <= size < design.sizes.size and every rival: Grading {
    not (is_rival(design, rival, tolerance) and rival.parity(size) == parity)
  }
}

spec fn are_floors(design: Design, floors: [Floor]) -> Bool {
  floors.size == design.sizes.size and every size, floor in floors {
    is_floor(design, size, 0, floor.even[0]) and is_floor(design, size, 1, floor.odd[0])
  }
}

spec fn are_cells_of_size(design: Design, size: Int, parity: Int, cells: [Cell]) -> Bool {
  cells.size == cell_count(design) and every at, cell in cells {
    if size_at(design, at) == size { is_pinned_cell_for(design, at, parity, cell) }
  }
}
