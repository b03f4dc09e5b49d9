// Checks which counts are given when two choices of odd and even sizes have all the same errors.

import /src/design { Inches }
import /src/samples { Outline, drawing, pinned }
import ./answers { counts_of }

// Whether it's even or odd, it's exact at one point and a stitch too wide at the other.
const undecided: Outline = [(0, 40), (20, 43)]

test "sizes that fit as well odd as even are even, in the full search and the quicker one" {
  sizes = List.filled(each(1, 12, 13), undecided)
  expect counts_of(drawing(sizes)).all(counts => counts == [40, 44])
}

test "the quicker search doesn't change a size's parity for a fit that's only as good" {
  expect counts_of(drawing(odd_together() + [undecided]))[13] == [41, 43]
}

test "counts that already meet the pins are kept, if the quicker search only finds some as good" {
  piece = drawing(odd_together() + [undecided])
  expect counts_of(pinned(piece, [(0, 0, 21)])) == counts_of(piece)
}

// These thirteen sizes are best odd. They all cross, so none can change its parity alone, and only
// the search that starts from odd sizes finds that.
fn odd_together() -> List<Outline> {
  List.filled_by(13, size => {
    flare = 100 * (size + 1)
    [(0, Inches.units(212_500 - flare)), (20, Inches.units(212_500 + flare))]
  })
}
