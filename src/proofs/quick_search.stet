// Why the quicker search ends.

part of counts

// Reads misfits as the digits of a number. A better fit has a lower one, so the search has to end.
spec fn as_digits(misfits: [Int]) -> Int {
  opaque

  claim if are_digits(misfits) { 0 <= result < max_tolerance.power(misfits.size) }

  first = misfits.first() else return 0
  first * max_tolerance.power(misfits.size - 1) + as_digits(misfits[1..])
}

spec fn are_digits(misfits: [Int]) -> Bool {
  every misfit in misfits { 0 <= misfit < max_tolerance }
}

proof fn digits_keep_order(low: [Int], high: [Int]) {
  require are_digits(low), are_digits(high), low.size == high.size
  claim if low < high { as_digits(low) < as_digits(high) }

  if low.size > 0 { digits_keep_order(low[1..], high[1..]) }
}
