// Combines uncertainties as the root of the sum of their squares, with no floating point.

// An amount of doubt, in the certificate's unit.
pub type Uncertainty = Decimal(9) where 0 <= it <= 1_000_000_000

// The largest Uncertainty, in its smallest steps.
const max_units = 1_000_000_000_000_000_000

pub spec fn sum_of_squares(parts: [Uncertainty]) -> Int {
  parts.sum(part => part.units * part.units)
}

// Whether `total` is the root of the sum of the squares, rounded up to the ninth decimal place.
pub spec fn is_combination(total: Uncertainty, parts: [Uncertainty]) -> Bool {
  total.units * total.units >= sum_of_squares(parts)
    and (total.units == 0 or (total.units - 1) * (total.units - 1) < sum_of_squares(parts))
}

// Whether their combination is small enough for an Uncertainty.
pub spec fn fits(parts: [Uncertainty]) -> Bool { sum_of_squares(parts) <= max_units * max_units }

// Rounds up, so that a certificate never claims less doubt than there is. Returns none if the
// answer is too large for an Uncertainty.
pub fn combine(parts: [Uncertainty]) -> Uncertainty? {
  claim never panics
  claim (result is not none) == fits(parts)
  claim if result is some(total) { is_combination(total, parts) }

  // A measurement is never more certain than anything that went into it.
  claim if result is some(total) {
    every part in parts { part <= total }
  }

  var sum: i128 = 0
  for part in parts {
    sum += i128(part.units) * part.units
    if sum > i128(max_units) * max_units { return none }
  }

  Uncertainty.units(root_rounded_up(sum))
}

fn root_rounded_up(square: i128) -> Int {
  require 0 <= square <= i128(max_units) * max_units
  claim 0 <= result <= max_units and result * result >= square
  claim result == 0 or (result - 1) * (result - 1) < square

  var low = 0, high = max_units
  while low < high {
    // `high` is large enough, and everything below `low` is too small.
    invariant high * high >= square and (low == 0 or (low - 1) * (low - 1) < square)

    middle = low + (high - low) / 2
    if i128(middle) * middle >= square { high = middle } else { low = middle + 1 }
  }

  low
}
