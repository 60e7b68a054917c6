// The expanded uncertainty, which is only ever shown. It isn't stored, so a change to how it's
// worked out would change what every issued certificate shows.
import ./lab/uncertainty { Uncertainty }

pub const coverage_factor = 2

// The number `figures` × 10^`exponent`. `figures` is 10 to 99, unless both are 0.
pub data TwoFigures { figures: Int, exponent: Int }

// The number in steps of 10^-11, which are fine enough for all that the claims compare.
spec fn amount(figures: Int, exponent: Int) -> Int { figures * 10.power(exponent + 11) }

// The next smaller number that has two figures, as 0.099 is to 0.10.
spec fn amount_below(figures: Int, exponent: Int) -> Int {
  if figures == 10 { amount(99, exponent - 1) } else { amount(figures - 1, exponent) }
}

// Rounds up, so that a certificate never claims less doubt than there is.
pub fn expand(uncertainty: Uncertainty) -> TwoFigures {
  claim never panics
  claim if uncertainty == 0 { result.figures == 0 and result.exponent == 0 }
  claim if uncertainty > 0 { 10 <= result.figures <= 99 and result.exponent >= -10 }

  // It's at least twice the uncertainty, and no smaller number with two figures is.
  spec twice = amount(2 * uncertainty.units, -9)
  claim amount(result.figures, result.exponent) >= twice
  claim if uncertainty > 0 { amount_below(result.figures, result.exponent) < twice }

  var figures = coverage_factor * uncertainty.units, exponent = -9
  if figures == 0 { return TwoFigures { figures, exponent: 0 } }
  if figures < 10 {
    return TwoFigures { figures: figures * 10, exponent: exponent - 1 }
  }

  while figures > 99 {
    figures = figures.ceil_div(10)
    exponent += 1
  }

  TwoFigures { figures, exponent }
}

// Plain decimal digits, which keep a zero that's one of the two figures.
pub fn TwoFigures.text(self) -> Text {
  if @exponent >= 0 { return "{@figures}" + "0".repeat(@exponent) }
  if @exponent == -1 { return "{@figures / 10}.{@figures % 10}" }
  "0.{@figures.zero_pad(-@exponent)}"
}
