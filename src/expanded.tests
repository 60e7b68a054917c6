fn shown(uncertainty: Uncertainty) -> Text { expand(uncertainty).text() }

test "it keeps a zero that's one of its two figures, and has no point from 10 up" {
  expect shown(0.03) == "0.060" and shown(0.05) == "0.10" and shown(0.5) == "1.0"
  expect shown(4.95) == "9.9" and shown(5) == "10" and shown(50) == "100"
}

test "it's rounded up, even where the nearest is below" {
  expect shown(0.06) == "0.12" and shown(0.060000001) == "0.13" and shown(0.061) == "0.13"
  expect shown(0.0495) == "0.099" and shown(0.049500001) == "0.10"
  expect shown(500_000_000.000000001) == "1100000000"
}

test "the smallest have a tenth decimal place, and the largest has no exponent" {
  expect shown(0) == "0"
  expect shown(0.000000001) == "0.0000000020" and shown(0.000000004) == "0.0000000080"
  expect shown(0.000000005) == "0.000000010"
  expect shown(1_000_000_000) == "2000000000"
}

type NinePlaces = Decimal(9)

test "each number with two figures is shown for its half, and not for anything larger" {
  for zeros in 0..=17 {
    for figures in 10..=99 {
      if zeros == 17 and figures > 19 { break }  // The next is the limit.
      units = figures * 10.pow(zeros)
      if units % 2 == 1 { continue }  // Its half isn't an Uncertainty.

      text = shown(Uncertainty.units(units / 2))
      expect NinePlaces.read(text)?.units == units
      places = text.cut('.').1?.size
      expect places == if zeros < 9 { some(9 - zeros) } else { none }
      expect NinePlaces.read(shown(Uncertainty.units(units / 2 + 1))) is some(next)
        and next.units > units
    }
  }
}
