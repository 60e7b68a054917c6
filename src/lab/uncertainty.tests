test "exact roots aren't rounded" {
  expect combine([3, 4]) == 5
  expect combine([0.002, 0.003, 0.006]) == 0.007
  expect combine([0]) == 0 and combine([]) == 0
}

test "other roots are rounded up" {
  expect combine([1, 1]) == 1.414213563  // The root of 2 is 1.41421356237…
  expect combine([0.000000001, 0.000000001]) == 0.000000002
  expect combine([1000, 0.000000001]) == 1000.000000001
}

test "an answer that's too large is refused, however large" {
  expect combine([600_000_000, 800_000_000]) == 1_000_000_000
  expect combine([1_000_000_000, 0.000000001]) is none
  expect combine(List<Uncertainty>.filled(1000, 1_000_000_000)) is none
}

test "the answer agrees with floating point" (parts: List<Uncertainty>) {
  root = parts.sum(part => F64(part) * F64(part)).sqrt()
  match combine(parts) {
    some(total) => expect (F64(total) - root).abs() <= 1e-9 + root * 1e-12
    none => expect root >= 999_999_999.0
  }
}
