test "a disagreement has to pass the threshold by a billionth of it, and by at least 1e-9" {
  expect not exceeds(1000.000_000_9, 1000.0) and exceeds(1000.000_001_1, 1000.0)
  expect not exceeds(0.001_000_000_9, 0.001) and exceeds(0.001_000_001_1, 0.001)
}
