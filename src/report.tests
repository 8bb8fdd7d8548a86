test "a reading outside the limits is marked, and never looks like the limit" {
  limits = Limits { low: 216.0, high: 253.0 }
  shown = [210.04, 215.999, 216.0, 253.0, 253.001, 260.0].map(volts => volts_text(volts, limits))
  expect shown == ["LOW 210.0", "LOW 215.999", "216.0", "253.0", "HIGH 253.001", "HIGH 260.0"]
}

test "rounding leaves no minus on a zero, and no angle on a current that isn't there" {
  expect fixed(-1e-9, 1) == "0.0"
  expect phasor_text(Polar { magnitude: 1e-9, radians: 2.0 }) == "0.0"
}
