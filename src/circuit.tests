import ./helpers { circuit_of, one_span }

fn is_close(phasor: Complex, re: F64, im: F64) -> Bool {
  phasor.re.is_near(re, 1e-9) and phasor.im.is_near(im, 1e-9)
}

test "the source is balanced, and B lags A" {
  [a, b, c] = circuit_of(one_span("216 253", "noon", ["farm end A 1 1"])).source_volts
  height = 115.0 * 3.0.sqrt()
  expect is_close(a, 230.0, 0.0) and is_close(b, -115.0, -height) and is_close(c, -115.0, height)
}

test "each tap draws its own kilowatts at each time, and an export reverses both parts" {
  customers = ["pump end A 0.8 4 -2", "mill end ABC 0.6 9 0"]
  [dawn, noon] =
    circuit_of(one_span("216 253", "dawn noon", customers)).demand else panic("there are two times")
  expect is_close(dawn[0], 4000.0, 3000.0) and is_close(noon[0], -2000.0, -1500.0)
  expect is_close(dawn[each(1..=3)], 3000.0, 4000.0) and is_close(noon[3], 0.0, 0.0)
}
