// The claims on a sweep use this arithmetic too, so they can't see a slip in it. With whole numbers
// of this size it's exact.
test "complex arithmetic agrees with whole numbers" (parts: [i16; 4]) {
  (a, b, c, d) = (Int(parts[0]), Int(parts[1]), Int(parts[2]), Int(parts[3]))
  one = Complex { re: F64(a), im: F64(b) }
  other = Complex { re: F64(c), im: F64(d) }
  expect one * other == Complex { re: F64(a * c - b * d), im: F64(a * d + b * c) }
  expect one.conjugate() == Complex { re: F64(a), im: F64(-b) }
  expect one.magnitude_squared() == F64(a * a + b * b)
  expect one.magnitude().is_near(F64(a * a + b * b).sqrt(), 1e-10)
  expect one + zero == one
}
