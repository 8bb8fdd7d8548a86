const three_four = Complex { re: 3.0, im: 4.0 }
const five = Polar { magnitude: 5.0, radians: 0.9272952180016122 }

test "Python converts a known phasor both ways" {
  expect (to_rectangular([five])[0] - three_four).magnitude() < 1e-14
  polar = to_polar([three_four])[0]
  expect polar.magnitude == 5.0 and polar.radians.is_near(five.radians, 1e-15)
}

test "Python's answers pass the check, on the axes and at any scale" (re: i16, im: i16) {
  phasors = [1e-320, 1e-9, 1.0, 1e12].map(scale => Complex { re: F64(re), im: F64(im) } * scale)
  for at, back in to_rectangular(to_polar(phasors)) {
    expect (back - phasors[at]).magnitude() <= phasors[at].magnitude() * 1e-14 + 1e-320
  }
}

test "a wrong rectangular form is refused" {
  Cmath.rect.answer_next([
    each(
      Complex { re: 4.0, im: 3.0 },
      Complex { re: 3.0, im: -4.0 },
      Complex { re: 3.000000001, im: 4.0 },
      Complex { re: 3.0, im: F64.nan() },
    ),
  ])
  expect to_rectangular([five]) fails :wrong_answer
}

test "a wrong polar form is refused" {
  Cmath.polar.answer_next([
    each(
      Polar { ..five, radians: five.radians.to_degrees() },
      Polar { ..five, radians: five.radians + 2.0 * pi },
      Polar { magnitude: -5.0, radians: five.radians - pi },
      Polar { ..five, magnitude: 5.000000001 },
      Polar { ..five, magnitude: F64.infinity() },
      Polar { ..five, radians: F64.nan() },
    ),
  ])
  expect to_polar([three_four]) fails :wrong_answer
}

// The check uses sine and cosine. This goes the other way, by a length and an arctangent.
test "the check allows a trillionth, in any direction and at any scale" (re: i16, im: i16) {
  exact = Complex { re: F64(re) + 0.5, im: F64(im) + 0.5 } * each(1e-9, 1.0, 1e12)
  polar = Polar { magnitude: exact.re.hypot(exact.im), radians: exact.im.atan2(exact.re) }
  (right, up) = each((1.0, 0.0), (-1.0, 0.0), (0.0, 1.0), (0.0, -1.0))
  trillionth = Complex { re: right, im: up } * (polar.magnitude * 1e-12)
  expect is_same_phasor(polar, exact + trillionth * 0.99)
  expect not is_same_phasor(polar, exact + trillionth * 1.01)
}

test "one wrong answer among right ones is refused, wherever it is" {
  var answers = List.filled(3, three_four)
  answers[each(0..3)] = three_four.conjugate()
  Cmath.rect.answer_next(answers)
  expect to_rectangular([five, five, five]) fails :wrong_answer
}

test "too few or too many answers are refused" {
  Cmath.polar.answer_next(List.filled(each(0, 2), five))
  expect to_polar([three_four]) fails :wrong_answer
}

test "an exception in Python is passed on" {
  huge = Complex { re: F64.max_value(), im: F64.max_value() }
  expect to_polar([huge]) fails :python_failed(_)
  expect to_rectangular([Polar { ..five, radians: F64.infinity() }]) fails :python_failed(_)
}
