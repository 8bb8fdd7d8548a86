// The two forms of a phasor. Arithmetic is done in the rectangular one.

pub data Complex { re: F64, im: F64 }
pub Complex is vector

pub data Polar { magnitude: F64, radians: F64 }

pub const zero = Complex { re: 0.0, im: 0.0 }

pub fn Complex.times(self, other: Complex) -> Complex {
  Complex { re: @re * other.re - @im * other.im, im: @re * other.im + @im * other.re }
}

pub fn Complex.conjugate(self) -> Complex { Complex { re: @re, im: -@im } }

pub fn Complex.magnitude_squared(self) -> F64 { @re * @re + @im * @im }

pub fn Complex.magnitude(self) -> F64 { @re.hypot(@im) }

expect Complex { re: 1.0, im: 2.0 } * Complex { re: 3.0, im: 4.0 } == Complex { re: -5.0, im: 10.0 }
expect Complex { re: 3.0, im: -4.0 }.magnitude() == 5.0
