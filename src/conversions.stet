// Has Python convert phasors, and checks each answer with Stet's own sine and cosine.
import math { pi }
import ./phasor { Complex, Polar }
import ./python_cmath { Cmath }

// A share of the magnitude. Honest rounding is about a thousand times smaller.
const tolerance = 1e-12

pub type ConversionError = python_failed(Text) | wrong_answer

// What it means for a conversion to be right. This shares no code and no constant with
// `is_same_phasor`, so that a slip in either one fails the proof.
pub spec fn agree(polar: Polar, rectangular: Complex) -> Bool {
  allowed = 1e-12 * polar.magnitude + F64.smallest_normal()
  0.0 <= polar.magnitude < F64.infinity()
    and -pi <= polar.radians <= pi
    and -allowed <= rectangular.re - polar.magnitude * polar.radians.cos() <= allowed
    and -allowed <= rectangular.im - polar.magnitude * polar.radians.sin() <= allowed
}

// The angle has to be within half a turn, so that a phasor has one polar form that can be shown.
fn is_same_phasor(polar: Polar, rectangular: Complex) -> Bool {
  claim result == agree(polar, rectangular)

  if not (polar.magnitude.is_finite() and polar.magnitude >= 0.0 and polar.radians.abs() <= pi) {
    return false
  }

  allowed = polar.magnitude * tolerance + F64.smallest_normal()
  rectangular.re.is_near(polar.magnitude * polar.radians.cos(), allowed)
    and rectangular.im.is_near(polar.magnitude * polar.radians.sin(), allowed)
}

pub spec fn all_agree(polar: [Polar], rectangular: [Complex]) -> Bool {
  polar.size == rectangular.size and every at in 0..polar.size { agree(polar[at], rectangular[at]) }
}

fn check_agreement(polar: [Polar], rectangular: [Complex]) {
  claim succeeds == all_agree(polar, rectangular)

  if polar.size != rectangular.size { fail ConversionError.wrong_answer }
  for at in 0..polar.size {
    if not is_same_phasor(polar[at], rectangular[at]) { fail ConversionError.wrong_answer }
  }
}

// Each angle has to be from -pi to pi.
pub fn to_rectangular(phasors: [Polar]) -> List<Complex> {
  claim if succeeds { all_agree(phasors, result) }

  answers = Cmath.rect(phasors) catch e { fail ConversionError.python_failed(e.message) }
  check_agreement(phasors, answers)
  answers
}

pub fn to_polar(phasors: [Complex]) -> List<Polar> {
  claim if succeeds { all_agree(result, phasors) }

  answers = Cmath.polar(phasors) catch e { fail ConversionError.python_failed(e.message) }
  check_agreement(answers, phasors)
  answers
}
