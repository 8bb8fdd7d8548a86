// What a sweep's result means, for the claims on Flow. None of this is built, and the sweep mustn't
// share it. Sums are taken in the sweep's order, since floats round differently in another.
import ./circuit { Circuit, PerPhase }
import ./feeder { Phase, Pole, Span }
import ./phasor { Complex, zero }

// What a sweep was asked to solve.
pub data Problem { circuit: Circuit, time: Size, phases: List<Phase> }

// The power that flows past a pole, given its voltages and its currents.
pub spec fn power_at(volts: PerPhase, amps: PerPhase) -> Complex {
  zero
    + volts[0] * amps[0].conjugate()
    + volts[1] * amps[1].conjugate()
    + volts[2] * amps[2].conjugate()
}

pub spec fn total(powers: [Complex]) -> Complex {
  last = powers.last() else return zero
  total(powers[..powers.size - 1]) + last
}

pub spec fn total_size(powers: [Complex]) -> F64 {
  last = powers.last() else return 0.0
  total_size(powers[..powers.size - 1]) + last.re.hypot(last.im)
}

// Impedance times current squared, in each phase and in the neutral.
spec fn lost_in(span: Span, amps: PerPhase) -> Complex {
  squares =
    0.0 + amps[0].magnitude_squared() + amps[1].magnitude_squared() + amps[2].magnitude_squared()
  neutral_square = (amps[0] + amps[1] + amps[2]).magnitude_squared()
  (span.wire.phase_ohms * squares + span.wire.neutral_ohms * neutral_square) * span.length
}

// The losses in the spans that lead to the first `count` poles.
pub spec fn losses(poles: [Pole], amps: [PerPhase], count: Int) -> Complex {
  decreases max(count, 0)

  if not 0 < count <= min(poles.size, amps.size) { return zero }
  before = losses(poles, amps, count - 1)
  span = poles[count - 1].span else return before
  before + lost_in(span, amps[count - 1])
}
