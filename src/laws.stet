// What a sweep's result means, for the claims on Flow. None of this is built, and the sweep mustn't
// share it. Sums are taken in the sweep's order, since floats round differently in another.
import ./circuit { Circuit, PerPhase }
import ./feeder { Phase, Pole, Span }
import ./phasor { Complex, zero }

// What a sweep was asked to solve.
pub data Problem { circuit: Circuit, time: Size, phases: List<Phase> }

// What the first `count` taps draw from one phase at one pole. Each takes the conjugate of its
// power over its voltage.
pub spec fn drawn(problem: Problem, volts: Complex, pole: Int, phase: Int, count: Int) -> Complex {
  decreases max(count, 0)

  taps = problem.circuit.feeder.taps
  powers = problem.circuit.demand.get(problem.time) else return zero
  if not 0 < count <= min(taps.size, problem.phases.size) { return zero }
  tap = count - 1
  before = drawn(problem, volts, pole, phase, tap)
  if taps[tap].pole != pole or Int(problem.phases[tap]) != phase { return before }
  before + powers[tap].conjugate() * volts * (1.0 / volts.magnitude_squared())
}

// `own`, plus the current in each span that leaves `pole` for the pole at `first` or a later one.
pub spec fn with_branches(
  own: Complex,
  poles: [Pole],
  amps: [PerPhase],
  pole: Int,
  phase: Int,
  first: Int,
) -> Complex {
  decreases max(poles.size - first, 0)

  if not (0 <= first < min(poles.size, amps.size) and 0 <= phase < 3) { return own }
  later = with_branches(own, poles, amps, pole, phase, first + 1)
  if poles[first].span is some(span) and span.from == pole {
    later + amps[first][phase]
  } else {
    later
  }
}

// Kirchhoff's current law: what arrives at a pole is what its loads draw at `volts`, and what goes
// on.
pub spec fn currents_add_up(problem: Problem, volts: [PerPhase], amps: [PerPhase]) -> Bool {
  feeder = problem.circuit.feeder
  volts.size == amps.size and every pole in 0..amps.size {
    every phase in 0..3 {
      own = drawn(problem, volts[pole][phase], pole, phase, feeder.taps.size)
      identical(amps[pole][phase], with_branches(own, feeder.poles, amps, pole, phase, 0))
    }
  }
}

// Ohm's law: the drop along a span is that in the phase, and that in the neutral on the way back.
pub spec fn follows_ohms_law(span: Span, near: PerPhase, far: PerPhase, amps: PerPhase) -> Bool {
  in_neutral = span.wire.neutral_ohms * (amps[0] + amps[1] + amps[2])
  every phase in 0..3 {
    identical(
      far[phase],
      near[phase] - (span.wire.phase_ohms * amps[phase] + in_neutral) * span.length,
    )
  }
}

pub spec fn drops_add_up(poles: [Pole], volts: [PerPhase], amps: [PerPhase]) -> Bool {
  volts.size == poles.size and amps.size == poles.size and every at, pole in poles {
    if pole.span is some(span) {
      span.from < at and follows_ohms_law(span, volts[span.from], volts[at], amps[at])
    }
  }
}

pub spec fn distance_squared(one: Complex, other: Complex) -> F64 {
  (one.re - other.re) * (one.re - other.re) + (one.im - other.im) * (one.im - other.im)
}

// No voltage on the feeder moved by more than a billionth of the source's. That's README.md's
// tolerance, written out so that loosening the code's doesn't loosen the claim.
pub spec fn has_settled(source_volts: F64, before: [PerPhase], after: [PerPhase]) -> Bool {
  before.size == after.size and every pole in 1..after.size {
    every phase in 0..3 {
      distance_squared(after[pole][phase], before[pole][phase]).sqrt() / source_volts <= 1e-9
    }
  }
}

// The power that flows past a pole, given its voltages and its currents.
pub spec fn power_at(volts: PerPhase, amps: PerPhase) -> Complex {
  zero
    + volts[0] * amps[0].conjugate()
    + volts[1] * amps[1].conjugate()
    + volts[2] * amps[2].conjugate()
}

pub spec fn total(powers: [Complex]) -> Complex {
  last = powers.last() else return zero
  total(powers[..powers.size - 1]) + last
}

pub spec fn total_size(powers: [Complex]) -> F64 {
  last = powers.last() else return 0.0
  total_size(powers[..powers.size - 1]) + last.re.hypot(last.im)
}

// Impedance times current squared, in each phase and in the neutral.
spec fn lost_in(span: Span, amps: PerPhase) -> Complex {
  squares =
    0.0 + amps[0].magnitude_squared() + amps[1].magnitude_squared() + amps[2].magnitude_squared()
  neutral_square = (amps[0] + amps[1] + amps[2]).magnitude_squared()
  (span.wire.phase_ohms * squares + span.wire.neutral_ohms * neutral_square) * span.length
}

// The losses in the spans that lead to the first `count` poles.
pub spec fn losses(poles: [Pole], amps: [PerPhase], count: Int) -> Complex {
  decreases max(count, 0)

  if not 0 < count <= min(poles.size, amps.size) { return zero }
  before = losses(poles, amps, count - 1)
  span = poles[count - 1].span else return before
  before + lost_in(span, amps[count - 1])
}

pub proof fn only_later_poles_count(
  own: Complex,
  poles: [Pole],
  amps: [PerPhase],
  other: [PerPhase],
  pole: Int,
  phase: Int,
  first: Int,
) {
  require first >= 0, amps.size == poles.size, other.size == poles.size
  require every at in first..poles.size { identical(amps[at], other[at]) }
  claim identical(
    with_branches(own, poles, amps, pole, phase, first),
    with_branches(own, poles, other, pole, phase, first),
  )
  decreases max(poles.size - first, 0)

  if first < poles.size {
    only_later_poles_count(own, poles, amps, other, pole, phase, first + 1)
  }
}
