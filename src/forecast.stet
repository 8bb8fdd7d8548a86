// Guesses what leaving several moves out of a plan would cost, by adding up the effects of leaving
// out each alone. That's far quicker than an estimate, so it can say which ways are worth one.
import parallel
import ./circuit { Circuit }
import ./estimate { Estimate, customers_outside }
import ./feeder { Limits, Phase }
import ./plan { Move, first_refused, phases_after }

// Loads draw constant power, so effects don't quite add up. Each is given this much benefit of the
// doubt, as a share of its size.
const doubt = 0.1

// What leaving out one move does.
data Effect {
  old_phases: List<(Size, Phase)>,  // of the taps that go back
  volts: List<[F64; 3]>,            // the change in each of `volts_on_each_phase`
  amps: List<F64>,                  // the change in each of the neutral currents
}

// What leaving out each move does, in a form that's quick to add up.
type Effects {
  limits: Limits,
  phases: List<Phase>,
  is_inside: List<Bool>,  // for each tap, whether its customer is inside the limits at every time
  volts: List<[F64; 3]>,
  of_move: List<Effect>,
  // The dot products that give the square of the imbalance, for any sum of effects.
  imbalance_squared: F64,
  with_whole: List<F64>,
  with_each_other: List<List<F64>>,
}

// The most that the plan may be left with.
pub data UpperBounds { excess: F64, imbalance: F64 }

pub type Forecast {
  effects: Effects,
  bounds: UpperBounds,
  // For each move that looks spare, the first later one that's refused without it.
  dependents: List<Size?>,
}

// For each reading, what it would be on each phase, since a tap may go back to another.
fn volts_on_each_phase(circuit: Circuit, stage: Estimate) -> List<[F64; 3]> {
  stage.flows.flat_map(flow => circuit.feeder.taps.map(tap => {
    [a, b, c] = flow.phasors.volts[tap.pole]
    [a.magnitude_squared().sqrt(), b.magnitude_squared().sqrt(), c.magnitude_squared().sqrt()]
  }))
}

// The parts of every neutral current that counts, weighted so that their length is the imbalance.
fn neutral_currents(circuit: Circuit, stage: Estimate) -> List<F64> {
  var parts = List<F64>()
  total_weight = stage.each_neutral_current(circuit, (amps, weight) => {
    weighted = amps * weight.sqrt()
    parts.extend([weighted.re, weighted.im])
  })

  parts.map(part => part / total_weight.sqrt())
}

fn dot(one: [F64], other: [F64]) -> F64 {
  var sum = 0.0
  for at, part in one { sum += part * other[at] }
  sum
}

fn Effects.new(circuit: Circuit, moves: [Move], whole: Estimate) -> Effects {
  proved require identical(whole.circuit, circuit)

  feeder = circuit.feeder
  volts = volts_on_each_phase(circuit, whole)
  amps = neutral_currents(circuit, whole)
  of_move = parallel.map(moves, move => {
    old_phases = feeder.taps_of(move.target).map(tap => (tap, feeder.taps[tap].phase))
    var phases = copy whole.phases
    for (tap, phase) in old_phases { phases[tap] = phase }
    without = Estimate(circuit, phases)
    var effect = Effect {
      old_phases,
      volts: volts_on_each_phase(circuit, without),
      amps: neutral_currents(circuit, without),
    }

    for at, had in volts {
      for phase in 0..3 { effect.volts[at][phase] -= had[phase] }
    }

    for at, had in amps { effect.amps[at] -= had }
    effect
  })

  outside = Set.of(customers_outside(feeder, whole))
  Effects {
    limits: feeder.limits,
    phases: whole.phases,
    is_inside: feeder.taps.map(tap => not outside.has(tap.customer)),
    volts,
    imbalance_squared: dot(amps, amps),
    with_whole: of_move.map(effect => dot(effect.amps, amps)),
    with_each_other: parallel.map(of_move, one => of_move.map(other => dot(one.amps, other.amps))),
    of_move,
  }
}

// The least imbalance to be expected without the moves at these positions.
fn Effects.least_imbalance(self, left_out: [Size]) -> F64 {
  var squared = @imbalance_squared, margin = 0.0
  for one in left_out {
    squared += 2.0 * @with_whole[one] + left_out.sum(other => @with_each_other[one][other])
    margin += doubt * @with_each_other[one][one].sqrt()
  }

  // Rounding can take a square that should be zero just below it.
  max(squared, 0.0).sqrt() - margin
}

// Whether the excess might be within `most` without those moves, with nobody else outside.
fn Effects.might_keep_voltages(self, left_out: [Size], most: F64) -> Bool {
  var phases = copy @phases
  for one in left_out {
    for (tap, phase) in @of_move[one].old_phases { phases[tap] = phase }
  }

  var excess = 0.0
  for first in 0..@volts.size by phases.size {
    for tap, phase in phases {
      // Readings are rounded to the millivolt, and these aren't.
      var volts = @volts[first + tap][Int(phase)], margin = 0.001
      for one in left_out {
        // An effect may happen to cancel out on one phase, so its size is that on the worst.
        changes = @of_move[one].volts[first + tap]
        volts += changes[Int(phase)]
        margin += doubt * max(changes[0].abs(), max(changes[1].abs(), changes[2].abs()))
      }

      beyond = @limits.excess(volts) - margin
      if beyond <= 0.0 { continue }
      excess += beyond
      if @is_inside[tap] or excess > most { return false }
    }
  }

  true
}

fn Effects.might_stay_within(self, bounds: UpperBounds, left_out: [Size]) -> Bool {
  @least_imbalance(left_out) < bounds.imbalance and @might_keep_voltages(left_out, bounds.excess)
}

// The first move that would be refused without the one at this position.
fn dependent_of(circuit: Circuit, moves: [Move], left_out: Size) -> Size? {
  before = Estimate(circuit, phases_after(circuit, moves[..left_out]))
  left_out + 1 + try first_refused(circuit, before, moves[left_out + 1..])
}

// `whole` is the feeder after all the moves. This fails if it can't be solved without one of them.
pub fn Forecast.new(
  circuit: Circuit,
  moves: [Move],
  whole: Estimate,
  bounds: UpperBounds,
) -> Forecast {
  proved require identical(whole.circuit, circuit)

  effects = Effects(circuit, moves, whole)
  dependents = parallel.filled_by(moves.size, at => {
    if effects.might_stay_within(bounds, [at]) { dependent_of(circuit, moves, at) } else { none }
  })

  Forecast { effects, bounds, dependents }
}

// Whether it's worth estimating the plan without the moves at these positions. A move that makes
// room for another is taken to go only if that one goes too.
pub fn Forecast.might_do_without(self, left_out: [Size]) -> Bool {
  left_out.all(at => left_out.has(@dependents[at] else at))
    and @effects.might_stay_within(@bounds, left_out)
}
