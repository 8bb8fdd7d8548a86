// The feeder through the whole day, for one arrangement of its services.
import ./circuit { Circuit }
import ./feeder { Limits, Phase }
import ./sweep { Flow, SweepError }

pub type Estimate {
  pub readonly phases: List<Phase>,  // for each tap
  pub readonly flows: List<Flow>,    // for each time
  // The voltage of every tap at the first time, then at the second, and so on. They're rounded to
  // the millivolt, so that what's left of a sweep's error isn't mistaken for a change.
  pub readonly readings: List<F64>,
}

pub data Unsolved { time: Text, reason: SweepError }

pub fn Estimate.new(circuit: Circuit, phases: [Phase]) -> Estimate {
  require phases.size == circuit.feeder.taps.size
  claim if succeeds { result.phases == phases }

  var flows = List<Flow>(), readings = List<F64>()
  for time, name in circuit.feeder.times {
    flow = sweep.solve(circuit, time, phases) catch reason { fail Unsolved { time: name, reason } }
    for at, tap in circuit.feeder.taps {
      volts = flow.phasors.volts[tap.pole][Int(phases[at])]
      readings.push(volts.magnitude().round_to(3))
    }

    flows.push(flow)
  }

  Estimate { phases: copy phases, flows, readings }
}

pub fn Estimate.volts(self, time: Size, tap: Size) -> F64 { @readings[time * @phases.size + tap] }

// How far each reading is outside the limits, added up, in volts.
pub fn Estimate.excess(self, limits: Limits) -> F64 {
  @readings.sum(volts => max(max(limits.low - volts, volts - limits.high), 0.0))
}

// The root mean square of the neutral current, over the times of day and along the line, in amps.
// It's zero only if every span is balanced all day. Spans with one phase can't be, and are left
// out.
pub fn Estimate.imbalance(self, circuit: Circuit) -> F64 {
  var squares = 0.0, length = 0.0
  for flow in @flows {
    for at, pole in circuit.feeder.poles {
      span = pole.span else continue
      if span.phases.size == 1 { continue }
      squares += sweep.neutral_amps(flow.phasors.amps[at]).magnitude_squared() * span.length
      length += span.length
    }
  }

  if length == 0.0 { 0.0 } else { (squares / length).sqrt() }
}
