// The feeder through the whole day, for one arrangement of its services.
import ./circuit { Circuit }
import ./feeder { Feeder, Limits, Phase }
import ./laws { Problem }
import ./phasor { Complex }
import ./sweep { Flow, SweepError }

pub type Estimate {
  pub readonly phases: List<Phase>,  // for each tap
  pub readonly flows: List<Flow>,    // for each time
  // The voltage of every tap at the first time, then at the second, and so on. They're rounded to
  // the millivolt, so that what's left of a sweep's error isn't mistaken for a change.
  pub readonly readings: List<F64>,
  pub readonly circuit: ProofOnly<Circuit>,
}
  // Each time of day has its own sweep, of this circuit with these phases.
  claim @phases.size == @circuit.feeder.taps.size and @flows.size == @circuit.feeder.times.size
  claim every time, flow in @flows {
    identical(flow.problem, Problem { circuit: @circuit, time, phases: @phases })
  }
  // Every tap has a reading at every time, and there are no others.
  claim @readings.size == @flows.size * @phases.size
  claim every time, flow in @flows {
    every tap in 0..@phases.size {
      identical(@readings[time * @phases.size + tap], volts_of(flow, tap))
    }
  }

// What a customer gets: the voltage at their own pole, on the phase that they have in this sweep.
pub spec fn volts_of(flow: Flow, tap: Int) -> F64 {
  taps = flow.problem.circuit.feeder.taps
  if not 0 <= tap < taps.size { return F64.nan() }
  volts = flow.phasors.volts[taps[tap].pole][Int(flow.problem.phases[tap])]
  volts.re.hypot(volts.im).round_to(3)
}

pub data Unsolved { time: Text, reason: SweepError }

pub fn Estimate.new(circuit: Circuit, phases: [Phase]) -> Estimate {
  require phases.size == circuit.feeder.taps.size
  claim if succeeds {
    result.phases == phases and identical(result.circuit, circuit)
  }

  var flows = List<Flow>(), readings = List<F64>()
  for time, name in circuit.feeder.times {
    invariant flows.size == time and readings.size == time * phases.size

    invariant every done, flow in flows {
      every tap in 0..phases.size {
        identical(readings[done * phases.size + tap], volts_of(flow, tap))
      }
    }

    flow = sweep.solve(circuit, time, phases) catch reason { fail Unsolved { time: name, reason } }
    spec before = readings
    for at, tap in circuit.feeder.taps {
      invariant readings.size == before.size + at and identical(readings[..before.size], before)
      invariant every done in 0..at {
        identical(readings[before.size + done], volts_of(flow, done))
      }

      volts = flow.phasors.volts[tap.pole][Int(phases[at])]
      readings.push(volts.magnitude().round_to(3))
    }

    flows.push(flow)
  }

  Estimate { phases: copy phases, flows, readings, circuit: proof_only(circuit) }
}

pub fn Estimate.volts(self, time: Size, tap: Size) -> F64 {
  require time < @flows.size, tap < @phases.size
  claim identical(result, volts_of(@flows[time], tap))

  @readings[time * @phases.size + tap]
}

// How far each reading is outside the limits, added up, in volts.
pub fn Estimate.excess(self, limits: Limits) -> F64 { @readings.sum(volts => limits.excess(volts)) }

// Visits each neutral current that counts toward the imbalance, with its weight, and returns the
// total weight. A span counts by its length, at every time. One with a single phase can't be
// balanced, so it's left out.
pub fn Estimate.each_neutral_current(self, circuit: Circuit, visit: fn(Complex, F64)) -> F64 {
  var total_weight = 0.0
  for flow in @flows {
    for at, pole in circuit.feeder.poles {
      span = pole.span else continue
      if span.phases.size == 1 { continue }
      visit(sweep.neutral_amps(flow.phasors.amps[at]), span.length)
      total_weight += span.length
    }
  }

  total_weight
}

// The root mean square of the neutral current, over the times of day and along the spans, in amps.
// It's zero only if every span that counts is balanced all day.
pub fn Estimate.imbalance(self, circuit: Circuit) -> F64 {
  var squares = 0.0
  total_weight = @each_neutral_current(circuit, (amps, weight) => {
    squares += amps.magnitude_squared() * weight
  })

  if total_weight == 0.0 { 0.0 } else { (squares / total_weight).sqrt() }
}

pub spec fn is_ever_outside(stage: Estimate, tap: Int, limits: Limits) -> Bool {
  any flow in stage.flows { not limits.low <= volts_of(flow, tap) <= limits.high }
}

fn is_outside(stage: Estimate, tap: Size, limits: Limits) -> Bool {
  require tap < stage.phases.size
  claim result == is_ever_outside(stage, tap, limits)

  for time in 0..stage.flows.size {
    if not limits.has(stage.volts(time, tap)) { return true }
  }

  false
}

pub fn customers_outside(feeder: Feeder, stage: Estimate) -> List<Text> {
  proved require identical(stage.circuit.feeder, feeder)
  claim every at, tap in feeder.taps {
    if is_ever_outside(stage, at, feeder.limits) { result.has(tap.customer) }
  }

  claim every name in result {
    any at, tap in feeder.taps {
      tap.customer == name and is_ever_outside(stage, at, feeder.limits)
    }
  }

  var names = Set<Text>()
  for at, tap in feeder.taps {
    invariant every done in 0..at {
      if is_ever_outside(stage, done, feeder.limits) { names.has(feeder.taps[done].customer) }
    }

    invariant every name in names {
      any done in 0..at {
        feeder.taps[done].customer == name and is_ever_outside(stage, done, feeder.limits)
      }
    }

    if is_outside(stage, at, feeder.limits) { names.add(tap.customer) }
  }

  names.keys()
}
