// A plan that's safe to stop anywhere. The search only proposes moves, and this module decides.
import ./circuit { Circuit }
import ./estimate { Estimate }
import ./feeder { Feeder, Limits, Phase, is_carried }

pub data Move { tap: Size, to: Phase }

// `stages[0]` is the feeder as it stands, and `stages[n]` is the feeder after n moves.
pub type Plan {
  pub readonly circuit: Circuit,
  pub readonly moves: List<Move>,
  pub readonly stages: List<Estimate>,
}
  claim @stages.size == @moves.size + 1
  // Only a single-phase service moves, and only to a phase that reaches its pole.
  claim every move in @moves { is_possible(@circuit.feeder, move) }
  // Each stage has the moves so far, and no other change.
  claim @stages[0].phases == @circuit.feeder.taps.map(tap => tap.phase)
  claim every at in 0..@moves.size {
    follows(@stages[at].phases, @moves[at], @stages[at + 1].phases)
  }
  // Each stage's figures are the ones that the sweeps give for its phases.
  claim every stage in @stages { is_estimate_of(@circuit, stage) }
  // Wherever he stops, nobody has been pushed out, or further out, since any earlier stage.
  claim every later in 0..@stages.size {
    every earlier in 0..later {
      spares_everyone(@circuit.feeder.limits, @stages[earlier].readings, @stages[later].readings)
    }
  }

spec fn is_possible(feeder: Feeder, move: Move) -> Bool {
  move.tap < feeder.taps.size
    and feeder.taps[move.tap].is_single_phase
    and is_carried(feeder.poles, feeder.taps[move.tap].pole, move.to)
}

spec fn follows(before: [Phase], move: Move, after: [Phase]) -> Bool {
  after.size == before.size
    and move.tap < before.size
    and before[move.tap] != move.to
    and every tap in 0..before.size {
      after[tap] == if tap == move.tap { move.to } else { before[tap] }
    }
}

spec fn is_estimate_of(circuit: Circuit, stage: Estimate) -> Bool {
  stage.phases.size == circuit.feeder.taps.size
    and Estimate(circuit, stage.phases) returns fresh
    and identical(fresh, stage)
}

// A reading can be low only if it was at least as low before, and likewise high.
spec fn spares_everyone(limits: Limits, before: [F64], after: [F64]) -> Bool {
  after.size == before.size and every at in 0..before.size {
    (after[at] >= limits.low or after[at] >= before[at])
      and (after[at] <= limits.high or after[at] <= before[at])
  }
}

// The harm itself: a reading that's inside the limits at one stage is inside at every later one.
pub proof fn inside_stays_inside(plan: Plan, earlier: Size, later: Size, reading: Size) {
  require earlier < later < plan.stages.size, reading < plan.stages[earlier].readings.size

  spec limits = plan.circuit.feeder.limits
  claim if limits.low <= plan.stages[earlier].readings[reading] <= limits.high {
    limits.low <= plan.stages[later].readings[reading] <= limits.high
  }
}

fn is_harmless(limits: Limits, before: [F64], after: [F64]) -> Bool {
  claim result == spares_everyone(limits, before, after)

  if after.size != before.size { return false }
  for at, volts in after {
    lowest = if before[at] < limits.low { before[at] } else { limits.low }
    highest = if before[at] > limits.high { before[at] } else { limits.high }
    if not lowest <= volts <= highest { return false }
  }

  true
}

pub type Refusal = not_movable | out_of_reach | already_there | unsolved | harms_a_customer

// Returns the feeder after one more move, or fails with the reason why it mustn't be made.
pub fn try_move(circuit: Circuit, before: Estimate, move: Move) -> Estimate {
  require before.phases.size == circuit.feeder.taps.size, move.tap < before.phases.size
  claim if succeeds {
    is_possible(circuit.feeder, move)
      and follows(before.phases, move, result.phases)
      and is_estimate_of(circuit, result)
      and spares_everyone(circuit.feeder.limits, before.readings, result.readings)
  }

  tap = circuit.feeder.taps[move.tap]
  if not tap.is_single_phase { fail Refusal.not_movable }
  if not circuit.feeder.reaches(tap.pole, move.to) { fail Refusal.out_of_reach }
  if before.phases[move.tap] == move.to { fail Refusal.already_there }

  var phases = copy before.phases
  phases[move.tap] = move.to
  after = Estimate(circuit, phases) catch _ { fail Refusal.unsolved }
  if not is_harmless(circuit.feeder.limits, before.readings, after.readings) {
    fail Refusal.harms_a_customer
  }

  after
}

// The plan with no moves.
pub fn Plan.new(take circuit: Circuit) -> Plan {
  claim if succeeds {
    identical(result.circuit, old circuit) and result.moves.is_empty()
  }

  start = Estimate(circuit, circuit.starting_phases())
  Plan { circuit, moves: [], stages: [start] }
}

pub fn Plan.add(edit self, move: Move) {
  require move.tap < @circuit.feeder.taps.size
  claim if succeeds { @moves == old @moves + [move] } else { identical(self, old self) }
  claim identical(@circuit, old @circuit)

  after = try_move(@circuit, @stages[@moves.size], move)
  @moves.push(move)
  @stages.push(after)
}
