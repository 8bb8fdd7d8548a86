// A plan that's safe to stop anywhere. The search only proposes moves, and this module decides.
import ./circuit { Circuit }
import ./estimate { Estimate, volts_of }
import ./feeder { Feeder, Limits, Phase, Pole, Target, cuts_off, is_carried, spur_has_one_phase }
import ./laws { Problem }

pub data Move { target: Target, to: Phase }

// `stages[0]` is the feeder as it stands, and `stages[n]` is the feeder after n moves.
pub type Plan {
  pub readonly circuit: Circuit,
  pub readonly moves: List<Move>,
  pub readonly stages: List<Estimate>,
}
  claim @stages.size == @moves.size + 1
  // Only a single-phase service or a spur with someone on it moves, and only if nobody there is
  // kept. It goes to a phase that reaches the service's pole, or the spur's take-off pole.
  claim every move in @moves { is_possible(@circuit.feeder, move) }
  // So wherever he stops, everyone's phase is there, and no three-phase service has changed.
  claim every stage in @stages { is_wired(@circuit.feeder, stage.phases) }
  // Nor has anyone who is kept.
  claim every stage in @stages { leaves_the_kept_alone(@circuit.feeder, stage.phases) }
  // And everyone on a spur is on the same phase.
  claim every stage in @stages { has_whole_spurs(@circuit.feeder, stage.phases) }
  // Each stage has the moves so far, and no other change.
  claim @stages[0].phases == @circuit.feeder.taps.map(tap => tap.phase)
  claim every at in 0..@moves.size {
    follows(@circuit.feeder, @stages[at].phases, @moves[at], @stages[at + 1].phases)
  }
  // Each stage's figures are the ones that the sweeps give for its phases.
  claim every stage in @stages { identical(stage.circuit, @circuit) }
  claim every stage in @stages { is_estimate_of(@circuit, stage) }
  // Wherever he stops, nobody has been pushed out, or further out, since any earlier stage.
  claim every later in 0..@stages.size {
    every earlier in 0..later {
      spares_everyone(@circuit.feeder.limits, @stages[earlier].readings, @stages[later].readings)
    }
  }

spec fn may_be_cut_off(feeder: Feeder, target: Target) -> Bool {
  (any tap in 0..feeder.taps.size { cuts_off(feeder, target, tap) })
    and every at, tap in feeder.taps {
      if cuts_off(feeder, target, at) { tap.is_single_phase and not feeder.kept.has(tap.customer) }
    }
}

// The phase reaches the spur's take-off pole.
spec fn can_feed_spur(poles: [Pole], first: Int, phase: Phase) -> Bool {
  0 <= first < poles.size
    and poles[first].span is some(span)
    and is_carried(poles, span.from, phase)
}

spec fn is_possible(feeder: Feeder, move: Move) -> Bool {
  may_be_cut_off(feeder, move.target) and match move.target {
    :service(tap) =>
      tap < feeder.taps.size and is_carried(feeder.poles, feeder.taps[tap].pole, move.to)
    :spur(first) => can_feed_spur(feeder.poles, first, move.to)
  }
}

// A spur's spans carry whichever phase its customers are on. No other span changes.
spec fn is_wired(feeder: Feeder, phases: [Phase]) -> Bool {
  phases.size == feeder.taps.size and every at, tap in feeder.taps {
    (tap.is_single_phase or phases[at] == tap.phase) and match feeder.poles[tap.pole].spur {
      none => is_carried(feeder.poles, tap.pole, phases[at])
      some(first) => can_feed_spur(feeder.poles, first, phases[at])
    }
  }
}

spec fn has_whole_spurs(feeder: Feeder, phases: [Phase]) -> Bool {
  phases.size == feeder.taps.size and every one, tap in feeder.taps {
    every other in 0..phases.size {
      if feeder.poles[tap.pole].spur is some(first) and cuts_off(feeder, :spur(first), other) {
        phases[other] == phases[one]
      }
    }
  }
}

spec fn leaves_the_kept_alone(feeder: Feeder, phases: [Phase]) -> Bool {
  phases.size == feeder.taps.size and every at, tap in feeder.taps {
    if feeder.kept.has(tap.customer) { phases[at] == tap.phase }
  }
}

spec fn follows(feeder: Feeder, before: [Phase], move: Move, after: [Phase]) -> Bool {
  after.size == before.size and every tap in 0..before.size {
    if cuts_off(feeder, move.target, tap) {
      before[tap] != move.to and after[tap] == move.to
    } else {
      after[tap] == before[tap]
    }
  }
}

spec fn is_estimate_of(circuit: Circuit, stage: Estimate) -> Bool {
  stage.phases.size == circuit.feeder.taps.size
    and Estimate(circuit, stage.phases) returns fresh
    and identical(fresh, stage)
}

// A reading can be low only if it was at least as low before, and likewise high.
spec fn spares_everyone(limits: Limits, before: [F64], after: [F64]) -> Bool {
  after.size == before.size and every at in 0..before.size {
    (after[at] >= limits.low or after[at] >= before[at])
      and (after[at] <= limits.high or after[at] <= before[at])
  }
}

// The harm itself, from a customer's side. Every customer has a voltage at every stage and time,
// and no later stage takes it outside the limits, or further outside.
pub proof fn no_customer_is_harmed(plan: Plan, earlier: Size, later: Size, time: Size, tap: Size) {
  spec feeder = plan.circuit.feeder

  require earlier < later <= plan.moves.size, time < feeder.times.size, tap < feeder.taps.size

  spec was = volts_of(plan.stages[earlier].flows[time], tap)
  spec now = volts_of(plan.stages[later].flows[time], tap)
  claim identical(plan.stages[later].flows[time].problem, Problem {
    circuit: plan.circuit,
    time,
    phases: plan.stages[later].phases,
  })

  claim if feeder.limits.low <= was <= feeder.limits.high {
    feeder.limits.low <= now <= feeder.limits.high
  }

  claim if was < feeder.limits.low { was <= now <= feeder.limits.high }
  claim if was > feeder.limits.high { feeder.limits.low <= now <= was }

  spec reading = time * feeder.taps.size + tap
  prove identical(was, plan.stages[earlier].readings[reading])
  prove identical(now, plan.stages[later].readings[reading])
  prove (now >= feeder.limits.low or now >= was) and (now <= feeder.limits.high or now <= was)
}

fn is_harmless(limits: Limits, before: [F64], after: [F64]) -> Bool {
  claim result == spares_everyone(limits, before, after)

  if after.size != before.size { return false }
  for at, volts in after {
    lowest = if before[at] < limits.low { before[at] } else { limits.low }
    highest = if before[at] > limits.high { before[at] } else { limits.high }
    if not lowest <= volts <= highest { return false }
  }

  true
}

pub type Refusal = not_movable | kept | out_of_reach | already_there | unsolved | harms_a_customer

// Returns the feeder after one more move, or fails with the reason why it mustn't be made.
pub fn try_move(circuit: Circuit, before: Estimate, move: Move) -> Estimate {
  require before.phases.size == circuit.feeder.taps.size
  claim if succeeds {
    is_possible(circuit.feeder, move)
      and follows(circuit.feeder, before.phases, move, result.phases)
      and identical(result.circuit, circuit)
      and is_estimate_of(circuit, result)
      and spares_everyone(circuit.feeder.limits, before.readings, result.readings)
  }

  // A move that's possible and safe is never refused.
  claim every phases: List<Phase> {
    if is_possible(circuit.feeder, move)
        and follows(circuit.feeder, before.phases, move, phases)
        and Estimate(circuit, phases) returns safe
        and spares_everyone(circuit.feeder.limits, before.readings, safe.readings) {
      succeeds
    }
  }

  feeder = circuit.feeder
  taps = feeder.taps_of(move.target)
  if taps.is_empty() or taps.any(tap => not feeder.taps[tap].is_single_phase) {
    fail Refusal.not_movable
  }

  if taps.any(tap => feeder.kept.has(feeder.taps[tap].customer)) { fail Refusal.kept }
  if not feeder.reaches(feeder.pole_of(move.target), move.to) { fail Refusal.out_of_reach }
  if taps.any(tap => before.phases[tap] == move.to) { fail Refusal.already_there }

  var phases = copy before.phases
  for done, tap in taps {
    invariant phases.size == before.phases.size and every at in 0..phases.size {
      phases[at] == if taps[..done].has(at) { move.to } else { before.phases[at] }
    }

    phases[tap] = move.to
  }

  prove is_possible(feeder, move)
  prove every other: List<Phase> {
    if follows(feeder, before.phases, move, other) { other == phases }
  }

  after = Estimate(circuit, phases) catch _ { fail Refusal.unsolved }
  if not is_harmless(circuit.feeder.limits, before.readings, after.readings) {
    fail Refusal.harms_a_customer
  }

  after
}

proof fn starts_wired(feeder: Feeder) {
  spec phases = feeder.taps.map(tap => tap.phase)
  claim is_wired(feeder, phases) and has_whole_spurs(feeder, phases)

  prove every tap in feeder.taps {
    if feeder.poles[tap.pole].spur is some(first) {
      can_feed_spur(feeder.poles, first, tap.phase)
        and feeder.poles[first].span is some(span)
        and span.phases == [tap.phase]
    }
  } by {
    spur_has_one_phase(feeder, tap.pole, tap.phase)
  }
}

// The plan with no moves.
pub fn Plan.new(take circuit: Circuit) -> Plan {
  claim if succeeds {
    identical(result.circuit, old circuit) and result.moves.is_empty()
  }

  start = Estimate(circuit, circuit.starting_phases())
  proof starts_wired(circuit.feeder)
  Plan { circuit, moves: [], stages: [start] }
}

pub fn Plan.add(edit self, move: Move) {
  claim if succeeds { @moves == old @moves + [move] } else { identical(self, old self) }
  claim identical(@circuit, old @circuit)

  after = try_move(@circuit, @stages[@moves.size], move)
  @moves.push(move)
  @stages.push(after)
}

// The plan with these moves, or none if one is refused. The circuit has to be another plan's.
pub fn plan_if_safe(circuit: Circuit, moves: [Move]) -> Plan? {
  claim if result is some(plan) { identical(plan.circuit, circuit) and plan.moves == moves }

  var plan = Plan(circuit) catch _ { panic("the feeder as it stands has been solved before") }
  for move in moves {
    plan.add(move) catch _refusal { return none }
  }

  plan
}

// The position of the first of these moves that would be refused, if they followed this stage.
// That's a quick way to rule out a plan that begins like another.
pub fn first_refused(circuit: Circuit, take stage: Estimate, moves: [Move]) -> Size? {
  var before = stage
  for at, move in moves {
    before = try_move(circuit, before, move) catch _refusal { return at }
  }

  none
}

pub fn phases_after(circuit: Circuit, moves: [Move]) -> List<Phase> {
  var phases = circuit.starting_phases()
  for move in moves {
    for tap in circuit.feeder.taps_of(move.target) { phases[tap] = move.to }
  }

  phases
}
