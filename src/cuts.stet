// Counts the customers whom a plan cuts off.
import ./feeder { Feeder, Phase, cuts_off, headcount }
import ./plan { Move, Plan }

// How many of the taps before `end` lose power at some point. Only single-phase customers ever do,
// and each of those has one tap.
pub spec fn number_cut_off(feeder: Feeder, moves: [Move], end: Int) -> Int {
  claim if moves.is_empty() { result == 0 }
  decreases max(end, 0)

  if end <= 0 { return 0 }
  loses_power = any move in moves { cuts_off(feeder, move.target, end - 1) }
  number_cut_off(feeder, moves, end - 1) + Int(loses_power)
}

pub proof fn fewer_moves_cut_no_more(feeder: Feeder, fewer: [Move], moves: [Move], end: Size) {
  require every move in fewer { moves.has(move) }
  claim number_cut_off(feeder, fewer, end) <= number_cut_off(feeder, moves, end)
  decreases end

  if end > 0 { fewer_moves_cut_no_more(feeder, fewer, moves, end - 1) }
}

pub proof fn a_move_adds_its_own(feeder: Feeder, moves: [Move], move: Move, end: Size) {
  claim number_cut_off(feeder, moves + [move], end)
    <= number_cut_off(feeder, moves, end) + headcount(feeder, move.target, end)
  decreases end

  if end > 0 { a_move_adds_its_own(feeder, moves, move, end - 1) }
}

// A service counts one, and a spur counts everyone on it.
pub fn count_cuts(feeder: Feeder, moves: [Move]) -> Int {
  claim result >= number_cut_off(feeder, moves, feeder.taps.size)

  var count = 0
  for at, move in moves {
    invariant count >= number_cut_off(feeder, moves[..at], feeder.taps.size)

    count += feeder.taps_of(move.target).size
  }

  count
}

// How many of the taps before `end` are on another phase than they were.
spec fn number_changed(before: [Phase], after: [Phase], end: Int) -> Int {
  decreases max(end, 0)

  if end <= 0 { return 0 }
  number_changed(before, after, end - 1) + Int(before.get(end - 1) != after.get(end - 1))
}

// The harm itself: wherever he stops, nobody has been reconnected without being counted.
pub proof fn nobody_goes_uncounted(plan: Plan, stage: Size, end: Size) {
  require stage < plan.stages.size, end <= plan.circuit.feeder.taps.size
  claim number_changed(plan.stages[0].phases, plan.stages[stage].phases, end)
    <= number_cut_off(plan.circuit.feeder, plan.moves, end)
  decreases end

  if end > 0 {
    nobody_goes_uncounted(plan, stage, end - 1)
    only_a_cut_changes_a_phase(plan, stage, end - 1)
  }
}

proof fn only_a_cut_changes_a_phase(plan: Plan, stage: Size, tap: Size) {
  require stage < plan.stages.size, tap < plan.circuit.feeder.taps.size
  claim plan.stages[stage].phases[tap] == plan.stages[0].phases[tap]
    or any move in plan.moves { cuts_off(plan.circuit.feeder, move.target, tap) }
  decreases stage

  if stage > 0 { only_a_cut_changes_a_phase(plan, stage - 1, tap) }
}
