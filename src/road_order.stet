// Lists a plan's moves in the order that the electrician drives to them, as far as that's safe. One
// move may make room for another, so an order is only used if each of its stages passes the check.
import ./cuts { fewer_moves_cut_no_more }
import ./feeder { Feeder, cuts_off }
import ./plan { Move, Plan, plan_if_safe }
import ./search { Allowance, moves_nobody_twice }

spec fn is_reordering(one: Plan, other: Plan) -> Bool {
  identical(one.circuit, other.circuit) and is_permutation(one.moves, other.moves)
}

// The sort is stable, so moves at the same pole keep their order.
fn along_the_road(feeder: Feeder, moves: [Move]) -> List<Move> {
  claim is_permutation(result, moves)

  moves.sorted_by(move => feeder.route_to(feeder.pole_of(move.target)))
}

// The plan with one more stretch of its list in road order, if that can be done safely. The longest
// comes first, so the whole list is tried before any part of it.
fn with_a_stretch_sorted(plan: Plan) -> Plan? {
  claim if result is some(sorted) { is_reordering(sorted, plan) }

  moves = plan.moves
  for size in reverse 2..=moves.size {
    for start in 0..=moves.size - size {
      end = start + size
      stretch = along_the_road(plan.circuit.feeder, moves[start..end])
      if stretch == moves[start..end] { continue }
      if plan_if_safe(plan.circuit, moves[..start] + stretch + moves[end..]) is some(sorted) {
        return sorted
      }
    }
  }

  none
}

// Each round leaves fewer pairs of moves out of road order, so this ends.
pub fn arrange(plan: Plan) -> Plan {
  claim is_reordering(result, plan)

  sorted = with_a_stretch_sorted(plan) else return plan
  arrange(sorted)
}

// By any stage, a tap is on the phase of a move that cut it off, or else where it started.
proof fn phase_comes_from_a_move(plan: Plan, stage: Size, tap: Size) {
  spec feeder = plan.circuit.feeder

  require stage < plan.stages.size, tap < feeder.taps.size

  spec phase = plan.stages[stage].phases[tap]
  claim if any at in 0..stage { cuts_off(feeder, plan.moves[at].target, tap) } {
    any at in 0..stage {
      cuts_off(feeder, plan.moves[at].target, tap) and plan.moves[at].to == phase
    }
  } else {
    phase == feeder.taps[tap].phase
  }

  decreases stage

  if stage > 0 { phase_comes_from_a_move(plan, stage - 1, tap) }
}

// The harm itself: everyone ends on the same phase, whichever list he follows.
pub proof fn ends_the_same(one: Plan, other: Plan) {
  require is_reordering(one, other), moves_nobody_twice(other.moves)
  claim one.stages[one.moves.size].phases == other.stages[other.moves.size].phases

  prove every tap in 0..other.circuit.feeder.taps.size {
    one.stages[one.moves.size].phases[tap] == other.stages[other.moves.size].phases[tap]
  } by {
    phase_comes_from_a_move(one, one.moves.size, tap)
    phase_comes_from_a_move(other, other.moves.size, tap)
  }
}

// What the search promises of its plan is still so in another order.
pub proof fn stays_allowed(one: Plan, other: Plan, allowance: Allowance) {
  spec feeder = other.circuit.feeder

  require is_reordering(one, other)

  claim one.moves.size == other.moves.size
  claim if moves_nobody_twice(other.moves) { moves_nobody_twice(one.moves) }
  claim if allowance.permits(feeder, other.moves) { allowance.permits(feeder, one.moves) }

  fewer_moves_cut_no_more(feeder, one.moves, other.moves, feeder.taps.size)
}
