// Lists a plan's moves in the order that the electrician drives to them, as far as that's safe. One
// move may make room for another, so an order is only used if each of its stages passes the check.
// Sorting just a part of the list can lengthen the drive, so that's checked too.
import ./allowance { Allowance, moves_nobody_twice }
import ./cuts { fewer_moves_cut_no_more }
import ./feeder { Feeder, cuts_off }
import ./plan { Move, Plan, first_refused, plan_if_safe }

spec fn is_reordering(one: Plan, other: Plan) -> Bool {
  identical(one.circuit, other.circuit) and is_permutation(one.moves, other.moves)
}

// The sort is stable, so moves at the same pole keep their order.
fn along_the_road(feeder: Feeder, moves: [Move]) -> List<Move> {
  claim is_permutation(result, moves)

  moves.sorted_by(move => feeder.route_to(feeder.pole_of(move.target)))
}

pub fn is_in_road_order(plan: Plan) -> Bool {
  plan.moves == along_the_road(plan.circuit.feeder, plan.moves)
}

// The drive from the source to each move in turn, and home again. It's added up span by span, and
// not leg by leg, so that rounding can't count against road order, which drives each span least.
fn round_trip(feeder: Feeder, moves: [Move]) -> F64 {
  var times_driven = List.filled(feeder.poles.size, 0), here = 0
  for stop in moves.map(move => feeder.pole_of(move.target)) + [0] {
    for pole in feeder.spans_between(here, stop) { times_driven[pole] += 1 }
    here = stop
  }

  var length = 0.0
  for at, pole in feeder.poles {
    if pole.span is some(span) { length += span.length * F64(times_driven[at]) }
  }

  length
}

// The plan with one more stretch of its list in road order, if that can be done safely and within
// the longest drive. The longest stretch comes first, so the whole list is tried before any part.
fn with_a_stretch_sorted(plan: Plan, longest_drive: F64) -> Plan? {
  claim if result is some(sorted) {
    is_reordering(sorted, plan) and round_trip(plan.circuit.feeder, sorted.moves) <= longest_drive
  }

  feeder = plan.circuit.feeder
  moves = plan.moves
  for size in reverse 2..=moves.size {
    for start in 0..=moves.size - size {
      end = start + size
      stretch = along_the_road(feeder, moves[start..end])
      if stretch == moves[start..end] { continue }
      reordered = moves[..start] + stretch + moves[end..]
      if round_trip(feeder, reordered) <= longest_drive
          and first_refused(plan.circuit, plan.stages[start], stretch) is none
          and plan_if_safe(plan.circuit, reordered) is some(sorted) {
        return sorted
      }
    }
  }

  none
}

// Each round leaves fewer pairs of moves out of road order, so this ends.
fn with_stretches_sorted(plan: Plan, longest_drive: F64) -> Plan {
  claim is_reordering(result, plan)
  claim result.moves == plan.moves or round_trip(plan.circuit.feeder, result.moves) <= longest_drive

  sorted = with_a_stretch_sorted(plan, longest_drive) else return plan
  with_stretches_sorted(sorted, longest_drive)
}

pub fn arrange(plan: Plan) -> Plan {
  spec feeder = plan.circuit.feeder

  claim is_reordering(result, plan)
  claim result.moves == plan.moves
    or round_trip(feeder, result.moves) <= round_trip(feeder, plan.moves)

  with_stretches_sorted(plan, round_trip(plan.circuit.feeder, plan.moves))
}

// By any stage, a tap is on the phase of a move that cut it off, or else where it started.
proof fn phase_comes_from_a_move(plan: Plan, stage: Size, tap: Size) {
  spec feeder = plan.circuit.feeder

  require stage < plan.stages.size, tap < feeder.taps.size

  spec phase = plan.stages[stage].phases[tap]
  claim if any at in 0..stage { cuts_off(feeder, plan.moves[at].target, tap) } {
    any at in 0..stage {
      cuts_off(feeder, plan.moves[at].target, tap) and plan.moves[at].to == phase
    }
  } else {
    phase == feeder.taps[tap].phase
  }

  decreases stage

  if stage > 0 { phase_comes_from_a_move(plan, stage - 1, tap) }
}

// The harm itself: everyone ends on the same phase, whichever list he follows.
pub proof fn ends_the_same(one: Plan, other: Plan) {
  require is_reordering(one, other), moves_nobody_twice(other.moves)
  claim one.stages[one.moves.size].phases == other.stages[other.moves.size].phases

  prove every tap in 0..other.circuit.feeder.taps.size {
    one.stages[one.moves.size].phases[tap] == other.stages[other.moves.size].phases[tap]
  } by {
    phase_comes_from_a_move(one, one.moves.size, tap)
    phase_comes_from_a_move(other, other.moves.size, tap)
  }
}

// What the search promises of its plan is still so in another order.
pub proof fn stays_allowed(one: Plan, other: Plan, allowance: Allowance) {
  spec feeder = other.circuit.feeder

  require is_reordering(one, other)

  claim one.moves.size == other.moves.size
  claim if moves_nobody_twice(other.moves) { moves_nobody_twice(one.moves) }
  claim if allowance.permits(feeder, other.moves) { allowance.permits(feeder, one.moves) }

  fewer_moves_cut_no_more(feeder, one.moves, other.moves, feeder.taps.size)
}
