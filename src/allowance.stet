// What a plan may do, and which moves that leaves open. Whether they're safe is for ./plan to say.
import ./cuts { a_move_adds_its_own, count_cuts, number_cut_off }
import ./feeder { Feeder, Phase, Target }
import ./plan { Move }

// What the electrician lets a plan do.
pub data Allowance {
  may_move_spurs: Bool = false,
  max_cuts: Size? = none,  // the most customers that the whole plan may cut off
}

pub spec fn Allowance.permits(self, feeder: Feeder, moves: [Move]) -> Bool {
  (@may_move_spurs or every move in moves { move.target is :service(_) }) and match @max_cuts {
    some(most) => number_cut_off(feeder, moves, feeder.taps.size) <= most
    none => true
  }
}

// Any allowance that permits the other moves permits these too.
pub spec fn is_allowed_wherever(feeder: Feeder, moves: [Move], other: [Move]) -> Bool {
  every allowance: Allowance {
    if allowance.permits(feeder, other) { allowance.permits(feeder, moves) }
  }
}

pub spec fn moves_nobody_twice(moves: [Move]) -> Bool {
  every later in 0..moves.size {
    every earlier in 0..later { moves[earlier].target != moves[later].target }
  }
}

// The services and spurs to try, in the order of their first customers.
pub fn Allowance.targets(self, feeder: Feeder) -> List<Target> {
  claim @may_move_spurs or every target in result { target is :service(_) }

  targets = Set.of(List.filled_by(feeder.taps.size, tap => feeder.target_of(tap))).keys()
  targets.filter(target => @may_move_spurs or target is :service(_))
}

// Every move that may follow those that were made. Nobody is moved twice.
pub fn Allowance.next_moves(self, feeder: Feeder, made: [Move]) -> List<Move> {
  claim every move in result {
    every earlier in made { earlier.target != move.target }
  }

  claim if @permits(feeder, made) {
    every move in result { @permits(feeder, made + [move]) }
  }

  used = count_cuts(feeder, made)
  var moves = List<Move>()
  for target in @targets(feeder) {
    invariant if @permits(feeder, made) {
      every move in moves { @permits(feeder, made + [move]) }
    }

    if made.any(move => move.target == target) { continue }
    if @max_cuts is some(most) and used + feeder.taps_of(target).size > most { continue }
    for to in Phase.all {
      proof a_move_adds_its_own(feeder, made, Move { target, to }, feeder.taps.size)
      moves.push(Move { target, to })
    }
  }

  moves
}
