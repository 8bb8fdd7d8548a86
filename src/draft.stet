// A plan as the search holds it: just its moves, and how good the feeder is after them.
import parallel
import ./allowance { Allowance, moves_nobody_twice }
import ./circuit { Circuit }
import ./estimate { Estimate, customers_outside }
import ./plan { Move, Plan, phases_after, try_move }

// Lower is better, and the excess over the voltage limits comes first. The number of customers
// outside them only decides whether a visit is worth making.
pub data Score { excess: F64, imbalance: F64, outside: Size }

pub fn score_of(circuit: Circuit, estimate: Estimate) -> Score {
  proved require identical(estimate.circuit, circuit)

  Score {
    excess: estimate.excess(circuit.feeder.limits),
    imbalance: estimate.imbalance(circuit),
    outside: customers_outside(circuit.feeder, estimate).size,
  }
}

pub type Draft {
  pub readonly moves: List<Move>,
  pub readonly score: Score,
  pub readonly cures: Int,  // how many of the moves bring a customer inside the limits
}
  claim moves_nobody_twice(@moves)

pub fn draft_of_plan(plan: Plan) -> Draft {
  proved require moves_nobody_twice(plan.moves)
  claim result.moves == plan.moves

  scores = plan.stages.map(stage => score_of(plan.circuit, stage))
  var cures = 0
  for at in 0..plan.moves.size { cures += Int(scores[at + 1].outside < scores[at].outside) }
  Draft { moves: plan.moves, score: scores[plan.moves.size], cures }
}

pub fn Draft.rank(self) -> (F64, F64) { (@score.excess, @score.imbalance) }

pub fn Draft.estimate(self, circuit: Circuit) -> Estimate {
  Estimate(circuit, phases_after(circuit, @moves)) catch _ {
    panic("a draft has been solved before")
  }
}

// Every safe way to add a move to a draft.
pub fn Draft.extensions(self, circuit: Circuit, allowance: Allowance) -> List<Draft> {
  claim every draft in result { draft.moves.size == @moves.size + 1 }
  claim if allowance.permits(circuit.feeder, @moves) {
    every draft in result { allowance.permits(circuit.feeder, draft.moves) }
  }

  before = @estimate(circuit)
  moves = allowance.next_moves(circuit.feeder, @moves)
  drafts = parallel.map(moves, move => @extended(circuit, before, move))
  drafts.filter_map(draft => draft)
}

fn Draft.extended(self, circuit: Circuit, before: Estimate, move: Move) -> Draft? {
  proved require every made in @moves { made.target != move.target }
  claim if result is some(draft) { draft.moves == @moves + [move] }

  after = try_move(circuit, before, move) catch _refusal { return none }
  score = score_of(circuit, after)
  Draft { moves: @moves + [move], score, cures: @cures + Int(score.outside < @score.outside) }
}
