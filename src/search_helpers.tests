// What the tests of the search's modules share.
import ./draft { Score, score_of }
import ./plan { Plan }

pub fn final_score(plan: Plan) -> Score { score_of(plan.circuit, plan.stages[plan.moves.size]) }

// NOTES.md's rule for what a move has to gain among up to 20 loads, given the starting excess or
// imbalance. The search mustn't share it.
pub fn a_moves_worth(start: F64) -> F64 { max(0.05 * start, 0.1) }
