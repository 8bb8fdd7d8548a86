// What the tests of the search's modules share.
import ./allowance { Allowance }
import ./beam { Width }
import ./draft { Draft, Score, draft_of_plan, score_of }
import ./feeder { Phase, Target }
import ./helpers { Choice }
import ./plan { Move, Plan }

pub fn final_score(plan: Plan) -> Score { score_of(plan.circuit, plan.stages[plan.moves.size]) }

// NOTES.md's rule for what a move has to gain among up to 20 loads, given the starting excess or
// imbalance. The search mustn't share it.
pub fn a_moves_worth(start: F64) -> F64 { max(0.05 * start, 0.1) }

// The customers who end up on another phase.
pub fn count_moved(plan: Plan) -> Int {
  var count = 0
  for tap, phase in plan.stages[plan.moves.size].phases {
    if phase != plan.stages[0].phases[tap] { count += 1 }
  }

  count
}

// Every safe plan of up to `left` more moves, found without the beam.
pub fn all_drafts(plan: Plan, left: Int, allowance: Allowance) -> List<Draft> {
  var drafts: List<Draft> = [draft_of_plan(plan)]
  if left == 0 { return drafts }
  feeder = plan.circuit.feeder
  var targets = List.filled_by(feeder.taps.size, tap => Target.service(tap))
  if allowance.may_move_spurs {
    targets += List.filled_by(feeder.poles.size, pole => Target.spur(pole))
  }

  for target in targets {
    if plan.moves.any(move => move.target == target) { continue }
    for to in Phase.all {
      var longer = copy plan
      longer.add(Move { target, to }) catch _ { continue }
      if allowance.max_cuts is some(most) and count_moved(longer) > most { continue }
      drafts.append(all_drafts(longer, left - 1, allowance))
    }
  }

  drafts
}

pub data DrawnOptions { is_narrow: Bool, may_move_spurs: Bool, max_cuts: Choice? }

pub fn DrawnOptions.width(self) -> Width {
  if @is_narrow { 1 } else { 50 }
}

pub fn DrawnOptions.allowance(self) -> Allowance {
  Allowance { may_move_spurs: @may_move_spurs, max_cuts: @max_cuts }
}
