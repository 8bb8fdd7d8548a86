// A beam search for a short plan. It grows the most promising plans by one safe move at a time. A
// plan that got worse can stay in the beam, which is how the first half of a swap survives.
import parallel
import ./circuit { Circuit }
import ./estimate { Estimate }
import ./feeder { Phase }
import ./plan { Move, Plan, try_move }

pub type Width = Int where it >= 1

// The share of the starting excess or imbalance that makes a move worth a visit.
const worthwhile_share = 0.05

// In volts or amps. It keeps a feeder that's nearly perfect from getting a plan.
const smallest_gain = 0.1

// Lower is better, and the excess over the voltage limits comes first.
data Score { excess: F64, imbalance: F64 }

type Draft { moves: List<Move>, score: Score }
  claim moves_nobody_twice(@moves)

spec fn moves_nobody_twice(moves: [Move]) -> Bool {
  every later in 0..moves.size {
    every earlier in 0..later { moves[earlier].tap != moves[later].tap }
  }
}

fn score_of(circuit: Circuit, estimate: Estimate) -> Score {
  Score { excess: estimate.excess(circuit.feeder.limits), imbalance: estimate.imbalance(circuit) }
}

fn Draft.phases(self, circuit: Circuit) -> List<Phase> {
  var phases = circuit.starting_phases()
  for move in @moves { phases[move.tap] = move.to }
  phases
}

// What each move has to gain. Among many customers no one move can do much, so there it's enough to
// gain an average customer's share.
fn gain_needed(circuit: Circuit, start: Score) -> Score {
  share = min(worthwhile_share, 1.0 / F64(circuit.feeder.taps.size))
  Score {
    excess: max(start.excess * share, smallest_gain),
    imbalance: max(start.imbalance * share, smallest_gain),
  }
}

// Whether this draft gains enough over a shorter one to pay for its extra moves.
fn Draft.is_worth_more_than(self, shorter: Draft, needed: Score) -> Bool {
  extra_moves = F64(@moves.size - shorter.moves.size)
  volts_gained = shorter.score.excess - @score.excess
  amps_gained = shorter.score.imbalance - @score.imbalance
  brings_everyone_inside = @score.excess == 0.0 and volts_gained > 0.0

  brings_everyone_inside
    or volts_gained >= needed.excess * extra_moves
    or (volts_gained >= 0.0 and amps_gained >= needed.imbalance * extra_moves)
}

// Every safe way to add a move to a draft. Nobody is moved twice.
fn Draft.extensions(self, circuit: Circuit) -> List<Draft> {
  claim every draft in result { draft.moves.size == @moves.size + 1 }

  before = Estimate(circuit, @phases(circuit)) catch _ { panic("a draft has been solved before") }
  var moves = List<Move>()
  for tap in 0..circuit.feeder.taps.size {
    if @moves.any(move => move.tap == tap) { continue }
    for to in Phase.all { moves.push(Move { tap, to }) }
  }

  drafts = parallel.map(moves, move => @extended(circuit, before, move))
  drafts.filter_map(draft => draft)
}

fn Draft.extended(self, circuit: Circuit, before: Estimate, move: Move) -> Draft? {
  proved require every made in @moves { made.tap != move.tap }
  claim if result is some(draft) { draft.moves == @moves + [move] }

  after = try_move(circuit, before, move) catch _refusal { return none }
  Draft { moves: @moves + [move], score: score_of(circuit, after) }
}

// The same moves in another order score the same. The sort is stable, so the order that's kept is
// the one that was best before its last move.
fn best_distinct(circuit: Circuit, ranked: [Draft], width: Width) -> List<Draft> {
  claim every kept in result {
    any draft in ranked { draft.moves == kept.moves }
  }

  var beam = List<Draft>(), seen = Set<List<Phase>>()
  for draft in ranked {
    if beam.size == width { break }
    phases = draft.phases(circuit)
    if seen.has(phases) { continue }
    seen.add(phases)
    beam.push(draft)
  }

  beam
}

fn propose(circuit: Circuit, start: Score, max_moves: Size, width: Width) -> List<Move> {
  claim result.size <= max_moves and moves_nobody_twice(result)

  needed = gain_needed(circuit, start)
  var best = Draft { moves: [], score: start }
  var beam: List<Draft> = [best]
  for length in 0..max_moves {
    invariant best.moves.size <= length and every draft in beam { draft.moves.size == length }

    var ranked = beam.flat_map(draft => draft.extensions(circuit))
    if ranked.is_empty() { break }
    ranked.sort_by(draft => (draft.score.excess, draft.score.imbalance))
    if ranked.first_where(draft => draft.is_worth_more_than(best, needed)) is some(better) {
      best = better
    }

    beam = best_distinct(circuit, ranked, width)
  }

  best.moves
}

// `width` is how many plans of each length are kept to build on.
pub fn find_plan(take circuit: Circuit, max_moves: Size, width: Width) -> Plan {
  claim if succeeds { identical(result.circuit, old circuit) }
  claim if succeeds {
    result.moves.size <= max_moves and moves_nobody_twice(result.moves)
  }

  var plan = Plan(circuit)
  start = score_of(plan.circuit, plan.stages[0])
  moves = propose(plan.circuit, start, max_moves, width)
  for at, move in moves {
    invariant plan.moves == moves[..at]

    plan.add(move) catch _ { panic("the search only proposes moves that it has tried") }
  }

  plan
}
