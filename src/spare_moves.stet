// Drops the moves that a draft can do without. The best draft of its length may owe its place to a
// sliver of excess, from a move that does nothing else.
import parallel
import ./allowance { is_allowed_wherever, moves_nobody_twice }
import ./circuit { Circuit }
import ./cuts { fewer_moves_cut_no_more }
import ./draft { Draft, draft_of_plan, score_of }
import ./estimate { Estimate, customers_outside }
import ./forecast { Forecast, UpperBounds }
import ./plan { Move, phases_after, plan_if_safe }
import ./worth { Gain, gains_enough }

// Moves can be spare together though none is alone, as in a swap, or a ring through all three
// phases.
const max_left_out = 3

// Up to this many moves, every way of leaving some out is estimated. A longer plan has too many
// ways, and its moves are usually small enough for a forecast to rule most of them out.
const max_short_plan = 8

pub data Pruner {
  circuit: read Circuit,
  needed: Gain,
  ceiling: F64 = F64.infinity(),  // A move stays if the excess would reach this without it.
}

// From now on, dropping moves never leaves a move's worth of excess more than this draft has.
pub fn Pruner.stay_close_to(edit self, draft: Draft) {
  @ceiling = min(@ceiling, draft.score.excess + @needed.excess)
}

pub fn Pruner.without_spare_moves(self, draft: Draft) -> Draft {
  spec feeder = @circuit.feeder

  claim result.moves.size <= draft.moves.size
  claim every move in result.moves { draft.moves.has(move) }
  claim is_allowed_wherever(feeder, result.moves, draft.moves) by {
    // Some of the same moves can only cut off fewer customers.
    fewer_moves_cut_no_more(feeder, result.moves, draft.moves, feeder.taps.size)
  }

  shorter = @shortened(draft) else return draft
  @without_spare_moves(shorter)
}

// The best safe draft that leaves out some moves that aren't worth their visits, if there is one.
fn Pruner.shortened(self, draft: Draft) -> Draft? {
  claim if result is some(shorter) { shorter.moves.size < draft.moves.size }
  claim if result is some(shorter) {
    every move in shorter.moves { draft.moves.has(move) }
  }

  whole = draft.estimate(@circuit)
  still_outside = Set.of(customers_outside(@circuit.feeder, whole))
  forecast = @forecast(draft, whole)
  for count in 1..=max_left_out {
    drafts: List<Draft?> = parallel.map(choices(count, 0, draft.moves.size), left_out => {
      if forecast is some(guess) and not guess.might_do_without(left_out) { return none }
      moves = leaving_out(draft.moves, left_out)
      after = Estimate(@circuit, phases_after(@circuit, moves)) catch _unsolved { return none }

      // One customer's cure isn't spare even if someone else would be inside without it.
      outside = Set.of(customers_outside(@circuit.feeder, after))
      if not still_outside.has_all(outside) { return none }
      score = score_of(@circuit, after)
      if score.excess >= @ceiling or gains_enough(score, draft.score, @needed) { return none }

      draft_of_plan(try plan_if_safe(@circuit, moves))
    })

    if drafts.filter_map(lean => lean).min_by(lean => lean.rank()) is some(best) { return best }
  }

  none
}

// With none, every way of leaving moves out has to be estimated.
fn Pruner.forecast(self, draft: Draft, whole: Estimate) -> Forecast? {
  proved require identical(whole.circuit, @circuit)

  if draft.moves.size <= max_short_plan { return none }
  bounds = UpperBounds {
    excess: min(draft.score.excess + @needed.excess, @ceiling),
    imbalance: draft.score.imbalance + @needed.imbalance,
  }

  Forecast(@circuit, draft.moves, whole, bounds) catch _unsolved { return none }
}

// Every way to choose `count` of the positions from `first` up to `end`.
fn choices(count: Size, first: Size, end: Size) -> List<List<Size>> {
  claim every choice in result {
    choice.size == count and every at in choice { at < end }
  }

  if count == 0 { return [[]] }
  var ways = List<List<Size>>()
  for at in first..end {
    for rest in choices(count - 1, at + 1, end) { ways.push([at] + rest) }
  }

  ways
}

// The moves that aren't at these positions, in the same order.
fn leaving_out(moves: [Move], left_out: [Size]) -> List<Move> {
  proved require moves_nobody_twice(moves)
  claim moves_nobody_twice(result) and every move in result { moves.has(move) }
  claim if left_out.size > 0 and left_out[0] < moves.size { result.size < moves.size }

  var rest = List<Move>()
  for at, move in moves {
    if not left_out.has(at) { rest.push(move) }
  }

  rest
}
