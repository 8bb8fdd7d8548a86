// A beam search for a short plan. It grows the most promising plans by one safe move at a time. A
// plan that got worse can stay in the beam, which is how the first half of a swap survives.
import parallel
import ./allowance { Allowance, moves_nobody_twice }
import ./circuit { Circuit }
import ./cuts { count_cuts, fewer_moves_cut_no_more }
import ./draft { Draft, draft_of_plan, score_of }
import ./estimate { Estimate, customers_outside }
import ./feeder { Feeder, Phase }
import ./forecast { Forecast, UpperBounds }
import ./plan { Move, Plan, phases_after, plan_if_safe }
import ./worth { Gain, earns_its_extra_moves, ends_better, gain_needed, gains_enough }

pub type Width = Int where it >= 1

// Moves can be spare together though none is alone, as in a swap, or a ring through all three
// phases.
const max_left_out = 3

// Up to this many moves, every way of leaving some out is estimated. A longer plan has too many
// ways, and its moves are usually small enough for a forecast to rule most of them out.
const max_short_plan = 8

// The most moves that a plan has, unless the electrician says otherwise.
pub const usual_moves = 4

// Every way to choose `count` of the positions from `first` up to `end`.
fn choices(count: Size, first: Size, end: Size) -> List<List<Size>> {
  claim every choice in result {
    choice.size == count and every at in choice { at < end }
  }

  if count == 0 { return [[]] }
  var ways = List<List<Size>>()
  for at in first..end {
    for rest in choices(count - 1, at + 1, end) { ways.push([at] + rest) }
  }

  ways
}

// The moves that aren't at these positions, in the same order.
fn leaving_out(moves: [Move], left_out: [Size]) -> List<Move> {
  proved require moves_nobody_twice(moves)
  claim moves_nobody_twice(result) and every move in result { moves.has(move) }
  claim if left_out.size > 0 and left_out[0] < moves.size { result.size < moves.size }

  var rest = List<Move>()
  for at, move in moves {
    if not left_out.has(at) { rest.push(move) }
  }

  rest
}

// The best safe draft that leaves out some moves that aren't worth their visits, if there is one.
// Its excess has to be under the ceiling.
fn shortened(draft: Draft, circuit: Circuit, needed: Gain, ceiling: F64) -> Draft? {
  claim if result is some(shorter) { shorter.moves.size < draft.moves.size }
  claim if result is some(shorter) {
    every move in shorter.moves { draft.moves.has(move) }
  }

  whole = draft.estimate(circuit)
  still_outside = Set.of(customers_outside(circuit.feeder, whole))
  forecast = forecast_for(draft, circuit, whole, needed, ceiling)
  for count in 1..=max_left_out {
    drafts: List<Draft?> = parallel.map(choices(count, 0, draft.moves.size), left_out => {
      if forecast is some(guess) and not guess.might_do_without(left_out) { return none }
      moves = leaving_out(draft.moves, left_out)
      after = Estimate(circuit, phases_after(circuit, moves)) catch _unsolved { return none }

      // One customer's cure isn't spare even if someone else would be inside without it.
      if not still_outside.has_all(Set.of(customers_outside(circuit.feeder, after))) { return none }
      score = score_of(circuit, after)
      if score.excess >= ceiling or gains_enough(score, draft.score, needed) { return none }

      draft_of_plan(try plan_if_safe(circuit, moves))
    })

    if drafts.filter_map(lean => lean).min_by(lean => lean.rank()) is some(best) { return best }
  }

  none
}

// With none, every way of leaving moves out has to be estimated.
fn forecast_for(
  draft: Draft,
  circuit: Circuit,
  whole: Estimate,
  needed: Gain,
  ceiling: F64,
) -> Forecast? {
  proved require identical(whole.circuit, circuit)

  if draft.moves.size <= max_short_plan { return none }
  bounds = UpperBounds {
    excess: min(draft.score.excess + needed.excess, ceiling),
    imbalance: draft.score.imbalance + needed.imbalance,
  }

  Forecast(circuit, draft.moves, whole, bounds) catch _unsolved { return none }
}

// The best draft of its length may owe its place to a sliver of excess, from a move that does
// nothing else.
fn without_spare_moves(draft: Draft, circuit: Circuit, needed: Gain, ceiling: F64) -> Draft {
  claim result.moves.size <= draft.moves.size
  claim every move in result.moves { draft.moves.has(move) }

  shorter = shortened(draft, circuit, needed, ceiling) else return draft
  without_spare_moves(shorter, circuit, needed, ceiling)
}

// Adds moves that bring customers inside the limits, for as long as there's one that's allowed. The
// beam can't be relied on for those, since it may not hold this draft. Each round leaves fewer
// customers outside, so this ends.
fn with_cures(
  draft: Draft,
  circuit: Circuit,
  allowance: Allowance,
  max_moves: Size,
  needed: Gain,
  ceiling: F64,
) -> Draft {
  claim if draft.moves.size <= max_moves { result.moves.size <= max_moves }
  claim if allowance.permits(circuit.feeder, draft.moves) {
    allowance.permits(circuit.feeder, result.moves)
  }

  if draft.moves.size >= max_moves or draft.score.outside == 0 { return draft }
  cures = draft.extensions(circuit, allowance).filter(longer => longer.cures > draft.cures)
  cured = cures.min_by(longer => longer.rank()) else return draft
  lean = without_spare_moves(cured, circuit, needed, ceiling)
  proof fewer_moves_cut_no_more(circuit.feeder, lean.moves, cured.moves, circuit.feeder.taps.size)
  with_cures(lean, circuit, allowance, max_moves, needed, ceiling)
}

// How many more customers a draft may cut off, up to the most that its next moves could use.
fn cuts_left(draft: Draft, feeder: Feeder, allowance: Allowance, usable: Int) -> Int {
  most = allowance.max_cuts else return usable
  min(most - count_cuts(feeder, draft.moves), usable)
}

// A draft is kept unless `width` better ones have as many cuts left. Otherwise large spurs would
// fill the beam with drafts that can't afford another move. Any cuts beyond `usable_soon` only
// serve an unusually long plan, so it's enough to keep the best draft that has them.
//
// The same moves in another order score the same. The sort is stable, so the order that's kept is
// the one that was best before its last move.
fn best_distinct(
  circuit: Circuit,
  ranked: [Draft],
  width: Width,
  usable_soon: Int,
  cuts_left: fn(Draft) -> Int,
) -> List<Draft> {
  claim every kept in result {
    any draft in ranked { draft.moves == kept.moves }
  }

  var beam = List<Draft>(), seen = Set<List<Phase>>()
  var counts_by_cuts_left = Map<Int, Int>()
  for draft in ranked {
    left = cuts_left(draft)
    var rivals = 0
    for other_left, count in counts_by_cuts_left {
      if other_left >= min(left, usable_soon) { rivals += count }
    }

    has_most_left = counts_by_cuts_left.all((other_left, _) => other_left < left)
    if rivals >= width and not has_most_left { continue }
    phases = phases_after(circuit, draft.moves)
    if seen.has(phases) { continue }
    seen.add(phases)
    counts_by_cuts_left.increment(left)
    beam.push(draft)
  }

  beam
}

// `max_moves` must only decide where the search stops. Then it passes through the plan for each
// smaller number, and can measure its own against them.
fn propose(unmoved: Plan, max_moves: Size, width: Width, allowance: Allowance) -> List<Move> {
  proved require unmoved.moves.is_empty()
  claim result.size <= max_moves and moves_nobody_twice(result)
  claim allowance.permits(unmoved.circuit.feeder, result)

  circuit = unmoved.circuit
  var best = draft_of_plan(unmoved)
  needed = gain_needed(circuit, best.score)
  feeder = circuit.feeder
  targets = allowance.targets(feeder)
  largest_cut = targets.map(target => feeder.taps_of(target).size).max() else return []
  var beam: List<Draft> = [best]
  var ceiling = F64.infinity()
  for length in 0..min(max_moves, targets.size) {
    invariant best.moves.size <= length and every draft in beam { draft.moves.size == length }
    invariant allowance.permits(feeder, best.moves)
    invariant every draft in beam { allowance.permits(feeder, draft.moves) }

    // `best` is the plan for `length` moves, and no later one may be a move's worth behind it.
    ceiling = min(ceiling, best.score.excess + needed.excess)

    var ranked = beam.flat_map(draft => draft.extensions(circuit, allowance))
    ranked.sort_by(draft => draft.rank())
    earlier = copy best.moves
    for draft in ranked {
      invariant allowance.permits(feeder, best.moves)

      if not earns_its_extra_moves(draft, best, needed) { continue }
      lean = without_spare_moves(draft, circuit, needed, ceiling)
      proof fewer_moves_cut_no_more(feeder, lean.moves, draft.moves, feeder.taps.size)
      if ends_better(lean, best, needed) { best = lean }
      if best.moves.size > length { break }
    }

    // A plan that had room for a cure last time, and hasn't changed, still has none.
    if best.moves != earlier or earlier.size == length {
      best = with_cures(best, circuit, allowance, length + 1, needed, ceiling)
    }

    // Cuts left count as far as could follow a usual plan's first move. They count in full only for
    // the rest of a usual plan, or else for one more move.
    usable = min(usual_moves - 1, targets.size - length - 1) * largest_cut
    usable_soon = max(usual_moves - length - 1, 1) * largest_cut
    beam = best_distinct(circuit, ranked, width, usable_soon, draft => {
      cuts_left(draft, feeder, allowance, usable)
    })
  }

  best.moves
}

// `width` is how many plans of each length are kept to build on. A limit on cuts may add more.
pub fn find_plan(
  take circuit: Circuit,
  max_moves: Size,
  width: Width,
  allowance: Allowance = Allowance {},
) -> Plan {
  claim if succeeds { identical(result.circuit, old circuit) }
  claim if succeeds {
    result.moves.size <= max_moves and moves_nobody_twice(result.moves)
  }

  claim if succeeds { allowance.permits(result.circuit.feeder, result.moves) }

  var plan = Plan(circuit)
  moves = propose(plan, max_moves, width, allowance)
  for at, move in moves {
    invariant plan.moves == moves[..at]

    plan.add(move) catch _ { panic("the search only proposes moves that it has tried") }
  }

  plan
}
