// A beam search for a short plan. It grows the most promising plans by one safe move at a time. A
// plan that got worse can stay in the beam, which is how the first half of a swap survives.
import ./allowance { Allowance, moves_nobody_twice }
import ./circuit { Circuit }
import ./cures { CureFinder }
import ./cuts { count_cuts, fewer_moves_cut_no_more }
import ./draft { Draft, draft_of_plan }
import ./feeder { Feeder, Phase }
import ./plan { Move, Plan, phases_after }
import ./spare_moves { Pruner }
import ./worth { earns_its_extra_moves, ends_better, gain_needed }

pub type Width = Int where it >= 1

// The most moves that a plan has, unless the electrician says otherwise.
pub const usual_moves = 4

// How many more customers a draft may cut off, up to the most that its next moves could use.
fn cuts_left(draft: Draft, feeder: Feeder, allowance: Allowance, usable: Int) -> Int {
  most = allowance.max_cuts else return usable
  min(most - count_cuts(feeder, draft.moves), usable)
}

// A draft is kept unless `width` better ones have as many cuts left. Otherwise large spurs would
// fill the beam with drafts that can't afford another move. Any cuts beyond `usable_soon` only
// serve an unusually long plan, so it's enough to keep the best draft that has them.
//
// The same moves in another order score the same. The sort is stable, so the order that's kept is
// the one that was best before its last move.
fn best_distinct(
  circuit: Circuit,
  ranked: [Draft],
  width: Width,
  usable_soon: Int,
  cuts_left: fn(Draft) -> Int,
) -> List<Draft> {
  claim every kept in result {
    any draft in ranked { draft.moves == kept.moves }
  }

  var beam = List<Draft>(), seen = Set<List<Phase>>()
  var counts_by_cuts_left = Map<Int, Int>()
  for draft in ranked {
    left = cuts_left(draft)
    var rivals = 0
    for other_left, count in counts_by_cuts_left {
      if other_left >= min(left, usable_soon) { rivals += count }
    }

    has_most_left = counts_by_cuts_left.all((other_left, _) => other_left < left)
    if rivals >= width and not has_most_left { continue }
    phases = phases_after(circuit, draft.moves)
    if seen.has(phases) { continue }
    seen.add(phases)
    counts_by_cuts_left.increment(left)
    beam.push(draft)
  }

  beam
}

// `max_moves` must only decide where the search stops. Then it passes through the plan for each
// smaller number, and can measure its own against them.
fn propose(unmoved: Plan, max_moves: Size, width: Width, allowance: Allowance) -> List<Move> {
  proved require unmoved.moves.is_empty()
  claim result.size <= max_moves and moves_nobody_twice(result)
  claim allowance.permits(unmoved.circuit.feeder, result)

  circuit = unmoved.circuit
  var best = draft_of_plan(unmoved)
  needed = gain_needed(circuit, best.score)
  feeder = circuit.feeder
  targets = allowance.targets(feeder)
  largest_cut = targets.map(target => feeder.taps_of(target).size).max() else return []
  var beam: List<Draft> = [best]
  var cure_finder = CureFinder(allowance)
  var pruner = Pruner { circuit, needed }
  for length in 0..min(max_moves, targets.size) {
    invariant best.moves.size <= length and every draft in beam { draft.moves.size == length }
    invariant allowance.permits(feeder, best.moves)
    invariant every draft in beam { allowance.permits(feeder, draft.moves) }

    // `best` is the plan for `length` moves, and no later one may be a move's worth behind it.
    pruner.stay_close_to(best)

    var ranked = beam.flat_map(draft => draft.extensions(circuit, allowance))
    ranked.sort_by(draft => draft.rank())
    for draft in ranked {
      invariant allowance.permits(feeder, best.moves)

      if not earns_its_extra_moves(draft, best, needed) { continue }
      lean = pruner.without_spare_moves(draft)
      proof fewer_moves_cut_no_more(feeder, lean.moves, draft.moves, feeder.taps.size)
      if ends_better(lean, best, needed) { best = lean }
      if best.moves.size > length { break }
    }

    best = cure_finder.with_cures(best, length + 1, pruner)

    // Cuts left count as far as could follow a usual plan's first move. They count in full only for
    // the rest of a usual plan, or else for one more move.
    usable = min(usual_moves - 1, targets.size - length - 1) * largest_cut
    usable_soon = max(usual_moves - length - 1, 1) * largest_cut
    beam = best_distinct(circuit, ranked, width, usable_soon, draft => {
      cuts_left(draft, feeder, allowance, usable)
    })
  }

  best.moves
}

// `width` is how many plans of each length are kept to build on. A limit on cuts may add more.
pub fn find_plan(
  take circuit: Circuit,
  max_moves: Size,
  width: Width,
  allowance: Allowance = Allowance {},
) -> Plan {
  claim if succeeds { identical(result.circuit, old circuit) }
  claim if succeeds {
    result.moves.size <= max_moves and moves_nobody_twice(result.moves)
  }

  claim if succeeds { allowance.permits(result.circuit.feeder, result.moves) }

  var plan = Plan(circuit)
  moves = propose(plan, max_moves, width, allowance)
  for at, move in moves {
    invariant plan.moves == moves[..at]

    plan.add(move) catch _ { panic("the search only proposes moves that it has tried") }
  }

  plan
}
