// The search for a short plan. A beam offers drafts that are one move longer each round, and the
// best so far gives way to one that earns its extra moves.
import ./allowance { Allowance, is_allowed_wherever, moves_nobody_twice }
import ./beam { Beam, Width }
import ./circuit { Circuit }
import ./cures { CureFinder }
import ./draft { Draft, draft_of_plan }
import ./plan { Move, Plan }
import ./spare_moves { Pruner }
import ./worth { earns_its_extra_moves, ends_better, gain_needed }

// Gives each longer draft, without its spare moves, the chance to replace the best so far.
fn consider(edit best: Draft, ranked: [Draft], pruner: Pruner) {
  spec feeder = pruner.circuit.feeder

  claim best.moves == (old best).moves or any draft in ranked {
    best.moves.size <= draft.moves.size and is_allowed_wherever(feeder, best.moves, draft.moves)
  }

  for draft in ranked {
    if not earns_its_extra_moves(draft, best, pruner.needed) { continue }
    lean = pruner.without_spare_moves(draft)
    if ends_better(lean, best, pruner.needed) { best = lean }

    // The rest are just as long, and rank behind.
    if best.moves.size == draft.moves.size { break }
  }
}

// `max_moves` must only decide where the search stops. Then each round ends with the plan for that
// many moves, and the pruner can keep every later plan close to those.
fn propose(unmoved: Plan, max_moves: Size, width: Width, allowance: Allowance) -> List<Move> {
  spec feeder = unmoved.circuit.feeder

  proved require unmoved.moves.is_empty()
  claim result.size <= max_moves and moves_nobody_twice(result)
  claim allowance.permits(feeder, result)

  circuit = unmoved.circuit
  var best = draft_of_plan(unmoved)
  var beam = Beam(unmoved, width, allowance)
  var pruner = Pruner { circuit, needed: gain_needed(circuit, best.score) }
  var cure_finder = CureFinder(allowance)
  while beam.length < min(max_moves, beam.max_length) {
    invariant best.moves.size <= beam.length <= max_moves and allowance.permits(feeder, best.moves)

    pruner.stay_close_to(best)
    ranked = beam.grow()
    consider(edit best, ranked, pruner)
    best = cure_finder.with_cures(best, beam.length, pruner)
  }

  best.moves
}

pub fn find_plan(
  take circuit: Circuit,
  max_moves: Size,
  width: Width,
  allowance: Allowance = Allowance {},
) -> Plan {
  claim if succeeds { identical(result.circuit, old circuit) }
  claim if succeeds {
    result.moves.size <= max_moves and moves_nobody_twice(result.moves)
  }

  claim if succeeds { allowance.permits(result.circuit.feeder, result.moves) }

  var plan = Plan(circuit)
  moves = propose(plan, max_moves, width, allowance)
  for at, move in moves {
    invariant plan.moves == moves[..at]

    plan.add(move) catch _ { panic("the search only proposes moves that it has tried") }
  }

  plan
}
