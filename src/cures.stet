// Adds the moves that bring customers inside the limits. The beam can't be relied on for those,
// since it may not hold the draft that was chosen.
import ./allowance { Allowance }
import ./draft { Draft }
import ./plan { Move }
import ./spare_moves { Pruner }

pub type CureFinder {
  pub readonly allowance: Allowance,
  // The last moves that no cure could follow. The search often brings the same draft again.
  dead_end: List<Move>? = none,
}

pub fn CureFinder.new(allowance: Allowance) -> CureFinder { CureFinder { allowance } }

// Adds cures for as long as one is allowed, and drops any moves that they make spare. Each round
// leaves fewer customers outside, so this ends.
pub fn CureFinder.with_cures(edit self, draft: Draft, max_moves: Size, pruner: Pruner) -> Draft {
  spec feeder = pruner.circuit.feeder

  claim @allowance == old @allowance
  claim if draft.moves.size <= max_moves { result.moves.size <= max_moves }
  claim if @allowance.permits(feeder, draft.moves) { @allowance.permits(feeder, result.moves) }

  if draft.moves.size >= max_moves or draft.score.outside == 0 { return draft }
  if @dead_end == draft.moves { return draft }
  cures = draft.extensions(pruner.circuit, @allowance).filter(longer => longer.cures > draft.cures)
  cured = cures.min_by(longer => longer.rank()) else {
    @dead_end = copy draft.moves
    return draft
  }

  @with_cures(pruner.without_spare_moves(cured), max_moves, pruner)
}
