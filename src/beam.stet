// The most promising drafts of one length, which grow by one safe move at a time. A draft that got
// worse can stay in the beam, which is how the first half of a swap survives.
import ./allowance { Allowance }
import ./circuit { Circuit }
import ./cuts { count_cuts }
import ./draft { Draft, draft_of_plan }
import ./feeder { Phase }
import ./plan { Plan, phases_after }

// How many drafts of each length are kept to build on. A limit on cuts may add more.
pub type Width = Int where it >= 1

// This is the default for --moves, and it also shapes the beam. Under a limit on cuts, the beam
// provides in full for a plan of this length, so changing it changes some plans and their speed.
// The beam can't go by --moves itself, since that must only decide where the search stops.
pub const usual_moves = 4

pub type Beam {
  pub readonly circuit: read Circuit,
  pub readonly allowance: Allowance,
  pub readonly length: Size,      // the number of moves in each draft
  pub readonly max_length: Size,  // the number of services and spurs that may move
  largest_cut: Size,              // the most customers that one move cuts off
  width: Width,
  drafts: List<Draft>,
}
  claim every draft in @drafts {
    draft.moves.size == @length and @allowance.permits(@circuit.feeder, draft.moves)
  }

pub fn Beam.new(unmoved: Plan, width: Width, allowance: Allowance) -> Beam {
  proved require unmoved.moves.is_empty()

  feeder = unmoved.circuit.feeder
  targets = allowance.targets(feeder)
  Beam {
    circuit: unmoved.circuit,
    allowance,
    length: 0,
    max_length: targets.size,
    largest_cut: targets.map(target => feeder.taps_of(target).size).max() else 0,
    width,
    drafts: [draft_of_plan(unmoved)],
  }
}

// Returns every safe way to add a move to a draft, best first, and keeps the most promising.
pub fn Beam.grow(edit self) -> List<Draft> {
  claim @length == old @length + 1
  claim every draft in result {
    draft.moves.size == @length and @allowance.permits(@circuit.feeder, draft.moves)
  }

  var ranked = @drafts.flat_map(draft => draft.extensions(@circuit, @allowance))
  ranked.sort_by(draft => draft.rank())
  @drafts = @worth_keeping(ranked)
  @length += 1
  ranked
}

// The same moves in another order score the same, so only the first such draft is kept. The sort is
// stable, so that's the order that was best before its last move.
fn Beam.worth_keeping(self, ranked: [Draft]) -> List<Draft> {
  claim every kept in result {
    any draft in ranked { draft.moves == kept.moves }
  }

  var kept = List<Draft>(), seen = Set<List<Phase>>()
  var counts_by_cuts_left = Map<Int, Int>()
  for draft in ranked {
    cuts_left = @cuts_left(draft)
    if not @has_room_for(draft, cuts_left, counts_by_cuts_left) { continue }
    phases = phases_after(@circuit, draft.moves)
    if seen.has(phases) { continue }
    seen.add(phases)
    counts_by_cuts_left.increment(cuts_left)
    kept.push(draft)
  }

  kept
}

// How many more customers a draft may cut off, counting only as many as could follow a usual plan's
// first move. With no limit on cuts, that's the same for every draft in the beam.
fn Beam.cuts_left(self, draft: Draft) -> Int {
  usable = min(usual_moves - 1, @max_length - draft.moves.size) * @largest_cut
  most = @allowance.max_cuts else return usable
  min(most - count_cuts(@circuit.feeder, draft.moves), usable)
}

// There's room for a draft unless `width` better ones have as many cuts left. Otherwise large spurs
// would fill the beam with drafts that can't afford another move. That goes for the cuts that the
// rest of a usual plan could use, or else one more move. Any beyond those only serve an unusually
// long plan, so it's enough to keep the best draft that has them.
fn Beam.has_room_for(
  self,
  draft: Draft,
  cuts_left: Int,
  counts_by_cuts_left: Map<Int, Int>,
) -> Bool {
  usable_soon = max(usual_moves - draft.moves.size, 1) * @largest_cut
  var rivals = 0
  for other_left, count in counts_by_cuts_left {
    if other_left >= min(cuts_left, usable_soon) { rivals += count }
  }

  rivals < @width or counts_by_cuts_left.all((other_left, _) => other_left < cuts_left)
}
