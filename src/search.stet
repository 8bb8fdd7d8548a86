// A beam search for a short plan. It grows the most promising plans by one safe move at a time. A
// plan that got worse can stay in the beam, which is how the first half of a swap survives.
import parallel
import ./circuit { Circuit }
import ./cuts { a_move_adds_its_own, count_cuts, fewer_moves_cut_no_more, number_cut_off }
import ./estimate { Estimate }
import ./feeder { Feeder, Phase, Target }
import ./plan { Move, Plan, plan_if_safe, try_move }

pub type Width = Int where it >= 1

// What the electrician lets a plan do.
pub data Allowance {
  may_move_spurs: Bool = false,
  max_cuts: Size? = none,  // the most customers that the whole plan may cut off
}

pub spec fn Allowance.permits(self, feeder: Feeder, moves: [Move]) -> Bool {
  (@may_move_spurs or every move in moves { move.target is :service(_) }) and match @max_cuts {
    some(most) => number_cut_off(feeder, moves, feeder.taps.size) <= most
    none => true
  }
}

// The share of the starting excess or imbalance that makes a move worth a visit.
const worthwhile_share = 0.05

// In volts or amps. It keeps a feeder that's nearly perfect from getting a plan.
const smallest_gain = 0.1

// Moves can be spare together though none is alone, as in a swap, or a ring through all three
// phases.
const max_left_out = 3

// Lower is better, and the excess over the voltage limits comes first.
data Score { excess: F64, imbalance: F64 }

type Draft { moves: List<Move>, score: Score }
  claim moves_nobody_twice(@moves)

pub spec fn moves_nobody_twice(moves: [Move]) -> Bool {
  every later in 0..moves.size {
    every earlier in 0..later { moves[earlier].target != moves[later].target }
  }
}

fn score_of(circuit: Circuit, estimate: Estimate) -> Score {
  Score { excess: estimate.excess(circuit.feeder.limits), imbalance: estimate.imbalance(circuit) }
}

fn Draft.rank(self) -> (F64, F64) { (@score.excess, @score.imbalance) }

fn phases_after(circuit: Circuit, moves: [Move]) -> List<Phase> {
  var phases = circuit.starting_phases()
  for move in moves {
    for tap in circuit.feeder.taps_of(move.target) { phases[tap] = move.to }
  }

  phases
}

// What each move has to gain. Among many customers no one move can do much, so there it's enough to
// gain an average customer's share.
fn gain_needed(circuit: Circuit, start: Score) -> Score {
  share = min(worthwhile_share, 1.0 / F64(circuit.feeder.taps.size))
  Score {
    excess: max(start.excess * share, smallest_gain),
    imbalance: max(start.imbalance * share, smallest_gain),
  }
}

// Whether getting from `other` to this score pays for that many visits.
fn Score.pays_for(self, visits: Int, other: Score, needed: Score) -> Bool {
  volts_gained = other.excess - @excess
  amps_gained = other.imbalance - @imbalance
  brings_everyone_inside = @excess == 0.0 and volts_gained > 0.0

  brings_everyone_inside
    or volts_gained >= needed.excess * F64(visits)
    or amps_gained >= needed.imbalance * F64(visits)
}

// Whether this draft gains enough over a shorter one to pay for its extra moves.
fn Draft.is_worth_more_than(self, shorter: Draft, needed: Score) -> Bool {
  @score.excess <= shorter.score.excess
    and @score.pays_for(@moves.size - shorter.moves.size, shorter.score, needed)
}

// Every way to leave out `count` of the moves, with the rest in the same order.
fn leaving_out(moves: [Move], count: Size) -> List<List<Move>> {
  proved require moves_nobody_twice(moves)
  claim every way in result { way.size + count == moves.size and moves_nobody_twice(way) }
  claim every way in result {
    every move in way { moves.has(move) }
  }

  if count == 0 { return [copy moves] }
  var ways = List<List<Move>>()
  for at in 0..moves.size {
    for rest in leaving_out(moves[at + 1..], count - 1) { ways.push(moves[..at] + rest) }
  }

  ways
}

// The best safe draft that leaves out some moves that aren't worth their visits, if there is one.
fn Draft.shortened(self, circuit: Circuit, needed: Score) -> Draft? {
  claim if result is some(draft) { draft.moves.size < @moves.size }
  claim if result is some(draft) {
    every move in draft.moves { @moves.has(move) }
  }

  for count in 1..=max_left_out {
    var drafts = List<Draft>()
    for moves in leaving_out(@moves, count) {
      after = Estimate(circuit, phases_after(circuit, moves)) catch _unsolved { continue }
      score = score_of(circuit, after)
      if not @score.pays_for(1, score, needed) and plan_if_safe(circuit, moves) is not none {
        drafts.push(Draft { moves, score })
      }
    }

    if drafts.min_by(draft => draft.rank()) is some(best) { return best }
  }

  none
}

// The best draft of its length may owe its place to a sliver of excess, from a move that does
// nothing else.
fn Draft.without_spare_moves(self, circuit: Circuit, needed: Score) -> Draft {
  claim result.moves.size <= @moves.size
  claim every move in result.moves { @moves.has(move) }

  shorter = @shortened(circuit, needed) else return self
  shorter.without_spare_moves(circuit, needed)
}

// A draft that has lost its spare moves may rank below the best so far. It's still better if it's
// only a sliver behind on excess, and a visit's worth ahead on balance.
fn Draft.improves_on(self, best: Draft, needed: Score) -> Bool {
  @rank() < best.rank()
    or (@score.pays_for(1, best.score, needed) and not best.score.pays_for(1, @score, needed))
}

// The services and spurs to try, in the order of their first customers.
fn Allowance.targets(self, feeder: Feeder) -> List<Target> {
  claim @may_move_spurs or every target in result { target is :service(_) }

  targets = Set.of(List.filled_by(feeder.taps.size, tap => feeder.target_of(tap))).keys()
  targets.filter(target => @may_move_spurs or target is :service(_))
}

// Every move that may follow those that were made. Nobody is moved twice.
fn Allowance.next_moves(self, feeder: Feeder, made: [Move]) -> List<Move> {
  claim every move in result {
    every earlier in made { earlier.target != move.target }
  }

  claim if @permits(feeder, made) {
    every move in result { @permits(feeder, made + [move]) }
  }

  used = count_cuts(feeder, made)
  var moves = List<Move>()
  for target in @targets(feeder) {
    invariant if @permits(feeder, made) {
      every move in moves { @permits(feeder, made + [move]) }
    }

    if made.any(move => move.target == target) { continue }
    if @max_cuts is some(most) and used + feeder.taps_of(target).size > most { continue }
    for to in Phase.all {
      proof a_move_adds_its_own(feeder, made, Move { target, to }, feeder.taps.size)
      moves.push(Move { target, to })
    }
  }

  moves
}

// Every safe way to add a move to a draft.
fn Draft.extensions(self, circuit: Circuit, allowance: Allowance) -> List<Draft> {
  claim every draft in result { draft.moves.size == @moves.size + 1 }
  claim if allowance.permits(circuit.feeder, @moves) {
    every draft in result { allowance.permits(circuit.feeder, draft.moves) }
  }

  before = Estimate(circuit, phases_after(circuit, @moves)) catch _ {
    panic("a draft has been solved before")
  }

  moves = allowance.next_moves(circuit.feeder, @moves)
  drafts = parallel.map(moves, move => @extended(circuit, before, move))
  drafts.filter_map(draft => draft)
}

fn Draft.extended(self, circuit: Circuit, before: Estimate, move: Move) -> Draft? {
  proved require every made in @moves { made.target != move.target }
  claim if result is some(draft) { draft.moves == @moves + [move] }

  after = try_move(circuit, before, move) catch _refusal { return none }
  Draft { moves: @moves + [move], score: score_of(circuit, after) }
}

// How many more customers a draft may cut off, up to the most that its later moves could use.
fn Draft.cuts_left(self, feeder: Feeder, allowance: Allowance, usable: Int) -> Int {
  most = allowance.max_cuts else return usable
  min(most - count_cuts(feeder, @moves), usable)
}

// A draft is kept unless `width` better ones have as many cuts left. Otherwise large spurs would
// fill the beam with drafts that can't afford another move.
//
// The same moves in another order score the same. The sort is stable, so the order that's kept is
// the one that was best before its last move.
fn best_distinct(
  circuit: Circuit,
  ranked: [Draft],
  width: Width,
  cuts_left: fn(Draft) -> Int,
) -> List<Draft> {
  claim every kept in result {
    any draft in ranked { draft.moves == kept.moves }
  }

  var beam = List<Draft>(), seen = Set<List<Phase>>()
  var counts_by_cuts_left = Map<Int, Int>()
  for draft in ranked {
    left = cuts_left(draft)
    var rivals = 0
    for other_left, count in counts_by_cuts_left {
      if other_left >= left { rivals += count }
    }

    if rivals >= width { continue }
    phases = phases_after(circuit, draft.moves)
    if seen.has(phases) { continue }
    seen.add(phases)
    counts_by_cuts_left.increment(left)
    beam.push(draft)
  }

  beam
}

fn propose(
  circuit: Circuit,
  start: Score,
  max_moves: Size,
  width: Width,
  allowance: Allowance,
) -> List<Move> {
  claim result.size <= max_moves and moves_nobody_twice(result)
  claim allowance.permits(circuit.feeder, result)

  needed = gain_needed(circuit, start)
  feeder = circuit.feeder
  targets = allowance.targets(feeder)
  largest_cut = targets.map(target => feeder.taps_of(target).size).max() else return []
  var best = Draft { moves: [], score: start }
  var beam: List<Draft> = [best]
  for length in 0..max_moves {
    invariant best.moves.size <= length and every draft in beam { draft.moves.size == length }
    invariant allowance.permits(feeder, best.moves)
    invariant every draft in beam { allowance.permits(feeder, draft.moves) }

    var ranked = beam.flat_map(draft => draft.extensions(circuit, allowance))
    if ranked.is_empty() { break }
    ranked.sort_by(draft => draft.rank())
    for draft in ranked {
      invariant allowance.permits(feeder, best.moves)

      if not draft.is_worth_more_than(best, needed) { continue }
      lean = draft.without_spare_moves(circuit, needed)
      proof fewer_moves_cut_no_more(feeder, lean.moves, draft.moves, feeder.taps.size)
      if lean.improves_on(best, needed) { best = lean }
      if best.moves.size > length { break }
    }

    usable = (min(max_moves, targets.size) - length - 1) * largest_cut
    beam =
      best_distinct(circuit, ranked, width, draft => draft.cuts_left(feeder, allowance, usable))
  }

  best.moves
}

// `width` is how many plans of each length are kept to build on. A limit on cuts may add more.
pub fn find_plan(
  take circuit: Circuit,
  max_moves: Size,
  width: Width,
  allowance: Allowance = Allowance {},
) -> Plan {
  claim if succeeds { identical(result.circuit, old circuit) }
  claim if succeeds {
    result.moves.size <= max_moves and moves_nobody_twice(result.moves)
  }

  claim if succeeds { allowance.permits(result.circuit.feeder, result.moves) }

  var plan = Plan(circuit)
  start = score_of(plan.circuit, plan.stages[0])
  moves = propose(plan.circuit, start, max_moves, width, allowance)
  for at, move in moves {
    invariant plan.moves == moves[..at]

    plan.add(move) catch _ { panic("the search only proposes moves that it has tried") }
  }

  plan
}
