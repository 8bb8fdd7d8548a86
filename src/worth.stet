// What a move has to gain to be worth the electrician's visit. NOTES.md gives the rules.
import ./circuit { Circuit }
import ./draft { Draft, Score }

// The share of the starting excess or imbalance that makes a move worth a visit.
const worthwhile_share = 0.05

// In volts or amps. It keeps a feeder that's nearly perfect from getting a plan.
const smallest_gain = 0.1

pub data Gain { excess: F64, imbalance: F64 }

// What each move has to gain. Among many customers no one move can do much, so there it's enough to
// gain an average customer's share.
pub fn gain_needed(circuit: Circuit, start: Score) -> Gain {
  share = min(worthwhile_share, 1.0 / F64(circuit.feeder.taps.size))
  Gain {
    excess: max(start.excess * share, smallest_gain),
    imbalance: max(start.imbalance * share, smallest_gain),
  }
}

// Whether getting from one score to another gains enough for that many visits.
pub fn gains_enough(from: Score, to: Score, needed: Gain, visits: Int = 1) -> Bool {
  volts_gained = from.excess - to.excess
  amps_gained = from.imbalance - to.imbalance
  brings_everyone_inside = to.excess == 0.0 and volts_gained > 0.0

  brings_everyone_inside
    or volts_gained >= needed.excess * F64(visits)
    or amps_gained >= needed.imbalance * F64(visits)
}

// Whether the longer draft gains enough for each move that it has beyond the shorter one's. A cure
// needs to gain nothing, unless the shorter draft has as many customers inside without it.
pub fn earns_its_extra_moves(longer: Draft, shorter: Draft, needed: Gain) -> Bool {
  extra_cures = if longer.score.outside < shorter.score.outside {
    max(longer.cures - shorter.cures, 0)
  } else {
    0
  }

  visits = longer.moves.size - shorter.moves.size - extra_cures
  longer.score.excess <= shorter.score.excess
    and gains_enough(shorter.score, longer.score, needed, visits)
}

// Whether one draft leaves the feeder better than another does, however many moves each takes. It
// may rank behind, if it's only a sliver behind on excess, a visit's worth ahead on balance, and
// leaves no more customers outside.
pub fn ends_better(one: Draft, other: Draft, needed: Gain) -> Bool {
  one.rank() < other.rank()
    or (one.score.outside <= other.score.outside
      and gains_enough(other.score, one.score, needed)
      and not gains_enough(one.score, other.score, needed))
}
