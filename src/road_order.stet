// Lists a plan's moves in the order that the electrician drives to them, as far as that's safe. One
// move may make room for another, so an order is only used if each of its stages passes the check.
import ./feeder { Feeder }
import ./plan { Move, Plan, plan_if_safe }

// The sort is stable, so moves at the same pole keep their order.
fn along_the_road(feeder: Feeder, moves: [Move]) -> List<Move> {
  moves.sorted_by(move => feeder.route_to(feeder.pole_of(move.target)))
}

// The plan with one more stretch of its list in road order, if that can be done safely. The longest
// comes first, so the whole list is tried before any part of it.
fn with_a_stretch_sorted(plan: Plan) -> Plan? {
  moves = plan.moves
  for size in reverse 2..=moves.size {
    for start in 0..=moves.size - size {
      end = start + size
      stretch = along_the_road(plan.circuit.feeder, moves[start..end])
      if stretch == moves[start..end] { continue }
      if plan_if_safe(plan.circuit, moves[..start] + stretch + moves[end..]) is some(sorted) {
        return sorted
      }
    }
  }

  none
}

// Each round leaves fewer pairs of moves out of road order, so this ends.
pub fn arrange(plan: Plan) -> Plan {
  sorted = with_a_stretch_sorted(plan) else return plan
  arrange(sorted)
}
