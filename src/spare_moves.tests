import ./allowance { Allowance }
import ./draft { Score }
import ./feeder { Phase }
import ./helpers { Choice, circuit_of, one_span, tempting_balance }
import ./search { find_plan }
import ./search_helpers { a_moves_worth, final_score }
import ./worth { gain_needed }

// ---- Dropping moves from one draft ----

fn ways_to_leave_out(moves: [Move], count: Size) -> List<List<Move>> {
  choices(count, 0, moves.size).map(left_out => leaving_out(moves, left_out))
}

test "moves are left out in every way, and the rest keep their order" {
  [x, y, z] =
    List.filled_by(3, tap => Move { target: :service(tap), to: :b }) else panic("there are three")
  expect ways_to_leave_out([x, y, z], 1) == [[y, z], [x, z], [x, y]]
  expect ways_to_leave_out([x, y, z], 2) == [[z], [y], [x]]
  expect ways_to_leave_out([x, y, z], 3) == [[]] and ways_to_leave_out([x], 2).is_empty()
}

test "a move that gains little is kept if the next one isn't safe without it" {
  // With the pump still on B, the barn's move would take both of them to 215.1 V at dusk. The
  // cabin is always low, so that no move can claim to bring the last customer inside.
  customers = ["farm end A 1 2 0", "barn end A 1 2 1.2", "pump end B 1 0 2"]
  lane = "span tx lane A w 1\ncustomer cabin lane A 1 4.2 4.2"
  circuit = circuit_of(one_span("216 253", "dawn dusk", customers) + lane)
  moves = [Move { target: :service(2), to: :c }, Move { target: :service(1), to: :b }]
  draft = draft_of_plan(plan_if_safe(circuit, moves) else panic("that order is safe"))
  pruner = Pruner { circuit, needed: Gain { excess: 5.0, imbalance: 99.0 } }
  expect pruner.without_spare_moves(draft).moves == moves
}

test "a swap or a ring that gains nothing is dropped, though no part of it could be" {
  circuit = circuit_of(one_span("180 260", "noon", ["x end A 1 2", "y end B 1 2", "z end C 1 2"]))
  phases: List<Phase> = each([:b, :a], [:b, :c, :a])
  moves = List.filled_by(phases.size, tap => Move { target: :service(tap), to: phases[tap] })
  draft = draft_of_plan(plan_if_safe(circuit, moves) else panic("the limits are wide"))
  pruner = Pruner { circuit, needed: Gain { excess: 0.1, imbalance: 0.1 } }
  expect pruner.without_spare_moves(draft).moves.is_empty()
}

test "a ring that gains nothing is dropped from a long plan" {
  // Eight moves spread out twelve equal houses, and three more take one from each phase to the
  // next.
  houses = List.filled_by(12, at => "house{at} end A 1 0.3")
  ring = ["x end A 1 0.2", "y end B 1 0.2", "z end C 1 0.2"]
  circuit = circuit_of(one_span("180 260", "noon", houses.map(line => line[..]) + ring))
  useful = List.filled_by(8, tap => Move { target: :service(tap), to: Phase.all[1 + tap % 2] })
  spare = List.filled_by(3, at => Move { target: :service(12 + at), to: Phase.all[(at + 1) % 3] })
  draft = draft_of_plan(plan_if_safe(circuit, useful + spare) else panic("the limits are wide"))
  pruner = Pruner { circuit, needed: Gain { excess: 0.1, imbalance: 0.1 } }
  expect pruner.without_spare_moves(draft).moves == useful
}

test "a move that's otherwise spare is kept if the plan would fall too far behind without it" {
  circuit = circuit_of(tempting_balance)
  plan = find_plan(circuit, 3, 50, Allowance { may_move_spurs: true })
  needed = gain_needed(circuit, score_of(circuit, plan.stages[0]))
  lean = Pruner { circuit, needed }.without_spare_moves(draft_of_plan(plan))
  expect plan.moves.size == 3 and lean.moves.size == 2 and lean.score.excess.is_near(3.21, 0.005)
}

// ---- The plans that the search finds ----

// No plan can bring the farm inside the limits, but any load that leaves phase A at dawn helps it a
// little.
fn with_dim_farm(customers: [Text]) -> Circuit {
  var text = """
    source tx 240
    limits 225 255
    times dawn dusk
    wire main 0.25 0.27 0.4 0.3
    wire spur 0.6 0.3 0.7 0.3
    span tx end ABC main 0.2
    span end far A spur 3
    customer farm far A 1 1.5 0
    """
  for customer in customers { text.add("\ncustomer {customer}") }
  circuit_of(text)
}

test "a plan doesn't end with a move that gains too little over the stage before it" {
  // Moving the shed next would gain 0.5 V, where 0.74 V is needed, and add 8 A to the imbalance.
  circuit = with_dim_farm(["barn end A 1 1 5", "shed end A 1 0.5 2", "house end C 1 0.5 5"])
  expect find_plan(circuit, 4, 50).moves == [Move { target: :service(1), to: :b }]
}

test "a move that's worth a visit is kept when a longer plan turns out to be all spare" {
  // Moving the shed and the barn to C gains 1.1 V, but neither gains the 0.73 V that's needed.
  circuit = with_dim_farm(["shed end A 1 0.5 2", "barn end A 1 0.5 2", "house end C 1 0.5 5"])
  expect find_plan(circuit, 4, 50).moves == [Move { target: :service(1), to: :b }]
}

data DrawnHouse { phase: Choice, dawn: Choice, dusk: Choice }

fn houses_with_dim_farm(houses: [DrawnHouse]) -> Circuit {
  phases = [Phase.a, :a, :a, :b, :b, :c, :c]
  with_dim_farm(List.filled_by(houses.size, at => {
    house = houses[at]
    "house{at} end {phases[house.phase].letter} 1 {F64(house.dawn) / 8.0} {house.dusk}"
  }))
}

// This is for a feeder where someone stays outside the limits.
fn is_worth_a_visit(start: Score, from: Score, to: Score) -> Bool {
  from.excess - to.excess >= a_moves_worth(start.excess)
    or from.imbalance - to.imbalance >= a_moves_worth(start.imbalance)
}

test "whichever moves are left out of a plan, it's unsafe or costs too much" (
  houses: [DrawnHouse; 7],
) {
  circuit = houses_with_dim_farm(houses)
  plan = find_plan(circuit, 4, 50)
  start = score_of(circuit, plan.stages[0])

  // A move is kept sooner than fall a move's worth of excess behind a plan with fewer allowed.
  fewer = List.filled_by(4, max_moves => final_score(find_plan(circuit, max_moves, 50)).excess)
  ceiling = (fewer.min() else panic("there are four")) + a_moves_worth(start.excess)

  // Each bit of `kept` stands for a move.
  for kept in 0..(1 << plan.moves.size) - 1 {
    var moves = List<Move>()
    for at, move in plan.moves {
      if (kept >> at) & 1 == 1 { moves.push(move) }
    }

    shorter = plan_if_safe(circuit, moves) else continue
    without = final_score(shorter)
    expect is_worth_a_visit(start, without, final_score(plan)) or without.excess >= ceiling
  }
}
