import ./feeder { Phase, Target }
import ./estimate
import ./helpers {
  Choice, DrawnCustomer, DrawnFeeder, DrawnRoad, circuit_of, is_surely_carried, one_span, road,
}

// Each move is a customer's name, and the phase that they go to.
fn plan_with_moves(text: Str, moves: [(Str, Phase)]) -> Plan {
  var plan = Plan(circuit_of(text))
  for (name, to) in moves {
    feeder = plan.circuit.feeder
    tap = feeder.taps.find_where(tap => tap.customer == name) else panic("no such customer")
    plan.add(Move { target: feeder.target_of(tap), to })
  }

  plan
}

// A spur goes by the name of its first customer.
fn names(plan: Plan) -> Text {
  feeder = plan.circuit.feeder
  plan.moves.map(move => feeder.taps[feeder.taps_of(move.target)[0]].customer).join(" ")
}

// The road goes from tx to end, and then to far.
fn two_spans(limits: Str, customers: [Str]) -> Text {
  lines = customers.map(customer => "customer {customer}\n").join("")
  one_span(limits, "dawn dusk", []) + "span end far ABC w 0.01\n" + lines
}

test "a plan with no moves or one is left as it is" {
  moves: List<(Str, Phase)> = each([], [("Dairy", :b)])
  plan = plan_with_moves(road, moves)
  expect arrange(plan).moves == plan.moves
}

test "a spur's move is at its take-off pole, and moves at one pole keep their order" {
  text = road.replace("216 253", "100 300") + "customer Hall p1 A 1 1 1\ncustomer Hut tx A 1 1 1"
  (first, second) = each(("Hall", "Dairy"), ("Dairy", "Hall"))
  plan =
    plan_with_moves(text, [("Quarry", :b), (first, :c), ("Tanaka", :a), (second, :c), ("Hut", :b)])
  expect names(arrange(plan)) == "Hut {first} {second} Quarry Tanaka"
}

// With the pump still on B, the barn's move would take both of them to about 215 V at dusk.
const needs_room: List<Str> = ["farm end A 1 2 0", "barn end A 1 2 1.2", "pump far B 1 0 2"]

test "a move stays ahead of a nearer one that would harm someone without it" {
  (limits, expected) = each(("216 253", "pump barn"), ("200 253", "barn pump"))
  plan = plan_with_moves(two_spans(limits, needs_room), [("pump", :c), ("barn", :b)])
  expect names(arrange(plan)) == expected
}

test "the moves around two that can't be exchanged are put in road order, if the drive is no longer" {
  text = two_spans("216 253", needs_room + ["hut tx A 1 1 1"]) + """
    span far gate ABC w 0.01
    customer lamp gate A 1 0 0
    """
  zigzag = plan_with_moves(text, [("lamp", :c), ("pump", :c), ("hut", :b), ("barn", :b)])
  expect names(arrange(zigzag)) == "hut pump barn lamp"

  // That order is 2.06 km, and this one is only 2.04 km.
  out_and_back = plan_with_moves(text, [("lamp", :c), ("pump", :c), ("barn", :b), ("hut", :b)])
  expect names(arrange(out_and_back)) == "pump lamp barn hut"
}

test "road order isn't used if one of its stages can't be solved" {
  text = two_spans("1 400", ["farm far A 1 7 0", "barn end B 1 7 0"])
  plan = plan_with_moves(text, [("farm", :c), ("barn", :a)])
  expect plan_with_moves(text, [("barn", :a)]) fails :unsolved
  expect names(arrange(plan)) == "farm barn"
}

// README.md's road order, with no sorting: the moves at a pole, then all beyond each span in turn.
fn met_from(feeder: Feeder, pole: Size, moves: [Move]) -> List<Move> {
  var met = moves.filter(move => feeder.pole_of(move.target) == pole)
  for next, beyond in feeder.poles {
    if beyond.span?.from == pole { met.append(met_from(feeder, next, moves)) }
  }

  met
}

// Every span that's driven from the source to each move in turn, and home again, by its far pole.
fn spans_driven(feeder: Feeder, moves: [Move]) -> List<Size> {
  var spans = List<Size>(), here = feeder.route_to(0)
  for pole in moves.map(move => feeder.pole_of(move.target)) + [0] {
    there = feeder.route_to(pole)
    spans += here.filter(far => not there.has(far)) + there.filter(far => not here.has(far))
    here = there
  }

  spans.sorted()
}

// In metres, which are whole for every span in these tests.
fn drive(feeder: Feeder, moves: [Move]) -> F64 {
  spans_driven(feeder, moves)
    .sum(far => ((feeder.poles[far].span?.length else 0.0) * 1000.0).round())
}

data DrawnMove { tap: Choice, to: Choice }

// The plan has whichever of the drawn moves are safe, however little they help.
fn check_any_plan(text: Str, drawn_moves: [DrawnMove]) {
  circuit = circuit_of(text)
  feeder = circuit.feeder
  var plan = Plan(circuit) catch estimate.Unsolved { reason: :not_settled, .. } {
    expect not is_surely_carried(circuit)
    return
  }

  for drawn in drawn_moves {
    target = feeder.target_of(drawn.tap % feeder.taps.size)
    if plan.moves.any(move => move.target == target) { continue }
    plan.add(Move { target, to: Phase.all[drawn.to % 3] }) catch _refusal {}
  }

  arranged = arrange(plan)
  moves = arranged.moves
  in_road_order = met_from(feeder, 0, plan.moves)
  if plan_if_safe(circuit, in_road_order) is not none { expect moves == in_road_order }

  expect is_in_road_order(arranged) == (moves == in_road_order)
  expect drive(feeder, moves) <= drive(feeder, plan.moves)
  expect round_trip(feeder, plan.moves).is_near(drive(feeder, plan.moves) / 1000.0, 1e-9)

  // It has the same moves, in the same order at each pole, and they end the same way.
  expect met_from(feeder, 0, moves) == in_road_order
  expect arranged.stages[moves.size].readings == plan.stages[moves.size].readings

  for end in 0..=moves.size {
    for start in 0..end {
      other = moves[..start] + met_from(feeder, 0, moves[start..end]) + moves[end..]

      // Rounding may count against a drive that's just as long over other spans.
      is_short_enough = drive(feeder, other) < drive(feeder, plan.moves)
        or spans_driven(feeder, other) == spans_driven(feeder, plan.moves)
      if is_short_enough {
        expect other == moves or plan_if_safe(circuit, other) is none
      }
    }
  }
}

test "a plan keeps its moves, and leaves road order only where that's unsafe or longer" (
  drawn: DrawnFeeder,
  moves: [DrawnMove; 20],
) {
  check_any_plan(drawn.text(), moves)
}

test "a plan with spurs leaves road order only where that's unsafe or longer" (
  drawn: DrawnRoad,
  moves: [DrawnMove; 20],
) {
  check_any_plan(drawn.text(), moves)
}

// The limits are tight and the road is straight, so moves often have to wait for a farther one.
test "a plan on a crowded road leaves road order only where that's unsafe or longer" (
  customers: [DrawnCustomer; 7],
  moves: [DrawnMove; 30],
) {
  var text = "source p0 240\nlimits 226 246\ntimes milking\nwire w 0.25 0.27 0.32 0.28\n"
  for pole in 0..4 { text.add("span p{pole} p{pole + 1} ABC w 0.1\n") }
  for at, customer in customers {
    phase = Phase.all[(at + customer.phase) % 3].letter
    text.add(
      "customer c{at} p{(at + customer.pole) % 4 + 1} {phase} 0.95 {customer.loads[0] + 3}\n"
    )
  }

  check_any_plan(text, moves)
}
