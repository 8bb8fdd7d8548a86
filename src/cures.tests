import ./feeder { Target }
import ./helpers { DrawnFeeder, DrawnRoad, circuit_of, is_surely_carried, one_span }
import ./plan { Plan, plan_if_safe }
import ./search { find_plan }
import ./search_helpers { DrawnOptions, all_drafts }

// Nothing can cure these houses, and beside their excess any other gain looks small.
fn with_trouble_elsewhere(text: Str) -> Text {
  houses = List.filled_by(6, at => "customer dim{at} away A 1 1.5 1.5\n")
  "{text}span p0 away A w 1\n{houses.join("")}keep dim0\n"
}

fn names_outside(plan: Plan) -> Set<Text> {
  feeder = plan.circuit.feeder
  var names = Set<Text>()
  for at, volts in plan.stages[plan.moves.size].readings {
    if not feeder.limits.has(volts) { names.add(feeder.taps[at % feeder.taps.size].customer) }
  }

  names
}

test "a cure is suggested however little it gains, and is never dropped as spare" {
  // Together the farm and the lamp get 210 V, and the farm alone gets 210.03 V. The two barns are
  // on a line of their own, and are inside the limits.
  text = one_span("210.01 253", "dawn dusk", ["farm end A 1 4.195 0", "lamp end A 1 0.005 0"]) + """
    span tx west ABC w 1
    customer barn west A 1 2 2
    customer byre west A 1 2 2
    keep farm byre

    """
  plan = find_plan(circuit_of(with_trouble_elsewhere(text.replace("tx", "p0"))), 4, each(1, 50))
  expect Set.of(plan.moves.map(move => move.target)) == Set.of([Target.service(1), :service(2)])
  expect names_outside(plan).all(name => name.starts_with("dim"))
}

test "a cure takes the place of a move that it makes spare" {
  // The hall's move takes off 1.22 V, where 1.07 V is needed, but only 0.78 V once the lane has
  // moved. The lane's takes off less, and brings the roof inside.
  circuit = circuit_of("""
    source tx 230
    limits 228 232
    times day night
    wire w 0.3 0.25 0.4 0.3
    span tx fork ABC w 0.08
    span fork track A w 0.08
    span fork lane B w 0.08
    span fork hill AC w 0.08
    customer shed track A 0.9 1 0
    customer hall fork B 0.9 1 3
    customer house lane B 0.9 2 0
    customer farm track A 0.9 8 0
    customer roof hill C 0.9 -2 0
    customer barn track A 0.9 3 4
    """)
  (max_moves, target) = each((1, Target.service(1)), (2, Target.spur(3)))
  expect find_plan(circuit, max_moves, 50, Allowance { may_move_spurs: true }).moves
    == [Move { target, to: :c }]
}

test "a move that only prepares a cure has to gain as much as any other" {
  // The farm needs both lamps gone. That's worth two visits if it leaves everyone inside.
  text = """
    source p0 230
    limits 209.99 253
    times dawn dusk
    wire w 0.5 0 0.5 0
    span p0 gate ABC w 0.5
    span gate end A w 0.5
    customer farm end A 1 4.2 0
    customer lamp gate A 1 0.01 0
    customer porch gate A 1 0.01 0

    """
  expect find_plan(circuit_of(text), 4, 50).moves.size == 2
  expect find_plan(circuit_of(with_trouble_elsewhere(text)), 4, 50).moves.is_empty()
}

fn check_no_cure_is_left(text: Str, max_moves: Size, options: DrawnOptions) {
  circuit = circuit_of(text)
  plan = find_plan(circuit, max_moves, options.width(), options.allowance()) catch _unsolved {
    expect not is_surely_carried(circuit)
    return
  }

  for other in all_drafts(plan, min(max_moves - plan.moves.size, 1), options.allowance()) {
    longer = plan_if_safe(circuit, other.moves) else panic("these drafts are safe")
    expect names_outside(longer) == names_outside(plan)
  }
}

test "no plan ends while one more move would bring a customer inside" (
  drawn: DrawnFeeder,
  options: DrawnOptions,
) {
  check_no_cure_is_left(drawn.text(), 4, options)
  for moves in 1..=4 {
    check_no_cure_is_left(with_trouble_elsewhere(drawn.text()), moves, options)
  }
}

test "no plan with spurs ends while one more move would bring a customer inside" (
  drawn: DrawnRoad,
  options: DrawnOptions,
) {
  check_no_cure_is_left(drawn.text(), 4, options)
  for moves in 1..=4 {
    check_no_cure_is_left(with_trouble_elsewhere(drawn.text()), moves, options)
  }
}
