import ./helpers { circuit_of, one_span, road }

fn plan_with_no_moves(limits: Str, customers: [Str]) -> Plan {
  Plan(circuit_of(one_span(limits, "dawn dusk", customers)))
}

test "a move that helps is added, with the voltages after it" {
  var plan = plan_with_no_moves("216 253", ["farm end A 1 2.1 0", "barn end A 1 2.1 0"])
  plan.add(Move { target: :service(1), to: :b })
  expect plan.stages.map(stage => stage.phases) == [[:a, :a], [:a, :b]]
  expect plan.stages[0].volts(0, 0) == 210.0
    and plan.stages[1].excess(plan.circuit.feeder.limits) == 0.0
}

test "a move that helps at one time and pushes someone out at another is refused" {
  var plan =
    plan_with_no_moves("216 253", ["farm end A 1 3 0", "barn end A 1 1 1", "house end B 1 0 3"])
  expect plan.add(Move { target: :service(1), to: :b }) fails :harms_a_customer
  expect plan.moves.is_empty()
  plan.add(Move { target: :service(1), to: :c })
}

test "a move is refused if the neutral's shift lifts a bystander too high" {
  // 4.2 kW on A lifts the lamp to 235.16 V.
  customers = ["farm end A 1 2 0", "barn end B 1 2.2 0", "lamp end C 1 0 0"]
  var strict = plan_with_no_moves("200 235", customers)
  var loose = plan_with_no_moves("200 240", customers)
  expect strict.add(Move { target: :service(1), to: :a }) fails :harms_a_customer
  loose.add(Move { target: :service(1), to: :a })
}

test "a swap is refused if its first half is unsafe, though its end is safe" {
  var plan = plan_with_no_moves("216 253", ["farm end A 1 3 3", "barn end B 1 3 3"])
  expect Estimate(plan.circuit, [:b, :a]).excess(plan.circuit.feeder.limits) == 0.0
  expect plan.add(
    each(Move { target: :service(0), to: :b }, Move { target: :service(1), to: :a })
  ) fails :harms_a_customer
}

test "a move that leaves the feeder unsolved is refused" {
  var plan = plan_with_no_moves("1 400", ["farm end A 1 7 0", "barn end B 1 7 0"])
  expect plan.add(Move { target: :service(1), to: :a }) fails :unsolved
}

test "a move needs a single-phase service, and a new phase that reaches its pole" {
  var plan = Plan(
    circuit_of(
      one_span("216 253", "noon", ["mill end ABC 1 3"]) + """
        span end lane AC w 0.1
        span lane gate AC w 0.1
        customer farm gate A 1 1
        """
    )
  )
  expect plan.add(Move { target: :service(0), to: :b }) fails :not_movable
  expect plan.add(Move { target: :service(3), to: :b }) fails :out_of_reach
  expect plan.add(Move { target: :service(3), to: :a }) fails :already_there
  plan.add(Move { target: :service(3), to: :c })
}

test "a kept customer isn't moved, and is protected like anyone else" {
  customers = ["farm end A 1 3 0", "barn end A 1 1 1", "house end B 1 0 3"]
  var plan = Plan(circuit_of(one_span("216 253", "dawn dusk", customers) + "keep farm house"))
  expect plan.add(Move { target: :service(0), to: :c }) fails :kept
  expect plan.add(Move { target: :service(1), to: :b }) fails :harms_a_customer
  plan.add(Move { target: :service(1), to: :c })
}

test "a spur's move gives the voltages of a feeder that was built that way" {
  var plan = Plan(circuit_of(road))
  plan.add(Move { target: :spur(4), to: :b })
  text = road.replace("creek A", "creek B").replace("ford A", "ford B").replace("bend A", "bend B")
  rebuilt = Plan(circuit_of(text)).stages[0]
  expect plan.stages[1].phases == rebuilt.phases and plan.stages[1].readings == rebuilt.readings
}

test "no part of a spur moves alone, before the spur has moved or after" {
  var plan = Plan(circuit_of(road))
  if each(false, true) { plan.add(Move { target: :spur(4), to: :b }) }
  target = each(Target.service(0), :spur(5), :spur(6))
  expect plan.add(Move { target, to: each(Phase.all) }) fails :not_movable
}

test "a spur needs someone on it, and a new phase that reaches its take-off pole" {
  var plan = Plan(
    circuit_of(
      one_span("216 253", "noon", []) + """
        span end lane AC w 0.1
        span lane track A w 0.1
        span lane empty A w 0.1
        customer farm track A 1 1
        """
    )
  )
  expect plan.add(Move { target: :spur(each(0, 2, 4)), to: :c }) fails :not_movable
  expect plan.add(Move { target: :spur(3), to: :b }) fails :out_of_reach
  expect plan.add(Move { target: :spur(3), to: :a }) fails :already_there
  plan.add(Move { target: :spur(3), to: :c })
}

test "one kept customer holds their whole spur, even with no load" {
  var plan = Plan(circuit_of(road + "keep Shed"))
  expect plan.add(Move { target: :spur(4), to: :b }) fails :kept
  plan.add(Move { target: :spur(3), to: :b })
}

test "a spur's move is refused if it pushes out someone who isn't on it" {
  spur = "span end track A w 0.01\ncustomer barn track A 1 1 1"
  var plan = Plan(circuit_of(one_span("216 253", "dawn dusk", ["house end B 1 0 3"]) + spur))
  expect plan.add(Move { target: :spur(2), to: :b }) fails :harms_a_customer
}

test "a low customer on another branch doesn't block a move" {
  var plan = Plan(
    circuit_of(
      one_span("216 253", "noon", ["farm end A 1 4.2"]) + """
        span tx east ABC w 1
        customer barn east A 1 6
        customer shed east A 1 5
        """
    )
  )
  plan.add(Move { target: :service(2), to: :b })
}

test "the limits are inclusive, and a reading that's outside may only come closer" {
  limits = Limits { low: 216.0, high: 253.0 }
  (before, after) =
    each((230.0, 216.0), (230.0, 253.0), (210.0, 210.0), (210.0, 212.0), (260.0, 255.0))
  expect is_harmless(limits, [before], [after])
}

test "a reading may not leave the limits, get worse or cross over" {
  limits = Limits { low: 216.0, high: 253.0 }
  (before, after) = each(
    (216.0, 215.999),
    (253.0, 253.001),
    (210.0, 209.999),
    (260.0, 260.001),
    (200.0, 254.0),
    (230.0, F64.nan()),
  )
  expect not is_harmless(limits, [before], [after])
}
