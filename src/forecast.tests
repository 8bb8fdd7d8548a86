import ./helpers { DrawnCustomer, circuit_of, one_span }

// The loads are small beside what the feeder can carry, as they are wherever a plan is long.
fn village(customers: [DrawnCustomer]) -> Circuit {
  var text = "source p0 230\nlimits 227 231\ntimes day night\nwire w 0.3 0.25 0.4 0.3\n"
  for pole in 0..7 { text.add("span p{pole / 2} p{pole + 1} ABC w 0.1\n") }
  for at, customer in customers {
    loads = customer.loads.map(load => "{F64(load) / 4.0}").join(" ")
    text.add(
      "customer c{at} p{customer.pole + 1} {Phase.all[customer.phase % 3].letter} 0.9 {loads}\n"
    )
  }

  circuit_of(text)
}

fn estimate_without(circuit: Circuit, moves: [Move], left_out: [Size]) -> Estimate {
  var phases = circuit.starting_phases()
  for at, move in moves {
    if left_out.has(at) { continue }
    for tap in circuit.feeder.taps_of(move.target) { phases[tap] = move.to }
  }

  Estimate(circuit, phases)
}

const anything = UpperBounds { excess: F64.infinity(), imbalance: F64.infinity() }

// The first six customers each move on by one phase, or back by one.
fn check_never_too_gloomy(customers: [DrawnCustomer], goes_back: [Bool; 6]) {
  circuit = village(customers)
  feeder = circuit.feeder
  moves = List.filled_by(6, tap => Move {
    target: :service(tap),
    to: Phase.all[(Int(feeder.taps[tap].phase) + 1 + Int(goes_back[tap])) % 3],
  })

  whole = estimate_without(circuit, moves, [])
  outside = Set.of(customers_outside(feeder, whole))
  forecast = Forecast(circuit, moves, whole, anything)

  // Each bit of `chosen` stands for a move.
  for chosen in 1..1 << moves.size {
    left_out: List<Size> =
      List.filled_by(moves.size, at => Size(at)).filter(at => (chosen >> at) & 1 == 1)
    if left_out.size > 3 { continue }
    actual = estimate_without(circuit, moves, left_out)
    expect forecast.effects.least_imbalance(left_out) <= actual.imbalance(circuit) + 1e-6
    if outside.has_all(Set.of(customers_outside(feeder, actual))) {
      expect forecast.effects.might_keep_voltages(left_out, actual.excess(feeder.limits))
    }
  }
}

test "a forecast never says that leaving moves out costs more than it does" (
  customers: [DrawnCustomer; 12],
  goes_back: [Bool; 6],
) {
  check_never_too_gloomy(customers, goes_back)
}

test "a forecast isn't too gloomy where a move's effect nearly cancels out for a bystander" {
  var customers = List.filled(12, DrawnCustomer { pole: 0, phase: 0, loads: [0, 0] })
  customers[1] = DrawnCustomer { pole: 6, phase: 1, loads: [0, 8] }
  customers[4] = DrawnCustomer { pole: 6, phase: 2, loads: [0, 0] }
  customers[5] = DrawnCustomer { pole: 6, phase: 2, loads: [0, 8] }
  check_never_too_gloomy(customers, [false, false, false, false, false, true])
}

test "a forecast rules out moves that are needed for balance, for a cure or against excess" {
  // Spread out, the three get 225.6 V. Together on A they get 200 V, and an excess of 78 V at most.
  (limits, most, expected) = each(
    ("190 253", 0.0, true),
    ("216 253", 99.0, false),
    ("226 253", 99.0, true),
    ("226 253", 50.0, false),
  )
  circuit = circuit_of(one_span(limits, "noon", ["x end A 1 2", "y end A 1 2", "z end A 1 2"]))
  moves = [Move { target: :service(1), to: :b }, Move { target: :service(2), to: :c }]
  forecast = Forecast(circuit, moves, estimate_without(circuit, moves, []), anything)
  expect 24.0 < forecast.effects.least_imbalance([0, 1]) < 30.0
  expect forecast.effects.might_keep_voltages([0, 1], most) == expected
}

test "a move that makes room for another goes only with that one" {
  // With the pump still on B, the barn's move would take both of them to about 215 V at dusk. At
  // the end the house has left B, so the pump's move looks spare.
  customers = ["pump end B 1 0 1", "barn end A 1 0 1.2", "house end B 1 0 1"]
  circuit = circuit_of(one_span("216 253", "dawn dusk", customers))
  moves = [(0, Phase.c), (1, Phase.b), (2, Phase.a)].map(((tap, to)) => Move {
    target: :service(tap),
    to,
  })

  forecast = Forecast(circuit, moves, estimate_without(circuit, moves, []), anything)
  expect not forecast.might_do_without([0]) and forecast.might_do_without([0, 1])
}
