import ./helpers { DrawnCustomer, DrawnFeeder, circuit_of, is_surely_carried, one_span }

fn solve_one_span(customers: [Str]) -> Flow {
  circuit = circuit_of(one_span("216 253", "noon", customers))
  solve(circuit, 0, circuit.starting_phases())
}

test "one load matches the answer by hand" {
  // 20 A through 1 ohm, out and back, leaves 210 V. That's 4.2 kW, and 400 W is lost.
  flow = solve_one_span(["farm end A 1 4.2"])
  expect flow.phasors.volts[1][0].magnitude().is_near(210.0, 1e-6)
  expect flow.accounts.losses.re.is_near(400.0, 1e-4)
    and flow.accounts.source.re.is_near(4600.0, 1e-4)

  // The neutral rises by 10 V, which lifts the idle phases to the root of 230² + 10² + 230 × 10.
  expect flow.phasors.volts[1][each(1, 2)].magnitude().is_near(55_300.0.sqrt(), 1e-6)
}

test "a balanced load has no neutral current, and half the drop" {
  flow = solve_one_span(["mill end ABC 1 13.2"])
  expect flow.phasors.volts[1].all(volts => volts.magnitude().is_near(220.0, 1e-6))
  expect neutral_amps(flow.phasors.amps[1]).magnitude() < 1e-9
}

test "an export raises the voltage" {
  expect solve_one_span(["roof end B 1 -2.4"]).phasors.volts[1][1].magnitude().is_near(240.0, 1e-6)
}

test "a power factor lags" {
  flow = solve_one_span(["pump tx A 0.8 1.84"])
  expect (flow.phasors.amps[0][0] - Complex { re: 8.0, im: -6.0 }).magnitude() < 1e-9
}

test "no load, or a vanishing one, leaves the source's voltage" {
  flow = solve_one_span(["idle end A 0.9 {each("0", "1e-12", "1e-200", "1e-323")}"])
  expect flow.phasors.volts[1][0].magnitude().is_near(230.0, 1e-9)
}

test "a load that the feeder can't deliver gives no result" {
  // The most that 230 V can send through 1 ohm is 13.225 kW. 52.9 kW makes the first sweep give 0
  // V.
  expect solve_one_span(["farm end A 1 13.1"]).phasors.volts[1][0].magnitude() > 115.0
  expect solve_one_span(["farm end A 1 {each(13.3, 52.9, 1e9)}"]) fails :not_settled
}

test "a span with reactance settles just under the most that it can carry, and not just over" {
  // That's 230² / (2 |Z| (1 + cos 12.3°)), which is 44.2 kVA or 39.78 kW. The angle is the loop's
  // less the load's.
  (kilowatts, settles) = each((39.7, true), (40.0, false))
  circuit = circuit_of("""
    source tx 230
    limits 216 253
    times noon
    wire w 0.3 0.25 0.4 0.3
    span tx end ABC w 0.34
    customer farm end A 0.9 {kilowatts}
    """)
  if settles {
    expect solve(circuit, 0, [:a]) succeeds
  } else {
    expect solve(circuit, 0, [:a]) fails :not_settled and not is_surely_carried(circuit)
  }
}

test "a sweep gets 500 passes" {
  // So close to collapse, the first load takes 493 passes to settle and the second takes 503.
  expect solve_one_span(["farm end A 1 13.2228"]) succeeds
  expect solve_one_span(["farm end A 1 13.2229"]) fails :not_settled
}

test "a line has settled only if no voltage on it moved by over a billionth of the source's" {
  circuit = circuit_of(one_span("216 253", "noon", ["farm end A 1 4.2"]) + "span tx east ABC w 1")
  phasors = solve(circuit, 0, [:a]).phasors
  (share, has_settled) = each((0.9e-9, true), (2e-9, false), (F64.nan(), false))
  var earlier_volts = copy phasors.volts
  earlier_volts[1][each(0..3)].re += share * 230.0
  expect phasors.settled_lines(circuit, earlier_volts) == [true, has_settled, true]
}

test "the check refuses a sweep that's still moving, or whose power doesn't add up" {
  flow = solve_one_span(["farm end A 1 4.2"])
  expect check_result(flow.accounts, false) fails :not_settled

  // The tolerance here is 0.0042 VA.
  stray = each(Complex { re: 0.005, im: 0.0 }, Complex { re: 0.0, im: -0.005 }, zero * F64.nan())
  accounts = Accounts { ..flow.accounts, losses: flow.accounts.losses + stray }
  expect check_result(accounts, true) fails :power_mismatch
}

test "currents that don't deliver the loads fail the power check" {
  circuit = circuit_of(one_span("216 253", "noon", ["farm end A 1 4.2"]))
  var phasors = solve(circuit, 0, [:a]).phasors
  check_result(phasors.accounts(circuit, 0), true)
  phasors.amps[each(0, 1)][each(0..3)].re += 0.1
  expect check_result(phasors.accounts(circuit, 0), true) fails :power_mismatch
}

test "each pole passes on the current that its own loads don't use" (drawn: DrawnFeeder) {
  circuit = circuit_of(drawn.text())
  flow = solve(circuit, 0, circuit.starting_phases()) catch :not_settled {
    expect not is_surely_carried(circuit)
    return
  }

  for at in 0..circuit.feeder.poles.size {
    for phase in Phase.all {
      var amps = flow.phasors.amps[at][Int(phase)]
      for next, pole in circuit.feeder.poles {
        if pole.span?.from == at { amps -= flow.phasors.amps[next][Int(phase)] }
      }

      taps = circuit.feeder.taps.filter(tap => tap.pole == at and tap.phase == phase)
      delivered = flow.phasors.volts[at][Int(phase)] * amps.conjugate()
      expect delivered.re.is_near(taps.sum(tap => tap.kilowatts[0] * 1000.0), 1e-3)
    }
  }
}

// They have to be the same to the last bit, since any difference could tip a voltage's rounding.
test "a line's voltages don't depend on another line from the source" (
  drawn: DrawnFeeder,
  farm: DrawnCustomer,
  barn: DrawnCustomer,
) {
  text = drawn.text() + "span p0 east ABC w 0.5\nspan east gate ABC w 0.1\n"
  alone = circuit_of(text)
  expected = solve(alone, 0, alone.starting_phases()) catch :not_settled {
    expect not is_surely_carried(alone)
    return
  }

  both = circuit_of(
    text + """
      customer farm gate {Phase.all[farm.phase % 3].letter} 0.9 {farm.loads[0]} 0
      customer barn east {Phase.all[barn.phase % 3].letter} 0.9 {barn.loads[0]} 0
      """
  )
  others = alone.feeder.poles.size - 2
  expect solve(both, 0, both.starting_phases()).phasors.volts[..others]
    == expected.phasors.volts[..others]
}
