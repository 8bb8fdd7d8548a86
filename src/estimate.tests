import ./helpers { circuit_of, one_span }

test "each customer has a reading at each time, on the phase that they're given" {
  circuit = circuit_of(one_span("216 235", "dawn noon", ["farm end A 1 4.2 0", "shed end A 1 0 0"]))
  together = Estimate(circuit, [:a, :a])
  expect together.readings == [210.0, 210.0, 230.0, 230.0]
  expect together.excess(circuit.feeder.limits) == 12.0

  apart = Estimate(circuit, [:a, :b])
  expect apart.volts(0, 0) == 210.0 and apart.volts(0, 1) == 235.16 and apart.volts(1, 0) == 230.0
  expect apart.excess(circuit.feeder.limits).is_near(6.16, 1e-9)
}

test "imbalance is averaged over the day and along the spans that have several phases" {
  // The wire is perfect, so 2.3 kW is 10 A. It flows in 3 of the 4 km, at 1 of the 4 times.
  circuit = circuit_of(
    one_span("216 253", "t1 t2 t3 t4", []) + """
      wire perfect 0 0 0 0
      span tx lane AB perfect 3
      span lane track A perfect 50
      customer farm track A 1 2.3 0 0 0
      """
  )
  expect Estimate(circuit, [:a]).imbalance(circuit).is_near((100.0 * 3.0 / 16.0).sqrt(), 1e-9)
}

test "a feeder with only one phase has no imbalance to mend" {
  circuit = circuit_of(one_span("216 253", "noon", ["farm end A 1 4.2"]).replace("ABC", "A"))
  expect Estimate(circuit, [:a]).imbalance(circuit) == 0.0
}

test "one time that doesn't settle spoils the estimate, and is named" {
  circuit = circuit_of(one_span("216 253", "dawn milking", ["farm end A 1 1 20"]))
  expect Estimate(circuit, [:a]) fails Unsolved { time: "milking", reason: :not_settled }
}
