import ./phasor { zero }

fn span_from(from: Size, phases: [Phase]) -> Span {
  Span { from, phases, wire: Wire { phase_ohms: zero, neutral_ohms: zero }, length: 1.0 }
}

// Pole 1 has every phase, pole 2 has A and C, and pole 3 has only C.
fn tapering() -> Feeder {
  var feeder = Feeder.new("source", 230.0, Limits { low: 216.0, high: 253.0 }, ["noon"])
  feeder.add_pole("road", span_from(0, Phase.all))
  feeder.add_pole("lane", span_from(1, [:a, :c]))
  feeder.add_pole("track", span_from(2, [:c]))
  feeder
}

test "a phase reaches a pole only if every span on the way carries it" {
  feeder = tapering()
  reached = [0, 1, 2, 3, 4].map(pole => Phase.all.filter(phase => feeder.reaches(pole, phase)))
  expect reached == [[:a, :b, :c], [:a, :b, :c], [:a, :c], [:c], []]
}

test "a dropped phase can't come back further down the line" {
  var feeder = tapering()
  expect feeder.add_pole("beyond", span_from(2, [:a, :b])) fails :phase_missing(:b)
}

test "a customer needs their phases, and a load for each time" {
  var feeder = tapering()
  expect feeder.add_customer("barn", 3, [:a], 1.0, [1.0]) fails :phase_missing(:a)
  expect feeder.add_customer("mill", 2, Phase.all, 1.0, [1.0]) fails :phase_missing(:b)
  expect feeder.add_customer("barn", 3, [:c], 1.0, [1.0, 2.0]) fails :wrong_load_count
  expect feeder.taps.is_empty()
}

test "a three-phase customer's load is split over three taps" {
  var feeder = tapering()
  feeder.add_customer("mill", 1, Phase.all, 0.8, [9.0])
  expect feeder.taps.map(tap => tap.phase) == Phase.all
  expect feeder.taps.all(tap => tap.kilowatts == [3.0] and not tap.is_single_phase)
}
