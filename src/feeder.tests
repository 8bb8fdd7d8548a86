import ./phasor { zero }

fn span_from(from: Size, phases: [Phase]) -> Span {
  Span { from, phases, wire: Wire { phase_ohms: zero, neutral_ohms: zero }, length: 1.0 }
}

// Pole 1 has every phase, pole 2 has A and C, and pole 3 has only C.
fn tapering() -> Feeder {
  var feeder = Feeder.new("source", 230.0, Limits { low: 216.0, high: 253.0 }, ["noon"])
  feeder.add_pole("road", span_from(0, Phase.all))
  feeder.add_pole("lane", span_from(1, [:a, :c]))
  feeder.add_pole("track", span_from(2, [:c]))
  feeder
}

test "a phase reaches a pole only if every span on the way carries it" {
  feeder = tapering()
  reached = [0, 1, 2, 3, 4].map(pole => Phase.all.filter(phase => feeder.reaches(pole, phase)))
  expect reached == [[:a, :b, :c], [:a, :b, :c], [:a, :c], [:c], []]
}

test "a dropped phase can't come back further from the source" {
  var feeder = tapering()
  expect feeder.add_pole("beyond", span_from(2, [:a, :b])) fails :phase_missing(:b)
}

test "a customer needs their phases, and a load for each time" {
  var feeder = tapering()
  expect feeder.add_customer("barn", 3, [:a], 1.0, [1.0]) fails :phase_missing(:a)
  expect feeder.add_customer("mill", 2, Phase.all, 1.0, [1.0]) fails :phase_missing(:b)
  expect feeder.add_customer("barn", 3, [:c], 1.0, [1.0, 2.0]) fails :wrong_load_count
  expect feeder.taps.is_empty()
}

test "a three-phase customer's load is split over three taps" {
  var feeder = tapering()
  feeder.add_customer("mill", 1, Phase.all, 0.8, [9.0])
  expect feeder.taps.map(tap => tap.phase) == Phase.all
  expect feeder.taps.all(tap => tap.kilowatts == [3.0] and not tap.is_single_phase)
}

// Pole 3 begins a spur, which branches to poles 4 and 6. Pole 5 begins another, at the source.
fn with_spurs() -> Feeder {
  var feeder = tapering()
  feeder.add_pole("ford", span_from(3, [:c]))
  feeder.add_pole("yard", span_from(0, [:b]))
  feeder.add_pole("bend", span_from(3, [:c]))
  feeder
}

test "a spur begins where one phase leaves two or three, and takes in every branch beyond" {
  feeder = with_spurs()
  expect feeder.poles.map(pole => pole.spur) == [none, none, none, 3, 3, 5, 3]
  expect feeder.pole_of(:spur(3)) == 2 and feeder.pole_of(:spur(5)) == 0
}

test "a spur has everyone on it, in order, and none of them has a move of their own" {
  var feeder = with_spurs()
  feeder.add_customer("shed", 6, [:c], 1.0, [0.0])
  feeder.add_customer("house", 2, [:c], 1.0, [1.0])
  feeder.add_customer("cottage", 3, [:c], 1.0, [1.0])
  feeder.add_customer("dairy", 4, [:c], 1.0, [1.0])
  expect feeder.taps_of(:spur(3)) == [0, 2, 3]

  // The house is at the take-off pole, so it isn't on the spur.
  expect feeder.taps_of(:service(1)) == [1] and feeder.pole_of(:service(1)) == 2
  expect feeder.taps_of(each(Target.service(0), :spur(2), :spur(4), :spur(5))).is_empty()
}

test "in road order, all that's beyond one span comes before the next span from that pole" {
  var feeder = Feeder.new("tx", 230.0, Limits { low: 216.0, high: 253.0 }, ["noon"])
  for (name, from) in [("p1", 0), ("p2", 1), ("lane", 1), ("east", 0), ("p3", 2), ("gate", 3)] {
    feeder.add_pole(name, span_from(from, Phase.all))
  }

  expect feeder.route_to(0) == [0] and feeder.route_to(5) == [0, 1, 2, 5]
  poles = [6, 5, 4, 3, 2, 1, 0].sorted_by(pole => feeder.route_to(pole))
  expect poles.map(pole => feeder.poles[pole].name).join(" ") == "tx p1 p2 p3 lane gate east"
}
