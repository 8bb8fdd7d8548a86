import ./helpers { circuit_of, road }
import ./plan { Move }

test "a reading outside the limits is marked, and never looks like the limit" {
  limits = Limits { low: 216.0, high: 253.0 }
  shown = [210.04, 215.999, 216.0, 253.0, 253.001, 260.0].map(volts => volts_text(volts, limits))
  expect shown == ["LOW 210.0", "LOW 215.999", "216.0", "253.0", "HIGH 253.001", "HIGH 260.0"]
}

test "rounding leaves no minus on a zero, and no angle on a current that isn't there" {
  expect fixed(-1e-9, 1) == "0.0"
  expect phasor_text(Polar { magnitude: 1e-9, radians: 2.0 }) == "0.0"
}

test "a spur's move names its take-off pole, and everyone on it in the feeder's order" {
  var plan = Plan(circuit_of(road))
  plan.add(Move { target: :spur(4), to: :b })
  expect steps(plan)
    == "  1. Move spur creek at pole p1 from A to B.\n     It cuts off Dairy, Cottage, Shed.\n"
  expect write(plan).contains("\nAfter move 1: spur creek at pole p1 from A to B\n")
}
