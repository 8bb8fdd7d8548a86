// Writes a plan out for the electrician: the moves first, then the figures for each stage.
import unicode { Align }
import ./conversions
import ./estimate { Estimate, customers_outside, is_ever_outside }
import ./feeder { Feeder, Limits, Phase }
import ./phasor { Polar }
import ./plan { Plan }
import ./road_order
import ./sweep

// The first `left_columns` columns hold names, and the rest hold figures.
fn indented_table(rows: [List<Text>], left_columns: Size) -> Text {
  alignments =
    List.filled_by(rows[0].size, at => if at < left_columns { Align.left } else { Align.right })
  unicode.format_table(rows, alignments).lines().map(line => "  {line}\n").join("")
}

// Adding zero turns a negative zero into a plain one.
fn fixed(number: F64, places: Int) -> Text { (number.round_to(places) + 0.0).to_fixed(places) }

fn kilo(watts: F64) -> Text { fixed(watts / 1000.0, 3) }

fn phasor_text(phasor: Polar) -> Text {
  magnitude = fixed(phasor.magnitude, 1)
  if magnitude == "0.0" {
    magnitude
  } else {
    "{magnitude} @ {fixed(phasor.radians.to_degrees(), 1)}"
  }
}

// A reading that's only just outside gets more places, so that it doesn't look like the limit.
fn volts_text(volts: F64, limits: Limits) -> Text {
  if limits.has(volts) { return fixed(volts, 1) }
  (side, limit) = if volts < limits.low { ("LOW", limits.low) } else { ("HIGH", limits.high) }
  "{side} {fixed(volts, if volts.is_near(limit, 0.1) { 3 } else { 1 })}"
}

fn move_text(plan: Plan, at: Size) -> Text {
  feeder = plan.circuit.feeder
  move = plan.moves[at]
  name = match move.target {
    :service(tap) => feeder.taps[tap].customer
    :spur(first) => "spur {feeder.poles[first].name}"
  }

  pole = feeder.poles[feeder.pole_of(move.target)].name
  from = plan.stages[at].phases[feeder.taps_of(move.target)[0]]
  "{name} at pole {pole} from {from.letter} to {move.to.letter}"
}

fn steps(plan: Plan) -> Text {
  if plan.moves.is_empty() { return "  No moves are suggested.\n" }
  feeder = plan.circuit.feeder
  var text = ""
  for at, move in plan.moves {
    text.add("  {at + 1}. Move {move_text(plan, at)}.\n")
    if move.target is :spur(_) {
      names = feeder.taps_of(move.target).map(tap => feeder.taps[tap].customer)
      text.add("     It cuts off {names.join(", ")}.\n")
    }
  }

  text
}

fn order_warning(plan: Plan, wants_road_order: Bool) -> Str {
  if not wants_road_order or road_order.is_in_road_order(plan) { return "" }
  "  NOT IN ROAD ORDER, for safety. Make the moves in the order listed.\n"
}

fn overview(plan: Plan) -> Text {
  feeder = plan.circuit.feeder
  var rows: List<List<Text>> = [
    ["stage", "imbalance A", "mean losses kW", "lowest V", "highest V", "customers outside"],
  ]

  for at, stage in plan.stages {
    lowest = stage.readings.min() else panic("a feeder has a customer and a time")
    highest = stage.readings.max() else panic("a feeder has a customer and a time")
    rows.push([
      if at == 0 { "now" } else { "move {at}" },
      fixed(stage.imbalance(plan.circuit), 1),
      kilo(stage.flows.sum(flow => flow.accounts.losses.re) / F64(stage.flows.size)),
      volts_text(lowest, feeder.limits),
      volts_text(highest, feeder.limits),
      "{customers_outside(feeder, stage).size}",
    ])
  }

  indented_table(rows, 1)
}

fn verdict(plan: Plan) -> Text {
  // The all-clear is given exactly when nobody ends up outside the limits at any time.
  claim result.starts_with("  Every customer") == every tap in 0..plan.circuit.feeder.taps.size {
    not is_ever_outside(plan.stages[plan.moves.size], tap, plan.circuit.feeder.limits)
  }

  limits = plan.circuit.feeder.limits
  outside = customers_outside(plan.circuit.feeder, plan.stages[plan.moves.size])
  range = "{limits.low} to {limits.high} V"
  if outside.is_empty() {
    return "  Every customer ends up within {range} at every time entered.\n"
  }

  "  STILL OUTSIDE {range}: {outside.join(", ")}.\n"
}

fn power_table(feeder: Feeder, stage: Estimate) -> Text {
  var rows: List<List<Text>> = [
    ["time", "source kW", "loads kW", "losses kW", "A amps", "B amps", "C amps", "neutral amps"],
  ]

  for time, flow in stage.flows {
    amps = flow.phasors.amps[0]
    currents = conversions.to_polar([amps[0], amps[1], amps[2], sweep.neutral_amps(amps)])
    powers = [flow.accounts.source, flow.accounts.loads, flow.accounts.losses]
    var row: List<Text> = [feeder.times[time]]
    row.append(powers.map(power => kilo(power.re)))
    row.append(currents.map(phasor_text))
    rows.push(row)
  }

  indented_table(rows, 1)
}

fn customer_table(feeder: Feeder, stage: Estimate) -> Text {
  heading: List<Text> = ["customer", "pole", "phase"]
  var rows: List<List<Text>> = [heading + feeder.times.map(time => "{time} V")]
  for at, tap in feeder.taps {
    var row: List<Text> = [tap.customer, feeder.poles[tap.pole].name, stage.phases[at].letter]
    for time in 0..feeder.times.size { row.push(volts_text(stage.volts(time, at), feeder.limits)) }
    rows.push(row)
  }

  indented_table(rows, 3)
}

fn checks(plan: Plan) -> Text {
  mismatches = plan.stages.flat_map(stage => stage.flows.map(flow => flow.accounts.mismatch()))
  largest = mismatches.max() else panic("a feeder has a time")
  """
    Checks
      Every sweep settled to within {sweep.settling_tolerance} of the source voltage.
      Source power equals loads plus losses to within {sweep.power_tolerance} of (total load + 1 VA).
      The largest difference was {fixed(largest, 6)} VA.

    """
}

pub fn write(plan: Plan, wants_road_order: Bool = false) -> Text {
  feeder = plan.circuit.feeder
  var parts: List<Text> = [
    "Plan\n" + steps(plan) + order_warning(plan, wants_road_order),
    overview(plan),
    verdict(plan),
  ]
  for at, stage in plan.stages {
    title = if at == 0 { "Now" } else { "After move {at}: {move_text(plan, at - 1)}" }
    parts.push("{title}\n{power_table(feeder, stage)}")
    parts.push(customer_table(feeder, stage))
  }

  parts.push(checks(plan))
  parts.join("\n")
}
