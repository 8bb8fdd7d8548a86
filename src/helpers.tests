// Feeders for the tests of several modules.
import ./circuit { Circuit }
import ./feeder_file

const sample_bytes: [u8] = embed "../samples/creek-road.feeder"

pub fn sample_text() -> Text { sample_bytes.utf8_lossy() }

pub fn circuit_of(text: Str) -> Circuit { Circuit(feeder_file.parse(text)) }

// A 230 V source and a pole named `end`, with 0.5 ohms in each phase and 0.5 in the neutral.
pub fn one_span(limits: Str, times: Str, customers: [Str]) -> Text {
  var text = "source tx 230\nlimits {limits}\ntimes {times}\n"
  text.add("wire w 0.5 0 0.5 0\nspan tx end ABC w 1\n")
  for customer in customers { text.add("customer {customer}\n") }
  text
}

// All that a feeder needs above its spans and customers.
pub const road_heading = """
  source tx 240
  limits 216 253
  times milking evening
  wire main 0.25 0.27 0.32 0.28
  wire spur 0.64 0.30 0.64 0.30

  """

// Pole 3 is the spur `ridge`, and poles 4 to 6 are the spur `creek`.
pub const road = road_heading + """
  span tx p1 ABC main 0.3
  span p1 p2 ABC main 0.3
  span p2 ridge A spur 0.1
  span p1 creek A spur 0.1
  span creek ford A spur 0.15
  span creek bend A spur 0.05
  customer Dairy ford A 0.88 5 3
  customer Mill p1 ABC 0.85 3 1
  customer Quarry ridge A 0.9 7 4
  customer Tanaka p2 C 0.97 3 3
  customer Cottage creek A 0.97 1 2
  customer Shed bend A 0.97 0 0

  """

// Generated feeders are made from these, with few enough values that ties are common.
pub type Choice = Int where 0 <= it <= 6
pub type Load = Int where -3 <= it <= 8
pub data DrawnSpan { from: Choice, phases: Choice, length: Choice }
pub data DrawnCustomer { pole: Choice, phase: Choice, loads: [Load; 2] }
pub data DrawnFeeder { spans: [DrawnSpan; 4], customers: [DrawnCustomer; 5], margin: Choice }

fn letter(phases: Str, choice: Choice) -> Str {
  at = choice % phases.size
  phases[at..at + 1]
}

// The limits are from 2 to 14 V either side of the source, so some customers start outside them.
pub fn DrawnFeeder.text(self) -> Text {
  margin = 2 + 2 * @margin
  var text = "source p0 230\nlimits {230 - margin} {230 + margin}\ntimes day night\n"
  text.add("wire w 0.3 0.25 0.4 0.3\n")
  var reaching: List<Text> = ["ABC"]
  for span in @spans {
    from = span.from % reaching.size
    above = reaching[from]
    drops_a_phase = above.size > 1 and span.phases < above.size
    phases = if drops_a_phase { above.replace(letter(above, span.phases), "") } else { above }
    text.add("span p{from} p{reaching.size} {phases} w {F64(span.length + 1) * 0.02}\n")
    reaching.push(phases)
  }

  for at, customer in @customers {
    pole = reaching.size - 1 - customer.pole % reaching.size
    there = reaching[pole]
    phase = if customer.phase == 5 and there == "ABC" {
      there[..]
    } else {
      letter(there, customer.phase)
    }

    text.add("customer c{at} p{pole} {phase} 0.9 {customer.loads[0]} {customer.loads[1]}\n")
  }

  text
}

// Few drawn feeders have anyone on a spur, so these have three spurs and most customers on them.
pub data DrawnRoad { customers: [DrawnCustomer; 6], kept: Choice, margin: Choice }

pub fn DrawnRoad.text(self) -> Text {
  margin = 2 + 2 * @margin
  var text = "source p0 230\nlimits {230 - margin} {230 + margin}\ntimes day night\n"
  text.add("wire w 0.3 0.25 0.4 0.3\n")
  spans = [(0, "ABC"), (1, "A"), (2, "A"), (2, "A"), (1, "B"), (1, "AC"), (6, "A")]
  for at, (from, phases) in spans { text.add("span p{from} p{at + 1} {phases} w 0.08\n") }
  for at, customer in @customers {
    phase = letter(spans[customer.pole].1, customer.phase)
    [day, night] = customer.loads
    text.add("customer c{at} p{customer.pole + 1} {phase} 0.9 {day} {night}\n")
    if at + 1 == @kept { text.add("keep c{at}\n") }
  }

  text
}

// A few drawn feeders ask for more than their wires can carry. If this is true they don't, since
// every drop is then under half the source's voltage, and each pass of a sweep shrinks the error.
pub fn is_surely_carried(circuit: Circuit) -> Bool {
  feeder = circuit.feeder
  var ohms = List<F64>()  // at most, to each pole and back
  for pole in feeder.poles {
    ohms.push(match pole.span {
      none => 0.0
      some(span) => ohms[span.from]
        + (span.wire.phase_ohms.magnitude() + span.wire.neutral_ohms.magnitude()) * span.length
    })
  }

  circuit.demand.all(powers => {
    var strain = 0.0
    for at, tap in feeder.taps { strain += powers[at].magnitude() * ohms[tap.pole] }
    strain < feeder.source_volts * feeder.source_volts / 4.0
  })
}

// Here better balance is to be had for a little more excess, in several ways.
pub const tempting_balance = """
  source p0 240
  limits 234 253
  times noon evening
  wire main 0.25 0.27 0.32 0.28
  wire thin 0.64 0.3 0.64 0.3
  wire big 0.12 0.08 0.12 0.08
  span p0 p1 ABC main 0.06
  span p1 p2 ABC main 0.03
  span p2 p3 ABC main 0.03
  span p1 p4 ABC thin 0.04
  span p4 lane B thin 0.09
  span p3 p6 AB main 0.03
  span p6 p7 AB big 0.05
  customer Farm lane B 0.9 -3 9
  customer Hall p1 A 0.95 3 3
  customer Shop p4 C 0.95 6.5 0.5
  customer Dairy p2 B 0.85 7 6
  customer Barn p4 B 0.95 7 2.5
  customer House p7 A 1 2 2
  customer Shed p2 B 0.9 2.1 1.1

  """
