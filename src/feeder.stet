// A feeder as the electrician describes it: a tree of poles, and the loads that hang on them.
import ./phasor { Complex }

pub table Phase | letter: Str | degrees: F64 {
  a             | "A"         | 0.0
  b             | "B"         | -120.0
  c             | "C"         | 120.0
}

// The impedance of each phase conductor and of the neutral, for a unit of length.
pub data Wire { phase_ohms: Complex, neutral_ohms: Complex }

// The wires that feed a pole. `from` is the position of the pole that's nearer the source.
pub data Span { from: Size, phases: List<Phase>, wire: Wire, length: F64 }

pub data Pole {
  name: Text,
  span: Span?,  // which only the source lacks. Its phases are those before any move.
  spur: Size?,  // the position of the first pole of the spur that this one is on
}

// A load between one phase and the neutral. A single-phase customer has one tap, and a three-phase
// customer has three, which share the load equally.
pub data Tap {
  customer: Text,
  pole: Size,
  phase: Phase,  // before any move
  is_single_phase: Bool,
  power_factor: F64,
  kilowatts: List<F64>,  // for each time of day
}

// What one move reconnects: a service, by its tap, or a whole spur, by its first pole.
pub type Target = service(Size) | spur(Size)

pub data Limits { low: F64, high: F64 } where low < high

pub fn Limits.has(self, volts: F64) -> Bool { @low <= volts <= @high }

// How far a voltage is outside the limits, which is zero if it's inside them.
pub fn Limits.excess(self, volts: F64) -> F64 { max(max(@low - volts, volts - @high), 0.0) }

pub type Feeder {
  pub readonly source_volts: F64,
  pub readonly limits: Limits,
  pub readonly times: List<Text>,
  pub readonly poles: List<Pole>,
  pub readonly taps: List<Tap> = [],
  pub readonly kept: Set<Text> = Set(),  // the customers who must not be cut off
}
  claim @source_volts > 0.0
  // The source is first, and each other pole comes after the one that feeds it.
  claim @poles.size > 0 and @poles[0].span is none
  claim every at in 1..@poles.size { @poles[at].span is some(span) and span.from < at }
  // A spur begins at the first span from the source that has one phase, and takes in all beyond.
  claim @poles[0].spur is none and every at in 1..@poles.size {
    @poles[at].span is some(span)
      and @poles[at].spur == match @poles[span.from].spur {
        some(first) => some(first)
        none => if span.phases.size == 1 { at } else { none }
      }
  }
  // Everyone starts on a phase that reaches their pole, and has a load at each time.
  claim every tap in @taps {
    tap.pole < @poles.size and is_carried(@poles, tap.pole, tap.phase)
  }
  claim every tap in @taps { tap.kilowatts.size == @times.size }

pub type WiringError = phase_missing(Phase) | wrong_load_count

pub fn Feeder.new(
  source: Str,
  source_volts: F64,
  limits: Limits,
  take times: List<Text>,
) -> Feeder {
  require source_volts > 0.0
  claim identical(result.source_volts, source_volts) and identical(result.limits, limits)
  claim result.times == old times and result.poles.size == 1 and result.taps.is_empty()
  claim result.kept.is_empty()

  Feeder { source_volts, limits, times, poles: [Pole { name: source, span: none, spur: none }] }
}

// Every span between the source and the pole carries the phase.
pub spec fn is_carried(poles: [Pole], pole: Int, phase: Phase) -> Bool {
  decreases max(pole, 0)

  if not 0 <= pole < poles.size { return false }
  span = poles[pole].span else return true
  span.from < pole and span.phases.has(phase) and is_carried(poles, span.from, phase)
}

// Only the one phase of a spur's first span reaches a pole on it, and that reaches its take-off
// pole.
pub proof fn spur_has_one_phase(feeder: Feeder, pole: Size, phase: Phase) {
  require is_carried(feeder.poles, pole, phase)
  claim if feeder.poles[pole].spur is some(first) {
    first <= pole
      and feeder.poles[first].span is some(span)
      and span.phases == [phase]
      and is_carried(feeder.poles, span.from, phase)
  }

  decreases pole

  if feeder.poles[pole].span is some(span) { spur_has_one_phase(feeder, span.from, phase) }
}

pub fn Feeder.reaches(self, pole: Size, phase: Phase) -> Bool {
  claim result == is_carried(@poles, pole, phase)

  if pole >= @poles.size { return false }
  var at = pole
  while @poles[at].span is some(span) {
    if span.from >= at or not span.phases.has(phase) { return false }
    at = span.from
  }

  true
}

fn Feeder.check_reach(self, pole: Size, phases: [Phase]) {
  claim succeeds == every phase in phases { is_carried(@poles, pole, phase) }

  for phase in phases {
    if not @reaches(pole, phase) { fail WiringError.phase_missing(phase) }
  }
}

pub fn Feeder.add_pole(edit self, name: Str, take span: Span) {
  require span.from < @poles.size
  claim succeeds
    == every phase in (old span).phases { is_carried(old @poles, (old span).from, phase) }
  claim identical(self, Feeder { ..old self, poles: @poles })
  claim @poles.size == (old @poles).size + if succeeds { 1 } else { 0 }
  claim identical(@poles[..(old @poles).size], old @poles)
  claim every pole in @poles[(old @poles).size..] {
    pole.name == name and identical(pole.span, old span)
  }

  @check_reach(span.from, span.phases)
  own_spur: Size? = if span.phases.size == 1 { @poles.size } else { none }
  spur = @poles[span.from].spur else own_spur
  @poles.push(Pole { name, span, spur })
}

spec fn has_its_share(tap: Tap, power_factor: F64, kilowatts: [F64]) -> Bool {
  sharers = if tap.is_single_phase { 1.0 } else { 3.0 }
  identical(tap.power_factor, power_factor)
    and identical(tap.kilowatts, kilowatts.map(total => total / sharers))
}

pub fn Feeder.add_customer(
  edit self,
  name: Str,
  pole: Size,
  phases: [Phase],
  power_factor: F64,
  kilowatts: [F64],
) {
  require pole < @poles.size, phases.size == 1 or phases == Phase.all
  claim succeeds
    == (kilowatts.size == @times.size and every phase in phases { is_carried(@poles, pole, phase) })
  claim identical(self, Feeder { ..old self, taps: @taps })
  claim @taps.size == (old @taps).size + if succeeds { phases.size } else { 0 }
  claim every at, tap in old @taps { identical(@taps[at], tap) }

  claim every at, tap in @taps[(old @taps).size..] {
    tap.customer == name and tap.pole == pole and tap.phase == phases[at]
  }

  // A three-phase customer is never marked as one who can move.
  claim every tap in @taps[(old @taps).size..] {
    tap.is_single_phase == (phases != Phase.all) and has_its_share(tap, power_factor, kilowatts)
  }

  @check_reach(pole, phases)
  if kilowatts.size != @times.size { fail WiringError.wrong_load_count }
  for phase in phases {
    @taps.push(Tap {
      customer: name,
      pole,
      phase,
      is_single_phase: phases.size == 1,
      power_factor,
      kilowatts: kilowatts.map(total => total / F64(phases.size)),
    })
  }
}

pub fn Feeder.keep(edit self, customer: Str) {
  claim identical(self, Feeder { ..old self, kept: @kept })
  claim every name: Text {
    @kept.has(name) == (name == customer or (old @kept).has(name))
  }

  @kept.add(customer)
}

// Moving the target cuts off this tap. Someone on a spur has no move of their own.
pub spec fn cuts_off(feeder: Feeder, target: Target, tap: Int) -> Bool {
  if not 0 <= tap < feeder.taps.size { return false }
  spur = feeder.poles[feeder.taps[tap].pole].spur
  match target {
    :service(own) => own == tap and spur is none
    :spur(first) => spur == first
  }
}

// How many of the taps before `end` are cut off by moving the target.
pub spec fn headcount(feeder: Feeder, target: Target, end: Int) -> Int {
  claim result >= 0
  claim if target is :service(tap) { result == Int(tap < end and cuts_off(feeder, target, tap)) }
  decreases max(end, 0)

  if end <= 0 { return 0 }
  headcount(feeder, target, end - 1) + Int(cuts_off(feeder, target, end - 1))
}

pub fn Feeder.target_of(self, tap: Size) -> Target {
  require tap < @taps.size

  if @poles[@taps[tap].pole].spur is some(first) { :spur(first) } else { :service(tap) }
}

// The taps that a move of the target cuts off, in the feeder's order. There are none for a part of
// a spur, or for one service on it.
pub fn Feeder.taps_of(self, target: Target) -> List<Size> {
  claim result.size == headcount(self, target, @taps.size)
  claim every tap in result { cuts_off(self, target, tap) }
  claim every tap in 0..@taps.size {
    if cuts_off(self, target, tap) { result.has(tap) }
  }

  if target is :service(tap) {
    return if tap < @taps.size and @target_of(tap) == target { [tap] } else { [] }
  }

  var taps = List<Size>()
  for tap in 0..@taps.size {
    if @target_of(tap) == target { taps.push(tap) }
  }

  taps
}

// Where the electrician works: a service's own pole, or a spur's take-off pole.
pub fn Feeder.pole_of(self, target: Target) -> Size {
  match target {
    :service(tap) => @taps[tap].pole
    :spur(first) => @poles[first].span?.from else panic("a spur begins with a span")
  }
}

// The poles on the way from the source to this one, which is last. Poles are in the order of their
// spans, so sorting by route puts them in road order.
pub fn Feeder.route_to(self, pole: Size) -> List<Size> {
  var route: List<Size> = [pole], at = pole
  while @poles[at].span is some(span) {
    at = span.from
    route.push(at)
  }

  route.reversed()
}

// The spans on the way from one pole to another, each by the position of the pole that it leads to.
pub fn Feeder.spans_between(self, one: Size, other: Size) -> List<Size> {
  var spans = List<Size>(), near = min(one, other), far = max(one, other)
  while near != far {
    // A pole comes after the one that feeds it, so `near` can't be beyond `far`.
    spans.push(far)
    from = @poles[far].span?.from else panic("only the source lacks a span")
    far = max(near, from)
    near = min(near, from)
  }

  spans
}
