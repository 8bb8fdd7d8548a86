// Reads the text file that describes a feeder. README.md gives its format.
import ./feeder { Feeder, Limits, Phase, Span, Wire }
import ./phasor { Complex }

// `line` is none if the mistake is that a line is missing.
pub data Mistake { line: Int?, message: Text }

table Keyword | form: Str {
  source      | "source POLE VOLTS"
  limits      | "limits LOWEST HIGHEST"
  times       | "times NAME..."
  wire        | "wire NAME PHASE_R PHASE_X NEUTRAL_R NEUTRAL_X"
  span        | "span FROM TO PHASES WIRE LENGTH"
  customer    | "customer NAME POLE PHASE POWER_FACTOR KW..."
  keep        | "keep NAME..."
}

// These ranges are far wider than any real feeder's. They keep the arithmetic from overflowing.
table Quantity | label: Str       | low: F64 | high: F64 {
  volts        | "a voltage"      | 1.0      | 1e6
  ohms         | "an impedance"   | 0.0      | 1e6
  length       | "a length"       | 1e-6     | 1e9
  power_factor | "a power factor" | 0.01     | 1.0
  kilowatts    | "a load"         | -1e9     | 1e9
}

data FileLine { number: Int, keyword: Keyword, words: List<Text> }

fn FileLine.mistake(self, take message: Text) -> Mistake { Mistake { line: @number, message } }

fn FileLine.malformed(self) -> Mistake { @mistake("expected `{@keyword.form}`") }

fn FileLine.quantity(self, word: Str, kind: Quantity) -> F64 {
  if word.to_float() is some(number) and kind.low <= number <= kind.high { return number }
  fail @mistake("{kind.label} has to be a number from {kind.low} to {kind.high}, not {word}")
}

// The letters may be in any order, and the result is in the order A, B, C.
fn FileLine.phases(self, word: Str) -> List<Phase> {
  phases = Phase.all.filter(phase => word.upper_ascii().contains(phase.letter))
  if phases.size != word.size {
    fail @mistake("expected phases such as A, AC or ABC, not {word}")
  }

  phases
}

// An editor may start a new line at any of these, though `lines` doesn't.
fn is_other_line_break(char: Char) -> Bool {
  char is '\r' | '\u{b}' | '\u{c}' | '\u{85}' | '\u{2028}' | '\u{2029}'
}

fn split_lines(text: Str) -> List<FileLine> {
  var lines = List<FileLine>()
  for index, line in text.trim_prefix("\u{feff}").lines() {
    // This comes first, or a comment could hide what looks like the next line.
    if line.trim().char_list().any(is_other_line_break) {
      fail Mistake { line: index + 1, message: "there's a line break here that isn't LF or CR LF" }
    }

    (content, _comment) = line.cut('#')
    words = content.words().map(word => "{word}")
    first = words.first() else continue
    keyword = Keyword.from_name(first) else {
      choices = Keyword.all.map(keyword => keyword.name).join(", ")
      fail Mistake { line: index + 1, message: "{first} isn't one of {choices}" }
    }

    // Names are printed as they're written.
    if words.any(word => word.char_list().any(char => char.is_unsafe_to_print())) {
      fail Mistake { line: index + 1, message: "there's a control character in this line" }
    }

    lines.push(FileLine { number: index + 1, keyword, words: words[1..] })
  }

  lines
}

fn only_line(lines: [FileLine], keyword: Keyword) -> FileLine {
  match lines.filter(line => line.keyword == keyword) {
    [] => fail Mistake { line: none, message: "there's no line `{keyword.form}`" }
    [line] => line
    [_, second, ..] => fail second.mistake("there's already a {keyword.name} line")
  }
}

fn read_limits(line: FileLine) -> Limits {
  [lowest, highest] = line.words else fail line.malformed()
  low = line.quantity(lowest, :volts)
  high = line.quantity(highest, :volts)
  if low >= high {
    fail line.mistake("the lowest voltage has to be below the highest")
  }

  Limits { low, high }
}

fn read_times(line: FileLine) -> List<Text> {
  if line.words.is_empty() { fail line.malformed() }
  if Set.of(line.words).size < line.words.size { fail line.mistake("two times have the same name") }
  line.words
}

// The feeder so far, and the names that its lines have defined.
type Reader {
  feeder: Feeder,
  poles: Map<Text, Size>,
  wires: Map<Text, Wire> = Map(),
  customers: Set<Text> = Set(),
}

fn Reader.new(lines: [FileLine]) -> Reader {
  source = only_line(lines, :source)
  [pole, volts] = source.words else fail source.malformed()
  feeder = Feeder.new(
    pole,
    source.quantity(volts, :volts),
    read_limits(only_line(lines, :limits)),
    read_times(only_line(lines, :times)),
  )

  Reader { feeder, poles: Map.of_pairs([(pole, 0)]) }
}

fn Reader.pole(self, line: FileLine, name: Str) -> Size {
  @poles.get(name) else fail line.mistake("no span above this line leads to {name}")
}

fn Reader.read_wire(edit self, line: FileLine) {
  [name, phase_r, phase_x, neutral_r, neutral_x] = line.words else fail line.malformed()
  if @wires.has(name) { fail line.mistake("there's already a wire named {name}") }
  ohms = [phase_r, phase_x, neutral_r, neutral_x].map(word => line.quantity(word, :ohms))
  @wires[name] = Wire {
    phase_ohms: Complex { re: ohms[0], im: ohms[1] },
    neutral_ohms: Complex { re: ohms[2], im: ohms[3] },
  }
}

fn Reader.read_span(edit self, line: FileLine) {
  [from, to, phases, wire, length] = line.words else fail line.malformed()
  if @poles.has(to) {
    fail line.mistake("{to} is already fed, and a feeder can't have a loop")
  }

  span = Span {
    from: @pole(line, from),
    phases: line.phases(phases),
    wire: @wires.get(wire) else fail line.mistake("no wire above this line is named {wire}"),
    length: line.quantity(length, :length),
  }

  position = @feeder.poles.size
  @feeder.add_pole(to, span) catch e { fail @wiring_mistake(line, from, e) }
  @poles[to] = position
}

fn Reader.read_customer(edit self, line: FileLine) {
  [name, pole_name, letters, factor, ..] = line.words else fail line.malformed()
  if @customers.has(name) { fail line.mistake("there's already a customer named {name}") }
  pole = @pole(line, pole_name)
  phases = line.phases(letters)
  if phases.size == 2 {
    fail line.mistake("a customer is on one phase or on ABC, not {letters}")
  }

  power_factor = line.quantity(factor, :power_factor)
  kilowatts = line.words[4..].map(word => line.quantity(word, :kilowatts))
  @feeder.add_customer(name, pole, phases, power_factor, kilowatts) catch e {
    fail @wiring_mistake(line, pole_name, e)
  }

  @customers.add(name)
}

fn Reader.read_keep(edit self, line: FileLine) {
  if line.words.is_empty() { fail line.malformed() }
  unknown = Set.of(line.words.filter(name => not @customers.has(name))).keys()
  if not unknown.is_empty() {
    fail line.mistake("there's no customer named {unknown.join(" or ")}")
  }

  for name in line.words { @feeder.keep(name) }
}

fn Reader.wiring_mistake(self, line: FileLine, pole: Str, error: feeder.WiringError) -> Mistake {
  line.mistake(match error {
    :phase_missing(phase) => "phase {phase.letter} doesn't reach {pole}"
    :wrong_load_count => "expected one load for each of {@feeder.times.join(", ")}"
  })
}

pub fn parse(text: Str) -> Feeder {
  lines = split_lines(text)
  var reader = Reader(lines)
  for line in lines {
    match line.keyword {
      :source | :limits | :times | :keep => {}
      :wire => reader.read_wire(line)
      :span => reader.read_span(line)
      :customer => reader.read_customer(line)
    }
  }

  // These come last, since a keep line may be above the customers that it names.
  for line in lines {
    if line.keyword == :keep { reader.read_keep(line) }
  }

  if reader.customers.is_empty() {
    fail Mistake { line: none, message: "there's no line `{Keyword.customer.form}`" }
  }

  reader.feeder
}
