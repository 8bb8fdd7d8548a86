import ./helpers

const small = """
  source tx 230
  limits 216 253
  times day night
  wire w 1 2 3 4
  span tx end ca w 0.5  # a comment
  customer farm end C 0.9 5 -1
  """

test "a small feeder is read, even with a byte-order mark and CR LF" {
  feeder = parse(each(small, "\u{feff}" + small.replace("\n", "\r\n")))
  expect feeder.source_volts == 230.0 and feeder.limits == Limits { low: 216.0, high: 253.0 }
  expect feeder.times == ["day", "night"] and feeder.poles.map(pole => pole.name) == ["tx", "end"]
  wire = Wire {
    phase_ohms: Complex { re: 1.0, im: 2.0 },
    neutral_ohms: Complex { re: 3.0, im: 4.0 },
  }

  expect feeder.poles[1].span == Span { from: 0, phases: [:a, :c], wire, length: 0.5 }
  [tap] = feeder.taps else panic("there's one customer")
  expect tap.customer == "farm" and tap.pole == 1 and tap.phase == :c and tap.is_single_phase
  expect tap.power_factor == 0.9 and tap.kilowatts == [5.0, -1.0]
}

test "the sample is read" {
  feeder = parse(helpers.sample_text())
  expect feeder.poles.size == 10 and feeder.taps.size == 14
}

test "keep lines go anywhere, and may repeat a name or name a three-phase customer" {
  others = "customer barn end A 1 1 1\ncustomer mill tx ABC 1 1 1"
  feeder = parse("keep mill mill\n{small}\nkeep farm mill\n{others}")
  expect feeder.kept == Set.of(["farm", "mill"])
  expect parse(small).kept.is_empty()
}

table BadLine     | text: Str                       | message: Str {
  unknown_keyword | "pole x"                        | "pole isn't one of source, limits,"
  escape          | "wire \u{1b}[2J 1 1 1 1"        | "there's a control character"
  second_source   | "source other 230"              | "there's already a source line"
  short_wire      | "wire v 1 1"                    | "expected `wire NAME"
  same_wire       | "wire w 1 1 1 1"                | "there's already a wire named w"
  negative_ohms   | "wire v 1 1 -1 1"               | "an impedance has to be a number from 0"
  ring            | "span end tx A w 1"             | "tx is already fed"
  island          | "span far on A w 1"             | "no span above this line leads to far"
  unknown_wire    | "span end on A v 1"             | "no wire above this line is named v"
  no_length       | "span end on A w 0"             | "a length has to be"
  repeated_phase  | "span end on AA w 1"            | "expected phases such as"
  unknown_phase   | "span end on AN w 1"            | "expected phases such as"
  phase_from_air  | "span end on B w 1"             | "phase B doesn't reach end"
  same_customer   | "customer farm end A 1 1 1"     | "there's already a customer named farm"
  out_of_reach    | "customer barn end B 1 1 1"     | "phase B doesn't reach end"
  two_phases      | "customer barn end AC 1 1 1"    | "a customer is on one phase or on ABC"
  percent         | "customer barn end A 95 1 1"    | "a power factor has to be"
  too_few_loads   | "customer barn end A 1 1"       | "expected one load for each of day, night"
  not_a_number    | "customer barn end A 1 1 nan"   | "a load has to be"
  huge_load       | "customer barn end A 1 1 1e300" | "a load has to be"
  keep_nobody     | "keep # farm"                   | "expected `keep NAME...`"
  keep_a_pole     | "keep farm end"                 | "there's no customer named end"
  keep_strangers  | "keep Farm farm barn Farm"      | "there's no customer named Farm or barn"
}

fn mistake_in(text: Str) -> Mistake {
  _ = parse(text) catch mistake { return mistake }
  panic("the text was accepted")
}

test "a bad line is refused, with its number" {
  bad = each(BadLine.all)
  mistake = mistake_in("{small}\n\n{bad.text}")
  expect mistake.line == 8 and mistake.message.starts_with(bad.message)
}

test "the source, the limits and the times have to make sense" {
  expect mistake_in(small.replace("tx 230", "tx 0")).line == 1
  expect mistake_in(small.replace("216 253", each("253 216", "216 216", "216"))).line == 2
  expect mistake_in(small.replace("day night", each("day day", ""))).line == 3
}

test "a missing line is named" {
  keyword = each("source", "limits", "times", "customer")
  mistake = mistake_in(small.replace(keyword, "#"))
  expect mistake.line is none and mistake.message.starts_with("there's no line `{keyword} ")
}

test "a damaged file is read or refused, and never panics" (position: u16, new_byte: u8?) {
  var input = copy small.bytes
  index = Int(position) % input.size
  if new_byte is some(byte) { input[index] = byte } else { input.truncate(index) }
  _ = parse(input.utf8_lossy()) catch mistake { expect not mistake.message.is_empty() }
}

// The ranges in NOTES.md. `with_number` is what replaces `text` in the small feeder.
table Range    | text: Str | with_number: Str | ends: [Str; 2]  | beyond: [Str; 2] {
  volts        | "tx 230"  | "tx N"           | ["1", "1e6"]    | ["0.999", "1000001"]
  ohms         | "w 1 2"   | "w 1 N"          | ["0", "1e6"]    | ["-1e-9", "1000001"]
  length       | "w 0.5"   | "w N"            | ["1e-6", "1e9"] | ["9e-7", "1000000001"]
  power_factor | "C 0.9"   | "C N"            | ["0.01", "1"]   | ["0.009", "1.001"]
  kilowatts    | "5 -1"    | "5 N"            | ["-1e9", "1e9"] | ["-1000000001", "1000000001"]
}

fn Range.file_with(self, number: Str) -> Text {
  small.replace(@text, @with_number.replace("N", number))
}

test "a number may be at either end of its range, and no further" {
  range = each(Range.all)
  side = each(0, 1)
  expect parse(range.file_with(range.ends[side])) succeeds
  expect mistake_in(range.file_with(range.beyond[side])).message.contains("has to be a number from")
}

test "a comment that ends with a bare CR doesn't hide the customer on the next line" {
  mistake = mistake_in("{small} # by the creek\rcustomer barn end C 0.9 5 5")
  expect mistake.line == 6 and mistake.message.starts_with("there's a line break")
}

// These are all of Unicode's line breaks, and CR LF after it has been converted a second time.
const line_endings: List<Text> = [
  "\n",
  "\r\n",
  "\r\r\n",
  "\r",
  "\u{b}",
  "\u{c}",
  "\u{85}",
  "\u{2028}",
  "\u{2029}",
]

test "however one line ends, the whole feeder is read or that line is refused" {
  var lines = helpers.sample_text().lines().map(line => "{line}\n")
  at = each(0..lines.size - 1)
  ending = each(line_endings)
  lines[at] = "{lines[at].trim_end()} {each("", "# a note")}{ending}"
  feeder = parse(lines.join("")) catch mistake {
    expect mistake.line == at + 1 and not ending.ends_with("\n")
    return
  }

  expect feeder == parse(helpers.sample_text())
}
