// These tests run the real main, and the real Python, on a fake disk.
import system { FakeDisk, FakeEnv, FakeLog, FakeStdout }
import ./helpers { one_span }
import ./phasor { Complex, Polar }
import ./python_cmath { Cmath }

with Env = FakeEnv.new(),
  Fs, Disk = FakeDisk.new(),
  Log = FakeLog.new(),
  Stdout, Console = FakeStdout.new()

fn run_on(feeder: Str, options: [Text] = []) -> u8 {
  Fs.files["feeder"] = copy feeder.bytes
  Env.arguments = copy options
  Env.arguments.push("feeder")
  main()
}

fn two_on_one_phase() -> Text {
  one_span("216 253", "dawn noon", ["farm end A 1 2.1 0", "barn end A 1 2.1 0"])
}

fn printed_only_error(message: Str) -> Bool {
  Stdout.out.is_empty() and Log.lines.size == 1 and Log.lines[0].contains(message)
}

test "the whole report for two loads on one phase" {
  expect run_on(two_on_one_phase()) == 0
  expect Stdout.out == """
    Plan
      1. Move farm at pole end from A to B.

      stage   imbalance A  mean losses kW   lowest V  highest V  customers outside
      now            14.1           0.200  LOW 210.0      230.0                  2
      move 1          6.5           0.065      223.0      230.0                  0

      Every customer ends up within 216 to 253 V at every time entered.

    Now
      time  source kW  loads kW  losses kW      A amps  B amps  C amps  neutral amps
      dawn      4.600     4.200      0.400  20.0 @ 0.0     0.0     0.0    20.0 @ 0.0
      noon      0.000     0.000      0.000         0.0     0.0     0.0           0.0

      customer  pole  phase     dawn V  noon V
      farm      end   A      LOW 210.0   230.0
      barn      end   A      LOW 210.0   230.0

    After move 1: farm at pole end from A to B
      time  source kW  loads kW  losses kW     A amps        B amps  C amps  neutral amps
      dawn      4.330     4.200      0.130  9.4 @ 1.0  9.4 @ -121.0     0.0   9.1 @ -60.0
      noon      0.000     0.000      0.000        0.0           0.0     0.0           0.0

      customer  pole  phase  dawn V  noon V
      farm      end   B       223.0   230.0
      barn      end   A       223.0   230.0

    Checks
      Every sweep settled to within 1e-9 of the source voltage.
      Source power equals loads plus losses to within 0.000001 of (total load + 1 VA).
      The largest difference was 0.000002 VA.

    """
}

test "with no moves allowed, the feeder is only estimated" {
  expect run_on(two_on_one_phase(), ["--moves", "0"]) == 0
  expect Stdout.out.contains("STILL OUTSIDE 216 to 253 V: farm, barn.")
  expect not Stdout.out.contains("After move")
}

test "someone who is too high at one time, on two of three phases, is named once" {
  // The farm lifts the mill's other two phases to 235.16 V.
  feeder = one_span("200 235", "dawn noon", ["farm end A 1 0 4.2", "mill end ABC 1 0 0"])
  expect run_on(feeder, ["--moves", "0"]) == 0
  expect Stdout.out.contains("STILL OUTSIDE 200 to 235 V: mill.\n")
  expect Stdout.out.contains("HIGH 235.2                  1\n")
}

test "a missing line is reported with no number" {
  expect run_on(one_span("216 253", "noon", [])) == 2
  expect printed_only_error("even-out: there's no line `customer ")
}

test "a mistake in the file is reported with its line" {
  expect run_on(two_on_one_phase() + "span end tx A w 1") == 2
  expect printed_only_error("line 8: tx is already fed")
}

test "a sweep that doesn't settle prints no figures" {
  expect run_on(one_span("216 253", "dawn milking", ["farm end A 1 1 20"])) == 1
  expect printed_only_error("no results: at milking, the sweep didn't settle")
}

test "numbers at the ends of their ranges give real figures, or none" (ends: [Bool; 7]) {
  volts = if ends[0] { "1" } else { "1e6" }
  ohms = if ends[1] { "0" } else { "1e6" }
  neutral = if ends[2] { "0" } else { "1e6" }
  length = if ends[3] { "1e-6" } else { "1e9" }
  factor = if ends[4] { "0.01" } else { "1" }
  farm = if ends[5] { "1e-320" } else { "1e9" }
  barn = if ends[6] { "0" } else { "-1e9" }
  feeder = """
    source tx {volts}
    limits 1 1e6
    times noon
    wire w {ohms} {ohms} {neutral} {neutral}
    span tx end ABC w {length}
    customer farm end A {factor} {farm}
    customer barn end A 1 {barn}
    """
  if run_on(feeder) == 0 {
    expect not Stdout.out.contains("NaN") and not Stdout.out.lower_ascii().contains("inf")
  } else {
    expect printed_only_error("no results: at noon, the sweep didn't settle")
  }
}

test "a wrong conversion on the way in prints no figures" {
  Cmath.rect.answer_next(List.filled(3, Complex { re: 230.0, im: 0.0 }))
  expect run_on(two_on_one_phase()) == 1 and printed_only_error("Python converted a phasor wrongly")
}

test "a wrong conversion on the way out prints no figures" {
  Cmath.polar.answer_next(List.filled(4, Polar { magnitude: 20.0, radians: 0.0 }))
  expect run_on(two_on_one_phase()) == 1 and printed_only_error("Python converted a phasor wrongly")
}

test "the plan goes round a kept customer, and still brings them inside the limits" {
  feeder = """
    keep Farm
    source tx 240
    limits 216 253
    times milking evening
    wire main 0.25 0.27 0.32 0.28
    wire spur 0.64 0.30 0.64 0.30
    span tx p1 ABC main 0.3
    span p1 p2 ABC main 0.3
    customer Farm p2 A 0.88 7 3
    customer Piggery p1 A 0.9 9 2
    customer Tanaka p1 C 0.97 3 3
    keep Farm
    """
  expect run_on(feeder) == 0
  expect Stdout.out == """
    Plan
      1. Move Piggery at pole p1 from A to B.

      stage   imbalance A  mean losses kW   lowest V  highest V  customers outside
      now            42.6           0.695  LOW 214.2      240.7                  1
      move 1         23.9           0.302      226.8      242.5                  0

      Every customer ends up within 216 to 253 V at every time entered.

    Now
      time     source kW  loads kW  losses kW        A amps  B amps        C amps  neutral amps
      milking     20.267    19.000      1.267  82.0 @ -28.8     0.0  12.8 @ 107.9  73.2 @ -21.9
      evening      8.123     8.000      0.123  24.1 @ -28.1     0.0  13.0 @ 106.3    17.6 @ 3.6

      customer  pole  phase  milking V  evening V
      Farm      p2    A      LOW 214.2      232.6
      Piggery   p1    A          222.7      235.9
      Tanaka    p1    C          240.7      238.2

    After move 1: Piggery at pole p1 from A to B
      time     source kW  loads kW  losses kW        A amps         B amps        C amps   neutral amps
      milking     19.533    19.000      0.533  35.1 @ -28.4  42.8 @ -147.0  12.8 @ 105.7  29.0 @ -107.0
      evening      8.071     8.000      0.071  14.5 @ -28.7   9.3 @ -145.9  13.0 @ 105.8     1.5 @ 11.0

      customer  pole  phase  milking V  evening V
      Farm      p2    A          226.8      235.0
      Piggery   p1    B          233.4      239.2
      Tanaka    p1    C          242.5      238.7

    Checks
      Every sweep settled to within 1e-9 of the source voltage.
      Source power equals loads plus losses to within 0.000001 of (total load + 1 VA).
      The largest difference was 0.000004 VA.

    """
}
