// These tests run the real main, and the real Python, on a fake disk.
import system { FakeDisk, FakeEnv, FakeLog, FakeStdout }
import ./helpers { one_span, road }
import ./phasor { Complex, Polar }
import ./python_cmath { Cmath }

with Env = FakeEnv.new(),
  Fs, Disk = FakeDisk.new(),
  Log = FakeLog.new(),
  Stdout, Console = FakeStdout.new()

fn run_on(feeder: Str, options: [Text] = []) -> u8 {
  Fs.files["feeder"] = copy feeder.bytes
  Env.arguments = copy options
  Env.arguments.push("feeder")
  main()
}

fn two_on_one_phase() -> Text {
  one_span("216 253", "dawn noon", ["farm end A 1 2.1 0", "barn end A 1 2.1 0"])
}

fn printed_only_error(message: Str) -> Bool {
  Stdout.out.is_empty() and Log.lines.size == 1 and Log.lines[0].contains(message)
}

test "the whole report for two loads on one phase" {
  expect run_on(two_on_one_phase()) == 0
  expect Stdout.out == """
    Plan
      1. Move farm at pole end from A to B.

      stage   imbalance A  mean losses kW   lowest V  highest V  customers outside
      now            14.1           0.200  LOW 210.0      230.0                  2
      move 1          6.5           0.065      223.0      230.0                  0

      Every customer ends up within 216 to 253 V at every time entered.

    Now
      time  source kW  loads kW  losses kW      A amps  B amps  C amps  neutral amps
      dawn      4.600     4.200      0.400  20.0 @ 0.0     0.0     0.0    20.0 @ 0.0
      noon      0.000     0.000      0.000         0.0     0.0     0.0           0.0

      customer  pole  phase     dawn V  noon V
      farm      end   A      LOW 210.0   230.0
      barn      end   A      LOW 210.0   230.0

    After move 1: farm at pole end from A to B
      time  source kW  loads kW  losses kW     A amps        B amps  C amps  neutral amps
      dawn      4.330     4.200      0.130  9.4 @ 1.0  9.4 @ -121.0     0.0   9.1 @ -60.0
      noon      0.000     0.000      0.000        0.0           0.0     0.0           0.0

      customer  pole  phase  dawn V  noon V
      farm      end   B       223.0   230.0
      barn      end   A       223.0   230.0

    Checks
      Every sweep settled to within 1e-9 of the source voltage.
      Source power equals loads plus losses to within 0.000001 of (total load + 1 VA).
      The largest difference was 0.000002 VA.

    """
}

test "with no moves allowed, the feeder is only estimated" {
  expect run_on(two_on_one_phase(), ["--moves", "0"]) == 0
  expect Stdout.out.contains("STILL OUTSIDE 216 to 253 V: farm, barn.")
  expect not Stdout.out.contains("After move")
}

test "someone who is too high at one time, on two of three phases, is named once" {
  // The farm lifts the mill's other two phases to 235.16 V.
  feeder = one_span("200 235", "dawn noon", ["farm end A 1 0 4.2", "mill end ABC 1 0 0"])
  expect run_on(feeder, ["--moves", "0"]) == 0
  expect Stdout.out.contains("STILL OUTSIDE 200 to 235 V: mill.\n")
  expect Stdout.out.contains("HIGH 235.2                  1\n")
}

test "a missing line is reported with no number" {
  expect run_on(one_span("216 253", "noon", [])) == 2
  expect printed_only_error("even-out: there's no line `customer ")
}

test "a mistake in the file is reported with its line" {
  expect run_on(two_on_one_phase() + "span end tx A w 1") == 2
  expect printed_only_error("line 8: tx is already fed")
}

test "a sweep that doesn't settle prints no figures" {
  expect run_on(one_span("216 253", "dawn milking", ["farm end A 1 1 20"])) == 1
  expect printed_only_error("no results: at milking, the sweep didn't settle")
}

test "numbers at the ends of their ranges give real figures, or none" (ends: [Bool; 7]) {
  volts = if ends[0] { "1" } else { "1e6" }
  ohms = if ends[1] { "0" } else { "1e6" }
  neutral = if ends[2] { "0" } else { "1e6" }
  length = if ends[3] { "1e-6" } else { "1e9" }
  factor = if ends[4] { "0.01" } else { "1" }
  farm = if ends[5] { "1e-320" } else { "1e9" }
  barn = if ends[6] { "0" } else { "-1e9" }
  feeder = """
    source tx {volts}
    limits 1 1e6
    times noon
    wire w {ohms} {ohms} {neutral} {neutral}
    span tx end ABC w {length}
    customer farm end A {factor} {farm}
    customer barn end A 1 {barn}
    """
  if run_on(feeder) == 0 {
    expect not Stdout.out.contains("NaN") and not Stdout.out.lower_ascii().contains("inf")
  } else {
    expect printed_only_error("no results: at noon, the sweep didn't settle")
  }
}

test "a wrong conversion on the way in prints no figures" {
  Cmath.rect.answer_next(List.filled(3, Complex { re: 230.0, im: 0.0 }))
  expect run_on(two_on_one_phase()) == 1 and printed_only_error("Python converted a phasor wrongly")
}

test "a wrong conversion on the way out prints no figures" {
  Cmath.polar.answer_next(List.filled(4, Polar { magnitude: 20.0, radians: 0.0 }))
  expect run_on(two_on_one_phase()) == 1 and printed_only_error("Python converted a phasor wrongly")
}

test "the plan goes round a kept customer, and still brings them inside the limits" {
  feeder = """
    keep Farm
    source tx 240
    limits 216 253
    times milking evening
    wire main 0.25 0.27 0.32 0.28
    wire spur 0.64 0.30 0.64 0.30
    span tx p1 ABC main 0.3
    span p1 p2 ABC main 0.3
    customer Farm p2 A 0.88 7 3
    customer Piggery p1 A 0.9 9 2
    customer Tanaka p1 C 0.97 3 3
    keep Farm
    """
  expect run_on(feeder) == 0
  expect Stdout.out == """
    Plan
      1. Move Piggery at pole p1 from A to B.

      stage   imbalance A  mean losses kW   lowest V  highest V  customers outside
      now            42.6           0.695  LOW 214.2      240.7                  1
      move 1         23.9           0.302      226.8      242.5                  0

      Every customer ends up within 216 to 253 V at every time entered.

    Now
      time     source kW  loads kW  losses kW        A amps  B amps        C amps  neutral amps
      milking     20.267    19.000      1.267  82.0 @ -28.8     0.0  12.8 @ 107.9  73.2 @ -21.9
      evening      8.123     8.000      0.123  24.1 @ -28.1     0.0  13.0 @ 106.3    17.6 @ 3.6

      customer  pole  phase  milking V  evening V
      Farm      p2    A      LOW 214.2      232.6
      Piggery   p1    A          222.7      235.9
      Tanaka    p1    C          240.7      238.2

    After move 1: Piggery at pole p1 from A to B
      time     source kW  loads kW  losses kW        A amps         B amps        C amps   neutral amps
      milking     19.533    19.000      0.533  35.1 @ -28.4  42.8 @ -147.0  12.8 @ 105.7  29.0 @ -107.0
      evening      8.071     8.000      0.071  14.5 @ -28.7   9.3 @ -145.9  13.0 @ 105.8     1.5 @ 11.0

      customer  pole  phase  milking V  evening V
      Farm      p2    A          226.8      235.0
      Piggery   p1    B          233.4      239.2
      Tanaka    p1    C          242.5      238.7

    Checks
      Every sweep settled to within 1e-9 of the source voltage.
      Source power equals loads plus losses to within 0.000001 of (total load + 1 VA).
      The largest difference was 0.000004 VA.

    """
}

test "a pole's name on a keep line is a mistake" {
  expect run_on(road + "keep Dairy ford\n", ["--spurs"]) == 2
  expect printed_only_error("line 18: there's no customer named ford")
}

test "no spur moves unless that's asked for" {
  expect run_on(road) == 0
  expect Stdout.out == """
    Plan
      No moves are suggested.

      stage  imbalance A  mean losses kW   lowest V  highest V  customers outside
      now           38.0           0.946  LOW 213.6      245.5                  2

      STILL OUTSIDE 216 to 253 V: Dairy, Quarry.

    Now
      time     source kW  loads kW  losses kW        A amps        B amps        C amps  neutral amps
      milking     20.367    19.000      1.367  72.5 @ -28.2  4.8 @ -152.9  17.7 @ 103.1  58.8 @ -19.1
      evening     13.525    13.000      0.525  45.4 @ -25.9  1.6 @ -152.3  14.6 @ 105.1  36.2 @ -10.2

      customer  pole   phase  milking V  evening V
      Dairy     ford   A      LOW 215.6      224.8
      Mill      p1     A          225.5      231.4
      Mill      p1     B          245.5      243.9
      Mill      p1     C          239.4      238.6
      Quarry    ridge  A      LOW 213.6      225.6
      Tanaka    p2     C          238.3      236.6
      Cottage   creek  A          221.2      228.0
      Shed      bend   A          221.2      228.0

    Checks
      Every sweep settled to within 1e-9 of the source voltage.
      Source power equals loads plus losses to within 0.000001 of (total load + 1 VA).
      The largest difference was 0.000007 VA.

    """
}

test "a spur moves whole, with its branches, as one move" {
  options: List<Text> = each(["--spurs"], ["--spurs", "--moves", "1"], ["--spurs", "--cuts", "3"])
  expect run_on(road, options) == 0
  expect Stdout.out == """
    Plan
      1. Move spur creek at pole p1 from A to B.
         It cuts off Dairy, Cottage, Shed.

      stage   imbalance A  mean losses kW   lowest V  highest V  customers outside
      now            38.0           0.946  LOW 213.6      245.5                  2
      move 1         19.2           0.581      222.5      240.6                  0

      Every customer ends up within 216 to 253 V at every time entered.

    Now
      time     source kW  loads kW  losses kW        A amps        B amps        C amps  neutral amps
      milking     20.367    19.000      1.367  72.5 @ -28.2  4.8 @ -152.9  17.7 @ 103.1  58.8 @ -19.1
      evening     13.525    13.000      0.525  45.4 @ -25.9  1.6 @ -152.3  14.6 @ 105.1  36.2 @ -10.2

      customer  pole   phase  milking V  evening V
      Dairy     ford   A      LOW 215.6      224.8
      Mill      p1     A          225.5      231.4
      Mill      p1     B          245.5      243.9
      Mill      p1     C          239.4      238.6
      Quarry    ridge  A      LOW 213.6      225.6
      Tanaka    p2     C          238.3      236.6
      Cottage   creek  A          221.2      228.0
      Shed      bend   A          221.2      228.0

    After move 1: spur creek at pole p1 from A to B
      time     source kW  loads kW  losses kW        A amps         B amps        C amps   neutral amps
      milking     19.835    19.000      0.835  40.0 @ -27.3  34.4 @ -147.9  17.6 @ 101.5   19.5 @ -81.5
      evening     13.328    13.000      0.328  20.8 @ -26.7  25.1 @ -144.1  14.6 @ 103.9  11.2 @ -117.9

      customer  pole   phase  milking V  evening V
      Dairy     ford   B          226.5      230.0
      Mill      p1     A          234.0      237.5
      Mill      p1     B          236.0      236.4
      Mill      p1     C          240.6      240.0
      Quarry    ridge  A          222.5      231.9
      Tanaka    p2     C          239.2      238.0
      Cottage   creek  B          231.8      233.1
      Shed      bend   B          231.8      233.1

    Checks
      Every sweep settled to within 1e-9 of the source voltage.
      Source power equals loads plus losses to within 0.000001 of (total load + 1 VA).
      The largest difference was 0.000007 VA.

    """
}

const report_that_moves_ridge = """
  Plan
    1. Move spur ridge at pole p2 from A to B.
       It cuts off Quarry.

    stage   imbalance A  mean losses kW   lowest V  highest V  customers outside
    now            38.0           0.946  LOW 213.6      245.5                  2
    move 1         22.2           0.607      221.5      241.4                  0

    Every customer ends up within 216 to 253 V at every time entered.

  Now
    time     source kW  loads kW  losses kW        A amps        B amps        C amps  neutral amps
    milking     20.367    19.000      1.367  72.5 @ -28.2  4.8 @ -152.9  17.7 @ 103.1  58.8 @ -19.1
    evening     13.525    13.000      0.525  45.4 @ -25.9  1.6 @ -152.3  14.6 @ 105.1  36.2 @ -10.2

    customer  pole   phase  milking V  evening V
    Dairy     ford   A      LOW 215.6      224.8
    Mill      p1     A          225.5      231.4
    Mill      p1     B          245.5      243.9
    Mill      p1     C          239.4      238.6
    Quarry    ridge  A      LOW 213.6      225.6
    Tanaka    p2     C          238.3      236.6
    Cottage   creek  A          221.2      228.0
    Shed      bend   A          221.2      228.0

  After move 1: spur ridge at pole p2 from A to B
    time     source kW  loads kW  losses kW        A amps         B amps        C amps   neutral amps
    milking     19.876    19.000      0.876  34.5 @ -26.7  40.1 @ -147.7  17.5 @ 100.0  20.6 @ -107.3
    evening     13.339    13.000      0.339  25.1 @ -23.7  20.9 @ -146.7  14.5 @ 103.2    7.8 @ -73.4

    customer  pole   phase  milking V  evening V
    Dairy     ford   A          225.9      230.2
    Mill      p1     A          235.4      236.6
    Mill      p1     B          234.3      237.8
    Mill      p1     C          240.9      239.5
    Quarry    ridge  B          221.5      230.8
    Tanaka    p2     C          241.4      238.6
    Cottage   creek  A          231.2      233.3
    Shed      bend   A          231.2      233.3

  Checks
    Every sweep settled to within 1e-9 of the source voltage.
    Source power equals loads plus losses to within 0.000001 of (total load + 1 VA).
    The largest difference was 0.000007 VA.

  """

test "another spur moves if someone on the best one is kept" {
  expect run_on(road + "keep Shed Mill\n", ["--spurs"]) == 0
  expect Stdout.out == report_that_moves_ridge
}

test "a service moves first, to make room for a spur" {
  feeder = """
    source tx 240
    limits 216 253
    times milking evening
    wire main 0.25 0.27 0.32 0.28
    wire spur 0.64 0.30 0.64 0.30
    span tx p1 ABC main 0.3
    span p1 p2 ABC main 0.3
    span p2 lane AC spur 0.05
    span lane track A spur 0.1
    span p1 ridge A spur 0.1
    customer Farm track A 0.9 5 6
    customer Pump track A 0.85 1 0
    customer Quarry ridge A 0.9 5 4
    customer Hall p2 C 0.95 0 7
    keep Quarry
    """
  expect run_on(feeder, ["--spurs"]) == 0
  expect Stdout.out == """
    Plan
      1. Move Hall at pole p2 from C to B.
      2. Move spur track at pole lane from A to C.
         It cuts off Farm, Pump.

      stage   imbalance A  mean losses kW   lowest V  highest V  customers outside
      now            38.9           0.904  LOW 213.3      243.5                  2
      move 1         42.2           0.968  LOW 213.3      247.8                  2
      move 2         25.3           0.595      220.5      244.3                  0

      Every customer ends up within 216 to 253 V at every time entered.

    Now
      time     source kW  loads kW  losses kW        A amps  B amps        C amps  neutral amps
      milking     11.983    11.000      0.983  56.4 @ -27.6     0.0           0.0  56.4 @ -27.6
      evening     17.826    17.000      0.826  49.4 @ -27.9     0.0  32.1 @ 102.5   37.6 @ 12.7

      customer  pole   phase  milking V  evening V
      Farm      track  A      LOW 213.3      222.3
      Pump      track  A      LOW 213.3      222.3
      Quarry    ridge  A          223.7      229.4
      Hall      p2     C          243.5      229.3

    After move 1: Hall at pole p2 from C to B
      time     source kW  loads kW  losses kW        A amps         B amps  C amps  neutral amps
      milking     11.983    11.000      0.983  56.4 @ -27.6            0.0     0.0  56.4 @ -27.6
      evening     17.952    17.000      0.952  50.4 @ -25.5  31.5 @ -141.4     0.0  46.3 @ -63.2

      customer  pole   phase  milking V  evening V
      Farm      track  A      LOW 213.3      216.6
      Pump      track  A      LOW 213.3      216.6
      Quarry    ridge  A          223.7      226.6
      Hall      p2     B          247.8      234.0

    After move 2: spur track at pole lane from A to C
      time     source kW  loads kW  losses kW        A amps         B amps       C amps  neutral amps
      milking     11.597    11.000      0.597  23.7 @ -26.9            0.0  30.5 @ 92.8   27.8 @ 45.1
      evening     17.593    17.000      0.593  18.8 @ -25.8  32.0 @ -138.5  29.3 @ 92.6  8.3 @ -178.7

      customer  pole   phase  milking V  evening V
      Farm      track  C          220.5      227.7
      Pump      track  C          220.5      227.7
      Quarry    ridge  A          234.0      236.2
      Hall      p2     B          244.3      230.1

    Checks
      Every sweep settled to within 1e-9 of the source voltage.
      Source power equals loads plus losses to within 0.000001 of (total load + 1 VA).
      The largest difference was 0.000007 VA.

    """
}

test "a smaller spur moves if the best one cuts off too many, counting those with no load" {
  expect run_on(road, ["--spurs", "--cuts", each("1", "2")]) == 0
  expect Stdout.out == report_that_moves_ridge
}

test "a plan may cut off exactly as many as are allowed, on a spur from a two-phase line" {
  feeder = """
    source tx 240
    limits 216 253
    times milking evening
    wire main 0.25 0.27 0.32 0.28
    wire spur 0.64 0.30 0.64 0.30
    span tx p1 ABC main 0.5
    span p1 lane AC spur 0.05
    span lane track A spur 0.1
    span p1 ridge A spur 0.1
    customer Farm track A 0.9 6 3
    customer Pump track A 0.85 1 0
    customer Quarry ridge A 0.9 7 4
    customer Orchard p1 C 0.95 1 1
    keep Quarry Orchard
    """
  expect run_on(feeder, ["--spurs", "--moves", "1", "--cuts", "2"]) == 0
  expect Stdout.out == """
    Plan
      1. Move spur track at pole lane from A to C.
         It cuts off Farm, Pump.

      stage   imbalance A  mean losses kW   lowest V  highest V  customers outside
      now            54.6           1.229  LOW 203.7      243.8                  3
      move 1         28.3           0.588      219.4      234.1                  0

      Every customer ends up within 216 to 253 V at every time entered.

    Now
      time     source kW  loads kW  losses kW        A amps  B amps       C amps  neutral amps
      milking     17.050    15.000      2.050  76.1 @ -28.6     0.0  4.3 @ 105.2  73.2 @ -26.1
      evening      8.408     8.000      0.408  34.6 @ -27.0     0.0  4.4 @ 103.3  32.0 @ -21.0

      customer  pole   phase  milking V  evening V
      Farm      track  A      LOW 203.7      224.5
      Pump      track  A      LOW 203.7      224.5
      Quarry    ridge  A      LOW 206.5      224.9
      Orchard   p1     C          243.8      240.5

    After move 1: spur track at pole lane from A to C
      time     source kW  loads kW  losses kW        A amps  B amps       C amps  neutral amps
      milking     15.948    15.000      0.948  34.0 @ -28.2     0.0  40.3 @ 94.7   35.9 @ 42.1
      evening      8.229     8.000      0.229  19.1 @ -27.0     0.0  18.9 @ 96.3   18.0 @ 34.2

      customer  pole   phase  milking V  evening V
      Farm      track  C          219.4      231.0
      Pump      track  C          219.4      231.0
      Quarry    ridge  A          228.6      233.1
      Orchard   p1     C          227.0      234.1

    Checks
      Every sweep settled to within 1e-9 of the source voltage.
      Source power equals loads plus losses to within 0.000001 of (total load + 1 VA).
      The largest difference was 0.000011 VA.

    """
}

test "a service counts as one cut, without --spurs too" {
  (cuts, first_line) = each(("0", "No moves are suggested."), ("1", "1. Move farm "))
  expect run_on(two_on_one_phase(), ["--cuts", cuts]) == 0
  expect Stdout.out.starts_with("Plan\n  {first_line}")
}

test "a bad --cuts is refused like a bad --moves" {
  option = each("--moves", "--cuts")
  expect run_on(road, [option, each("-1", "1.5", "few", "", "99999999999999999999")]) == 2
  expect Stdout.out.is_empty() and Log.lines[0].contains(option)
}
