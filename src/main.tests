// These tests run the real main, and the real Python, on a fake disk.
import system { FakeDisk, FakeEnv, FakeLog, FakeStdout }
import ./helpers { one_span, road, tempting_balance }
import ./phasor { Complex, Polar }
import ./python_cmath { Cmath }

with Env = FakeEnv.new(),
  Fs, Disk = FakeDisk.new(),
  Log = FakeLog.new(),
  Stdout, Console = FakeStdout.new()

fn run_on(feeder: Str, options: [Text] = []) -> u8 {
  Fs.files["feeder"] = copy feeder.bytes
  Env.arguments = copy options
  Env.arguments.push("feeder")
  main()
}

fn two_on_one_phase() -> Text {
  one_span("216 253", "dawn noon", ["farm end A 1 2.1 0", "barn end A 1 2.1 0"])
}

fn printed_only_error(message: Str) -> Bool {
  Stdout.out.is_empty() and Log.lines.size == 1 and Log.lines[0].contains(message)
}

test "the whole report for two loads on one phase" {
  expect run_on(two_on_one_phase()) == 0
  expect Stdout.out == """
    Plan
      1. Move farm at pole end from A to B.

      stage   imbalance A  mean losses kW   lowest V  highest V  customers outside
      now            14.1           0.200  LOW 210.0      230.0                  2
      move 1          6.5           0.065      223.0      230.0                  0

      Every customer ends up within 216 to 253 V at every time entered.

    Now
      time  source kW  loads kW  losses kW      A amps  B amps  C amps  neutral amps
      dawn      4.600     4.200      0.400  20.0 @ 0.0     0.0     0.0    20.0 @ 0.0
      noon      0.000     0.000      0.000         0.0     0.0     0.0           0.0

      customer  pole  phase     dawn V  noon V
      farm      end   A      LOW 210.0   230.0
      barn      end   A      LOW 210.0   230.0

    After move 1: farm at pole end from A to B
      time  source kW  loads kW  losses kW     A amps        B amps  C amps  neutral amps
      dawn      4.330     4.200      0.130  9.4 @ 1.0  9.4 @ -121.0     0.0   9.1 @ -60.0
      noon      0.000     0.000      0.000        0.0           0.0     0.0           0.0

      customer  pole  phase  dawn V  noon V
      farm      end   B       223.0   230.0
      barn      end   A       223.0   230.0

    Checks
      Every sweep settled to within 1e-9 of the source voltage.
      Source power equals loads plus losses to within 0.000001 of (total load + 1 VA).
      The largest difference was 0.000002 VA.

    """
}

test "with no moves allowed, the feeder is only estimated" {
  expect run_on(two_on_one_phase(), ["--moves", "0"]) == 0
  expect Stdout.out.contains("STILL OUTSIDE 216 to 253 V: farm, barn.")
  expect not Stdout.out.contains("After move")
}

test "someone who is too high at one time, on two of three phases, is named once" {
  // The farm lifts the mill's other two phases to 235.16 V.
  feeder = one_span("200 235", "dawn noon", ["farm end A 1 0 4.2", "mill end ABC 1 0 0"])
  expect run_on(feeder, ["--moves", "0"]) == 0
  expect Stdout.out.contains("STILL OUTSIDE 200 to 235 V: mill.\n")
  expect Stdout.out.contains("HIGH 235.2                  1\n")
}

test "a missing line is reported with no number" {
  expect run_on(one_span("216 253", "noon", [])) == 2
  expect printed_only_error("even-out: there's no line `customer ")
}

test "a mistake in the file is reported with its line" {
  expect run_on(two_on_one_phase() + "span end tx A w 1") == 2
  expect printed_only_error("line 8: tx is already fed")
}

test "a sweep that doesn't settle prints no figures" {
  expect run_on(one_span("216 253", "dawn milking", ["farm end A 1 1 20"])) == 1
  expect printed_only_error("no results: at milking, the sweep didn't settle")
}

test "numbers at the ends of their ranges give real figures, or none" (ends: [Bool; 7]) {
  volts = if ends[0] { "1" } else { "1e6" }
  ohms = if ends[1] { "0" } else { "1e6" }
  neutral = if ends[2] { "0" } else { "1e6" }
  length = if ends[3] { "1e-6" } else { "1e9" }
  factor = if ends[4] { "0.01" } else { "1" }
  farm = if ends[5] { "1e-320" } else { "1e9" }
  barn = if ends[6] { "0" } else { "-1e9" }
  feeder = """
    source tx {volts}
    limits 1 1e6
    times noon
    wire w {ohms} {ohms} {neutral} {neutral}
    span tx end ABC w {length}
    customer farm end A {factor} {farm}
    customer barn end A 1 {barn}
    """
  if run_on(feeder) == 0 {
    expect not Stdout.out.contains("NaN") and not Stdout.out.lower_ascii().contains("inf")
  } else {
    expect printed_only_error("no results: at noon, the sweep didn't settle")
  }
}

test "a wrong conversion on the way in prints no figures" {
  Cmath.rect.answer_next(List.filled(3, Complex { re: 230.0, im: 0.0 }))
  expect run_on(two_on_one_phase()) == 1 and printed_only_error("Python converted a phasor wrongly")
}

test "a wrong conversion on the way out prints no figures" {
  Cmath.polar.answer_next(List.filled(4, Polar { magnitude: 20.0, radians: 0.0 }))
  expect run_on(two_on_one_phase()) == 1 and printed_only_error("Python converted a phasor wrongly")
}

test "the plan goes round a kept customer, and still brings them inside the limits" {
  feeder = """
    keep Farm
    source tx 240
    limits 216 253
    times milking evening
    wire main 0.25 0.27 0.32 0.28
    wire spur 0.64 0.30 0.64 0.30
    span tx p1 ABC main 0.3
    span p1 p2 ABC main 0.3
    customer Farm p2 A 0.88 7 3
    customer Piggery p1 A 0.9 9 2
    customer Tanaka p1 C 0.97 3 3
    keep Farm
    """
  expect run_on(feeder) == 0
  expect Stdout.out == """
    Plan
      1. Move Piggery at pole p1 from A to B.

      stage   imbalance A  mean losses kW   lowest V  highest V  customers outside
      now            42.6           0.695  LOW 214.2      240.7                  1
      move 1         23.9           0.302      226.8      242.5                  0

      Every customer ends up within 216 to 253 V at every time entered.

    Now
      time     source kW  loads kW  losses kW        A amps  B amps        C amps  neutral amps
      milking     20.267    19.000      1.267  82.0 @ -28.8     0.0  12.8 @ 107.9  73.2 @ -21.9
      evening      8.123     8.000      0.123  24.1 @ -28.1     0.0  13.0 @ 106.3    17.6 @ 3.6

      customer  pole  phase  milking V  evening V
      Farm      p2    A      LOW 214.2      232.6
      Piggery   p1    A          222.7      235.9
      Tanaka    p1    C          240.7      238.2

    After move 1: Piggery at pole p1 from A to B
      time     source kW  loads kW  losses kW        A amps         B amps        C amps   neutral amps
      milking     19.533    19.000      0.533  35.1 @ -28.4  42.8 @ -147.0  12.8 @ 105.7  29.0 @ -107.0
      evening      8.071     8.000      0.071  14.5 @ -28.7   9.3 @ -145.9  13.0 @ 105.8     1.5 @ 11.0

      customer  pole  phase  milking V  evening V
      Farm      p2    A          226.8      235.0
      Piggery   p1    B          233.4      239.2
      Tanaka    p1    C          242.5      238.7

    Checks
      Every sweep settled to within 1e-9 of the source voltage.
      Source power equals loads plus losses to within 0.000001 of (total load + 1 VA).
      The largest difference was 0.000004 VA.

    """
}

test "a pole's name on a keep line is a mistake" {
  expect run_on(road + "keep Dairy ford\n", ["--spurs"]) == 2
  expect printed_only_error("line 18: there's no customer named ford")
}

test "no spur moves unless that's asked for" {
  expect run_on(road) == 0
  expect Stdout.out == """
    Plan
      No moves are suggested.

      stage  imbalance A  mean losses kW   lowest V  highest V  customers outside
      now           38.0           0.946  LOW 213.6      245.5                  2

      STILL OUTSIDE 216 to 253 V: Dairy, Quarry.

    Now
      time     source kW  loads kW  losses kW        A amps        B amps        C amps  neutral amps
      milking     20.367    19.000      1.367  72.5 @ -28.2  4.8 @ -152.9  17.7 @ 103.1  58.8 @ -19.1
      evening     13.525    13.000      0.525  45.4 @ -25.9  1.6 @ -152.3  14.6 @ 105.1  36.2 @ -10.2

      customer  pole   phase  milking V  evening V
      Dairy     ford   A      LOW 215.6      224.8
      Mill      p1     A          225.5      231.4
      Mill      p1     B          245.5      243.9
      Mill      p1     C          239.4      238.6
      Quarry    ridge  A      LOW 213.6      225.6
      Tanaka    p2     C          238.3      236.6
      Cottage   creek  A          221.2      228.0
      Shed      bend   A          221.2      228.0

    Checks
      Every sweep settled to within 1e-9 of the source voltage.
      Source power equals loads plus losses to within 0.000001 of (total load + 1 VA).
      The largest difference was 0.000007 VA.

    """
}

test "a spur moves whole, with its branches, as one move" {
  options: List<Text> = each(["--spurs"], ["--spurs", "--moves", "1"], ["--spurs", "--cuts", "3"])
  expect run_on(road, options) == 0
  expect Stdout.out == """
    Plan
      1. Move spur creek at pole p1 from A to B.
         It cuts off Dairy, Cottage, Shed.

      stage   imbalance A  mean losses kW   lowest V  highest V  customers outside
      now            38.0           0.946  LOW 213.6      245.5                  2
      move 1         19.2           0.581      222.5      240.6                  0

      Every customer ends up within 216 to 253 V at every time entered.

    Now
      time     source kW  loads kW  losses kW        A amps        B amps        C amps  neutral amps
      milking     20.367    19.000      1.367  72.5 @ -28.2  4.8 @ -152.9  17.7 @ 103.1  58.8 @ -19.1
      evening     13.525    13.000      0.525  45.4 @ -25.9  1.6 @ -152.3  14.6 @ 105.1  36.2 @ -10.2

      customer  pole   phase  milking V  evening V
      Dairy     ford   A      LOW 215.6      224.8
      Mill      p1     A          225.5      231.4
      Mill      p1     B          245.5      243.9
      Mill      p1     C          239.4      238.6
      Quarry    ridge  A      LOW 213.6      225.6
      Tanaka    p2     C          238.3      236.6
      Cottage   creek  A          221.2      228.0
      Shed      bend   A          221.2      228.0

    After move 1: spur creek at pole p1 from A to B
      time     source kW  loads kW  losses kW        A amps         B amps        C amps   neutral amps
      milking     19.835    19.000      0.835  40.0 @ -27.3  34.4 @ -147.9  17.6 @ 101.5   19.5 @ -81.5
      evening     13.328    13.000      0.328  20.8 @ -26.7  25.1 @ -144.1  14.6 @ 103.9  11.2 @ -117.9

      customer  pole   phase  milking V  evening V
      Dairy     ford   B          226.5      230.0
      Mill      p1     A          234.0      237.5
      Mill      p1     B          236.0      236.4
      Mill      p1     C          240.6      240.0
      Quarry    ridge  A          222.5      231.9
      Tanaka    p2     C          239.2      238.0
      Cottage   creek  B          231.8      233.1
      Shed      bend   B          231.8      233.1

    Checks
      Every sweep settled to within 1e-9 of the source voltage.
      Source power equals loads plus losses to within 0.000001 of (total load + 1 VA).
      The largest difference was 0.000007 VA.

    """
}

const report_that_moves_ridge = """
  Plan
    1. Move spur ridge at pole p2 from A to B.
       It cuts off Quarry.

    stage   imbalance A  mean losses kW   lowest V  highest V  customers outside
    now            38.0           0.946  LOW 213.6      245.5                  2
    move 1         22.2           0.607      221.5      241.4                  0

    Every customer ends up within 216 to 253 V at every time entered.

  Now
    time     source kW  loads kW  losses kW        A amps        B amps        C amps  neutral amps
    milking     20.367    19.000      1.367  72.5 @ -28.2  4.8 @ -152.9  17.7 @ 103.1  58.8 @ -19.1
    evening     13.525    13.000      0.525  45.4 @ -25.9  1.6 @ -152.3  14.6 @ 105.1  36.2 @ -10.2

    customer  pole   phase  milking V  evening V
    Dairy     ford   A      LOW 215.6      224.8
    Mill      p1     A          225.5      231.4
    Mill      p1     B          245.5      243.9
    Mill      p1     C          239.4      238.6
    Quarry    ridge  A      LOW 213.6      225.6
    Tanaka    p2     C          238.3      236.6
    Cottage   creek  A          221.2      228.0
    Shed      bend   A          221.2      228.0

  After move 1: spur ridge at pole p2 from A to B
    time     source kW  loads kW  losses kW        A amps         B amps        C amps   neutral amps
    milking     19.876    19.000      0.876  34.5 @ -26.7  40.1 @ -147.7  17.5 @ 100.0  20.6 @ -107.3
    evening     13.339    13.000      0.339  25.1 @ -23.7  20.9 @ -146.7  14.5 @ 103.2    7.8 @ -73.4

    customer  pole   phase  milking V  evening V
    Dairy     ford   A          225.9      230.2
    Mill      p1     A          235.4      236.6
    Mill      p1     B          234.3      237.8
    Mill      p1     C          240.9      239.5
    Quarry    ridge  B          221.5      230.8
    Tanaka    p2     C          241.4      238.6
    Cottage   creek  A          231.2      233.3
    Shed      bend   A          231.2      233.3

  Checks
    Every sweep settled to within 1e-9 of the source voltage.
    Source power equals loads plus losses to within 0.000001 of (total load + 1 VA).
    The largest difference was 0.000007 VA.

  """

test "another spur moves if someone on the best one is kept" {
  expect run_on(road + "keep Shed Mill\n", ["--spurs"]) == 0
  expect Stdout.out == report_that_moves_ridge
}

test "a service moves first, to make room for a spur" {
  feeder = """
    source tx 240
    limits 216 253
    times milking evening
    wire main 0.25 0.27 0.32 0.28
    wire spur 0.64 0.30 0.64 0.30
    span tx p1 ABC main 0.3
    span p1 p2 ABC main 0.3
    span p2 lane AC spur 0.05
    span lane track A spur 0.1
    span p1 ridge A spur 0.1
    customer Farm track A 0.9 5 6
    customer Pump track A 0.85 1 0
    customer Quarry ridge A 0.9 5 4
    customer Hall p2 C 0.95 0 7
    keep Quarry
    """
  expect run_on(feeder, ["--spurs"]) == 0
  expect Stdout.out == """
    Plan
      1. Move Hall at pole p2 from C to B.
      2. Move spur track at pole lane from A to C.
         It cuts off Farm, Pump.

      stage   imbalance A  mean losses kW   lowest V  highest V  customers outside
      now            38.9           0.904  LOW 213.3      243.5                  2
      move 1         42.2           0.968  LOW 213.3      247.8                  2
      move 2         25.3           0.595      220.5      244.3                  0

      Every customer ends up within 216 to 253 V at every time entered.

    Now
      time     source kW  loads kW  losses kW        A amps  B amps        C amps  neutral amps
      milking     11.983    11.000      0.983  56.4 @ -27.6     0.0           0.0  56.4 @ -27.6
      evening     17.826    17.000      0.826  49.4 @ -27.9     0.0  32.1 @ 102.5   37.6 @ 12.7

      customer  pole   phase  milking V  evening V
      Farm      track  A      LOW 213.3      222.3
      Pump      track  A      LOW 213.3      222.3
      Quarry    ridge  A          223.7      229.4
      Hall      p2     C          243.5      229.3

    After move 1: Hall at pole p2 from C to B
      time     source kW  loads kW  losses kW        A amps         B amps  C amps  neutral amps
      milking     11.983    11.000      0.983  56.4 @ -27.6            0.0     0.0  56.4 @ -27.6
      evening     17.952    17.000      0.952  50.4 @ -25.5  31.5 @ -141.4     0.0  46.3 @ -63.2

      customer  pole   phase  milking V  evening V
      Farm      track  A      LOW 213.3      216.6
      Pump      track  A      LOW 213.3      216.6
      Quarry    ridge  A          223.7      226.6
      Hall      p2     B          247.8      234.0

    After move 2: spur track at pole lane from A to C
      time     source kW  loads kW  losses kW        A amps         B amps       C amps  neutral amps
      milking     11.597    11.000      0.597  23.7 @ -26.9            0.0  30.5 @ 92.8   27.8 @ 45.1
      evening     17.593    17.000      0.593  18.8 @ -25.8  32.0 @ -138.5  29.3 @ 92.6  8.3 @ -178.7

      customer  pole   phase  milking V  evening V
      Farm      track  C          220.5      227.7
      Pump      track  C          220.5      227.7
      Quarry    ridge  A          234.0      236.2
      Hall      p2     B          244.3      230.1

    Checks
      Every sweep settled to within 1e-9 of the source voltage.
      Source power equals loads plus losses to within 0.000001 of (total load + 1 VA).
      The largest difference was 0.000007 VA.

    """
}

test "a smaller spur moves if the best one cuts off too many, counting those with no load" {
  expect run_on(road, ["--spurs", "--cuts", each("1", "2")]) == 0
  expect Stdout.out == report_that_moves_ridge
}

test "a plan may cut off exactly as many as are allowed, on a spur from a two-phase line" {
  feeder = """
    source tx 240
    limits 216 253
    times milking evening
    wire main 0.25 0.27 0.32 0.28
    wire spur 0.64 0.30 0.64 0.30
    span tx p1 ABC main 0.5
    span p1 lane AC spur 0.05
    span lane track A spur 0.1
    span p1 ridge A spur 0.1
    customer Farm track A 0.9 6 3
    customer Pump track A 0.85 1 0
    customer Quarry ridge A 0.9 7 4
    customer Orchard p1 C 0.95 1 1
    keep Quarry Orchard
    """
  expect run_on(feeder, ["--spurs", "--moves", "1", "--cuts", "2"]) == 0
  expect Stdout.out == """
    Plan
      1. Move spur track at pole lane from A to C.
         It cuts off Farm, Pump.

      stage   imbalance A  mean losses kW   lowest V  highest V  customers outside
      now            54.6           1.229  LOW 203.7      243.8                  3
      move 1         28.3           0.588      219.4      234.1                  0

      Every customer ends up within 216 to 253 V at every time entered.

    Now
      time     source kW  loads kW  losses kW        A amps  B amps       C amps  neutral amps
      milking     17.050    15.000      2.050  76.1 @ -28.6     0.0  4.3 @ 105.2  73.2 @ -26.1
      evening      8.408     8.000      0.408  34.6 @ -27.0     0.0  4.4 @ 103.3  32.0 @ -21.0

      customer  pole   phase  milking V  evening V
      Farm      track  A      LOW 203.7      224.5
      Pump      track  A      LOW 203.7      224.5
      Quarry    ridge  A      LOW 206.5      224.9
      Orchard   p1     C          243.8      240.5

    After move 1: spur track at pole lane from A to C
      time     source kW  loads kW  losses kW        A amps  B amps       C amps  neutral amps
      milking     15.948    15.000      0.948  34.0 @ -28.2     0.0  40.3 @ 94.7   35.9 @ 42.1
      evening      8.229     8.000      0.229  19.1 @ -27.0     0.0  18.9 @ 96.3   18.0 @ 34.2

      customer  pole   phase  milking V  evening V
      Farm      track  C          219.4      231.0
      Pump      track  C          219.4      231.0
      Quarry    ridge  A          228.6      233.1
      Orchard   p1     C          227.0      234.1

    Checks
      Every sweep settled to within 1e-9 of the source voltage.
      Source power equals loads plus losses to within 0.000001 of (total load + 1 VA).
      The largest difference was 0.000011 VA.

    """
}

test "a service counts as one cut, without --spurs too" {
  (cuts, first_line) = each(("0", "No moves are suggested."), ("1", "1. Move farm "))
  expect run_on(two_on_one_phase(), ["--cuts", cuts]) == 0
  expect Stdout.out.starts_with("Plan\n  {first_line}")
}

test "a bad --cuts is refused like a bad --moves" {
  option = each("--moves", "--cuts")
  expect run_on(road, [option, each("-1", "1.5", "few", "", "99999999999999999999")]) == 2
  expect Stdout.out.is_empty() and Log.lines[0].contains(option)
}

const road_heading = """
  source tx 240
  limits 216 253
  times milking evening
  wire main 0.25 0.27 0.32 0.28
  wire spur 0.64 0.30 0.64 0.30

  """

const straight_road = road_heading + """
  span tx p1 ABC main 0.15
  span p1 p2 ABC main 0.15
  span p2 p3 ABC main 0.15
  span p3 p4 ABC main 0.15
  customer Farm p4 A 0.88 4 1
  customer Hall p1 A 0.95 6 4
  customer Piggery p3 A 0.9 5 1
  customer Okafor p2 A 0.97 2 3
  customer Tanaka p4 C 0.97 6 2
  customer Moreau p3 A 0.97 6 2

  """

test "in road order the moves go out from the source, and the figures follow them" {
  expect run_on(straight_road, ["--road-order"]) == 0
  expect Stdout.out == """
    Plan
      1. Move Hall at pole p1 from A to C.
      2. Move Okafor at pole p2 from A to B.
      3. Move Piggery at pole p3 from A to B.

      stage   imbalance A  mean losses kW   lowest V  highest V  customers outside
      now            51.3           1.124  LOW 213.3      237.6                  3
      move 1         42.1           0.864      218.4      237.5                  0
      move 2         34.4           0.675      220.6      245.3                  0
      move 3         13.2           0.341      230.9      238.3                  0

      Every customer ends up within 216 to 253 V at every time entered.

    Now
      time     source kW  loads kW  losses kW         A amps  B amps        C amps  neutral amps
      milking     30.946    29.000      1.946  112.3 @ -23.5     0.0  26.4 @ 108.7  96.6 @ -11.8
      evening     13.302    13.000      0.302   49.7 @ -19.2     0.0   8.7 @ 107.0  45.2 @ -10.3

      customer  pole  phase  milking V  evening V
      Farm      p4    A      LOW 213.3      230.5
      Hall      p1    A          229.0      235.1
      Piggery   p3    A      LOW 214.2      230.6
      Okafor    p2    A          221.1      232.2
      Tanaka    p4    C          234.2      237.6
      Moreau    p3    A      LOW 214.2      230.6

    After move 1: Hall at pole p1 from A to C
      time     source kW  loads kW  losses kW        A amps  B amps        C amps  neutral amps
      milking     30.521    29.000      1.521  82.9 @ -24.6     0.0  53.6 @ 105.1   63.8 @ 15.7
      evening     13.208    13.000      0.208  31.4 @ -19.3     0.0  26.5 @ 103.4   28.1 @ 33.2

      customer  pole  phase  milking V  evening V
      Farm      p4    A          218.4      233.5
      Hall      p1    C          235.7      237.5
      Piggery   p3    A          219.2      233.6
      Okafor    p2    A          225.9      235.1
      Tanaka    p4    C          230.6      235.4
      Moreau    p3    A          219.2      233.6

    After move 2: Okafor at pole p2 from A to B
      time     source kW  loads kW  losses kW        A amps         B amps        C amps  neutral amps
      milking     30.244    29.000      1.244  73.2 @ -25.1   8.4 @ -134.6  53.5 @ 104.8   49.0 @ 17.5
      evening     13.106    13.000      0.106  18.1 @ -21.5  12.9 @ -134.3  26.4 @ 103.0   10.0 @ 79.2

      customer  pole  phase  milking V  evening V
      Farm      p4    A          220.6      236.4
      Hall      p1    C          236.0      238.1
      Piggery   p3    A          221.4      236.4
      Okafor    p2    B          245.3      239.3
      Tanaka    p4    C          231.1      236.6
      Moreau    p3    A          221.4      236.4

    After move 3: Piggery at pole p3 from A to B
      time     source kW  loads kW  losses kW        A amps         B amps        C amps  neutral amps
      milking     29.589    29.000      0.589  46.0 @ -21.4  31.9 @ -143.2  53.3 @ 103.5   16.6 @ 73.2
      evening     13.093    13.000      0.093  13.3 @ -19.4  17.6 @ -137.3  26.4 @ 102.8  11.2 @ 123.7

      customer  pole  phase  milking V  evening V
      Farm      p4    A          230.9      238.2
      Hall      p1    C          236.4      238.2
      Piggery   p3    B          237.5      238.0
      Okafor    p2    B          237.8      237.8
      Tanaka    p4    C          232.2      237.0
      Moreau    p3    A          231.8      238.3

    Checks
      Every sweep settled to within 1e-9 of the source voltage.
      Source power equals loads plus losses to within 0.000001 of (total load + 1 VA).
      The largest difference was 0.000006 VA.

    """
}

test "the moves aren't in road order unless that's asked for" {
  expect run_on(straight_road) == 0
  expect Stdout.out == """
    Plan
      1. Move Piggery at pole p3 from A to B.
      2. Move Hall at pole p1 from A to C.
      3. Move Okafor at pole p2 from A to B.

      stage   imbalance A  mean losses kW   lowest V  highest V  customers outside
      now            51.3           1.124  LOW 213.3      237.6                  3
      move 1         27.6           0.530      224.2      242.9                  0
      move 2         19.3           0.406      228.9      242.1                  0
      move 3         13.2           0.341      230.9      238.3                  0

      Every customer ends up within 216 to 253 V at every time entered.

    Now
      time     source kW  loads kW  losses kW         A amps  B amps        C amps  neutral amps
      milking     30.946    29.000      1.946  112.3 @ -23.5     0.0  26.4 @ 108.7  96.6 @ -11.8
      evening     13.302    13.000      0.302   49.7 @ -19.2     0.0   8.7 @ 107.0  45.2 @ -10.3

      customer  pole  phase  milking V  evening V
      Farm      p4    A      LOW 213.3      230.5
      Hall      p1    A          229.0      235.1
      Piggery   p3    A      LOW 214.2      230.6
      Okafor    p2    A          221.1      232.2
      Tanaka    p4    C          234.2      237.6
      Moreau    p3    A      LOW 214.2      230.6

    After move 1: Piggery at pole p3 from A to B
      time     source kW  loads kW  losses kW        A amps         B amps        C amps  neutral amps
      milking     29.848    29.000      0.848  83.5 @ -20.4  23.0 @ -147.0  26.3 @ 106.8  53.9 @ -17.7
      evening     13.212    13.000      0.212  44.7 @ -18.1   4.6 @ -146.3   8.7 @ 106.6  37.1 @ -12.7

      customer  pole  phase  milking V  evening V
      Farm      p4    A          224.2      232.5
      Hall      p1    A          232.8      235.8
      Piggery   p3    B          241.6      242.9
      Okafor    p2    A          228.5      233.5
      Tanaka    p4    C          234.8      237.9
      Moreau    p3    A          225.1      232.5

    After move 2: Hall at pole p1 from A to C
      time     source kW  loads kW  losses kW        A amps         B amps        C amps  neutral amps
      milking     29.671    29.000      0.671  55.2 @ -20.9  23.1 @ -146.3  53.5 @ 103.8   27.5 @ 44.8
      evening     13.142    13.000      0.142  26.5 @ -17.6   4.6 @ -145.9  26.5 @ 103.2   21.6 @ 44.5

      customer  pole  phase  milking V  evening V
      Farm      p4    A          228.9      235.4
      Hall      p1    C          236.0      237.6
      Piggery   p3    B          240.3      242.1
      Okafor    p2    A          233.0      236.4
      Tanaka    p4    C          231.4      235.7
      Moreau    p3    A          229.7      235.5

    After move 3: Okafor at pole p2 from A to B
      time     source kW  loads kW  losses kW        A amps         B amps        C amps  neutral amps
      milking     29.589    29.000      0.589  46.0 @ -21.4  31.9 @ -143.2  53.3 @ 103.5   16.6 @ 73.2
      evening     13.093    13.000      0.093  13.3 @ -19.4  17.6 @ -137.3  26.4 @ 102.8  11.2 @ 123.7

      customer  pole  phase  milking V  evening V
      Farm      p4    A          230.9      238.2
      Hall      p1    C          236.4      238.2
      Piggery   p3    B          237.5      238.0
      Okafor    p2    B          237.8      237.8
      Tanaka    p4    C          232.2      237.0
      Moreau    p3    A          231.8      238.3

    Checks
      Every sweep settled to within 1e-9 of the source voltage.
      Source power equals loads plus losses to within 0.000001 of (total load + 1 VA).
      The largest difference was 0.000006 VA.

    """
}

test "a lane that's listed second comes after the whole road, however short it is" {
  feeder = road_heading + """
    span tx p1 ABC main 0.15
    span p1 p2 ABC main 0.2
    span p1 lane AB spur 0.05
    span p2 p3 ABC main 0.2
    customer Orchard lane A 0.9 2 2
    customer Lindqvist lane A 0.97 3 4
    customer Farm p3 A 0.88 6 1
    customer Hall p1 A 0.95 5 1
    customer Tanaka p2 A 0.97 4 3
    customer Moreau p3 B 0.97 5 2

    """
  expect run_on(feeder, ["--road-order"]) == 0
  expect Stdout.out == """
    Plan
      1. Move Hall at pole p1 from A to C.
      2. Move Tanaka at pole p2 from A to B.
      3. Move Moreau at pole p3 from B to C.
      4. Move Orchard at pole lane from A to B.

      stage   imbalance A  mean losses kW  lowest V  highest V  customers outside
      now            43.3           0.739     217.9      241.5                  0
      move 1         33.4           0.516     221.8      240.6                  0
      move 2         28.0           0.410     226.8      241.0                  0
      move 3         16.7           0.285     230.8      240.2                  0
      move 4         11.8           0.227     232.1      239.9                  0

      Every customer ends up within 216 to 253 V at every time entered.

    Now
      time     source kW  loads kW  losses kW        A amps         B amps  C amps  neutral amps
      milking     26.184    25.000      1.184  95.5 @ -21.7  21.3 @ -137.2     0.0  88.5 @ -34.3
      evening     13.293    13.000      0.293  49.7 @ -18.6   8.6 @ -135.3     0.0  46.5 @ -28.1

      customer   pole  phase  milking V  evening V
      Orchard    lane  A          228.0      232.8
      Lindqvist  lane  A          228.0      232.8
      Farm       p3    A          217.9      231.5
      Hall       p1    A          229.7      234.7
      Tanaka     p2    A          222.5      232.2
      Moreau     p3    B          241.5      240.8

    After move 1: Hall at pole p1 from A to C
      time     source kW  loads kW  losses kW        A amps         B amps        C amps  neutral amps
      milking     25.785    25.000      0.785  71.4 @ -22.5  21.5 @ -136.6  22.0 @ 102.4  50.1 @ -24.3
      evening     13.247    13.000      0.247  45.1 @ -18.6   8.6 @ -135.1   4.4 @ 102.4  39.2 @ -24.3

      customer   pole  phase  milking V  evening V
      Orchard    lane  A          231.8      233.5
      Lindqvist  lane  A          231.8      233.5
      Farm       p3    A          221.8      232.2
      Hall       p1    C          239.7      240.4
      Tanaka     p2    A          226.3      232.9
      Moreau     p3    B          240.3      240.6

    After move 2: Tanaka at pole p2 from A to B
      time     source kW  loads kW  losses kW        A amps         B amps        C amps  neutral amps
      milking     25.623    25.000      0.623  52.5 @ -24.1  39.6 @ -136.5  21.9 @ 102.0  31.0 @ -61.8
      evening     13.196    13.000      0.196  31.6 @ -19.8  21.8 @ -135.2   4.4 @ 102.0  25.6 @ -58.5

      customer   pole  phase  milking V  evening V
      Orchard    lane  A          233.9      235.0
      Lindqvist  lane  A          233.9      235.0
      Farm       p3    A          226.8      235.6
      Hall       p1    C          240.5      241.0
      Tanaka     p2    B          234.8      236.6
      Moreau     p3    B          233.5      235.7

    After move 3: Moreau at pole p3 from B to C
      time     source kW  loads kW  losses kW        A amps         B amps        C amps  neutral amps
      milking     25.433    25.000      0.433  51.9 @ -25.3  17.2 @ -134.5  44.2 @ 104.0   25.6 @ 19.3
      evening     13.138    13.000      0.138  31.6 @ -20.1  13.0 @ -134.5  13.0 @ 104.5  18.8 @ -23.3

      customer   pole  phase  milking V  evening V
      Orchard    lane  A          235.0      235.4
      Lindqvist  lane  A          235.0      235.4
      Farm       p3    A          230.8      237.1
      Hall       p1    C          237.1      239.6
      Tanaka     p2    B          240.2      238.8
      Moreau     p3    C          233.9      238.4

    After move 4: Orchard at pole lane from A to B
      time     source kW  loads kW  losses kW        A amps         B amps        C amps  neutral amps
      milking     25.366    25.000      0.366  42.1 @ -24.9  26.4 @ -138.5  44.2 @ 103.7   11.0 @ 44.1
      evening     13.089    13.000      0.089  22.0 @ -17.2  22.2 @ -139.4  13.0 @ 104.3   8.4 @ -83.6

      customer   pole  phase  milking V  evening V
      Orchard    lane  B          239.0      238.5
      Lindqvist  lane  A          237.1      237.5
      Farm       p3    A          232.1      238.4
      Hall       p1    C          237.3      239.9
      Tanaka     p2    B          238.7      237.3
      Moreau     p3    C          234.1      238.7

    Checks
      Every sweep settled to within 1e-9 of the source voltage.
      Source power equals loads plus losses to within 0.000001 of (total load + 1 VA).
      The largest difference was 0.000010 VA.

    """
}

test "a lane that's listed first comes before the rest of the road" {
  feeder = road_heading + """
    span tx p1 ABC main 0.2
    span p1 lane AB spur 0.25
    span p1 p2 ABC main 0.1
    span p2 p3 ABC main 0.2
    customer Piggery p2 A 0.9 2 3
    customer Orchard lane A 0.9 4 2
    customer Lindqvist lane A 0.97 2 1
    customer Hall p1 A 0.95 1 2
    customer Farm p3 A 0.88 2 2
    customer Moreau p3 B 0.97 4 1

    """
  expect run_on(feeder, ["--road-order"]) == 0
  expect Stdout.out == """
    Plan
      1. Move Orchard at pole lane from A to B.
      2. Move Piggery at pole p2 from A to B.
      3. Move Moreau at pole p3 from B to C.

      stage   imbalance A  mean losses kW  lowest V  highest V  customers outside
      now            30.1           0.507     221.9      242.8                  0
      move 1         21.6           0.295     231.0      240.8                  0
      move 2         21.0           0.290     228.8      237.5                  0
      move 3         11.7           0.178     231.5      241.1                  0

      Every customer ends up within 216 to 253 V at every time entered.

    Now
      time     source kW  loads kW  losses kW        A amps         B amps  C amps  neutral amps
      milking     15.656    15.000      0.656  53.2 @ -24.0  17.3 @ -135.9     0.0  49.4 @ -42.9
      evening     11.359    11.000      0.359  47.5 @ -24.4   4.2 @ -135.2     0.0  46.1 @ -29.3

      customer   pole  phase  milking V  evening V
      Piggery    p2    A          230.8      231.1
      Orchard    lane  A          221.9      227.9
      Lindqvist  lane  A          221.9      227.9
      Hall       p1    A          232.2      233.0
      Farm       p3    A          229.4      229.6
      Moreau     p3    B          238.5      242.8

    After move 1: Orchard at pole lane from A to B
      time     source kW  loads kW  losses kW        A amps         B amps  C amps  neutral amps
      milking     15.373    15.000      0.373  32.3 @ -21.8  36.7 @ -141.7     0.0  34.8 @ -88.0
      evening     11.217    11.000      0.217  37.4 @ -23.6  13.6 @ -143.1     0.0  32.9 @ -44.6

      customer   pole  phase  milking V  evening V
      Piggery    p2    A          234.4      232.9
      Orchard    lane  B          231.0      237.6
      Lindqvist  lane  A          234.6      234.0
      Hall       p1    A          235.8      234.7
      Farm       p3    A          233.1      231.4
      Moreau     p3    B          234.3      240.8

    After move 2: Piggery at pole p2 from A to B
      time     source kW  loads kW  losses kW        A amps         B amps  C amps   neutral amps
      milking     15.421    15.000      0.421  22.7 @ -19.9  46.6 @ -142.8     0.0  39.2 @ -113.7
      evening     11.160    11.000      0.160  22.8 @ -21.4  27.9 @ -144.9     0.0   24.4 @ -93.7

      customer   pole  phase  milking V  evening V
      Piggery    p2    B          233.0      236.2
      Orchard    lane  B          228.8      234.5
      Lindqvist  lane  A          236.4      236.6
      Hall       p1    A          237.5      237.2
      Farm       p3    A          235.7      235.2
      Moreau     p3    B          231.1      236.2

    After move 3: Moreau at pole p3 from B to C
      time     source kW  loads kW  losses kW        A amps         B amps        C amps   neutral amps
      milking     15.238    15.000      0.238  22.5 @ -20.8  28.6 @ -146.3  17.4 @ 105.4  10.2 @ -136.3
      evening     11.119    11.000      0.119  22.7 @ -21.6  23.5 @ -146.4   4.3 @ 106.0   17.2 @ -88.8

      customer   pole  phase  milking V  evening V
      Piggery    p2    B          236.9      237.2
      Orchard    lane  B          231.5      235.1
      Lindqvist  lane  A          237.4      236.9
      Hall       p1    A          238.6      237.5
      Farm       p3    A          238.4      235.9
      Moreau     p3    C          236.7      241.1

    Checks
      Every sweep settled to within 1e-9 of the source voltage.
      Source power equals loads plus losses to within 0.000001 of (total load + 1 VA).
      The largest difference was 0.000006 VA.

    """
}

test "road order works with spurs, cuts and kept customers" {
  feeder = road_heading + """
    span tx p1 ABC main 0.25
    span p1 p2 ABC main 0.2
    span p2 p3 ABC main 0.15
    span p1 creek A spur 0.1
    span creek ford A spur 0.1
    customer Farm p3 A 0.88 2 3
    customer Piggery p2 A 0.9 1 4
    customer Dairy ford A 0.88 4 2
    customer Cottage creek A 0.97 1 1
    customer Tanaka p2 C 0.97 1 4
    customer Clinic p3 A 0.97 5 3
    keep Clinic

    """
  expect run_on(feeder, ["--spurs", "--cuts", "3", "--road-order"]) == 0
  expect Stdout.out == """
    Plan
      1. Move spur creek at pole p1 from A to B.
         It cuts off Dairy, Cottage.
      2. Move Farm at pole p3 from A to B.

      stage   imbalance A  mean losses kW  lowest V  highest V  customers outside
      now            45.6           0.889     219.8      240.9                  0
      move 1         32.1           0.564     223.8      241.7                  0
      move 2         16.1           0.334     229.8      242.2                  0

      Every customer ends up within 216 to 253 V at every time entered.

    Now
      time     source kW  loads kW  losses kW        A amps  B amps        C amps  neutral amps
      milking     14.933    14.000      0.933  63.4 @ -23.7     0.0   4.3 @ 108.1  60.6 @ -20.6
      evening     17.846    17.000      0.846  63.6 @ -25.5     0.0  17.4 @ 107.7  53.2 @ -11.7

      customer  pole   phase  milking V  evening V
      Farm      p3     A          219.8      220.5
      Piggery   p2     A          223.4      223.7
      Dairy     ford   A          222.3      226.2
      Cottage   creek  A          225.1      227.6
      Tanaka    p2     C          240.9      237.6
      Clinic    p3     A          219.8      220.5

    After move 1: spur creek at pole p1 from A to B
      time     source kW  loads kW  losses kW        A amps         B amps        C amps  neutral amps
      milking     14.543    14.000      0.543  37.5 @ -20.6  23.8 @ -146.6   4.3 @ 107.0  26.3 @ -57.8
      evening     17.585    17.000      0.585  48.4 @ -25.0  13.8 @ -144.5  17.3 @ 107.1  30.0 @ -23.3

      customer  pole   phase  milking V  evening V
      Farm      p3     A          225.6      223.8
      Piggery   p2     A          229.1      226.9
      Dairy     ford   B          232.5      237.9
      Cottage   creek  B          235.3      239.3
      Tanaka    p2     C          241.7      238.0
      Clinic    p3     A          225.6      223.8

    After move 2: Farm at pole p3 from A to B
      time     source kW  loads kW  losses kW        A amps         B amps        C amps  neutral amps
      milking     14.380    14.000      0.380  27.0 @ -16.4  33.7 @ -147.4   4.3 @ 106.2  22.0 @ -99.7
      evening     17.288    17.000      0.288  32.2 @ -21.5  28.4 @ -146.9  17.3 @ 105.9  10.8 @ -82.4

      customer  pole   phase  milking V  evening V
      Farm      p3     B          236.5      236.4
      Piggery   p2     A          233.4      233.4
      Dairy     ford   B          229.8      234.0
      Cottage   creek  B          232.6      235.4
      Tanaka    p2     C          242.2      238.7
      Clinic    p3     A          231.3      232.3

    Checks
      Every sweep settled to within 1e-9 of the source voltage.
      Source power equals loads plus losses to within 0.000001 of (total load + 1 VA).
      The largest difference was 0.000007 VA.

    """
}

const three_at_the_last_pole = road_heading + """
  span tx p1 ABC main 0.15
  span p1 p2 ABC main 0.15
  span p2 p3 ABC main 0.15
  span p3 p4 ABC main 0.15
  customer Cottage p4 A 0.97 4 4
  customer Farm p4 A 0.88 1 3
  customer Hall p1 A 0.95 5 4
  customer Okafor p2 A 0.97 4 3
  customer Shed p4 A 0.9 4 3
  customer Tanaka p3 C 0.97 5 2

  """

test "moves at the same pole keep their order" {
  expect run_on(three_at_the_last_pole, ["--road-order"]) == 0
  expect Stdout.out == """
    Plan
      1. Move Okafor at pole p2 from A to B.
      2. Move Shed at pole p4 from A to B.
      3. Move Farm at pole p4 from A to C.

      stage   imbalance A  mean losses kW   lowest V  highest V  customers outside
      now            55.9           1.212  LOW 214.2      240.3                  3
      move 1         43.2           0.819      217.5      243.0                  0
      move 2         21.7           0.394      226.1      241.9                  0
      move 3         10.8           0.281      233.2      237.7                  0

      Every customer ends up within 216 to 253 V at every time entered.

    Now
      time     source kW  loads kW  losses kW        A amps  B amps        C amps  neutral amps
      milking     24.150    23.000      1.150  85.1 @ -21.3     0.0  21.9 @ 107.8   73.3 @ -7.9
      evening     20.274    19.000      1.274  82.2 @ -22.3     0.0   8.6 @ 108.5  76.9 @ -17.4

      customer  pole  phase  milking V  evening V
      Cottage   p4    A          217.8  LOW 214.2
      Farm      p4    A          217.8  LOW 214.2
      Hall      p1    A          231.9      231.4
      Okafor    p2    A          226.3      224.9
      Shed      p4    A          217.8  LOW 214.2
      Tanaka    p3    C          235.9      240.3

    After move 1: Okafor at pole p2 from A to B
      time     source kW  loads kW  losses kW        A amps         B amps        C amps  neutral amps
      milking     23.721    23.000      0.721  65.9 @ -21.8  17.1 @ -135.0  21.7 @ 107.0  45.6 @ -20.2
      evening     19.916    19.000      0.916  67.7 @ -22.8  12.7 @ -135.3   8.5 @ 107.8  57.5 @ -28.1

      customer  pole  phase  milking V  evening V
      Cottage   p4    A          222.1      217.5
      Farm      p4    A          222.1      217.5
      Hall      p1    A          234.0      233.0
      Okafor    p2    B          241.8      243.0
      Shed      p4    A          222.1      217.5
      Tanaka    p3    C          237.1      241.2

    After move 2: Shed at pole p4 from A to B
      time     source kW  loads kW  losses kW        A amps         B amps        C amps  neutral amps
      milking     23.353    23.000      0.353  44.7 @ -17.9  36.3 @ -141.2  21.6 @ 105.5  17.8 @ -61.6
      evening     19.435    19.000      0.435  50.9 @ -20.3  26.8 @ -141.7   8.5 @ 106.6  35.7 @ -47.0

      customer  pole  phase  milking V  evening V
      Cottage   p4    A          233.0      226.1
      Farm      p4    A          233.0      226.1
      Hall      p1    A          236.8      235.2
      Okafor    p2    B          235.7      238.3
      Shed      p4    B          233.8      238.5
      Tanaka    p3    C          238.3      241.9

    After move 3: Farm at pole p4 from A to C
      time     source kW  loads kW  losses kW        A amps         B amps        C amps  neutral amps
      milking     23.329    23.000      0.329  39.6 @ -16.7  36.4 @ -140.8  26.5 @ 102.6   9.4 @ -64.9
      evening     19.233    19.000      0.233  35.2 @ -16.7  27.0 @ -140.6   23.1 @ 96.7  11.1 @ -23.0

      customer  pole  phase  milking V  evening V
      Cottage   p4    A          236.1      235.8
      Farm      p4    C          236.7      235.0
      Hall      p1    A          237.6      237.7
      Okafor    p2    B          235.4      237.5
      Shed      p4    B          233.2      236.8
      Tanaka    p3    C          236.4      236.0

    Checks
      Every sweep settled to within 1e-9 of the source voltage.
      Source power equals loads plus losses to within 0.000001 of (total load + 1 VA).
      The largest difference was 0.000008 VA.

    """
}

test "road order changes nothing in a plan with no moves" {
  expect run_on(three_at_the_last_pole, ["--road-order", "--moves", "0"]) == 0
  expect Stdout.out == """
    Plan
      No moves are suggested.

      stage  imbalance A  mean losses kW   lowest V  highest V  customers outside
      now           55.9           1.212  LOW 214.2      240.3                  3

      STILL OUTSIDE 216 to 253 V: Cottage, Farm, Shed.

    Now
      time     source kW  loads kW  losses kW        A amps  B amps        C amps  neutral amps
      milking     24.150    23.000      1.150  85.1 @ -21.3     0.0  21.9 @ 107.8   73.3 @ -7.9
      evening     20.274    19.000      1.274  82.2 @ -22.3     0.0   8.6 @ 108.5  76.9 @ -17.4

      customer  pole  phase  milking V  evening V
      Cottage   p4    A          217.8  LOW 214.2
      Farm      p4    A          217.8  LOW 214.2
      Hall      p1    A          231.9      231.4
      Okafor    p2    A          226.3      224.9
      Shed      p4    A          217.8  LOW 214.2
      Tanaka    p3    C          235.9      240.3

    Checks
      Every sweep settled to within 1e-9 of the source voltage.
      Source power equals loads plus losses to within 0.000001 of (total load + 1 VA).
      The largest difference was 0.000008 VA.

    """
}

// No move can cure the lane, and its excess dwarfs that of the farms.
const farms_and_a_dim_lane = """
  source tx 240
  limits 216 253
  times night milking evening
  wire w 0.25 0.27 0.32 0.28
  span tx fork ABC w 0.01
  span fork east ABC w 0.7
  span fork west ABC w 0.6
  span west lane A w 0.1
  customer Farm east A 0.95 1 3 1
  customer Dairy east A 0.95 1 8 1
  customer Hall lane A 0.96 6 6 5
  customer Shop lane A 0.96 6 6 5
  customer Pump lane A 0.96 6 6 5
  keep Dairy

  """

test "a farm is cured though there's far more trouble elsewhere" {
  expect run_on(farms_and_a_dim_lane) == 0
  expect Stdout.out == """
    Plan
      1. Move Farm at pole east from A to C.

      stage   imbalance A  mean losses kW   lowest V  highest V  customers outside
      now            67.9           3.932  LOW 188.7      234.9                  5
      move 1         64.8           3.668  LOW 189.0      238.3                  3

      STILL OUTSIDE 216 to 253 V: Hall, Shop, Pump.

    Now
      time     source kW  loads kW  losses kW         A amps  B amps  C amps   neutral amps
      night       24.018    20.000      4.018  108.1 @ -22.2     0.0     0.0  108.1 @ -22.2
      milking     34.274    29.000      5.274  154.2 @ -22.2     0.0     0.0  154.2 @ -22.2
      evening     19.505    17.000      2.505   87.0 @ -20.9     0.0     0.0   87.0 @ -20.9

      customer  pole  phase    night V  milking V  evening V
      Farm      east  A          234.7  LOW 211.1      234.9
      Dairy     east  A          234.7  LOW 211.1      234.9
      Hall      lane  A      LOW 189.2  LOW 188.7  LOW 200.2
      Shop      lane  A      LOW 189.2  LOW 188.7  LOW 200.2
      Pump      lane  A      LOW 189.2  LOW 188.7  LOW 200.2

    After move 1: Farm at pole east from A to C
      time     source kW  loads kW  losses kW         A amps  B amps        C amps   neutral amps
      night       23.987    20.000      3.987  103.5 @ -22.3     0.0   4.4 @ 102.0  101.1 @ -20.2
      milking     33.539    29.000      4.539  136.9 @ -22.1     0.0  13.4 @ 103.8  129.5 @ -17.3
      evening     19.477    17.000      2.477   82.4 @ -21.0     0.0   4.4 @ 101.9   80.1 @ -18.4

      customer  pole  phase    night V  milking V  evening V
      Farm      east  C          238.0      235.5      238.0
      Dairy     east  A          238.1      223.3      238.3
      Hall      lane  A      LOW 189.3  LOW 189.0  LOW 200.3
      Shop      lane  A      LOW 189.3  LOW 189.0  LOW 200.3
      Pump      lane  A      LOW 189.3  LOW 189.0  LOW 200.3

    Checks
      Every sweep settled to within 1e-9 of the source voltage.
      Source power equals loads plus losses to within 0.000001 of (total load + 1 VA).
      The largest difference was 0.000010 VA.

    """
}

test "the same move isn't worth the visit if the farm is inside the limits already" {
  expect run_on(farms_and_a_dim_lane.replace("1 8 1", "1 5 1")) == 0
  expect Stdout.out == """
    Plan
      No moves are suggested.

      stage  imbalance A  mean losses kW   lowest V  highest V  customers outside
      now           65.7           3.716  LOW 188.9      234.9                  3

      STILL OUTSIDE 216 to 253 V: Hall, Shop, Pump.

    Now
      time     source kW  loads kW  losses kW         A amps  B amps  C amps   neutral amps
      night       24.018    20.000      4.018  108.1 @ -22.2     0.0     0.0  108.1 @ -22.2
      milking     30.626    26.000      4.626  137.6 @ -22.0     0.0     0.0  137.6 @ -22.0
      evening     19.505    17.000      2.505   87.0 @ -20.9     0.0     0.0   87.0 @ -20.9

      customer  pole  phase    night V  milking V  evening V
      Farm      east  A          234.7      219.7      234.9
      Dairy     east  A          234.7      219.7      234.9
      Hall      lane  A      LOW 189.2  LOW 188.9  LOW 200.2
      Shop      lane  A      LOW 189.2  LOW 188.9  LOW 200.2
      Pump      lane  A      LOW 189.2  LOW 188.9  LOW 200.2

    Checks
      Every sweep settled to within 1e-9 of the source voltage.
      Source power equals loads plus losses to within 0.000001 of (total load + 1 VA).
      The largest difference was 0.000010 VA.

    """
}

test "a cure has to fit in the cuts allowed" {
  expect run_on(farms_and_a_dim_lane, ["--cuts", "0"]) == 0
  expect Stdout.out == """
    Plan
      No moves are suggested.

      stage  imbalance A  mean losses kW   lowest V  highest V  customers outside
      now           67.9           3.932  LOW 188.7      234.9                  5

      STILL OUTSIDE 216 to 253 V: Farm, Dairy, Hall, Shop, Pump.

    Now
      time     source kW  loads kW  losses kW         A amps  B amps  C amps   neutral amps
      night       24.018    20.000      4.018  108.1 @ -22.2     0.0     0.0  108.1 @ -22.2
      milking     34.274    29.000      5.274  154.2 @ -22.2     0.0     0.0  154.2 @ -22.2
      evening     19.505    17.000      2.505   87.0 @ -20.9     0.0     0.0   87.0 @ -20.9

      customer  pole  phase    night V  milking V  evening V
      Farm      east  A          234.7  LOW 211.1      234.9
      Dairy     east  A          234.7  LOW 211.1      234.9
      Hall      lane  A      LOW 189.2  LOW 188.7  LOW 200.2
      Shop      lane  A      LOW 189.2  LOW 188.7  LOW 200.2
      Pump      lane  A      LOW 189.2  LOW 188.7  LOW 200.2

    Checks
      Every sweep settled to within 1e-9 of the source voltage.
      Source power equals loads plus losses to within 0.000001 of (total load + 1 VA).
      The largest difference was 0.000010 VA.

    """
}

// Moving Shop on the way out would take Farm to 194.1 V.
const shop_has_to_wait = """
  source p0 240
  limits 216 253
  times milking
  wire w 0.25 0.27 0.32 0.28
  span p0 p1 ABC w 0.2
  span p1 p2 ABC w 0.1
  span p2 p3 ABC w 0.2
  span p3 p4 ABC w 0.3
  customer Hall p1 C 0.95 7
  customer Shop p2 C 0.95 4
  customer Barn p3 A 0.95 5
  customer Farm p4 A 0.95 6
  customer Dairy p4 A 0.95 5
  keep Barn

  """

test "a list that can't be in road order is no longer to drive, and says so" {
  expect run_on(shop_has_to_wait, ["--road-order"]) == 0
  expect Stdout.out == """
    Plan
      1. Move Farm at pole p4 from A to B.
      2. Move Dairy at pole p4 from A to C.
      3. Move Shop at pole p2 from C to A.
      NOT IN ROAD ORDER, for safety. Make the moves in the order listed.

      stage   imbalance A  mean losses kW   lowest V  highest V  customers outside
      now            68.4           2.412  LOW 201.8      234.5                  3
      move 1         28.5           0.794      223.6      235.4                  0
      move 2         29.1           0.807      226.3      240.6                  0
      move 3         20.1           0.624      230.8      236.2                  0

      Every customer ends up within 216 to 253 V at every time entered.

    Now
      time     source kW  loads kW  losses kW        A amps  B amps        C amps  neutral amps
      milking     29.412    27.000      2.412  81.9 @ -23.2     0.0  49.4 @ 102.9   66.3 @ 13.9

      customer  pole  phase  milking V
      Hall      p1    C          234.5
      Shop      p2    C          234.0
      Barn      p3    A      LOW 214.2
      Farm      p4    A      LOW 201.8
      Dairy     p4    A      LOW 201.8

    After move 1: Farm at pole p4 from A to B
      time     source kW  loads kW  losses kW        A amps         B amps        C amps  neutral amps
      milking     27.794    27.000      0.794  46.6 @ -19.3  26.8 @ -140.6  49.2 @ 101.6   20.6 @ 49.8

      customer  pole  phase  milking V
      Hall      p1    C          235.3
      Shop      p2    C          235.2
      Barn      p3    A          228.2
      Farm      p4    B          235.4
      Dairy     p4    A          223.6

    After move 2: Dairy at pole p4 from A to C
      time     source kW  loads kW  losses kW        A amps         B amps        C amps  neutral amps
      milking     27.807    27.000      0.807  21.9 @ -19.2  27.4 @ -137.6  73.4 @ 100.2  48.2 @ 105.1

      customer  pole  phase  milking V
      Hall      p1    C          231.6
      Shop      p2    C          229.6
      Barn      p3    A          240.6
      Farm      p4    B          230.1
      Dairy     p4    C          226.3

    After move 3: Shop at pole p2 from C to A
      time     source kW  loads kW  losses kW        A amps         B amps        C amps  neutral amps
      milking     27.624    27.000      0.624  40.2 @ -19.2  27.3 @ -138.6  54.2 @ 100.9   23.1 @ 71.6

      customer  pole  phase  milking V
      Hall      p1    C          234.5
      Shop      p2    A          236.2
      Barn      p3    A          234.8
      Farm      p4    B          231.4
      Dairy     p4    C          230.8

    Checks
      Every sweep settled to within 1e-9 of the source voltage.
      Source power equals loads plus losses to within 0.000001 of (total load + 1 VA).
      The largest difference was 0.000015 VA.

    """
}

test "there's no such warning unless road order is asked for" {
  expect run_on(shop_has_to_wait) == 0
  expect Stdout.out == """
    Plan
      1. Move Farm at pole p4 from A to B.
      2. Move Dairy at pole p4 from A to C.
      3. Move Shop at pole p2 from C to A.

      stage   imbalance A  mean losses kW   lowest V  highest V  customers outside
      now            68.4           2.412  LOW 201.8      234.5                  3
      move 1         28.5           0.794      223.6      235.4                  0
      move 2         29.1           0.807      226.3      240.6                  0
      move 3         20.1           0.624      230.8      236.2                  0

      Every customer ends up within 216 to 253 V at every time entered.

    Now
      time     source kW  loads kW  losses kW        A amps  B amps        C amps  neutral amps
      milking     29.412    27.000      2.412  81.9 @ -23.2     0.0  49.4 @ 102.9   66.3 @ 13.9

      customer  pole  phase  milking V
      Hall      p1    C          234.5
      Shop      p2    C          234.0
      Barn      p3    A      LOW 214.2
      Farm      p4    A      LOW 201.8
      Dairy     p4    A      LOW 201.8

    After move 1: Farm at pole p4 from A to B
      time     source kW  loads kW  losses kW        A amps         B amps        C amps  neutral amps
      milking     27.794    27.000      0.794  46.6 @ -19.3  26.8 @ -140.6  49.2 @ 101.6   20.6 @ 49.8

      customer  pole  phase  milking V
      Hall      p1    C          235.3
      Shop      p2    C          235.2
      Barn      p3    A          228.2
      Farm      p4    B          235.4
      Dairy     p4    A          223.6

    After move 2: Dairy at pole p4 from A to C
      time     source kW  loads kW  losses kW        A amps         B amps        C amps  neutral amps
      milking     27.807    27.000      0.807  21.9 @ -19.2  27.4 @ -137.6  73.4 @ 100.2  48.2 @ 105.1

      customer  pole  phase  milking V
      Hall      p1    C          231.6
      Shop      p2    C          229.6
      Barn      p3    A          240.6
      Farm      p4    B          230.1
      Dairy     p4    C          226.3

    After move 3: Shop at pole p2 from C to A
      time     source kW  loads kW  losses kW        A amps         B amps        C amps  neutral amps
      milking     27.624    27.000      0.624  40.2 @ -19.2  27.3 @ -138.6  54.2 @ 100.9   23.1 @ 71.6

      customer  pole  phase  milking V
      Hall      p1    C          234.5
      Shop      p2    A          236.2
      Barn      p3    A          234.8
      Farm      p4    B          231.4
      Dairy     p4    C          230.8

    Checks
      Every sweep settled to within 1e-9 of the source voltage.
      Source power equals loads plus losses to within 0.000001 of (total load + 1 VA).
      The largest difference was 0.000015 VA.

    """
}

test "a customer on another line doesn't block a cure" {
  feeder = """
    source tx 7200
    limits 6840 7560
    times noon
    wire w 0.25 0.27 0.32 0.28
    span tx east ABC w 20
    span tx west A w 18.6
    customer Farm east A 0.9 130
    customer Dairy east A 0.9 140
    customer Solar west A 0.95 {each(-312, -313, -314)}
    """
  expect run_on(feeder) == 0

  // These two moves are equal, since either leaves Dairy a third of a turn behind Farm.
  expect ["Dairy at pole east from A to B", "Farm at pole east from A to C"].any(
    move => Stdout.out.starts_with("Plan\n  1. Move {move}.\n\n")
  )
  expect Stdout.out.contains(" 6941.9\n") and Stdout.out.contains(" 6992.5\n")
  expect Stdout.out.contains("\n  STILL OUTSIDE 6840 to 7560 V: Solar.\n")
}

test "two moves take off excess at the cost of balance" {
  expect run_on(tempting_balance, ["--spurs", "--moves", "2"]) == 0
  expect Stdout.out == """
    Plan
      1. Move Dairy at pole p2 from B to A.
      2. Move Barn at pole p4 from B to A.

      stage   imbalance A  mean losses kW   lowest V  highest V  customers outside
      now            36.5           0.415  LOW 227.7      242.2                  2
      move 1         30.4           0.359  LOW 229.7      241.9                  1
      move 2         39.2           0.430  LOW 231.3      245.3                  1

      STILL OUTSIDE 234 to 253 V: Farm.

    Now
      time     source kW  loads kW  losses kW        A amps         B amps        C amps   neutral amps
      noon        24.798    24.600      0.198  21.2 @ -11.0  61.3 @ -145.5  28.7 @ 101.4  36.9 @ -163.2
      evening     24.732    24.100      0.632  21.3 @ -10.8  90.1 @ -147.2   2.2 @ 101.2  74.9 @ -137.5

      customer  pole  phase  noon V  evening V
      Farm      lane  B       238.9  LOW 227.7
      Hall      p1    A       240.1      239.8
      Shop      p4    C       238.6      242.2
      Dairy     p2    B       236.9      235.7
      Barn      p4    B       237.2  LOW 233.3
      House     p7    A       239.8      239.5
      Shed      p2    B       236.9      235.7

    After move 1: Dairy at pole p2 from B to A
      time     source kW  loads kW  losses kW        A amps         B amps        C amps  neutral amps
      noon        24.780    24.600      0.180  55.3 @ -24.1  26.7 @ -137.2  28.7 @ 101.8  28.0 @ -26.8
      evening     24.638    24.100      0.538  50.4 @ -23.1  59.8 @ -144.8   2.2 @ 101.5  52.1 @ -93.2

      customer  pole  phase  noon V  evening V
      Farm      lane  B       241.1  LOW 229.7
      Hall      p1    A       238.2      238.2
      Shop      p4    C       238.4      241.9
      Dairy     p2    A       237.3      237.4
      Barn      p4    B       239.4      235.2
      House     p7    A       236.9      237.0
      Shed      p2    B       240.2      238.5

    After move 2: Barn at pole p4 from B to A
      time     source kW  loads kW  losses kW        A amps         B amps        C amps  neutral amps
      noon        24.992    24.600      0.392  86.9 @ -22.5     4.0 @ 34.3  28.8 @ 102.4   77.4 @ -2.1
      evening     24.567    24.100      0.467  61.5 @ -22.2  48.3 @ -146.3   2.2 @ 101.8  50.7 @ -71.3

      customer  pole  phase  noon V  evening V
      Farm      lane  B       245.3  LOW 231.3
      Hall      p1    A       236.7      237.6
      Shop      p4    C       237.7      241.7
      Dairy     p2    A       235.8      236.8
      Barn      p4    A       235.3      237.7
      House     p7    A       235.4      236.4
      Shed      p2    B       242.1      239.2

    Checks
      Every sweep settled to within 1e-9 of the source voltage.
      Source power equals loads plus losses to within 0.000001 of (total load + 1 VA).
      The largest difference was 0.000011 VA.

    """
}
