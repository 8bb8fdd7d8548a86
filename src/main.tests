// These tests run the real main, and the real Python, on a fake disk.
import system { FakeDisk, FakeEnv, FakeLog, FakeStdout }
import ./helpers { one_span, road, road_heading, tempting_balance }
import ./phasor { Complex, Polar }
import ./python_cmath { Cmath }

with Env = FakeEnv.new(),
  Fs, Disk = FakeDisk.new(),
  Log = FakeLog.new(),
  Stdout, Console = FakeStdout.new()

fn run_on(feeder: Str, options: [Text] = []) -> u8 {
  Fs.files["feeder"] = copy feeder.bytes
  Env.arguments = copy options
  Env.arguments.push("feeder")
  main()
}

fn two_on_one_phase() -> Text {
  one_span("216 253", "dawn noon", ["farm end A 1 2.1 0", "barn end A 1 2.1 0"])
}

fn printed_only_error(message: Str) -> Bool {
  Stdout.out.is_empty() and Log.lines.size == 1 and Log.lines[0].contains(message)
}

const golden = embed "golden/"

fn golden_text(name: Str) -> Text {
  (_, bytes) = golden.first_where(file => file.0 == name) else panic("there's no golden/{name}")
  bytes.utf8_lossy()
}

// A test writes out its report's summary, which ends with the verdict. The rest is in the feeder's
// folder in golden/. There now.txt has the tables for "Now", and the plan's file has what follows.
fn whole_report(summary: Str, feeder: Str, plan: Str) -> Text {
  "{summary}\n\n{golden_text("{feeder}/now.txt")}\n{golden_text("{feeder}/{plan}.txt")}"
}

// ---- The report ----

test "the whole report for two loads on one phase" {
  expect run_on(two_on_one_phase()) == 0
  summary = """
    Plan
      1. Move farm at pole end from A to B.

      stage   imbalance A  mean losses kW   lowest V  highest V  customers outside
      now            14.1           0.200  LOW 210.0      230.0                  2
      move 1          6.5           0.065      223.0      230.0                  0

      Every customer ends up within 216 to 253 V at every time entered.
    """
  expect Stdout.out == whole_report(summary, "two_on_one_phase", "farm")
}

test "with no moves allowed, the feeder is only estimated" {
  expect run_on(two_on_one_phase(), ["--moves", "0"]) == 0
  expect Stdout.out.contains("STILL OUTSIDE 216 to 253 V: farm, barn.")
  expect not Stdout.out.contains("After move")
}

test "someone who is too high at one time, on two of three phases, is named once" {
  // The farm lifts the mill's other two phases to 235.16 V.
  feeder = one_span("200 235", "dawn noon", ["farm end A 1 0 4.2", "mill end ABC 1 0 0"])
  expect run_on(feeder, ["--moves", "0"]) == 0
  expect Stdout.out.contains("STILL OUTSIDE 200 to 235 V: mill.\n")
  expect Stdout.out.contains("HIGH 235.2                  1\n")
}

// ---- Mistakes in the file or the options ----

test "a missing line is reported with no number" {
  expect run_on(one_span("216 253", "noon", [])) == 2
  expect printed_only_error("even-out: there's no line `customer ")
}

test "a mistake in the file is reported with its line" {
  expect run_on(two_on_one_phase() + "span end tx A w 1") == 2
  expect printed_only_error("line 8: tx is already fed")
}

test "a customer on a phase that doesn't reach their pole is a mistake" {
  feeder = """
    source tx 240
    limits 216 253
    times milking
    wire main 0.25 0.27 0.32 0.28
    span tx p1 ABC main 0.3
    span p1 lane AC main 0.1
    customer Farm lane B 0.9 5
    """
  expect run_on(feeder) == 2
  expect printed_only_error("line 7: phase B doesn't reach lane")
}

test "a pole's name on a keep line is a mistake" {
  expect run_on(road + "keep Dairy ford\n", ["--spurs"]) == 2
  expect printed_only_error("line 18: there's no customer named ford")
}

test "a bad --cuts is refused like a bad --moves" {
  option = each("--moves", "--cuts")
  expect run_on(road, [option, each("-1", "1.5", "few", "", "99999999999999999999")]) == 2
  expect Stdout.out.is_empty() and Log.lines[0].contains(option)
}

// ---- Results that can't be trusted ----

test "a sweep that doesn't settle prints no figures" {
  expect run_on(one_span("216 253", "dawn milking", ["farm end A 1 1 20"])) == 1
  expect printed_only_error("no results: at milking, the sweep didn't settle")
}

test "a load that's entered in watts prints no figures, and its time is named" {
  feeder = """
    source tx 240
    limits 216 253
    times night milking
    wire main 0.25 0.27 0.32 0.28
    span tx p1 ABC main 0.6
    customer Farm p1 A 0.9 1 6500
    """
  expect run_on(feeder) == 1
  expect printed_only_error("no results: at milking, the sweep didn't settle")
}

test "numbers at the ends of their ranges give real figures, or none" (ends: [Bool; 7]) {
  volts = if ends[0] { "1" } else { "1e6" }
  ohms = if ends[1] { "0" } else { "1e6" }
  neutral = if ends[2] { "0" } else { "1e6" }
  length = if ends[3] { "1e-6" } else { "1e9" }
  factor = if ends[4] { "0.01" } else { "1" }
  farm = if ends[5] { "1e-320" } else { "1e9" }
  barn = if ends[6] { "0" } else { "-1e9" }
  feeder = """
    source tx {volts}
    limits 1 1e6
    times noon
    wire w {ohms} {ohms} {neutral} {neutral}
    span tx end ABC w {length}
    customer farm end A {factor} {farm}
    customer barn end A 1 {barn}
    """
  if run_on(feeder) == 0 {
    expect not Stdout.out.contains("NaN") and not Stdout.out.lower_ascii().contains("inf")
  } else {
    expect printed_only_error("no results: at noon, the sweep didn't settle")
  }
}

test "a wrong conversion on the way in prints no figures" {
  Cmath.rect.answer_next(List.filled(3, Complex { re: 230.0, im: 0.0 }))
  expect run_on(two_on_one_phase()) == 1 and printed_only_error("Python converted a phasor wrongly")
}

test "a wrong conversion on the way out prints no figures" {
  Cmath.polar.answer_next(List.filled(4, Polar { magnitude: 20.0, radians: 0.0 }))
  expect run_on(two_on_one_phase()) == 1 and printed_only_error("Python converted a phasor wrongly")
}

// ---- Which moves are worth making ----

test "exports that lift the voltage too high are spread over the phases" {
  feeder = """
    source tx 240
    limits 216 253
    times noon evening
    wire main 0.25 0.27 0.32 0.28
    span tx p1 ABC main 0.3
    span p1 p2 ABC main 0.3
    customer Roof p2 A 1 -7 1
    customer Shed p1 A 1 -9 0.5
    customer Farm p2 B 0.9 4 3
    customer House p1 C 0.97 1 3
    """
  expect run_on(feeder) == 0
  summary = """
    Plan
      1. Move Roof at pole p2 from A to B.
      2. Move Shed at pole p1 from A to C.

      stage   imbalance A  mean losses kW  lowest V   highest V  customers outside
      now            47.3           0.661     219.8  HIGH 256.9                  1
      move 1         25.7           0.226     232.4       248.0                  0
      move 2         18.4           0.156     232.1       243.6                  0

      Every customer ends up within 216 to 253 V at every time entered.
    """
  expect Stdout.out == whole_report(summary, "solar_roofs", "roof_and_shed")
}

test "two moves take off excess at the cost of balance" {
  expect run_on(tempting_balance, ["--spurs", "--moves", "2"]) == 0
  summary = """
    Plan
      1. Move Dairy at pole p2 from B to A.
      2. Move Barn at pole p4 from B to A.

      stage   imbalance A  mean losses kW   lowest V  highest V  customers outside
      now            36.5           0.415  LOW 227.7      242.2                  2
      move 1         30.4           0.359  LOW 229.7      241.9                  1
      move 2         39.2           0.430  LOW 231.3      245.3                  1

      STILL OUTSIDE 234 to 253 V: Farm.
    """
  expect Stdout.out == whole_report(summary, "tempting_balance", "two_moves")
}

test "a third move stays, since the plan would give up too much excess without it" {
  expect run_on(tempting_balance, ["--spurs", "--moves", "3"]) == 0
  summary = """
    Plan
      1. Move Shed at pole p2 from B to A.
      2. Move spur lane at pole p4 from B to C.
         It cuts off Farm.
      3. Move House at pole p7 from A to B.

      stage   imbalance A  mean losses kW   lowest V  highest V  customers outside
      now            36.5           0.415  LOW 227.7      242.2                  2
      move 1         31.9           0.378  LOW 228.1      242.1                  2
      move 2         24.1           0.307  LOW 230.8      242.1                  1
      move 3         29.9           0.341  LOW 231.0      242.4                  1

      STILL OUTSIDE 234 to 253 V: Farm.
    """
  expect Stdout.out == whole_report(summary, "tempting_balance", "three_moves")
}

test "a long plan ends when no more moves are worth their visits" {
  feeder = """
    source tx 240
    limits 216 253
    times milking
    wire main 0.25 0.27 0.32 0.28
    span tx p1 ABC main 0.08
    span p1 p2 ABC main 0.08
    span p2 p3 ABC main 0.08
    span p3 p4 ABC main 0.08
    span p4 p5 ABC main 0.08
    span p5 p6 ABC main 0.08
    customer h1 p1 A 0.95 1.04
    customer h2 p2 A 0.95 0.96
    customer h3 p3 A 0.95 1.14
    customer h4 p4 A 0.95 0.99
    customer h5 p5 A 0.95 0.94
    customer h6 p6 A 0.95 1.14
    customer h7 p1 A 0.95 1.45
    customer h8 p2 A 0.95 1.38
    customer h9 p3 A 0.95 1.36
    customer h10 p4 A 0.95 1.03
    customer h11 p5 A 0.95 1.22
    customer h12 p6 A 0.95 1.07
    customer h13 p1 A 0.95 1.00
    customer h14 p2 A 0.95 0.96
    customer h15 p3 A 0.95 1.03
    customer h16 p4 A 0.95 1.46
    customer h17 p5 A 0.95 1.40
    customer h18 p6 A 0.95 1.38
    customer h19 p1 A 0.95 1.38
    customer h20 p2 A 0.95 1.02
    customer Pump p6 C 0.85 0.7
    """
  expect run_on(feeder, ["--moves", "12", "--width", "2"]) == 0
  summary = """
    Plan
      1. Move h18 at pole p6 from A to C.
      2. Move h17 at pole p5 from A to B.
      3. Move h16 at pole p4 from A to B.
      4. Move h11 at pole p5 from A to C.
      5. Move h9 at pole p3 from A to B.
      6. Move h6 at pole p6 from A to B.
      7. Move h8 at pole p2 from A to C.
      8. Move h3 at pole p3 from A to C.
      9. Move h20 at pole p2 from A to B.
      10. Move h7 at pole p1 from A to C.

      stage    imbalance A  mean losses kW  lowest V  highest V  customers outside
      now             67.3           1.258     219.5      241.0                  0
      move 1          58.5           0.996     223.0      238.6                  0
      move 2          50.0           0.776     225.2      246.0                  0
      move 3          42.4           0.606     226.9      243.8                  0
      move 4          35.8           0.485     229.4      243.1                  0
      move 5          29.8           0.392     230.6      241.5                  0
      move 6          24.7           0.325     232.6      240.1                  0
      move 7          19.3           0.269     233.6      239.8                  0
      move 8          14.7           0.232     235.0      239.4                  0
      move 9          11.4           0.212     235.5      239.3                  0
      move 10          7.9           0.196     236.1      239.2                  0

      Every customer ends up within 216 to 253 V at every time entered.
    """
  expect Stdout.out == whole_report(summary, "twenty_houses", "ten_moves")
}

// ---- Cures ----

// No move can cure the lane, and its excess dwarfs that of the farms.
const farms_and_a_dim_lane = """
  source tx 240
  limits 216 253
  times night milking evening
  wire w 0.25 0.27 0.32 0.28
  span tx fork ABC w 0.01
  span fork east ABC w 0.7
  span fork west ABC w 0.6
  span west lane A w 0.1
  customer Farm east A 0.95 1 3 1
  customer Dairy east A 0.95 1 8 1
  customer Hall lane A 0.96 6 6 5
  customer Shop lane A 0.96 6 6 5
  customer Pump lane A 0.96 6 6 5
  keep Dairy

  """

test "a farm is cured though there's far more trouble elsewhere" {
  expect run_on(farms_and_a_dim_lane) == 0
  summary = """
    Plan
      1. Move Farm at pole east from A to C.

      stage   imbalance A  mean losses kW   lowest V  highest V  customers outside
      now            67.9           3.932  LOW 188.7      234.9                  5
      move 1         64.8           3.668  LOW 189.0      238.3                  3

      STILL OUTSIDE 216 to 253 V: Hall, Shop, Pump.
    """
  expect Stdout.out == whole_report(summary, "dim_lane", "farm")
}

test "a small move isn't worth the visit if the farm is inside the limits already" {
  expect run_on(farms_and_a_dim_lane.replace("1 8 1", "1 5 1")) == 0
  summary = """
    Plan
      No moves are suggested.

      stage  imbalance A  mean losses kW   lowest V  highest V  customers outside
      now           65.7           3.716  LOW 188.9      234.9                  3

      STILL OUTSIDE 216 to 253 V: Hall, Shop, Pump.
    """
  expect Stdout.out == whole_report(summary, "dim_lane_small_dairy", "no_moves")
}

test "a cure has to fit in the cuts allowed" {
  expect run_on(farms_and_a_dim_lane, ["--cuts", "0"]) == 0
  summary = """
    Plan
      No moves are suggested.

      stage  imbalance A  mean losses kW   lowest V  highest V  customers outside
      now           67.9           3.932  LOW 188.7      234.9                  5

      STILL OUTSIDE 216 to 253 V: Farm, Dairy, Hall, Shop, Pump.
    """
  expect Stdout.out == whole_report(summary, "dim_lane", "no_moves")
}

test "two small moves that cure a farm only together aren't made while another stays outside" {
  feeder = """
    source p0 230
    limits 209.99 253
    times dawn
    wire w 0.5 0 0.5 0
    span p0 gate ABC w 0.5
    span gate end A w 0.5
    span p0 away A w 1
    customer Farm end A 1 4.2
    customer Lamp gate A 1 0.01
    customer Porch gate A 1 0.01
    customer Hall away A 1 9
    """
  expect run_on(feeder) == 0
  summary = """
    Plan
      No moves are suggested.

      stage  imbalance A  mean losses kW   lowest V  highest V  customers outside
      now           20.1           2.902  LOW 180.0      220.0                  2

      STILL OUTSIDE 209.99 to 253 V: Farm, Hall.
    """
  expect Stdout.out == whole_report(summary, "two_lamps", "no_moves")
}

// The two lines meet only at the source, and Solar is too high whatever moves.
const two_lines = """
  source tx 7200
  limits 6840 7560
  times noon
  wire w 0.25 0.27 0.32 0.28
  span tx east ABC w 20
  span tx west A w 18.6
  customer Farm east A 0.9 130
  customer Dairy east A 0.9 140
  customer Solar west A 0.95 -313

  """

test "a customer on another line doesn't block a cure" {
  expect run_on(two_lines.replace("-313", each("-312", "-313", "-314"))) == 0

  // Moving Dairy to B is the mirror image of this move, and rounding decides between them.
  expect Stdout.out.starts_with("Plan\n  1. Move Farm at pole east from A to C.\n\n")
  expect Stdout.out.contains(" 6941.9\n") and Stdout.out.contains(" 6992.5\n")
  expect Stdout.out.contains("\n  STILL OUTSIDE 6840 to 7560 V: Solar.\n")
}

test "a kept farm is cured by moving its neighbour, though another line is too high" {
  expect run_on(two_lines + "keep Farm\n") == 0
  summary = """
    Plan
      1. Move Dairy at pole east from A to B.

      stage   imbalance A  mean losses kW    lowest V    highest V  customers outside
      now            46.1          43.392  LOW 6501.8  HIGH 7758.2                  3
      move 1         20.8          26.520      6941.9  HIGH 7758.2                  1

      STILL OUTSIDE 6840 to 7560 V: Solar.
    """
  expect Stdout.out == whole_report(summary, "two_lines", "dairy")
}

// ---- Spurs ----

test "no spur moves unless that's asked for" {
  expect run_on(road) == 0
  summary = """
    Plan
      No moves are suggested.

      stage  imbalance A  mean losses kW   lowest V  highest V  customers outside
      now           38.0           0.946  LOW 213.6      245.5                  2

      STILL OUTSIDE 216 to 253 V: Dairy, Quarry.
    """
  expect Stdout.out == whole_report(summary, "road", "no_moves")
}

test "a spur moves whole, with its branches, as one move" {
  options: List<Text> = each(["--spurs"], ["--spurs", "--moves", "1"], ["--spurs", "--cuts", "3"])
  expect run_on(road, options) == 0
  summary = """
    Plan
      1. Move spur creek at pole p1 from A to B.
         It cuts off Dairy, Cottage, Shed.

      stage   imbalance A  mean losses kW   lowest V  highest V  customers outside
      now            38.0           0.946  LOW 213.6      245.5                  2
      move 1         19.2           0.581      222.5      240.6                  0

      Every customer ends up within 216 to 253 V at every time entered.
    """
  expect Stdout.out == whole_report(summary, "road", "creek")
}

test "a service moves first, to make room for a spur" {
  feeder = road_heading + """
    span tx p1 ABC main 0.3
    span p1 p2 ABC main 0.3
    span p2 lane AC spur 0.05
    span lane track A spur 0.1
    span p1 ridge A spur 0.1
    customer Farm track A 0.9 5 6
    customer Pump track A 0.85 1 0
    customer Quarry ridge A 0.9 5 4
    customer Hall p2 C 0.95 0 7
    keep Quarry
    """
  expect run_on(feeder, ["--spurs"]) == 0
  summary = """
    Plan
      1. Move Hall at pole p2 from C to B.
      2. Move spur track at pole lane from A to C.
         It cuts off Farm, Pump.

      stage   imbalance A  mean losses kW   lowest V  highest V  customers outside
      now            38.9           0.904  LOW 213.3      243.5                  2
      move 1         42.2           0.968  LOW 213.3      247.8                  2
      move 2         25.3           0.595      220.5      244.3                  0

      Every customer ends up within 216 to 253 V at every time entered.
    """
  expect Stdout.out == whole_report(summary, "hall_in_the_way", "hall_and_track")
}

// ---- Kept customers and --cuts ----

test "the plan goes round a kept customer, and still brings them inside the limits" {
  feeder = "keep Farm\n" + road_heading + """
    span tx p1 ABC main 0.3
    span p1 p2 ABC main 0.3
    customer Farm p2 A 0.88 7 3
    customer Piggery p1 A 0.9 9 2
    customer Tanaka p1 C 0.97 3 3
    keep Farm
    """
  expect run_on(feeder) == 0
  summary = """
    Plan
      1. Move Piggery at pole p1 from A to B.

      stage   imbalance A  mean losses kW   lowest V  highest V  customers outside
      now            42.6           0.695  LOW 214.2      240.7                  1
      move 1         23.9           0.302      226.8      242.5                  0

      Every customer ends up within 216 to 253 V at every time entered.
    """
  expect Stdout.out == whole_report(summary, "kept_farm", "piggery")
}

fn report_that_moves_ridge() -> Text {
  summary = """
    Plan
      1. Move spur ridge at pole p2 from A to B.
         It cuts off Quarry.

      stage   imbalance A  mean losses kW   lowest V  highest V  customers outside
      now            38.0           0.946  LOW 213.6      245.5                  2
      move 1         22.2           0.607      221.5      241.4                  0

      Every customer ends up within 216 to 253 V at every time entered.
    """
  whole_report(summary, "road", "ridge")
}

test "another spur moves if someone on the best one is kept" {
  expect run_on(road + "keep Shed Mill\n", ["--spurs"]) == 0
  expect Stdout.out == report_that_moves_ridge()
}

test "a smaller spur moves if the best one cuts off too many, counting those with no load" {
  expect run_on(road, ["--spurs", "--cuts", each("1", "2")]) == 0
  expect Stdout.out == report_that_moves_ridge()
}

test "a plan may cut off exactly as many as are allowed, on a spur from a two-phase lane" {
  feeder = road_heading + """
    span tx p1 ABC main 0.5
    span p1 lane AC spur 0.05
    span lane track A spur 0.1
    span p1 ridge A spur 0.1
    customer Farm track A 0.9 6 3
    customer Pump track A 0.85 1 0
    customer Quarry ridge A 0.9 7 4
    customer Orchard p1 C 0.95 1 1
    keep Quarry Orchard
    """
  expect run_on(feeder, ["--spurs", "--moves", "1", "--cuts", "2"]) == 0
  summary = """
    Plan
      1. Move spur track at pole lane from A to C.
         It cuts off Farm, Pump.

      stage   imbalance A  mean losses kW   lowest V  highest V  customers outside
      now            54.6           1.229  LOW 203.7      243.8                  3
      move 1         28.3           0.588      219.4      234.1                  0

      Every customer ends up within 216 to 253 V at every time entered.
    """
  expect Stdout.out == whole_report(summary, "two_phase_lane", "track")
}

test "a service counts as one cut, without --spurs too" {
  (cuts, first_line) = each(("0", "No moves are suggested."), ("1", "1. Move farm "))
  expect run_on(two_on_one_phase(), ["--cuts", cuts]) == 0
  expect Stdout.out.starts_with("Plan\n  {first_line}")
}

test "a spur doesn't use up the cuts that five services put to better use" {
  feeder = """
    source tx 240
    limits 216 253
    times milking
    wire main 0.25 0.27 0.32 0.28
    span tx p1 ABC main 0.5
    span p1 track A main 0.05
    customer Farm track A 0.9 2.2
    customer Shed track A 0.9 0
    customer Hut track A 0.9 0
    customer h1 p1 A 0.95 1.71
    customer h2 p1 A 0.95 1.62
    customer h3 p1 A 0.95 1.56
    customer h4 p1 A 0.95 1.43
    customer h5 p1 A 0.95 1.38
    customer h6 p1 A 0.95 1.27
    customer h7 p1 A 0.95 1.15
    customer Pump p1 C 0.85 0.4
    """
  expect run_on(feeder, ["--spurs", "--cuts", "5", "--moves", "5", "--width", "1"]) == 0
  summary = """
    Plan
      1. Move h1 at pole p1 from A to C.
      2. Move h2 at pole p1 from A to B.
      3. Move h3 at pole p1 from A to C.
      4. Move h4 at pole p1 from A to B.
      5. Move h5 at pole p1 from A to B.

      stage   imbalance A  mean losses kW  lowest V  highest V  customers outside
      now            59.2           1.012     218.0      242.0                  0
      move 1         46.1           0.674     222.8      238.8                  0
      move 2         34.1           0.430     226.0      244.7                  0
      move 3         23.6           0.281     230.0      243.5                  0
      move 4         12.9           0.181     232.6      240.2                  0
      move 5          5.2           0.145     235.1      238.3                  0

      Every customer ends up within 216 to 253 V at every time entered.
    """
  expect Stdout.out == whole_report(summary, "seven_houses", "five_moves")
}

// ---- Road order ----

const straight_road = road_heading + """
  span tx p1 ABC main 0.15
  span p1 p2 ABC main 0.15
  span p2 p3 ABC main 0.15
  span p3 p4 ABC main 0.15
  customer Farm p4 A 0.88 4 1
  customer Hall p1 A 0.95 6 4
  customer Piggery p3 A 0.9 5 1
  customer Okafor p2 A 0.97 2 3
  customer Tanaka p4 C 0.97 6 2
  customer Moreau p3 A 0.97 6 2

  """

test "in road order the moves go out from the source, and the figures follow them" {
  expect run_on(straight_road, ["--road-order"]) == 0
  summary = """
    Plan
      1. Move Hall at pole p1 from A to C.
      2. Move Okafor at pole p2 from A to B.
      3. Move Piggery at pole p3 from A to B.

      stage   imbalance A  mean losses kW   lowest V  highest V  customers outside
      now            51.3           1.124  LOW 213.3      237.6                  3
      move 1         42.1           0.864      218.4      237.5                  0
      move 2         34.4           0.675      220.6      245.3                  0
      move 3         13.2           0.341      230.9      238.3                  0

      Every customer ends up within 216 to 253 V at every time entered.
    """
  expect Stdout.out == whole_report(summary, "straight_road", "in_road_order")
}

test "the moves aren't in road order unless that's asked for" {
  expect run_on(straight_road) == 0
  summary = """
    Plan
      1. Move Piggery at pole p3 from A to B.
      2. Move Hall at pole p1 from A to C.
      3. Move Okafor at pole p2 from A to B.

      stage   imbalance A  mean losses kW   lowest V  highest V  customers outside
      now            51.3           1.124  LOW 213.3      237.6                  3
      move 1         27.6           0.530      224.2      242.9                  0
      move 2         19.3           0.406      228.9      242.1                  0
      move 3         13.2           0.341      230.9      238.3                  0

      Every customer ends up within 216 to 253 V at every time entered.
    """
  expect Stdout.out == whole_report(summary, "straight_road", "usual_order")
}

test "a lane that's listed second comes after the whole road, however short it is" {
  feeder = road_heading + """
    span tx p1 ABC main 0.15
    span p1 p2 ABC main 0.2
    span p1 lane AB spur 0.05
    span p2 p3 ABC main 0.2
    customer Orchard lane A 0.9 2 2
    customer Lindqvist lane A 0.97 3 4
    customer Farm p3 A 0.88 6 1
    customer Hall p1 A 0.95 5 1
    customer Tanaka p2 A 0.97 4 3
    customer Moreau p3 B 0.97 5 2

    """
  expect run_on(feeder, ["--road-order"]) == 0
  summary = """
    Plan
      1. Move Hall at pole p1 from A to C.
      2. Move Tanaka at pole p2 from A to B.
      3. Move Moreau at pole p3 from B to C.
      4. Move Orchard at pole lane from A to B.

      stage   imbalance A  mean losses kW  lowest V  highest V  customers outside
      now            43.3           0.739     217.9      241.5                  0
      move 1         33.4           0.516     221.8      240.6                  0
      move 2         28.0           0.410     226.8      241.0                  0
      move 3         16.7           0.285     230.8      240.2                  0
      move 4         11.8           0.227     232.1      239.9                  0

      Every customer ends up within 216 to 253 V at every time entered.
    """
  expect Stdout.out == whole_report(summary, "lane_second", "in_road_order")
}

test "a lane that's listed first comes before the rest of the road" {
  feeder = road_heading + """
    span tx p1 ABC main 0.2
    span p1 lane AB spur 0.25
    span p1 p2 ABC main 0.1
    span p2 p3 ABC main 0.2
    customer Piggery p2 A 0.9 2 3
    customer Orchard lane A 0.9 4 2
    customer Lindqvist lane A 0.97 2 1
    customer Hall p1 A 0.95 1 2
    customer Farm p3 A 0.88 2 2
    customer Moreau p3 B 0.97 4 1

    """
  expect run_on(feeder, ["--road-order"]) == 0
  summary = """
    Plan
      1. Move Orchard at pole lane from A to B.
      2. Move Piggery at pole p2 from A to B.
      3. Move Moreau at pole p3 from B to C.

      stage   imbalance A  mean losses kW  lowest V  highest V  customers outside
      now            30.1           0.507     221.9      242.8                  0
      move 1         21.6           0.295     231.0      240.8                  0
      move 2         21.0           0.290     228.8      237.5                  0
      move 3         11.7           0.178     231.5      241.1                  0

      Every customer ends up within 216 to 253 V at every time entered.
    """
  expect Stdout.out == whole_report(summary, "lane_first", "in_road_order")
}

test "road order works with spurs, cuts and kept customers" {
  feeder = road_heading + """
    span tx p1 ABC main 0.25
    span p1 p2 ABC main 0.2
    span p2 p3 ABC main 0.15
    span p1 creek A spur 0.1
    span creek ford A spur 0.1
    customer Farm p3 A 0.88 2 3
    customer Piggery p2 A 0.9 1 4
    customer Dairy ford A 0.88 4 2
    customer Cottage creek A 0.97 1 1
    customer Tanaka p2 C 0.97 1 4
    customer Clinic p3 A 0.97 5 3
    keep Clinic

    """
  expect run_on(feeder, ["--spurs", "--cuts", "3", "--road-order"]) == 0
  summary = """
    Plan
      1. Move spur creek at pole p1 from A to B.
         It cuts off Dairy, Cottage.
      2. Move Farm at pole p3 from A to B.

      stage   imbalance A  mean losses kW  lowest V  highest V  customers outside
      now            45.6           0.889     219.8      240.9                  0
      move 1         32.1           0.564     223.8      241.7                  0
      move 2         16.1           0.334     229.8      242.2                  0

      Every customer ends up within 216 to 253 V at every time entered.
    """
  expect Stdout.out == whole_report(summary, "kept_clinic", "in_road_order")
}

const three_at_the_last_pole = road_heading + """
  span tx p1 ABC main 0.15
  span p1 p2 ABC main 0.15
  span p2 p3 ABC main 0.15
  span p3 p4 ABC main 0.15
  customer Cottage p4 A 0.97 4 4
  customer Farm p4 A 0.88 1 3
  customer Hall p1 A 0.95 5 4
  customer Okafor p2 A 0.97 4 3
  customer Shed p4 A 0.9 4 3
  customer Tanaka p3 C 0.97 5 2

  """

test "moves at the same pole keep their order" {
  expect run_on(three_at_the_last_pole, ["--road-order"]) == 0
  summary = """
    Plan
      1. Move Okafor at pole p2 from A to B.
      2. Move Shed at pole p4 from A to B.
      3. Move Farm at pole p4 from A to C.

      stage   imbalance A  mean losses kW   lowest V  highest V  customers outside
      now            55.9           1.212  LOW 214.2      240.3                  3
      move 1         43.2           0.819      217.5      243.0                  0
      move 2         21.7           0.394      226.1      241.9                  0
      move 3         10.8           0.281      233.2      237.7                  0

      Every customer ends up within 216 to 253 V at every time entered.
    """
  expect Stdout.out == whole_report(summary, "three_at_the_last_pole", "in_road_order")
}

test "road order changes nothing in a plan with no moves" {
  expect run_on(three_at_the_last_pole, ["--road-order", "--moves", "0"]) == 0
  summary = """
    Plan
      No moves are suggested.

      stage  imbalance A  mean losses kW   lowest V  highest V  customers outside
      now           55.9           1.212  LOW 214.2      240.3                  3

      STILL OUTSIDE 216 to 253 V: Cottage, Farm, Shed.
    """
  expect Stdout.out == whole_report(summary, "three_at_the_last_pole", "no_moves")
}

// Moving Shop on the way out would take Farm to 194.1 V.
const shop_has_to_wait = """
  source p0 240
  limits 216 253
  times milking
  wire w 0.25 0.27 0.32 0.28
  span p0 p1 ABC w 0.2
  span p1 p2 ABC w 0.1
  span p2 p3 ABC w 0.2
  span p3 p4 ABC w 0.3
  customer Hall p1 C 0.95 7
  customer Shop p2 C 0.95 4
  customer Barn p3 A 0.95 5
  customer Farm p4 A 0.95 6
  customer Dairy p4 A 0.95 5
  keep Barn

  """

test "a list that can't be in road order is no longer to drive, and says so" {
  expect run_on(shop_has_to_wait, ["--road-order"]) == 0
  summary = """
    Plan
      1. Move Farm at pole p4 from A to B.
      2. Move Dairy at pole p4 from A to C.
      3. Move Shop at pole p2 from C to A.
      NOT IN ROAD ORDER, for safety. Make the moves in the order listed.

      stage   imbalance A  mean losses kW   lowest V  highest V  customers outside
      now            68.4           2.412  LOW 201.8      234.5                  3
      move 1         28.5           0.794      223.6      235.4                  0
      move 2         29.1           0.807      226.3      240.6                  0
      move 3         20.1           0.624      230.8      236.2                  0

      Every customer ends up within 216 to 253 V at every time entered.
    """
  expect Stdout.out == whole_report(summary, "shop_has_to_wait", "shop_last")
}

test "there's no warning about road order unless that order is asked for" {
  expect run_on(shop_has_to_wait) == 0
  summary = """
    Plan
      1. Move Farm at pole p4 from A to B.
      2. Move Dairy at pole p4 from A to C.
      3. Move Shop at pole p2 from C to A.

      stage   imbalance A  mean losses kW   lowest V  highest V  customers outside
      now            68.4           2.412  LOW 201.8      234.5                  3
      move 1         28.5           0.794      223.6      235.4                  0
      move 2         29.1           0.807      226.3      240.6                  0
      move 3         20.1           0.624      230.8      236.2                  0

      Every customer ends up within 216 to 253 V at every time entered.
    """
  expect Stdout.out == whole_report(summary, "shop_has_to_wait", "shop_last")
}
