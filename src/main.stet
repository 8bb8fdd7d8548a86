// even-out [--moves N] [--spurs] [--cuts N] [--width N] [--road-order] FEEDER
//
// Estimates the voltages along a feeder, and prints a short plan that balances its loads.
import cli
import io
import system
import ./allowance { Allowance }
import ./beam
import ./circuit { Circuit }
import ./conversions { ConversionError }
import ./estimate { Unsolved }
import ./feeder_file { Mistake }
import ./python_cmath { Cmath }
import ./report
import ./road_order
import ./search

// Python is only ever asked by the two functions that check its answers.
claim never uses Cmath except [conversions.to_rectangular, conversions.to_polar]

// Suggests the few service changes that would best balance a three-phase feeder.
data Options {
  feeder: cli.File,
  moves: Size = beam.usual_moves,  // the most moves that a plan may have
  spurs: Bool,                     // let a plan move whole single-phase spurs
  cuts: Size?,                     // the most customers that a plan may cut off
  width: beam.Width = 50,          // how many plans of each length to build on; fewer is faster
  road_order: Bool,                // list the moves in order along the road, wherever that's safe
}

Options is cli.Cli {
  feeder as "FEEDER", moves as "--moves N", cuts as "--cuts N", width as "--width N"
}

fn advise(options: Options) -> Text {
  feeder = feeder_file.parse(io.read_text(options.feeder.path()))
  allowance = Allowance { may_move_spurs: options.spurs, max_cuts: options.cuts }
  plan = search.find_plan(Circuit(feeder), options.moves, options.width, allowance)
  report.write(if options.road_order { road_order.arrange(plan) } else { plan }, options.road_order)
}

// Prints the message on standard error, with any control characters escaped, and returns the code.
fn report_error(exit_code: u8, message: Str) -> u8 {
  io.report(exit_code, "even-out: {system.unquoted_line(message)}")
}

fn mistake_text(mistake: Mistake) -> Text {
  if mistake.line is some(line) { "line {line}: {mistake.message}" } else { mistake.message }
}

fn unsolved_text(unsolved: Unsolved) -> Text {
  reason = match unsolved.reason {
    :not_settled =>
      "the sweep didn't settle. The line may be unable to carry that load, so check the units"
    :power_mismatch => "source power didn't equal loads plus losses"
  }

  "no results: at {unsolved.time}, {reason}"
}

fn conversion_text(error: ConversionError) -> Text {
  match error {
    :python_failed(message) => "no results: Python couldn't convert a phasor: {message}"
    :wrong_answer => "no results: Python converted a phasor wrongly"
  }
}

fn main() -> u8 {
  options = cli.read<Options>("even-out") catch e { return cli.report(e) }
  advice = advise(options) catch e {
    return match e {
      io.Error(error) => report_error(2, "{error}")
      Mistake(mistake) => report_error(2, mistake_text(mistake))
      Unsolved(unsolved) => report_error(1, unsolved_text(unsolved))
      ConversionError(error) => report_error(1, conversion_text(error))
    }
  }

  io.with_stdout(add => add(advice)) catch e {
    return report_error(3, "the output is incomplete: {e}")
  }

  0
}
