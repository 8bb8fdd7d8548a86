// A feeder with its source voltages and loads turned into phasors, ready to be swept many times.
import ./conversions { agree }
import ./feeder { Feeder, Phase }
import ./phasor { Complex, Polar }

// A phasor for each of A, B and C.
pub type PerPhase = [Complex; 3]

// The feeder's lines from the source. Each is a span from the source's pole, and everything beyond
// it. They're numbered from 1, and the source's own pole has 0.
pub data SourceLines { count: Size, of_pole: List<Size> }

fn SourceLines.new(feeder: Feeder) -> SourceLines {
  var count = 0, of_pole = List<Size>()
  for pole in feeder.poles {
    match pole.span?.from {
      none => of_pole.push(0)
      some(0) => {
        count += 1
        of_pole.push(count)
      }
      some(from) => of_pole.push(of_pole[from])
    }
  }

  SourceLines { count, of_pole }
}

pub type Circuit {
  pub readonly feeder: Feeder,
  pub readonly source_volts: PerPhase,
  pub readonly demand: List<List<Complex>>,  // in volt-amperes, for each time and then each tap
  pub readonly source_lines: SourceLines,
  per_kilowatt: ProofOnly<List<Complex>>,
}
  // The source has the voltage that was entered, with B a third of a turn behind A, and C ahead.
  claim every phase, degrees in [0.0, -120.0, 120.0] {
    polar = Polar { magnitude: @feeder.source_volts, radians: degrees.to_radians() }
    agree(polar, @source_volts[phase])
  }
  // Each tap draws the kilowatts that were entered for that time, at its own lagging power factor.
  claim @per_kilowatt.size == @feeder.taps.size and every at, tap in @feeder.taps {
    polar = Polar { magnitude: 1000.0 / tap.power_factor, radians: tap.power_factor.acos() }
    agree(polar, @per_kilowatt[at])
  }
  claim @demand.size == @feeder.times.size
  claim every time, powers in @demand {
    powers.size == @feeder.taps.size and every at, tap in @feeder.taps {
      identical(powers[at], @per_kilowatt[at] * tap.kilowatts[time])
    }
  }

pub fn Circuit.new(take feeder: Feeder) -> Circuit {
  claim if succeeds { identical(result.feeder, old feeder) }

  source = conversions.to_rectangular(Phase.all.map(phase => Polar {
    magnitude: feeder.source_volts,
    radians: phase.degrees.to_radians(),
  }))

  // The complex power that each tap draws for one kilowatt, at its lagging power factor.
  per_kilowatt = conversions.to_rectangular(feeder.taps.map(tap => Polar {
    magnitude: 1000.0 / tap.power_factor,
    radians: tap.power_factor.acos(),
  }))

  demand = List.filled_by(feeder.times.size, time => {
    List.filled_by(feeder.taps.size, tap => per_kilowatt[tap] * feeder.taps[tap].kilowatts[time])
  })

  source_lines = SourceLines(feeder)
  Circuit {
    feeder,
    source_volts: [source[0], source[1], source[2]],
    demand,
    source_lines,
    per_kilowatt: proof_only(per_kilowatt),
  }
}

// The phase of each tap before any move.
pub fn Circuit.starting_phases(self) -> List<Phase> { @feeder.taps.map(tap => tap.phase) }
