// The backward/forward sweep for one time of day, and the checks that its result has to pass.
import ./circuit { Circuit, PerPhase }
import ./feeder { Feeder, Phase }
import ./laws { Problem }
import ./phasor { Complex, zero }

// A sweep has settled when no voltage moved by more than this share of the source's.
pub const settling_tolerance = 1e-9

// Source power may differ from loads plus losses by this share of the loads' total size. One
// volt-ampere is added to that size, since a share of almost nothing is less than rounding.
pub const power_tolerance = 1e-6

// A healthy feeder takes about a dozen. Only one that's close to voltage collapse needs hundreds.
const max_sweeps = 500

// Complex power, in volt-amperes. Each figure is worked out on its own, and not from the others.
pub data Accounts {
  source: Complex,
  loads: Complex,
  losses: Complex,
  load_size: F64,  // the loads' magnitudes added up, so that an export doesn't cancel a load
}

pub fn Accounts.mismatch(self) -> F64 { (@source - @loads - @losses).magnitude() }

// Each list has an item for each pole.
pub data Phasors {
  volts: List<PerPhase>,  // from phase to neutral, and meaningless for a phase that isn't there
  amps: List<PerPhase>,   // arriving at the pole
}

// The result of a sweep. It can't be made unless it passed both checks.
pub type Flow {
  pub readonly phasors: Phasors,
  pub readonly accounts: Accounts,
  pub readonly problem: ProofOnly<Problem>,
  earlier_volts: ProofOnly<List<PerPhase>>,  // before the last pass
}
  claim @problem.time < @problem.circuit.demand.size
  claim @problem.phases.size == @problem.circuit.feeder.taps.size
  claim @phasors.is_sized_for(@problem.circuit)
  // The source is steady, and the last pass hardly changed any other voltage.
  claim identical(@phasors.volts[0], @problem.circuit.source_volts)
  claim @earlier_volts.size > 0 and identical(@earlier_volts[0], @problem.circuit.source_volts)
  claim laws.has_settled(@problem.circuit.feeder.source_volts, @earlier_volts, @phasors.volts)
  // The currents are what the loads drew before the last pass, and the voltages are what those
  // currents leave of the source's.
  claim laws.currents_add_up(@problem, @earlier_volts, @phasors.amps)
  claim laws.drops_add_up(@problem.circuit.feeder.poles, @phasors.volts, @phasors.amps)
  // The accounts are those of these voltages and currents, and of the loads that were entered.
  claim @accounts.are_for(@phasors, @problem.circuit, @problem.time)
  claim @accounts.add_up()

spec fn Phasors.is_sized_for(self, circuit: Circuit) -> Bool {
  @volts.size == circuit.feeder.poles.size and @amps.size == circuit.feeder.poles.size
}

spec fn Accounts.are_for(self, phasors: Phasors, circuit: Circuit, time: Size) -> Bool {
  poles = circuit.feeder.poles
  time < circuit.demand.size
    and phasors.is_sized_for(circuit)
    and identical(@source, laws.power_at(circuit.source_volts, phasors.amps[0]))
    and identical(@loads, laws.total(circuit.demand[time]))
    and identical(@load_size, laws.total_size(circuit.demand[time]))
    and identical(@losses, laws.losses(poles, phasors.amps, poles.size))
}

// The tolerance is README.md's, written out so that loosening the code's doesn't loosen the claim.
spec fn Accounts.add_up(self) -> Bool {
  gap = @source - @loads - @losses
  gap.re.hypot(gap.im) <= 1e-6 * (@load_size + 1.0)
}

pub type SweepError = not_settled | power_mismatch

fn check_result(accounts: Accounts, has_settled: Bool) {
  claim succeeds == (has_settled and accounts.add_up())

  if not has_settled { fail SweepError.not_settled }

  // This is written so that a NaN fails it.
  if not (accounts.mismatch() <= power_tolerance * (accounts.load_size + 1.0)) {
    fail SweepError.power_mismatch
  }
}

pub fn neutral_amps(amps: PerPhase) -> Complex { amps[0] + amps[1] + amps[2] }

// Finds each tap's current at the present voltages, and adds the currents up toward the source.
fn Phasors.sweep_back(edit self, circuit: Circuit, time: Size, phases: [Phase]) {
  proved require time < circuit.demand.size, phases.size == circuit.feeder.taps.size
  proved require @is_sized_for(circuit)
  spec problem = Problem { circuit, time, phases }
  claim laws.currents_add_up(problem, @volts, @amps)
  claim identical(@volts, old @volts)

  for edit amps in @amps { amps = [zero; 3] }
  for tap, power in circuit.demand[time] {
    invariant every pole in 0..@amps.size {
      every phase in 0..3 {
        identical(@amps[pole][phase], laws.drawn(problem, @volts[pole][phase], pole, phase, tap))
      }
    }

    pole = circuit.feeder.taps[tap].pole
    phase = Int(phases[tap])
    volts = @volts[pole][phase]
    @amps[pole][phase] += power.conjugate() * volts * (1.0 / volts.magnitude_squared())
  }

  spec own = @amps
  spec poles = circuit.feeder.poles
  for at, pole in reverse circuit.feeder.poles {
    invariant every near in 0..poles.size {
      every phase in 0..3 {
        identical(
          @amps[near][phase],
          laws.with_branches(own[near][phase], poles, @amps, near, phase, at),
        )
      }
    }

    span = pole.span else continue
    spec before = @amps
    for phase in 0..3 { @amps[span.from][phase] += @amps[at][phase] }
    prove every near in 0..poles.size {
      every phase in 0..3 {
        identical(
          laws.with_branches(own[near][phase], poles, @amps, near, phase, at),
          laws.with_branches(own[near][phase], poles, before, near, phase, at),
        )
      }
    } by {
      laws.only_later_poles_count(own[near][phase], poles, @amps, before, near, phase, at)
    }
  }
}

// Subtracts each span's drop, from the source outward.
fn Phasors.sweep_out(edit self, feeder: Feeder) {
  proved require @volts.size == feeder.poles.size, @amps.size == feeder.poles.size
  claim laws.drops_add_up(feeder.poles, @volts, @amps)
  claim identical(@amps, old @amps) and identical(@volts[0], (old @volts)[0])

  for at, pole in feeder.poles {
    invariant @volts.size == feeder.poles.size and identical(@volts[0], (old @volts)[0])
    invariant every done in 0..at {
      if feeder.poles[done].span is some(span) {
        laws.follows_ohms_law(span, @volts[span.from], @volts[done], @amps[done])
      }
    }

    span = pole.span else continue
    neutral_drop = span.wire.neutral_ohms * neutral_amps(@amps[at])
    for phase in 0..3 {
      drop = (span.wire.phase_ohms * @amps[at][phase] + neutral_drop) * span.length
      @volts[at][phase] = @volts[span.from][phase] - drop
    }
  }
}

fn hardly_changed(before: Complex, after: Complex, source_volts: F64) -> Bool {
  claim result == (laws.distance_squared(after, before).sqrt() / source_volts <= 1e-9)

  // This is written so that a NaN fails it.
  (after - before).magnitude_squared().sqrt() / source_volts <= settling_tolerance
}

// For each line from the source, whether the last pass hardly changed any of its voltages.
fn Phasors.settled_lines(self, circuit: Circuit, earlier_volts: [PerPhase]) -> List<Bool> {
  proved require earlier_volts.size == @volts.size
  claim if not result.has(false) {
    laws.has_settled(circuit.feeder.source_volts, earlier_volts, @volts)
  }

  source_volts = circuit.feeder.source_volts

  // The far poles move most, so one look is usually enough for a line that hasn't settled.
  var has_settled = List.filled(circuit.source_lines.count + 1, true)
  for at, volts in reverse @volts {
    invariant has_settled.has(false) or every done in at..@volts.size {
      every phase in 0..3 {
        hardly_changed(earlier_volts[done][phase], @volts[done][phase], source_volts)
      }
    }

    line = circuit.source_lines.of_pole[at]
    if not has_settled[line] { continue }
    for phase in 0..3 {
      if not hardly_changed(earlier_volts[at][phase], volts[phase], source_volts) {
        has_settled[line] = false
      }
    }
  }

  has_settled
}

// Takes back the last pass on each line that has settled, so that the next pass repeats it exactly.
// Otherwise a line's voltages would depend on how many passes another line needs, and a move there
// could tip their rounding and seem to do harm.
fn Phasors.hold_settled_lines(
  edit self,
  circuit: Circuit,
  settled: [Bool],
  earlier_volts: [PerPhase],
) {
  proved require earlier_volts.size == @volts.size
  claim @volts.size == earlier_volts.size and identical(@amps, old @amps)
  claim every at in 0..@volts.size {
    identical(@volts[at], (old @volts)[at]) or identical(@volts[at], earlier_volts[at])
  }

  for at, line in circuit.source_lines.of_pole {
    if settled[line] { @volts[at] = earlier_volts[at] }
  }
}

// The loads are the ones that were entered, so the accounts balance only if the currents really
// deliver them at the final voltages.
fn Phasors.accounts(self, circuit: Circuit, time: Size) -> Accounts {
  proved require time < circuit.demand.size, @is_sized_for(circuit)
  claim result.are_for(self, circuit, time)

  var accounts = Accounts { source: zero, loads: zero, losses: zero, load_size: 0.0 }
  for phase, volts in circuit.source_volts {
    accounts.source += volts * @amps[0][phase].conjugate()
  }

  for power in circuit.demand[time] {
    accounts.loads += power
    accounts.load_size += power.magnitude()
  }

  for at, pole in circuit.feeder.poles {
    span = pole.span else continue
    in_phases = span.wire.phase_ohms * @amps[at].sum(amps => amps.magnitude_squared())
    in_neutral = span.wire.neutral_ohms * neutral_amps(@amps[at]).magnitude_squared()
    accounts.losses += (in_phases + in_neutral) * span.length
  }

  accounts
}

// Solves the feeder at one time of day, with each tap on the phase that `phases` gives. It always
// starts from the source's voltages, so the result doesn't depend on the moves that led here.
pub fn solve(circuit: Circuit, time: Size, phases: [Phase]) -> Flow {
  require time < circuit.demand.size, phases.size == circuit.feeder.taps.size
  claim if succeeds { identical(result.problem, Problem { circuit, time, phases }) }

  poles = circuit.feeder.poles
  var phasors = Phasors {
    volts: List.filled(poles.size, circuit.source_volts),
    amps: List.filled(poles.size, [zero; 3]),
  }

  var earlier_volts = copy phasors.volts, has_settled = false
  for _ in 0..max_sweeps {
    invariant not has_settled

    earlier_volts.copy_from(phasors.volts)
    phasors.sweep_back(circuit, time, phases)
    phasors.sweep_out(circuit.feeder)
    settled = phasors.settled_lines(circuit, earlier_volts)
    has_settled = not settled.has(false)
    if has_settled { break }
    phasors.hold_settled_lines(circuit, settled, earlier_volts)
  }

  accounts = phasors.accounts(circuit, time)
  check_result(accounts, has_settled)
  Flow {
    phasors,
    accounts,
    problem: proof_only(Problem { circuit, time, phases }),
    earlier_volts: proof_only(earlier_volts),
  }
}
