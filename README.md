# Even Out the Feeder

The last farm on a long rural feeder gets dim lights at milking time, and the electrician suspects
that one of the three phases carries too much. This program is for that electrician. You describe
the poles, the wires and each customer's load at a few times of day. It estimates everyone's
voltage, and suggests a few customers to move to another phase, in an order that's safe to stop
after any move.

## Getting a plan

Building the program needs Stet, Python 3.11 or later and a C compiler. From this folder, these
commands build it and run it on an invented feeder:

```sh
stet build
tmp/main samples/creek-road.feeder
```

The report begins like this:

```
Plan
  1. Move Last-farm at pole p6 from A to C.
  2. Move Piggery at pole p3 from A to B.

  stage   imbalance A  mean losses kW   lowest V  highest V  customers outside
  now            29.8           0.775  LOW 201.2      249.1                  3
  move 1         18.2           0.460      217.8      244.4                  0
  move 2         15.2           0.404      218.9      240.8                  0

  Every customer ends up within 216 to 253 V at every time entered.
```

Three customers are outside the voltage limits now, and the lowest gets 201.2 V. The first move
brings them all inside, and the second improves the balance. A *stage* is the feeder as it stands,
or after a finished move. The *imbalance* is the typical current in the neutral, so lower is better.

The rest of the report gives each stage at each time of day: the power, the losses, the currents at
the source (amps @ degrees) and every customer's voltage.

## Before you follow a plan

- **No current is checked against a fuse or a rating,** and a plan may load one phase of the source
  more heavily. Compare the amps in the report with your own ratings.
- **A neighbour can go outside the limits while a service or a spur hangs disconnected.** Only the
  feeder after each finished move is checked.
- **If someone is still outside, a larger `--width` may find a cure.**
- **A plan can pass over small moves that would bring someone inside the limits only together.**
  They have to gain as much as any other moves, unless they bring the last customer inside.

## Describing your feeder

You describe a feeder in a text file like this one. A *span* is the wires from one pole to the next.

```
source   tx 240                      # its pole, and its volts from phase to neutral
limits   216 253                     # the lowest and highest volts that a customer may get
times    night milking               # as many times of day as you like
wire     main 0.25 0.27 0.32 0.28    # ohms per km: phase R and X, then neutral R and X
span     tx road ABC main 0.6        # from, to, phases carried, wire, km
span     road gate AC main 0.2
customer farm gate A 0.88 1.1 6.5    # name, pole, phase, power factor, kW at each time
customer house road A 0.97 0.5 2.0
customer mill road ABC 0.85 0.3 3.0  # three-phase, so it's never moved
keep     house mill                  # customers who must not be cut off, if there are any
```

Names are single words. Define a wire, and the span that leads to a pole, above the lines that use
them. Several spans from one pole make a branch. Any unit of length will do, if the wires use the
same one. A negative load is an export, as from solar panels. There may be any number of `keep`
lines, above or below the customers that they name.

## Options

| Option | What it does |
|-|-|
| `--moves N` | It suggests at most N moves, and 4 if you don't say. With 0 it only estimates. |
| `--spurs` | It may move whole spurs, as well as single customers. |
| `--cuts N` | The whole plan cuts off at most N customers. Without it there's no limit. |
| `--road-order` | It lists the same moves in the order that you drive to them. |
| `--width N` | It builds on the N best plans of each length, and 50 if you don't say. |

The options can all be used together.

### Spurs and cuts

A *service* is one customer's connection. A *spur* is a branch that carries only one phase, with
everything beyond it. It begins at its *take-off pole*, which two or three phases reach. Nobody on a
spur can change phase alone, but with `--spurs` a plan may reconnect the whole spur at that pole, as
one move. The report names a spur for the pole at the far end of its first span:

```
  1. Move spur creek at pole p1 from A to B.
     It cuts off Dairy, Cottage, Shed.
```

Each move cuts off the power while you make it. For `--cuts`, a service counts one, and a spur
counts everyone on it. A customer on a `keep` line is never moved, and nor is the spur that they're
on.

### Road order

Road order starts at the source's pole. The moves at a pole come first. Then come the spans that
leave it, in the order that your file lists them, with everything beyond one span before anything
beyond the next. Lengths play no part. A spur's move is at its take-off pole, and moves at the same
pole keep their order. The report's numbers, headings and figures all follow the new list.

**Safety comes before road order, so always work down the list as it's printed.** One move may make
room for another that's nearer the source. If road order would push someone outside the limits or
further outside, or a stage of it can't be estimated, only some stretches of the list are reordered,
or none. This warning then follows the list:

```
  NOT IN ROAD ORDER, for safety. Make the moves in the order listed.
```

Your round trip from the source, along the spans, is never longer with the option than without it.
It may not be the shortest.

## Exit codes

| Code | What it means |
|-|-|
| 0 | There's a report, even if someone is still outside the limits. |
| 1 | There's no result that can be trusted, as when the feeder can't carry the loads. |
| 2 | The file or the options have a mistake, or the folder main.foreign isn't beside the program. |
| 3 | Some of the output was lost. |
| 101 | The program crashed with no report, as it does if Python's process is killed mid-conversion. |

## How it chooses

Plans are ranked first by their *excess*, which is how far customers are outside the limits, added
up over the day. Then they're ranked by imbalance, which is the root mean square of the neutral
current, over the times of day and along the spans that have more than one phase. Each time counts
equally. Balance at the source's own pole doesn't count, so the imbalance can read 0.0 while the
source's neutral carries current. To make it count, enter the transformer as a first span.

The search tries every safe move, keeps the 50 best plans, and extends each of those in the same
way. So it can find a swap whose first half makes the balance worse. With up to 25 single-phase
customers it tries every safe plan of one or two moves. Beyond that it may miss the best plan. With
`--cuts` it also keeps plans that have more cuts left, so that a large spur doesn't crowd out
several small moves.

No service or spur moves twice, and each move has to gain enough to be worth your visit. A *cure*,
which is a move that brings any customer inside the limits at every time, is always worth it.
NOTES.md has the exact rules.

On four cores, 40 customers on 40 poles took 0.1 s, 200 took 2.8 s and 500 took 23 s, with 4, 6 and
8 times of day. The time grows in step with `--width`, and at `--width 1` a plan of 80 moves for 200
customers took 2 s. On large feeders, adding `--cuts` to `--spurs` took up to seven times as long,
and `--road-order` added up to 5 s to a very long plan.

## What the model simplifies

For each time of day, the program finds each load's current, adds the currents up toward the source,
and subtracts the drops on the way back out. It repeats that until the voltages settle, which is
called a *sweep*. Python's cmath turns the source's voltages and the loads into rectangular form,
and the reported currents into polar form.

- **The source is perfect:** balanced, and steady under any load. To allow for a transformer, enter
  its impedance as a first span. There are no regulators, capacitors or other transformers, so the
  limits are in the feeder's own volts.
- **All return current uses the neutral.** Where the neutral is earthed at many poles, the real
  shift between phases is smaller. You can enter a lower neutral impedance to allow for that.
- **Each conductor has just a resistance and a reactance.** Uneven spacing, capacitance, temperature
  and the drop in a service wire are left out. Voltages are those at the pole.
- **Loads draw constant power,** at one lagging power factor all day. That overstates the drop for
  heaters and lamps. An export reverses both the real and the reactive power. A three-phase load
  takes a third from each phase to neutral, and there are no loads between two phases.
- **Only the times that you enter are checked,** as steady states, with no motor starts or
  harmonics.

These are estimates, and none has been compared with a real feeder. So measure before and after you
make a move.

## What's proved, and what's only tested

The proofs are about the model above, in the computer's rounded arithmetic, with the moves made in
the order listed. They start once your file has been read, and stop before the report is printed.

These rules are checked on every run, and it's proved that nothing gets past the check:

- No stage pushes anyone's estimated voltage outside the limits, at any time that you entered. One
  that's outside already never gets further out, or crosses to the other side.
- Only single-phase services and whole spurs move, and only to a phase that reaches them. A kept
  customer never moves.
- A sweep counts only if its last pass changed no voltage by over a billionth of the source's, and
  source power equals loads plus losses to within a millionth of (the loads' total size + 1 VA).
- Python's answers are used only if they agree with Stet's own sine and cosine, to one part in a
  trillion.

These are proved outright:

- Each stage's figures are for your feeder with just the moves so far. They obey Ohm's law, and
  Kirchhoff's for what the loads drew before the last pass.
- The verdict says that everyone ends up within the limits exactly when those figures do.
- A plan stays within the moves, cuts and spurs that you allow, and moves nothing twice.
- The safety check refuses a move only if it breaks one of the rules that are checked above, changes
  nothing or can't be estimated.
- `--road-order` changes only the order, and never lengthens the round trip as the program measures
  it.

These are only tested:

- The search finds good plans, drops needless moves, gives up little voltage for balance and leaves
  no one-move cure unmade. A search that never suggested a move would satisfy the proofs.
- A sweep does settle, close to the exact answer, when the feeder can carry its loads. It can give
  up where the neutral has dozens of times a phase's impedance.
- A move changes no voltage on another line that leaves the source's pole.
- The list is in road order wherever that's safe, the warning appears when it isn't, and the round
  trip is measured rightly.
- The file and the options are read rightly, and the report and the exit code are right.
- The complex arithmetic that the sweep shares with its proofs is right. Stet's own sine, cosine and
  rounding are trusted.

The tests compare the sweep with answers worked by hand, and the search with trying every plan on
small feeders. They also check the reports for 180 invented feeders with a separate solver.

## Working on the program

`stet prove --thorough` runs the proofs, and `stet test --thorough --scripts` runs all the tests.
src/main.stet reads the feeder, and src/search.stet has the outline of the search. The search only
proposes moves, and src/plan.stet decides whether they're safe. The scripts in test/ check the built
program's figures and speed.
