# Even Out the Feeder

Estimates the voltages along a rural three-phase feeder, and suggests a few single-phase services or
spurs to move to another phase, in an order that's safe to stop after any move.

Build it with `stet build`, which needs Python 3.11 or later and a C compiler. The program
needs the folder tmp/main.foreign beside it, and exits with 2 if that's missing. Then:

    tmp/main samples/creek-road.feeder

```
Plan
  1. Move Last-farm at pole p6 from A to C.
  2. Move Piggery at pole p3 from A to B.

  stage   imbalance A  mean losses kW   lowest V  highest V  customers outside
  now            29.8           0.775  LOW 201.2      249.1                  3
  move 1         18.2           0.460      217.8      244.4                  0
  move 2         15.2           0.404      218.9      240.8                  0

  Every customer ends up within 216 to 253 V at every time entered.
```

Below that, for now and after each move, come the power, the losses, the currents at the source
(amps @ degrees) and every customer's voltage, at each time of day.

`--moves N` is the most moves to suggest (4). With 0 it only estimates. `--width N` is how widely to
search (50). The exit code is 0 for a report, even if someone is still outside the limits, 1 if
there's no result that can be trusted, 2 for a mistake in the file or the options, and 3 if output
was lost.

With `--spurs`, a plan may also reconnect a whole single-phase spur at its take-off pole, where it
leaves a line of two or three phases. That's one move. A spur is named for the pole at the far end
of its first span, and it stays where it is if anyone on it is kept.

```
  1. Move spur creek at pole p1 from A to B.
     It cuts off Dairy, Cottage, Shed.
```

`--cuts N` is the most customers that the whole plan may cut off, and without it there's no limit. A
service counts one, and a spur counts everyone on it. To say who must not be cut off at all, put
`keep` lines in the feeder.

`--road-order` lists the same moves in the order that you drive to them, and works with all the
other options. It starts at the source's pole. The moves at a pole come first. Then come the spans
that leave it, in the order that the feeder lists them, with everything beyond one span before
anything beyond the next. Lengths play no part. A spur's move is at its take-off pole, and moves at
the same pole keep their order. The numbers, headings and figures all follow the new list.

**Safety comes before road order,** so always work down the list as it's printed. One move may make
room for another that's nearer the source. If road order would push someone outside the limits or
further outside, or a stage of it can't be estimated, only the stretches of the list that can safely
be in road order are. Such a list still sends you back, and may even be the one that you get without
the option. This line then follows it:

```
  NOT IN ROAD ORDER, for safety. Make the moves in the order listed.
```

Your round trip from the source, along the spans, is never longer with the option than without it.
It may not be the shortest.

## Before you follow a plan

- **No current is checked against a fuse or a rating,** and a plan may load one phase of the source
  more heavily. Compare the amps in the report with your own ratings.
- **A neighbour can go outside the limits while a service or a spur hangs disconnected.** Only the
  feeder after each finished move is checked.
- **If someone is still outside, a larger `--width` may find a cure.**
- **A plan can pass over small moves that would bring someone inside the limits only together.**
  They have to gain as much as any other moves, unless they bring the last customer inside.

## Describing a feeder

```
source   tx 240                      # its pole, and its volts from phase to neutral
limits   216 253                     # the lowest and highest volts that a customer may get
times    night milking               # as many times of day as you like
wire     main 0.25 0.27 0.32 0.28    # ohms per km: phase R and X, then neutral R and X
span     tx road ABC main 0.6        # from, to, phases carried, wire, km
span     road gate AC main 0.2
customer farm gate A 0.88 1.1 6.5    # name, pole, phase, power factor, kW at each time
customer house road A 0.97 0.5 2.0
customer mill road ABC 0.85 0.3 3.0  # three-phase, so it's never moved
keep     house mill                  # customers who must not be cut off, if there are any
```

Names are single words. Define a wire, and the span that leads to a pole, above the lines that use
them. Several spans from one pole make a branch. Any unit of length will do, if the wires use the
same one. A negative load is an export, as from solar panels. There may be any number of `keep`
lines, above or below the customers that they name.

## How it chooses

Plans are ranked first by their *excess*: how far customers are outside the limits, added up over
the day. Then they're ranked by *imbalance*: the root mean square of the neutral current, over the
times of day and along the spans that have more than one phase. Each time of day counts equally.
Balance at the source's own pole doesn't count, so the imbalance can read 0.0 while the source's
neutral carries current. To make it count, enter the transformer as a first span.

A beam search tries every safe move, keeps the 50 best plans, and extends each of those in the same
way. So it can find a swap whose first half makes the balance worse. With up to 25 single-phase
customers it tries every safe plan of one or two moves. Beyond that it may miss the best plan. Each
move has to be worth the visit, and NOTES.md says what that takes. Moves that the best plan can
safely do without, at a smaller loss than that, are dropped from it.

A move that brings any customer inside the limits at every time is always worth the visit, and no
plan ends while your options allow one more such move. Better balance and fewer visits may cost a
little excess. In all that's less than one move has to gain, beside any plan that you'd get with a
smaller `--moves`.

With `--cuts`, only moves that fit are tried. A plan is then kept unless 50 better ones have as many
cuts left, so that large spurs don't crowd out several small moves that do more together. That
provides for the moves up to the fourth, and after that for one at a time. For the sake of longer
plans, the best one with each larger number of cuts left is kept too, up to three moves' worth.

On four cores, 40 customers on 40 poles took 0.1 s, 200 took 2.8 s and 500 took 23 s, with 4, 6 and
8 times of day. The time grows in step with `--width`. Using `--cuts` with `--spurs` keeps more
plans, and took up to seven times as long as `--spurs` alone on 500 customers. With `--width 1`, a
plan of 80 moves for 200 customers took 2 s. `--road-order` adds next to nothing for a short plan,
and added up to 5 s for those long ones.

## What the model simplifies

For each time of day, the program finds each load's current, adds the currents up toward the source,
and subtracts the drops on the way back out, until the voltages settle. Python's cmath turns the
source's voltages and the loads into rectangular form, and the reported currents into polar form.

- **The source is perfect:** balanced, and steady under any load. To allow for a transformer, enter
  its impedance as a first span. There are no regulators, capacitors or other transformers, so the
  limits are in the line's own volts.
- **All return current uses the neutral.** Where the neutral is earthed at many poles, the real shift
  between phases is smaller. You can enter a lower neutral impedance to allow for that.
- **Each conductor has just a resistance and a reactance.** Uneven spacing, capacitance, temperature
  and the drop in a service wire are left out. Voltages are those at the pole.
- **Loads draw constant power,** at one lagging power factor all day. That overstates the drop for
  heaters and lamps. An export reverses both the real and the reactive power. A three-phase load
  takes a third from each phase to neutral, and there are no loads between two phases.
- **Only the times that you enter are checked,** as steady states, with no motor starts or harmonics.
  The minutes when a service or a spur hangs disconnected aren't estimated.

These are estimates, so measure before and after you move a service or a spur.

## What's proved, and what isn't

The proofs start at the feeder that was read from your file, and stop short of the printed page.
They're about the model above, in the computer's rounded arithmetic. A *stage* is the feeder as it
stands, or after a finished move. Nothing is proved about the minutes during a move, or about making
the moves in any order but the plan's.

These are checked on every run, and it's proved that nothing gets past the check:

- **No stage of a plan pushes an estimated voltage outside the limits,** for any customer at any time
  entered. A voltage that's outside already never gets further out, or crosses to the other side.
  Voltages are rounded to the millivolt before they're judged.
- **Only single-phase services and whole spurs move.** At every stage, everyone on a spur is on the
  same phase, which every span from the source to its take-off pole carries. Everyone else is on a
  phase that every span to their own pole carries. A spur with nobody on it never moves.
- **A kept customer is never moved,** alone or with a spur.
- **A sweep's result exists only if it settled and its power adds up.** Its last pass changed no
  voltage by more than a billionth of the source's. Source power, real and reactive, equals loads
  plus losses to within a millionth of (the loads' total size + 1 VA). The source power and the
  losses are those of the result's own currents, and the loads are the ones entered for that time.
- **Python's answers are used only if they agree with Stet's own sine and cosine,** to one part in a
  trillion. That covers the source's voltages, each load and the currents in the report.

These are proved outright:

- **Every customer has a voltage at every time and stage.** It's the one at their own pole, on the
  phase that they have at that stage. A three-phase customer has three.
- **Each stage is the estimate for the feeder with the moves so far,** and no other change.
- **A sweep's result obeys Kirchhoff's and Ohm's laws.** The current into each pole is what goes on
  from there, plus what its loads drew at the voltages before the last pass. Each voltage is that of
  the pole that feeds it, less the drops in the phase and the neutral.
- **A plan moves no service or spur twice.** It has no more moves than you allowed, cuts off no more
  customers than you allowed, and moves a spur only if you allowed that.
- **`--road-order` changes only the order.** The plan has the same moves, and every customer ends up
  on the same phase. All that's said above of plans and their stages holds in the new order too.
- **`--road-order` never lengthens the round trip,** as the program measures it. That it measures it
  rightly is only tested.
- **The safety check refuses only what it should, going by the estimates:** a move that's
  impossible, cuts off someone who is kept, changes nothing, can't be estimated or harms someone's
  estimated voltage.
- **The verdict is "Every customer ends up within…" exactly when that's true.** Otherwise the program
  finds every customer who is still outside, and no other.

These are only tested:

- **Reading the file and the options, and passing them on,** including `keep` lines and `--cuts`.
  Adding each span, customer and kept name to the feeder, once it's read, is proved.
- **That a sweep does settle** when the line can carry the load, and how close it then is to the
  exact answer. A sweep that always gave up would satisfy the proofs. It can give up on a balanced
  line whose neutral has dozens of times a phase's impedance.
- **That a move changes no voltage on another line from the source,** not even by a rounding error,
  so that nobody there can block it.
- **Complex products, conjugates and squared magnitudes,** which the sweep shares with its claims.
  Stet's own sine, cosine and rounding are trusted.
- **How good a plan is:** the excess, the imbalance, which safe moves the search tries and keeps,
  and what a move has to gain. A search that never suggested a move would satisfy the proofs. It's
  compared with trying every plan on small feeders, and with leaving moves out of its own plans.
- **That no plan ends while one more move would bring a customer inside,** and that allowing more
  moves costs less excess than one has to gain.
- **The forecast that picks which moves of a long plan might be spare.** If it's wrong, a plan keeps
  a move that it could do without.
- **That the list is in road order wherever that's safe,** and that moves at one pole keep their
  order. Never reordering anything would satisfy the proofs. The warning that it isn't in road order
  is only tested too.
- **Printing the report, and the exit codes.** That includes the moves, the figures, the verdict, and
  the names of those who are still outside or whom a spur's move cuts off.

The sweep is compared with answers worked by hand. test/reference.py follows the printed plans for
120 invented feeders, half of them with `--spurs`, and checks their safety, who is cut off, the
verdict and every figure in the tables with a nodal solver. It tries 60 more with
`--road-order`, where the list has to be in road order exactly when that solver finds it safe, to
say so when it isn't, and to be no longer to drive. test/long_plans.py times plans of up to 80
moves, and test/cuts_speed.py times `--cuts`.
Nothing has been compared with measurements from a real line.
