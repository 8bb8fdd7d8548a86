# Notes

These are the program's rules, in the electrician's words. README.md explains *spur*, *excess*,
*imbalance* and *cure*.

## Rules that must always hold
1. It's safe to stop after any move of a plan.
   - Nobody has been pushed outside my voltage limits at any time of day that I entered. Anyone who
     is outside already may stay outside, and never gets worse.
   - Everyone is on a phase that reaches their pole. Only single-phase services and whole spurs
     move, so everyone on a spur is on the same phase, which reaches its take-off pole. A span with
     two or three phases never changes.
2. The figures after a move are for my feeder with that move and the earlier ones made, and no
   other change.
3. I never see a figure from a sweep that hasn't settled, or whose source power isn't the loads plus
   the losses, within the stated tolerance.
4. A wrong conversion from Python is never used.
5. Nobody I keep is ever moved, alone or with a spur, and no plan cuts off more customers than I
   allow.
6. No plan ends while one more safe move that my options allow, of a service or spur not yet moved,
   would bring another customer inside the limits at every time.
7. `--road-order` changes only the order, so the feeder ends up the same. It never lengthens my
   round trip from the source, along the spans, and tells me whenever the list isn't wholly in road
   order.

## Other rules

### What a move is worth
- A *move's worth* is 5% of the starting excess, or 5% of the starting imbalance. With more than 20
  loads the share is one over their number, counting a three-phase customer as three. It's never
  under 0.1 V or 0.1 A. It's the same for a spur, however many customers that cuts off.
- A longer plan has to earn its extra moves, against the plan chosen so far. It has to leave no more
  excess, and either bring the last customer inside the limits or gain a move's worth for each extra
  move, on average.
- If the longer plan leaves fewer customers outside, its extra cures don't count as extra moves. A
  move that only prepares a cure does count.
- Excess comes first. So a plan may raise the imbalance or the losses by any amount to reduce it,
  and the last move allowed may go to something that takes off more excess than a cure would.
- Better balance and fewer visits may cost some excess. In all that's less than a move's worth,
  beside the plan for any smaller `--moves` with the other options the same.

### Spare moves
- One, two or three moves are *spare* if leaving them out costs less than a move's worth, leaves
  nobody else outside the limits, and the rest are safe in the same order. That's judged in the
  order that the plan has without `--road-order`.
- Spare moves are dropped, including those that a later cure makes spare. They stay only if dropping
  them would cost too much excess in all, as above.
- In a plan of over eight moves, only those that a quick forecast picks are tried, and a move that
  makes room for another goes only with that one.
- What's left doesn't have to earn its moves again. It replaces the plan chosen so far if it ranks
  ahead, by however little. It also does if it's less than a move's worth behind on excess, is a
  move's worth ahead on imbalance, and leaves no more customers outside.

### Spurs and cuts
- A spur may take off at the source's own pole. Balance there doesn't count, so neither such a spur
  nor a service at that pole is moved for balance.
- A part of a spur is not a spur, and a spur with nobody on it never moves.
- `--cuts N` counts even customers with no load, and exactly N is allowed. The search looks for the
  best plan within N, and doesn't cut a longer one short.

### Road order
- If the whole list can't safely be in road order, each stretch of it that can is put in road order,
  the longest first and then the earliest, until none is left. A stretch stays as it is if the round
  trip would then be longer than without the option.
- Moves at the same pole keep their order, even if exchanging them would make road order safe.

### Voltages
- Voltages are rounded to the millivolt before they're judged, so 215.9996 V meets a limit of 216 V.
  One that's exactly on a limit is inside it.
- A kept customer's voltages are judged like everyone's, and each phase of a three-phase customer is
  judged on its own.
- A sweep gets 500 passes to settle. If the feeder as it stands fails that or the power check at any
  time of day, there's no report. A move that fails either is never suggested.
- A *line from the source* is a span from the source's pole and all that's beyond it. Each settles
  on its own, so no move changes a voltage on another, or is refused for someone there.

### The feeder's file
- A file needs a customer. Every phase reaches the source's own pole, and a customer may be there.
- A `keep` line may repeat a name, or name a three-phase customer. One with no name is a mistake,
  and so is one with names that aren't customers', which are all listed.
- A file's lines end in LF or CR LF. Any other line break within a line is a mistake, even in a
  comment.
- Numbers have to be in these ranges, which keep the arithmetic from overflowing: 1 to a million
  volts, 0 to a million ohms, a length from a millionth to a billion, a power factor from 0.01 to 1,
  and up to a billion kW either way.
