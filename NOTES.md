# Notes

## Open questions for the owner
1. Should two or more moves that cure a customer only together be worth their visits too? I took
   "other moves have to gain what they do today" to mean no, unless they bring the last customer
   inside. So trouble elsewhere can still hide a cure that takes two small moves.

## Rules that must always hold
1. No move pushes a customer outside my voltage limits at any time of day that I entered, wherever
   in the plan I stop. Anyone who is outside already may stay outside, and never gets worse.
2. Nobody is moved to a phase that doesn't reach their pole once the move is made. Only single-phase
   services and whole spurs move, and a span with two or three phases never changes.
3. I never see a figure from a sweep that hasn't settled, or whose source power isn't the loads plus
   the losses, within the stated tolerance.
4. The figures after a move are for my feeder with that move and the earlier ones made, and no
   other change.
5. A wrong conversion from Python is never used.
6. A spur moves whole: wherever I stop, everyone on it is on the same phase, which reaches its
   take-off pole, and the move has pushed nobody outside my limits or further outside.
7. Nobody I keep is ever moved, alone or with a spur, and no plan cuts off more customers than I
   allow.
8. `--road-order` changes only the order: the same services and spurs go to the same phases, so the
   feeder ends up the same.
9. No plan ends while one more safe move that my options allow, of a service or spur not yet moved,
   would bring another customer inside the limits at every time.
10. `--road-order` never lengthens my round trip from the source, along the spans, and tells me
    whenever the list isn't wholly in road order.

## Other rules
- "Halfway through" a plan means between two moves, for spurs too. The minutes when a service or a
  spur hangs disconnected aren't estimated, and a neighbour can go outside the limits then.
- A spur begins with a one-phase span from a pole that two or three phases reach, which may be the
  source's. It includes everything beyond, and a part of it is not a spur.
- A spur moves only with `--spurs`, and never if nobody is on it. That's one move, which has to gain
  as much as any other, however many customers it cuts off.
- A plan moves each customer and each spur at most once.
- A kept customer's voltages are judged like everyone's. A `keep` line may repeat a name, or name a
  three-phase customer. One with no name is a mistake, and so is one with names that aren't
  customers', which are all listed.
- `--cuts N` counts one for a service, and for a spur everyone on it, even those with no load.
  Exactly N is allowed. The search looks for the best plan within N, and doesn't cut a longer one
  short.
- A longer plan is chosen only if it brings the last customer inside the limits, or each extra move
  takes 5% off the starting excess or the starting imbalance. With more than 20 loads the share is
  one over their number, counting a three-phase customer as three. It's never under 0.1 V or 0.1 A.
  That's measured against the plan chosen so far, and averaged over the extra moves. It's measured
  before spare moves are dropped, and not again, so what's left may gain less than that over the best
  shorter plan.
- A *cure* is a move that brings any customer inside the limits at every time. It's always worth the
  visit, so if the longer plan leaves fewer customers outside, its extra cures aren't counted among
  the extra moves. A move that only prepares a cure is counted. Plans are still ranked by excess, so
  the last move allowed may go to something that takes off more than a cure would. Adding a cure may
  make an earlier move spare, which is then dropped.
- No one, two or three of a plan's moves can be left out, with the rest safe in the same order, for
  less than one move has to gain, unless that would leave another customer outside the limits or
  cost too much excess in all, as below. In a plan of over eight moves that's only tried where a
  quick forecast says that it might be so, and a move that makes room for another goes only with
  that one.
- What's left after dropping such moves is chosen if it ranks ahead of the plan chosen so far, by
  however little. It's also chosen if it's behind on excess by less than a move has to gain, is ahead
  by that on imbalance, and leaves no more customers outside. All that is judged in the order that
  the plan has without `--road-order`.
- Better balance and fewer visits may cost excess, but in all less than one move has to gain. That's
  measured against the plan for every smaller `--moves`, with the other options the same. A move
  that's otherwise spare is kept sooner than break this.
- Rules 1 and 3 come before `--road-order`. If the whole list can't be in road order, each stretch
  of it that safely can is put in road order, the longest first and then the earliest, until none is
  left. A stretch stays as it is if the round trip would then be longer than without the option.
  That may not be the safe order with the least driving.
- Moves at the same pole keep their order even then, and even if exchanging them would make road
  order safe.
- The voltage limits come before balance, so a plan may raise the imbalance or the losses by any
  amount to reduce the excess.
- Balance at the source's own pole doesn't count, so nothing there is moved for balance, and nor is
  a spur that takes off there. Entering the transformer as a first span makes it count.
- Voltages are rounded to the millivolt before they're judged, so 215.9996 V meets a limit of 216 V.
  One that's exactly on a limit is inside it. Each phase of a three-phase customer is judged on its
  own.
- A sweep gets 500 passes to settle. If the feeder as it stands fails that or the power check at any
  time of day, there's no report. A move that fails either is never suggested.
- A *line* is a span from the source's pole and all that's beyond it. Each settles on its own, so no
  move changes a voltage on another line, or is refused for someone there.
- Every phase reaches the source's own pole, and a customer may be there.
- A file's lines end in LF or CR LF. Any other line break within a line is a mistake, even in a
  comment.
- A file needs a customer. Its numbers have to be in these ranges, which keep the arithmetic from
  overflowing: 1 to a million volts, 0 to a million ohms, a length from a millionth to a billion, a
  power factor from 0.01 to 1, and up to a billion kW either way.
