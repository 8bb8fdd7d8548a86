# Notes

## Open questions for the owner
- **What may a plan do to a customer who is already outside the limits?** The dim farm probably is,
  and one move may not be enough to cure it. For now, such a customer may stay outside, but no move
  may take them further out, or across to the other side. That can rule out a plan that would help
  many people at a small cost to one, and the more times of day are entered, the more it rules out.
  The other way is to let them get a little worse, by an amount that you choose.
- **Can "halfway through" be the middle of one move?** For now it's between any two moves, including
  the two halves of a swap. The minutes when a service hangs disconnected aren't estimated, and
  a neighbour can go a volt or two outside the limits then. The other way is to check that state
  too, which would rule out some plans.
- **Is any gain in voltage worth any loss of balance?** For now the limits come first, so a plan may
  double the imbalance to give one volt to a farm that stays 13 V low. The other way is to weigh
  volts against amps or losses.
- **Does the balance at the source's own pole matter?** For now imbalance is measured only along
  spans with more than one phase. Customers at the source, or on a one-phase span straight from it,
  don't count and aren't moved for balance, unless the transformer is entered as a first span. The
  other way is to count the source's neutral current too.
- **Is half a millivolt past a limit outside it?** For now voltages are rounded to the millivolt
  first, so a move may leave someone at 215.9996 V with a limit of 216 V. Without that, a sweep's
  own error could decide whether a voltage that's on a limit is inside.

## Rules that must always hold
1. No move pushes a customer outside my voltage limits at any time of day that I entered, wherever
   in the plan I stop. Anyone who is outside already gets no worse.
2. Nobody is moved to a phase that doesn't reach their pole, and only single-phase services move.
3. I never see a figure from a sweep that hasn't settled, or whose source power isn't the loads plus
   the losses, within the stated tolerance.
4. The figures after a move are for my feeder with that move and the earlier ones made, and no
   other change.
5. A wrong conversion from Python is never used.

## Other rules
- A plan moves each customer at most once.
- A longer plan is chosen only if it brings the last customer inside the limits, or each extra move
  takes 5% off the starting excess or the starting imbalance. With more than 20 loads the share is
  one over their number, counting a three-phase customer as three. It's never under 0.1 V or 0.1 A.
  That's measured against the best shorter plan, and averaged over the extra moves.
- No one, two or three of a plan's moves can be left out, with the rest safe in the same order, for
  less than one move has to gain. What's left after dropping such moves may be chosen over a plan
  with less excess, if it's behind by less than a move has to gain, and ahead by that on imbalance.
- Since the voltage limits come first, a plan may raise the imbalance or the losses to reduce the
  excess.
- A voltage that's exactly on a limit is inside it. Each phase of a three-phase customer is judged
  on its own.
- A sweep gets 500 passes to settle. If the feeder as it stands fails that or the power check at any
  time of day, there's no report. A move that fails either is never suggested.
- Every phase reaches the source's own pole, and a customer may be there.
- A file's lines end in LF or CR LF. Any other line break within a line is a mistake, even in a
  comment.
- A file needs a customer. Its numbers have to be in these ranges, which keep the arithmetic from
  overflowing: 1 to a million volts, 0 to a million ohms, a length from a millionth to a billion, a
  power factor from 0.01 to 1, and up to a billion kW either way.
