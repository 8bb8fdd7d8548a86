# Notes

## Open questions for the owner
- **What may a plan do to a customer who is already outside the limits?** The dim farm probably is,
  and one move may not be enough to cure it. For now, such a customer may stay outside, but no move
  may take them further out, or across to the other side. That can rule out a plan that would help
  many people at a small cost to one.
- **Can "halfway through" be the middle of one move?** For now it's between any two moves, including
  the two halves of a swap. The minutes when a service hangs disconnected aren't estimated.

## Rules that must always hold
1. No move pushes a customer outside my voltage limits at any time of day that I entered, wherever
   in the plan I stop. Anyone who is outside already gets no worse.
2. Nobody is moved to a phase that doesn't reach their pole, and only single-phase services move.
3. I never see a figure from a sweep that hasn't settled, or whose source power isn't the loads plus
   the losses, within the stated tolerance.
4. The figures after a move are for my feeder with that move and the earlier ones made, and no
   other change.
5. A wrong conversion from Python is never used.
