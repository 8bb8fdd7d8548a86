#!/usr/bin/env python3
"""Checks that long plans take seconds, and that their later moves cost about as much as the first."""
import random
import re
import sys

sys.dont_write_bytecode = True
from feeders import invent
from program import run


def plan(text, moves, *options):
    """Returns the imbalance now and after each move, and the seconds that it took."""
    done = run(text, "--width", 1, "--moves", moves, *options, timeout=40)
    imbalances = re.findall(r"^  (?:now|move \d+) +(\S+)", done.output, flags=re.MULTILINE)
    return [float(amps) for amps in imbalances], done.seconds


def seconds_a_move(text, moves, *options):
    imbalances, seconds = plan(text, moves, *options)
    made = len(imbalances) - 1
    assert made >= moves / 2, f"only {made} moves were proposed, so little was checked"
    return seconds / moves


for seed, options in enumerate([[], ["--road-order"], ["--spurs"]] * 2):
    feeder = invent(random.Random(seed), poles=60, customers=200, times=3)
    for customer in feeder.customers:
        customer.phases = feeder.reaching(customer.pole)[0]
        customer.kilowatts = [load / 2 for load in customer.kilowatts]
    short, long = (seconds_a_move(feeder.text(), moves, *options) for moves in (10, 60))
    assert long < 4 * short, f"seed {seed}: a move took {long / short:.0f} times as long in a plan of 60 as of 10"

rebuilt = "source p0 240\nlimits 216 253\ntimes a b c d\nwire w 0.25 0.27 0.32 0.28\n"
for pole in range(1, 201):
    rebuilt += f"span p{pole - 1} p{pole} ABC w 0.001\ncustomer c{pole} p{pole} A 0.95 0.1 0.4 0.2 0.3\n"
imbalances, _ = plan(rebuilt, 80)
assert len(imbalances) == 81 and imbalances[-1] <= 36.3, imbalances

# With limits this tight, most stretches of the list can't safely be in road order.
imbalances, _ = plan(rebuilt.replace("216 253", "236 245"), 80, "--road-order")
assert len(imbalances) == 81
