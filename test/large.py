#!/usr/bin/env python3
"""Plans for a feeder that's large for a rural one, and estimates one that's far larger."""
import random
import sys

sys.dont_write_bytecode = True
from feeders import invent
from program import run


def report_for(size, *options):
    feeder = invent(random.Random(1), poles=size, customers=size, times=6, has_many_spurs="--spurs" in options)
    return run(feeder.text(), *options).output


assert "After move 4" in report_for(200)
assert "Move spur" in report_for(200, "--spurs", "--cuts", "8")
assert "After move 10" in report_for(200, "--road-order", "--moves", "30", "--width", "2")
assert "c19999" in report_for(20_000, "--moves", "0")
