#!/usr/bin/env python3
"""Checks that --cuts adds little time to a usual plan, when there are more than it's likely to use."""
import random
import sys

sys.dont_write_bytecode = True
from feeders import invent
from program import run


def seconds(feeder, *options):
    done = run(feeder.text(), "--spurs", *options)
    assert "After move 4" in done.output, "the plan is short, so little was checked"
    return done.seconds


for seed, cuts in [(1, 30), (2, 20)]:
    feeder = invent(random.Random(seed), poles=100, customers=200, times=3, has_many_spurs=True)
    ratio = seconds(feeder, "--cuts", cuts) / seconds(feeder)
    assert ratio < 2.5, f"seed {seed}: --cuts {cuts} took {ratio:.1f} times as long as no limit"
