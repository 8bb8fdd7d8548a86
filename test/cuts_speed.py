#!/usr/bin/env python3
"""Checks that --cuts adds little time to a usual plan, when there are more than it's likely to use."""
import os
import random
import resource
import subprocess
import sys

sys.dont_write_bytecode = True
from feeders import invent


def seconds(*options):
    """Counts the processor's time, which doesn't depend on what else the machine is doing."""
    before = sum(resource.getrusage(resource.RUSAGE_CHILDREN)[:2])
    command = [os.environ["PROGRAM"], "--spurs", *options, "feeder"]
    report = subprocess.run(command, check=True, capture_output=True, text=True).stdout
    assert "After move 4" in report, "the plan is short, so little was checked"
    return sum(resource.getrusage(resource.RUSAGE_CHILDREN)[:2]) - before


for seed, cuts in [(1, 30), (2, 20)]:
    feeder = invent(random.Random(seed), poles=100, customers=200, times=3, has_many_spurs=True)
    with open("feeder", "w") as file:
        file.write(feeder.text())
    ratio = seconds("--cuts", str(cuts)) / seconds()
    assert ratio < 2.5, f"seed {seed}: --cuts {cuts} took {ratio:.1f} times as long as no limit"
