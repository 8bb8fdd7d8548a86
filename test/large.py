#!/usr/bin/env python3
"""Plans for a feeder that's large for a rural one, and estimates one that's far larger."""
import os
import random
import subprocess
import sys

sys.dont_write_bytecode = True
from feeders import invent


def run(size, *options):
    feeder = invent(random.Random(1), poles=size, customers=size, times=6, has_many_spurs="--spurs" in options)
    with open("feeder", "w") as file:
        file.write(feeder.text())
    command = [os.environ["PROGRAM"], *options, "feeder"]
    return subprocess.run(command, check=True, capture_output=True, text=True).stdout


assert "After move 4" in run(200)
assert "Move spur" in run(200, "--spurs", "--cuts", "8")
assert "After move 10" in run(200, "--road-order", "--moves", "30", "--width", "2")
assert "c19999" in run(20_000, "--moves", "0")
