#!/usr/bin/env python3
"""Checks that long plans take seconds."""
import os
import re
import subprocess


def plan(text, moves, *options):
    """Returns the imbalance now and after each move."""
    with open("feeder", "w") as file:
        file.write(text)
    command = [os.environ["PROGRAM"], "--width", "1", "--moves", str(moves), *options, "feeder"]
    report = subprocess.run(command, check=True, capture_output=True, text=True, timeout=40).stdout
    return [float(amps) for amps in re.findall(r"^  (?:now|move \d+) +(\S+)", report, flags=re.MULTILINE)]


line = "source p0 240\nlimits 216 253\ntimes a b c d\nwire w 0.25 0.27 0.32 0.28\n"
for pole in range(1, 201):
    line += f"span p{pole - 1} p{pole} ABC w 0.001\ncustomer c{pole} p{pole} A 0.95 0.1 0.4 0.2 0.3\n"
imbalances = plan(line, 80)
assert len(imbalances) == 81 and imbalances[-1] <= 36.3, imbalances
