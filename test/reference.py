#!/usr/bin/env python3
"""Follows the printed plans for invented feeders, and checks them with a different method.

The reference doesn't sweep. It treats the neutral as a fourth conductor with nodes of its own, and
inverts the network's admittance matrix.
"""
import cmath
import math
import os
import random
import re
import subprocess
import sys

sys.dont_write_bytecode = True
from feeders import NEUTRAL_OHMS, PHASE_OHMS, SOURCE_VOLTS, invent

SOURCE = {"N": 0} | {p: cmath.rect(SOURCE_VOLTS, -at * math.tau / 3) for at, p in enumerate("ABC")}
MILLIVOLT = 0.001


def inverse(matrix):
    size = len(matrix)
    rows = [row + [float(i == j) for j in range(size)] for i, row in enumerate(matrix)]
    for i in range(size):
        rows[i] = [value / rows[i][i] for value in rows[i]]
        for j in range(size):
            if j != i:
                rows[j] = [a - rows[j][i] * b for a, b in zip(rows[j], rows[i])]
    return [row[size:] for row in rows]


class Network:
    def __init__(self, feeder):
        self.feeder = feeder
        self.wires = [
            ((span.start, wire), (span.end, wire), span.km * (NEUTRAL_OHMS if wire == "N" else PHASE_OHMS))
            for span in feeder.spans
            for wire in span.phases + "N"
        ]
        self.nodes = [end for _, end, _ in self.wires]
        admittance = {(a, b): 0 for a in self.nodes for b in self.nodes}
        for start, end, ohms in self.wires:
            for pair, sign in [((start, start), 1), ((end, end), 1), ((start, end), -1), ((end, start), -1)]:
                if pair in admittance:
                    admittance[pair] += sign / ohms
        self.impedance = inverse([[admittance[a, b] for b in self.nodes] for a in self.nodes])

    def solve(self, phases, time):
        """Returns the voltage for each row of the customer table, and the losses in kW."""
        loads = [
            (c.pole, phase, c.kilowatts[time] * 1000 / len(c.phases) * complex(1, math.tan(math.acos(c.power_factor))))
            for c in self.feeder.customers
            for phase in phases[c.name]
        ]
        volts = {node: SOURCE[node[1]] for node in self.nodes + [(0, wire) for wire in SOURCE]}
        for _ in range(40):
            injected = dict.fromkeys(volts, 0)
            for pole, phase, power in loads:
                amps = (power / (volts[pole, phase] - volts[pole, "N"])).conjugate()
                injected[pole, phase] -= amps
                injected[pole, "N"] += amps
            for node, row in zip(self.nodes, self.impedance):
                volts[node] = SOURCE[node[1]] + sum(ohms * injected[at] for ohms, at in zip(row, self.nodes))
        losses = sum((abs(volts[start] - volts[end]) ** 2 / ohms).real for start, end, ohms in self.wires)
        return [abs(volts[pole, phase] - volts[pole, "N"]) for pole, phase, _ in loads], losses / 1000


def check_stage(network, phases, printed):
    """Compares one stage's two tables with the reference, and returns all of its voltages."""
    powers, customers = [
        [line.split() for line in re.sub("LOW|HIGH", "", table).splitlines()]
        for table in printed.split("\n\n")[:2]
    ]
    assert "".join(row[2] for row in customers[1:]) == "".join(phases.values())
    readings = []
    for time in range(network.feeder.times):
        volts, losses = network.solve(phases, time)
        assert abs(float(powers[2 + time][3]) - losses) <= 0.000501
        for row, expected in zip(customers[1:], volts, strict=True):
            assert abs(float(row[3 + time]) - expected) <= 0.05 + MILLIVOLT
        readings += volts
    return readings


def check(feeder):
    """Returns the number of moves in the feeder's plan."""
    with open("feeder", "w") as file:
        file.write(feeder.text())
    report = subprocess.run([os.environ["PROGRAM"], "feeder"], check=True, capture_output=True, text=True).stdout
    moves = re.findall(r"\d\. Move (\S+) at pole p(\d+) from (\w) to (\w)\.", report)
    _, now, *stages = re.split(r"^(?:Now|After move)", report, flags=re.MULTILINE)

    network = Network(feeder)
    phases = {customer.name: customer.phases for customer in feeder.customers}
    poles = {customer.name: customer.pole for customer in feeder.customers}
    before = check_stage(network, phases, now)
    for (name, pole, old, new), printed in zip(moves, stages, strict=True):
        assert phases[name] == old and poles[name] == int(pole) and new in feeder.reaching(poles[name])
        phases[name] = new
        after = check_stage(network, phases, printed)
        for was, volts in zip(before, after, strict=True):
            assert min(was, feeder.low) - MILLIVOLT <= volts <= max(was, feeder.high) + MILLIVOLT
        before = after
    return len(moves)


total = 0
for seed in range(60):
    print("seed", seed)
    total += check(invent(random.Random(seed), poles=8, customers=10, times=3))
assert total >= 60, f"only {total} moves were proposed, so little was checked"
print(total, "moves checked")
