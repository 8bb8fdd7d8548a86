"""Solves a feeder from feeders.py by a different method than the program's.

It doesn't sweep. It treats the neutral as a fourth conductor with nodes of its own, and inverts the
network's admittance matrix.
"""
import cmath
import functools
import math
from dataclasses import dataclass

from feeders import SOURCE_VOLTS, WIRES

SOURCE = {"N": 0} | {p: cmath.rect(SOURCE_VOLTS, -at * math.tau / 3) for at, p in enumerate("ABC")}


def inverse(matrix):
    size = len(matrix)
    rows = [row + [float(i == j) for j in range(size)] for i, row in enumerate(matrix)]
    for i in range(size):
        rows[i] = [value / rows[i][i] for value in rows[i]]
        for j in range(size):
            if j != i:
                rows[j] = [a - rows[j][i] * b for a, b in zip(rows[j], rows[i])]
    return [row[size:] for row in rows]


@dataclass
class Solution:
    volts: list  # for each row of the customer table
    kilowatts: list  # from the source, to the loads, and lost
    source_amps: list  # in A, B, C and the neutral
    neutral_amps: dict  # the size of the current in the span that ends at each pole


@functools.cache
def impedances(wires):
    """Between each pair of the nodes that these wires lead to. Most moves leave the wires as they are."""
    nodes = [end for _, end, _ in wires]
    admittance = {(a, b): 0 for a in nodes for b in nodes}
    for start, end, ohms in wires:
        for pair, sign in [((start, start), 1), ((end, end), 1), ((start, end), -1), ((end, start), -1)]:
            if pair in admittance:
                admittance[pair] += sign / ohms
    return inverse([[admittance[a, b] for b in nodes] for a in nodes])


def solve(feeder, time):
    wires = tuple(
        ((span.start, wire), (span.end, wire), span.km * WIRES[span.wire][wire == "N"])
        for span in feeder.spans
        for wire in span.phases + "N"
    )
    nodes = [end for _, end, _ in wires]
    impedance = impedances(wires)
    loads = [
        (c.pole, phase, c.kilowatts[time] * 1000 / len(c.phases) * complex(1, math.tan(math.acos(c.power_factor))))
        for c in feeder.customers
        for phase in c.phases
    ]
    volts = {node: SOURCE[node[1]] for node in nodes + [(0, wire) for wire in SOURCE]}
    for _ in range(40):
        injected = dict.fromkeys(volts, 0)
        for pole, phase, power in loads:
            amps = (power / (volts[pole, phase] - volts[pole, "N"])).conjugate()
            injected[pole, phase] -= amps
            injected[pole, "N"] += amps
        for node, row in zip(nodes, impedance):
            volts[node] = SOURCE[node[1]] + sum(ohms * injected[at] for ohms, at in zip(row, nodes))
    losses = sum((abs(volts[start] - volts[end]) ** 2 / ohms).real for start, end, ohms in wires)
    flowing = [(start, end, (volts[start] - volts[end]) / ohms) for start, end, ohms in wires]
    leaving = [sum(amps for start, _, amps in flowing if start == (0, p)) - injected[0, p] for p in "ABC"]
    source = sum(SOURCE[p] * amps.conjugate() for p, amps in zip("ABC", leaving)).real
    return Solution(
        volts=[abs(volts[pole, phase] - volts[pole, "N"]) for pole, phase, _ in loads],
        kilowatts=[source / 1000, sum(c.kilowatts[time] for c in feeder.customers), losses / 1000],
        source_amps=leaving + [sum(leaving)],
        neutral_amps={pole: abs(amps) for _, (pole, wire), amps in flowing if wire == "N"},
    )


def solve_day(feeder):
    return [solve(feeder, time) for time in range(feeder.times)]
