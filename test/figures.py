"""Compares the figures in a printed report with the nodal solver's."""
import cmath
import math

from nodal import solve_day

MILLIVOLT = 0.001


def check_volts(feeder, cell, expected):
    *mark, number = cell.split()
    assert abs(float(number) - expected) <= 0.05 + MILLIVOLT
    judged = round(expected, 3)
    assert mark == (["LOW"] if judged < feeder.low else ["HIGH"] if judged > feeder.high else [])


def check_amps(cell, expected):
    magnitude, _, degrees = cell.partition(" @ ")
    assert abs(float(magnitude) - abs(expected)) <= 0.0501
    if magnitude != "0.0":
        assert abs(math.remainder(float(degrees) - math.degrees(cmath.phase(expected)), 360)) <= 0.0501


def imbalance(feeder, solutions):
    spans = [span for span in feeder.spans if len(span.phases) > 1]
    squares = sum(span.km * solution.neutral_amps[span.end] ** 2 for span in spans for solution in solutions)
    return math.sqrt(squares / sum(span.km for span in spans) / feeder.times)


def check_stage(feeder, stage):
    """Compares one stage's two tables, and its row in the overview, with the solver.

    Returns all of its voltages, and the customers who are outside the limits.
    """
    taps = [[c.name, f"p{c.pole}", phase] for c in feeder.customers for phase in c.phases]
    assert [row[:3] for row in stage.customers] == taps
    solutions = solve_day(feeder)
    for time, (solution, row) in enumerate(zip(solutions, stage.powers, strict=True)):
        assert row[0] == f"t{time}" and stage.voltage_columns[time] == f"t{time} V"
        for cell, expected in zip(row[1:4], solution.kilowatts, strict=True):
            assert abs(float(cell) - expected) <= 0.000501
        for cell, expected in zip(row[4:], solution.source_amps, strict=True):
            check_amps(cell, expected)
        for customer, expected in zip(stage.customers, solution.volts, strict=True):
            check_volts(feeder, customer[3 + time], expected)

    readings = [volts for solution in solutions for volts in solution.volts]
    outside = {row[0] for row in stage.customers if any(cell.startswith(("LOW", "HIGH")) for cell in row[3:])}
    _, amps, mean_losses, lowest, highest, count = stage.summary
    assert abs(float(amps) - imbalance(feeder, solutions)) <= 0.0501
    assert abs(float(mean_losses) - sum(s.kilowatts[2] for s in solutions) / feeder.times) <= 0.000501
    check_volts(feeder, lowest, min(readings))
    check_volts(feeder, highest, max(readings))
    assert int(count) == len(outside)
    return readings, outside


def check_verdict(feeder, verdict, outside):
    limits = f"{feeder.low} to {feeder.high} V"
    names = ", ".join(c.name for c in feeder.customers if c.name in outside)
    if outside:
        assert verdict == f"  STILL OUTSIDE {limits}: {names}."
    else:
        assert verdict == f"  Every customer ends up within {limits} at every time entered."
