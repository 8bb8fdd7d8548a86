#!/usr/bin/env python3
"""Follows the printed plans for invented feeders, and checks them with the solver in nodal.py."""
import cmath
import copy
import math
import random
import sys

sys.dont_write_bytecode = True
from feeders import invent
from nodal import Network
from printed import read_report
from program import run

MILLIVOLT = 0.001


def check_volts(feeder, cell, expected):
    *mark, number = cell.split()
    assert abs(float(number) - expected) <= 0.05 + MILLIVOLT
    judged = round(expected, 3)
    assert mark == (["LOW"] if judged < feeder.low else ["HIGH"] if judged > feeder.high else [])


def check_amps(cell, expected):
    magnitude, _, degrees = cell.partition(" @ ")
    assert abs(float(magnitude) - abs(expected)) <= 0.0501
    if magnitude != "0.0":
        assert abs(math.remainder(float(degrees) - math.degrees(cmath.phase(expected)), 360)) <= 0.0501


def imbalance(feeder, solutions):
    spans = [span for span in feeder.spans if len(span.phases) > 1]
    squares = sum(span.km * solution.neutral_amps[span.end] ** 2 for span in spans for solution in solutions)
    return math.sqrt(squares / sum(span.km for span in spans) / feeder.times)


def check_stage(network, phases, stage):
    """Compares one stage's two tables, and its row in the overview, with the reference.

    Returns all of its voltages, and the customers who are outside the limits.
    """
    feeder = network.feeder
    taps = [[c.name, f"p{c.pole}", phase] for c in feeder.customers for phase in phases[c.name]]
    assert [row[:3] for row in stage.customers] == taps
    solutions = [network.solve(phases, time) for time in range(feeder.times)]
    for time, (solution, row) in enumerate(zip(solutions, stage.powers, strict=True)):
        assert row[0] == f"t{time}" and stage.voltage_columns[time] == f"t{time} V"
        for cell, expected in zip(row[1:4], solution.kilowatts, strict=True):
            assert abs(float(cell) - expected) <= 0.000501
        for cell, expected in zip(row[4:], solution.source_amps, strict=True):
            check_amps(cell, expected)
        for customer, expected in zip(stage.customers, solution.volts, strict=True):
            check_volts(feeder, customer[3 + time], expected)

    readings = [volts for solution in solutions for volts in solution.volts]
    outside = {row[0] for row in stage.customers if any(cell.startswith(("LOW", "HIGH")) for cell in row[3:])}
    _, amps, mean_losses, lowest, highest, count = stage.summary
    assert abs(float(amps) - imbalance(feeder, solutions)) <= 0.0501
    assert abs(float(mean_losses) - sum(s.kilowatts[2] for s in solutions) / feeder.times) <= 0.000501
    check_volts(feeder, lowest, min(readings))
    check_volts(feeder, highest, max(readings))
    assert int(count) == len(outside)
    return readings, outside


def check_verdict(feeder, verdict, outside):
    limits = f"{feeder.low} to {feeder.high} V"
    names = ", ".join(c.name for c in feeder.customers if c.name in outside)
    if outside:
        assert verdict == f"  STILL OUTSIDE {limits}: {names}."
    else:
        assert verdict == f"  Every customer ends up within {limits} at every time entered."


def reconnect_spur(feeder, first, take_off, old, new):
    """Rewires every span of the spur, and returns the names of everyone on it."""
    assert feeder.spans[first - 1].start == take_off and len(feeder.reaching(take_off)) > 1
    poles = feeder.beyond(first)
    for span in feeder.spans:
        if span.end in poles:
            assert span.phases == old
            span.phases = new
    return [customer.name for customer in feeder.customers if customer.pole in poles]


def check(feeder, may_move_spurs=False, max_cuts=None, options=()):
    """Returns the moves in the feeder's plan."""
    feeder = copy.deepcopy(feeder)
    limits = ["--spurs"] * may_move_spurs + ["--cuts", max_cuts] * (max_cuts is not None)
    report = read_report(run(feeder.text(), *options, *limits).output)
    moves = report.moves
    assert report.warns_of_order == ("--road-order" in options and moves != in_road_order(feeder, moves))

    network = Network(feeder)
    phases = {customer.name: customer.phases for customer in feeder.customers}
    poles = {customer.name: customer.pole for customer in feeder.customers}
    before, outside = check_stage(network, phases, report.stages[0])
    cut_off = []
    for move, stage in zip(moves, report.stages[1:], strict=True):
        assert move.new != move.old and move.new in feeder.reaching(move.pole)
        assert stage.heading.endswith(f": {move.target} at pole p{move.pole} from {move.old} to {move.new}")
        if move.spur is not None:
            names = reconnect_spur(feeder, move.spur, move.pole, move.old, move.new)
            assert may_move_spurs and names == move.cuts_off
            network = Network(feeder)
        else:
            names = [move.target]
            assert poles[move.target] == move.pole and not move.cuts_off
        for name in names:
            assert phases[name] == move.old and name not in feeder.kept and name not in cut_off
            phases[name] = move.new
        cut_off += names
        after, outside = check_stage(network, phases, stage)
        for was, volts in zip(before, after, strict=True):
            assert min(was, feeder.low) - MILLIVOLT <= volts <= max(was, feeder.high) + MILLIVOLT
        before = after
    check_verdict(feeder, report.verdict, outside)
    assert max_cuts is None or len(cut_off) <= max_cuts
    return moves


def in_road_order(feeder, moves, pole=0):
    beyond = [in_road_order(feeder, moves, span.end) for span in feeder.spans if span.start == pole]
    return sum(beyond, [move for move in moves if move.pole == pole])


def round_trip(feeder, moves):
    """A span is driven whenever one stop is beyond it and the next isn't, or the other way round."""
    stops = [0, *(move.pole for move in moves), 0]
    km = 0
    for span in feeder.spans:
        beyond = feeder.beyond(span.end)
        km += span.km * sum((here in beyond) != (there in beyond) for here, there in zip(stops, stops[1:]))
    return km


def is_safe(feeder, moves):
    feeder = copy.deepcopy(feeder)
    phases = {customer.name: customer.phases for customer in feeder.customers}

    def readings():
        network = Network(feeder)
        return [round(volts, 3) for time in range(feeder.times) for volts in network.solve(phases, time).volts]

    before = readings()
    for move in moves:
        names = [move.target]
        if move.spur is not None:
            names = reconnect_spur(feeder, move.spur, move.pole, move.old, move.new)
        phases |= dict.fromkeys(names, move.new)
        after = readings()
        if not all(min(was, feeder.low) <= volts <= max(was, feeder.high) for was, volts in zip(before, after)):
            return False
        before = after
    return True


def is_overloaded(feeder):
    """The reference's own power doesn't add up, because it found no solution."""
    network = Network(feeder)
    phases = {customer.name: customer.phases for customer in feeder.customers}
    powers = [network.solve(phases, time).kilowatts for time in range(feeder.times)]
    return any(abs(source - loads - losses) > 0.001 for source, loads, losses in powers)


def check_refusal(feeder):
    refused = run(feeder.text(), "--road-order", exit_code=1)
    assert refused.output == "" and "the sweep didn't settle" in refused.errors


def check_road_order(feeder, may_move_spurs, max_cuts, options):
    """Returns whether the list was reordered, and whether it still doubles back."""
    usual = check(feeder, may_move_spurs, max_cuts, options)
    moves = check(feeder, may_move_spurs, max_cuts, [*options, "--road-order"])
    wanted = in_road_order(feeder, usual)
    assert in_road_order(feeder, moves) == wanted
    assert (moves == wanted) == is_safe(feeder, wanted)
    assert round_trip(feeder, moves) <= round_trip(feeder, usual)
    return moves != usual, moves != wanted


total = 0
for seed in range(60):
    print("seed", seed)
    total += len(check(invent(random.Random(seed), poles=8, customers=10, times=3)))
assert total >= 60, f"only {total} moves were proposed, so little was checked"
print(total, "moves checked")

moves = []
for seed in range(60):
    print("seed", seed, "with spurs")
    rng = random.Random(seed)
    feeder = invent(rng, poles=10, customers=14, times=3, has_many_spurs=True)
    feeder.kept = tuple(customer.name for customer in rng.sample(feeder.customers, seed % 3))
    moves += check(feeder, may_move_spurs=True, max_cuts=rng.choice([None, None, 1, 2, 3, 5]))
spurs = sum(move.spur is not None for move in moves)
assert spurs >= 20, f"only {spurs} spurs were moved, so little was checked"
print(len(moves), "more moves checked, and", spurs, "were of spurs")

reordered = doubling_back = 0
for seed in range(60):
    print("seed", seed, "in road order")
    rng = random.Random(seed)
    has_spurs = seed % 2 == 1
    feeder = invent(rng, poles=10, customers=16, times=2, has_many_spurs=has_spurs)
    feeder.kept = tuple(customer.name for customer in rng.sample(feeder.customers, seed % 3))
    if is_overloaded(feeder):
        check_refusal(feeder)
        continue
    options = rng.choice([[], ["--moves", "7"], ["--width", "3"]])
    was_reordered, doubles_back = check_road_order(feeder, has_spurs, rng.choice([None, None, 5]), options)
    reordered += was_reordered
    doubling_back += doubles_back
print(reordered, "plans were reordered, and", doubling_back, "couldn't be in road order")
assert reordered >= 15 and doubling_back >= 5, "too few of one kind, so little was checked"
