#!/usr/bin/env python3
"""Follows the printed plans for invented feeders, and checks them with the solver in nodal.py."""
import copy
import itertools
import random
import sys

sys.dont_write_bytecode = True
from feeders import invent
from figures import MILLIVOLT, check_stage, check_verdict
from nodal import solve_day
from printed import read_report
from program import run


# ---- Following a plan ----


def customers_moved(feeder, move):
    if move.spur is None:
        [customer] = [c for c in feeder.customers if c.name == move.target]
        return [customer]
    poles = feeder.beyond(move.spur)
    return [customer for customer in feeder.customers if customer.pole in poles]


def after_move(feeder, move):
    """Checks that the move can be made as it's printed, and returns the feeder that it leaves."""
    feeder = copy.deepcopy(feeder)
    customers = customers_moved(feeder, move)
    assert move.new != move.old and move.new in feeder.reaching(move.pole)
    if move.spur is None:
        assert customers[0].pole == move.pole and not move.cuts_off
        spans = []
    else:
        assert feeder.spans[move.spur - 1].start == move.pole and len(feeder.reaching(move.pole)) > 1
        assert customers and [customer.name for customer in customers] == move.cuts_off
        spans = [span for span in feeder.spans if span.end in feeder.beyond(move.spur)]
    for rewired in customers + spans:
        assert rewired.phases == move.old
        rewired.phases = move.new
    return feeder


def replay(feeder, moves):
    """Returns the feeder as it stands, and after each move."""
    return list(itertools.accumulate(moves, after_move, initial=feeder))


def harms_nobody(feeder, readings_by_stage, slack=0):
    return all(
        min(was, feeder.low) - slack <= volts <= max(was, feeder.high) + slack
        for before, after in itertools.pairwise(readings_by_stage)
        for was, volts in zip(before, after, strict=True)
    )


def check_plan(feeder, may_move_spurs=False, max_cuts=None, options=()):
    """Runs the program, checks all of its report, and returns the moves."""
    allowance = ["--spurs"] if may_move_spurs else []
    if max_cuts is not None:
        allowance += ["--cuts", max_cuts]
    report = read_report(run(feeder.text(), *options, *allowance).output)
    moves = report.moves
    assert report.warns_of_order == ("--road-order" in options and moves != in_road_order(feeder, moves))
    for move, stage in zip(moves, report.stages[1:], strict=True):
        assert stage.heading.endswith(f": {move.target} at pole p{move.pole} from {move.old} to {move.new}")

    cut_off = [customer.name for move in moves for customer in customers_moved(feeder, move)]
    assert len(set(cut_off)) == len(cut_off) and set(cut_off).isdisjoint(feeder.kept)
    assert may_move_spurs or all(move.spur is None for move in moves)
    assert max_cuts is None or len(cut_off) <= max_cuts

    readings_by_stage = []
    for rewired, stage in zip(replay(feeder, moves), report.stages, strict=True):
        readings, outside = check_stage(rewired, stage)
        readings_by_stage.append(readings)
    assert harms_nobody(feeder, readings_by_stage, slack=MILLIVOLT)
    check_verdict(feeder, report.verdict, outside)
    return moves


# ---- Road order ----


def in_road_order(feeder, moves, pole=0):
    beyond = [in_road_order(feeder, moves, span.end) for span in feeder.spans if span.start == pole]
    return sum(beyond, [move for move in moves if move.pole == pole])


def round_trip(feeder, moves):
    """A span is driven whenever one stop is beyond it and the next isn't, or the other way round."""
    stops = [0, *(move.pole for move in moves), 0]
    km = 0
    for span in feeder.spans:
        beyond = feeder.beyond(span.end)
        km += span.km * sum((here in beyond) != (there in beyond) for here, there in zip(stops, stops[1:]))
    return km


def is_safe(feeder, moves):
    readings_by_stage = [
        [round(volts, 3) for solution in solve_day(rewired) for volts in solution.volts]
        for rewired in replay(feeder, moves)
    ]
    return harms_nobody(feeder, readings_by_stage)


def is_overloaded(feeder):
    """The solver's own power doesn't add up, because it found no solution."""
    powers = [solution.kilowatts for solution in solve_day(feeder)]
    return any(abs(source - loads - losses) > 0.001 for source, loads, losses in powers)


def check_refusal(feeder):
    refused = run(feeder.text(), "--road-order", exit_code=1)
    assert refused.output == "" and "the sweep didn't settle" in refused.errors


def check_road_order(feeder, may_move_spurs, max_cuts, options):
    """Returns whether the list was reordered, and whether it still doubles back."""
    usual = check_plan(feeder, may_move_spurs, max_cuts, options)
    moves = check_plan(feeder, may_move_spurs, max_cuts, [*options, "--road-order"])
    wanted = in_road_order(feeder, usual)
    assert in_road_order(feeder, moves) == wanted
    assert (moves == wanted) == is_safe(feeder, wanted)
    assert round_trip(feeder, moves) <= round_trip(feeder, usual)
    return moves != usual, moves != wanted


# ---- The three batches ----


def try_services():
    total = 0
    for seed in range(60):
        print("seed", seed)
        total += len(check_plan(invent(random.Random(seed), poles=8, customers=10, times=3)))
    assert total >= 60, f"only {total} moves were proposed, so little was checked"
    print(total, "moves checked")


def try_spurs():
    moves = []
    for seed in range(60):
        print("seed", seed, "with spurs")
        rng = random.Random(seed)
        feeder = invent(rng, poles=10, customers=14, times=3, has_many_spurs=True)
        feeder.kept = tuple(customer.name for customer in rng.sample(feeder.customers, seed % 3))
        moves += check_plan(feeder, may_move_spurs=True, max_cuts=rng.choice([None, None, 1, 2, 3, 5]))
    spurs = sum(move.spur is not None for move in moves)
    assert spurs >= 20, f"only {spurs} spurs were moved, so little was checked"
    print(len(moves), "more moves checked, and", spurs, "were of spurs")


def try_road_order():
    reordered = doubling_back = 0
    for seed in range(60):
        print("seed", seed, "in road order")
        rng = random.Random(seed)
        has_spurs = seed % 2 == 1
        feeder = invent(rng, poles=10, customers=16, times=2, has_many_spurs=has_spurs)
        feeder.kept = tuple(customer.name for customer in rng.sample(feeder.customers, seed % 3))
        if is_overloaded(feeder):
            check_refusal(feeder)
            continue
        options = rng.choice([[], ["--moves", "7"], ["--width", "3"]])
        was_reordered, doubles_back = check_road_order(feeder, has_spurs, rng.choice([None, None, 5]), options)
        reordered += was_reordered
        doubling_back += doubles_back
    print(reordered, "plans were reordered, and", doubling_back, "couldn't be in road order")
    assert reordered >= 15 and doubling_back >= 5, "too few of one kind, so little was checked"


try_services()
try_spurs()
try_road_order()
