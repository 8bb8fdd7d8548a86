"""Reads the program's report, for a feeder from feeders.py."""
import re
from dataclasses import dataclass

WARNING = "  NOT IN ROAD ORDER, for safety. Make the moves in the order listed."
MOVE = re.compile(r"\d\. Move (.+) at pole p(\d+) from (\w) to (\w)\.(?:\n {5}It cuts off (.+)\.)?")


@dataclass
class Move:
    target: str  # a customer's name, or "spur" and a pole's
    pole: int
    old: str
    new: str
    cuts_off: list  # the names that are listed below a spur's move

    @property
    def spur(self):
        """The spur's first pole, or None for a service."""
        return int(self.target.removeprefix("spur p")) if self.target.startswith("spur ") else None


@dataclass
class Stage:
    heading: str
    summary: list  # its row in the overview
    powers: list  # a row for each time
    voltage_columns: list  # the headings of the customer table's figures
    customers: list  # a row for each phase of each customer


@dataclass
class Report:
    moves: list
    warns_of_order: bool
    verdict: str
    stages: list  # now, and after each move


def cells(table):
    """Columns are at least two spaces apart, and a cell may hold single ones."""
    return [re.split(" {2,}", line.strip()) for line in table.splitlines()]


def read_stage(text, summary):
    heading, tables = text.split("\n", 1)
    powers, customers = map(cells, tables.split("\n\n")[:2])
    return Stage(heading, summary, powers[1:], customers[0][3:], customers[1:])


def read_report(text):
    top, *stages = re.split(r"^(?=Now|After move)", text, flags=re.MULTILINE)
    steps, overview, verdict, _ = top.split("\n\n")
    moves = [
        Move(target, int(pole), old, new, listed.split(", ") if listed else [])
        for target, pole, old, new, listed in MOVE.findall(text)
    ]
    warns_of_order = steps.endswith("\n" + WARNING)
    assert text.count(WARNING) == warns_of_order, "the warning belongs just below the moves, once"
    summaries = cells(overview)[1:]
    return Report(moves, warns_of_order, verdict, [read_stage(*both) for both in zip(stages, summaries, strict=True)])
