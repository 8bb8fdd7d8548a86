"""Invents branching feeders for the scripts in this folder."""
from dataclasses import dataclass

SOURCE_VOLTS = 240

# The ohms per km of each wire's phase conductors, and of its neutral.
WIRES = {"main": (0.25 + 0.27j, 0.4 + 0.3j), "spur": (0.6 + 0.31j, 0.7 + 0.33j)}


@dataclass
class Span:
    start: int
    end: int
    phases: str
    wire: str
    km: float


@dataclass
class Customer:
    name: str
    pole: int
    phases: str
    power_factor: float
    kilowatts: list


@dataclass
class Feeder:
    low: int
    high: int
    times: int
    spans: list
    customers: list
    kept: tuple = ()

    def reaching(self, pole):
        return self.spans[pole - 1].phases if pole else "ABC"

    def beyond(self, pole):
        """The pole, and every pole that's fed through it."""
        poles = {pole}
        for span in self.spans:
            if span.start in poles:
                poles.add(span.end)
        return poles

    def text(self):
        lines = [
            f"source p0 {SOURCE_VOLTS}",
            f"limits {self.low} {self.high}",
            "times " + " ".join(f"t{time}" for time in range(self.times)),
        ]
        for name, (phase, neutral) in WIRES.items():
            lines.append(f"wire {name} {phase.real} {phase.imag} {neutral.real} {neutral.imag}")
        lines += [f"span p{s.start} p{s.end} {s.phases} {s.wire} {s.km}" for s in self.spans]
        for c in self.customers:
            loads = " ".join(map(str, c.kilowatts))
            lines.append(f"customer {c.name} p{c.pole} {c.phases} {c.power_factor} {loads}")
        lines += [f"keep {name}" for name in self.kept]
        return "\n".join(lines) + "\n"


def invent(rng, poles, customers, times, has_many_spurs=False):
    """Phase A is overused. Spans and loads shrink as they multiply, so the voltage drop stays realistic."""
    margin = rng.choice([4, 8, 16])
    feeder = Feeder(SOURCE_VOLTS - margin, SOURCE_VOLTS + margin, times, [], [])
    trunk = poles // 2
    for end in range(1, poles + 1):
        start = end - 1 if end <= trunk else rng.randrange(end)
        phases = feeder.reaching(start)
        if end > trunk and len(phases) > 1 and rng.random() < 0.5:
            phases = phases.replace(rng.choice(phases), "")
        if has_many_spurs and end > trunk and rng.random() < 0.7:
            phases = rng.choice(phases + phases[0])
        wire = "main" if end <= trunk else "spur"
        feeder.spans.append(Span(start, end, phases, wire, rng.uniform(0.3, 1.5) / poles))
    for number in range(customers):
        pole = rng.randrange(poles + 1)
        there = feeder.reaching(pole)
        phases = "ABC" if there == "ABC" and rng.random() < 0.1 else rng.choice(there + there[0])
        loads = [rng.uniform(-15, 70) / customers for _ in range(times)]
        feeder.customers.append(Customer(f"c{number}", pole, phases, rng.uniform(0.8, 1), loads))
    return feeder
