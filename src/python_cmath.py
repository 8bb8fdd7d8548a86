"""The Python side of python_cmath.stet."""
import cmath

from stet import Complex, Polar


def rect(phasors: list[Polar]) -> list[Complex]:
    numbers = (cmath.rect(phasor.magnitude, phasor.radians) for phasor in phasors)
    return [Complex(number.real, number.imag) for number in numbers]


def polar(phasors: list[Complex]) -> list[Polar]:
    return [Polar(*cmath.polar(complex(phasor.re, phasor.im))) for phasor in phasors]
