"""A slow, plain model of the complete cell, from SPEC.md and the rules in NOTES.md."""

import collections
import functools
import itertools
import math
from fractions import Fraction

from structures import AXES, FIRST_FORMULA_LINE, ORIGIN, apply, turn


def shortest(lengths, angles, vectors):
    """Returns the least length of these vectors, in ångströms."""
    alpha, beta, gamma = (math.cos(math.radians(angle)) for angle in angles)
    scaled = ((x * lengths[0], y * lengths[1], z * lengths[2]) for x, y, z in vectors)
    return math.sqrt(min(
        a * a + b * b + c * c + 2 * (b * c * alpha + a * c * beta + a * b * gamma) for a, b, c in scaled
    ))


def distance(lengths, angles, one, other):
    offset = [float(p - q) for p, q in zip(one, other)]
    return shortest(lengths, angles, itertools.product(*([d - 1, d, d + 1] for d in offset)))


def model(lengths, angles, formulas, atoms, tolerance):
    for row, atom in enumerate(atoms, 1):
        kept = []
        for formula_row, formula in enumerate(formulas, 1):
            place = [round(part, 15) % 1 for part in apply(formula, atom[:3])]
            if all(distance(lengths, angles, place, other) > tolerance for other in kept):
                kept.append(place)
                yield place, f"A{row}", row, formula_row


@functools.cache
def is_complete(formulas):
    def signature(place):
        """Returns the factors and the shifts of a function that moves points."""
        shifts = place(ORIGIN)
        return tuple(end - start for axis in AXES for start, end in zip(shifts, place(axis))), shifts

    listed = collections.defaultdict(list)
    for formula in ["x,y,z", *formulas]:
        factors, shifts = signature(lambda point: apply(formula, point))
        listed[factors].append(shifts)

    for first, second in itertools.product(formulas, repeat=2):
        factors, shifts = signature(lambda point: apply(second, apply(first, point)))
        gaps = ([abs(p - q - round(p - q)) for p, q in zip(shifts, other)] for other in listed[factors])
        if not any(max(gap) <= Fraction("0.002") for gap in gaps):
            return False
    return True


def fits(lengths, angles, formula):
    return all(
        abs(shortest(lengths, angles, [turn(formula, vector)]) / shortest(lengths, angles, [vector]) - 1) <= 0.01
        for vector in [*AXES, (1, 1, 0), (1, 0, 1), (0, 1, 1)]
    )


def faults(lengths, angles, formulas, atoms, tolerance):
    """Yields how each report that the structure deserves would begin."""
    if not is_complete(tuple(formulas)):
        yield f"/dev/stdin:{FIRST_FORMULA_LINE}:1: the list of formulas is incomplete"

    for line, formula in enumerate(formulas, FIRST_FORMULA_LINE):
        if not fits(lengths, angles, formula):
            yield f"/dev/stdin:{line}:1: '{formula}' doesn't fit the cell"
            break

    sites = list(model(lengths, angles, formulas, atoms, tolerance))
    for row, (*_, occupancy) in enumerate(atoms, 1):
        if occupancy in ("?", ".") or Fraction(occupancy) > Fraction(1, 2):
            pairs = itertools.combinations([site[0] for site in sites if site[2] == row], 2)
            if any(distance(lengths, angles, one, other) < 0.1 for one, other in pairs):
                yield f"/dev/stdin:{FIRST_FORMULA_LINE + len(formulas) + row}:1: two sites of A{row} "
                break
