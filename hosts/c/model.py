"""A slow, plain model of the complete cell, from SPEC.md and the rules in NOTES.md."""

import collections
import functools
import itertools
import math
from dataclasses import dataclass
from fractions import Fraction

from structures import AXES, FIRST_FORMULA_LINE, ORIGIN, apply, turn


@dataclass(frozen=True)
class Site:
    """`row` is its listed atom's, and `formula_row` is its formula's. Both count from 1."""

    place: tuple[Fraction, Fraction, Fraction]
    row: int
    formula_row: int


def shortest(crystal, vectors):
    """Returns the least length of these vectors, in ångströms."""
    alpha, beta, gamma = (math.cos(math.radians(angle)) for angle in crystal.angles)
    along_x, along_y, along_z = crystal.lengths
    scaled = ((x * along_x, y * along_y, z * along_z) for x, y, z in vectors)
    return math.sqrt(min(
        a * a + b * b + c * c + 2 * (b * c * alpha + a * c * beta + a * b * gamma) for a, b, c in scaled
    ))


def distance(crystal, one, other):
    offset = [float(p - q) for p, q in zip(one, other)]
    return shortest(crystal, itertools.product(*([d - 1, d, d + 1] for d in offset)))


def place_under(formula, atom):
    return tuple(round(part, 15) % 1 for part in apply(formula, atom.place))


def occupancy_of(atom):
    return Fraction(1 if atom.occupancy in ("?", ".") else atom.occupancy)


def is_over_half(atom):
    return occupancy_of(atom) > Fraction(1, 2)


def complete_sites(crystal, atoms, tolerance):
    sites = []
    for row, atom in enumerate(atoms, 1):
        kept = []
        for formula_row, formula in enumerate(crystal.formulas, 1):
            place = place_under(formula, atom)
            if all(distance(crystal, place, site.place) > tolerance for site in kept):
                kept.append(Site(place, row, formula_row))
        sites += kept
    return sites


@functools.cache
def is_complete(formulas):
    def signature(place):
        """Returns the factors and the shifts of a function that moves points."""
        shifts = place(ORIGIN)
        return tuple(end - start for axis in AXES for start, end in zip(shifts, place(axis))), shifts

    listed = collections.defaultdict(list)
    for formula in ["x,y,z", *formulas]:
        factors, shifts = signature(lambda point: apply(formula, point))
        listed[factors].append(shifts)

    for first, second in itertools.product(formulas, repeat=2):
        factors, shifts = signature(lambda point: apply(second, apply(first, point)))
        gaps = ([abs(p - q - round(p - q)) for p, q in zip(shifts, other)] for other in listed[factors])
        if not any(max(gap) <= Fraction("0.002") for gap in gaps):
            return False
    return True


def fits(crystal, formula):
    return all(
        abs(shortest(crystal, [turn(formula, vector)]) / shortest(crystal, [vector]) - 1) <= 0.01
        for vector in [*AXES, (1, 1, 0), (1, 0, 1), (0, 1, 1)]
    )


def is_crowded(crystal, sites, row):
    pairs = itertools.combinations([site.place for site in sites if site.row == row], 2)
    return any(distance(crystal, one, other) < 0.1 for one, other in pairs)


def at_atom(crystal, row):
    return f"/dev/stdin:{crystal.line_of_atom(row)}:1:"


def crowding_report(crystal, row):
    return f"{at_atom(crystal, row)} two sites of A{row} "


def faults(crystal, atoms, tolerance):
    """Yields how each report that the structure deserves would begin."""
    if not is_complete(tuple(crystal.formulas)):
        yield f"/dev/stdin:{FIRST_FORMULA_LINE}:1: the list of formulas is incomplete"

    for line, formula in enumerate(crystal.formulas, FIRST_FORMULA_LINE):
        if not fits(crystal, formula):
            yield f"/dev/stdin:{line}:1: '{formula}' doesn't fit the cell"
            break

    sites = complete_sites(crystal, atoms, tolerance)
    for row, atom in enumerate(atoms, 1):
        if is_over_half(atom) and is_crowded(crystal, sites, row):
            yield crowding_report(crystal, row)
            break
