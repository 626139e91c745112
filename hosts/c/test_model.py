"""Compares the C caller with a slow, plain model of SPEC.md, on made-up structures."""

import itertools
import math
import random
import re
import unittest
from fractions import Fraction

from test_expand_cell import rows, run, sample

CUBIC = sample("salt").split("_as_xyz\n")[1].split()
TRIGONAL = [formula.replace(" ", "") for formula in re.findall(r"'(.*,.*)'", sample("quartz"))]
COLUMNS = "loop_ _atom_site_label _atom_site_fract_x _atom_site_fract_y _atom_site_fract_z"


def cif_file(lengths, angles, formulas, atoms):
    lines = ["data_made_up"]
    lines += [f"_cell_length_{name} {n}" for name, n in zip("abc", lengths)]
    lines += [f"_cell_angle_{name} {n}" for name, n in zip(["alpha", "beta", "gamma"], angles)]
    lines += ["loop_ _space_group_symop_operation_xyz", *formulas, COLUMNS]
    lines += [f"A{row} {' '.join(atom)}" for row, atom in enumerate(atoms, 1)]
    return "\n".join(lines)


def apply(formula, atom):
    """A formula is already Python, once its numbers are fractions."""
    names = dict(zip("xyz", map(Fraction, atom)), Fraction=Fraction)
    return [part % 1 for part in eval(re.sub(r"(\d+)", r"Fraction(\1)", formula), names)]


def distance(lengths, angles, one, other):
    alpha, beta, gamma = (math.cos(math.radians(angle)) for angle in angles)
    offset = [float(p - q) for p, q in zip(one, other)]
    copies = itertools.product(*([(d + cell) * n for cell in (-1, 0, 1)] for d, n in zip(offset, lengths)))
    return math.sqrt(min(
        a * a + b * b + c * c + 2 * (b * c * alpha + a * c * beta + a * b * gamma) for a, b, c in copies
    ))


def model(lengths, angles, formulas, atoms, tolerance):
    for row, atom in enumerate(atoms, 1):
        kept = []
        for formula_row, formula in enumerate(formulas, 1):
            place = [round(part, 15) % 1 for part in apply(formula, atom)]
            if all(distance(lengths, angles, place, other) > tolerance for other in kept):
                kept.append(place)
                yield place, f"A{row}", row, formula_row


def coordinate(rng):
    """Most are on or near a special position, where images meet."""
    special = rng.choice([0, 0, 1 / 2, 1 / 3, 2 / 3, 1 / 4, rng.random()]) + rng.randint(-2, 2)
    return f"{special + rng.choice([0, 0, 0.002, 0.02]) * rng.uniform(-1, 1):.{rng.choice([4, 6, 20])}f}"


class Model(unittest.TestCase):
    def test_made_up_structures(self):
        for seed in range(100):
            rng = random.Random(seed)
            lengths = [round(rng.uniform(4, 20), 3) for _ in range(3)]
            angles = [round(rng.uniform(65, 115), 2) for _ in range(3)]
            formulas = rng.choice([TRIGONAL, CUBIC[:1] + rng.sample(CUBIC[1:], 23)])
            atoms = [[coordinate(rng) for _ in range(3)] for _ in range(4)]
            tolerance = rng.choice([0, 0.001, 0.05, 0.4])

            text = cif_file(lengths, angles, formulas, atoms)
            status, output, errors = run("/dev/stdin", str(tolerance), text=text)
            self.assertEqual((status, errors), (0, ""), text)
            found = [
                ([Fraction(x), Fraction(y), Fraction(z)], label, int(row), int(formula_row))
                for _, x, y, z, label, row, _, formula_row in rows(output)
            ]
            self.assertEqual(found, list(model(lengths, angles, formulas, atoms, tolerance)), text)

    def test_a_large_cell_and_its_output(self):
        # With 0 < x < y < z < 1/4, no formula of this group leaves an atom in place.
        rng = random.Random(0)
        atoms = [[str(n / 1000) for n in sorted(rng.sample(range(1, 250), 3))] for _ in range(500)]
        status, output, _ = run("/dev/stdin", text=cif_file([60] * 3, [90] * 3, CUBIC, atoms))
        self.assertEqual((status, len(rows(output))), (0, 500 * 192))

        status, again, _ = run("/dev/stdin", text=output)
        self.assertEqual(status, 0)
        self.assertTrue([row[1:4] for row in rows(again)] == [row[1:4] for row in rows(output)])
