"""Compares the C caller with a slow, plain model of SPEC.md, on made-up structures."""

import random
import unittest
from dataclasses import replace
from fractions import Fraction

from caller import rows, run
from model import Site, complete_sites, faults
from structures import Atom, cif_file, coordinate, cube, large_cell_atoms, made_up_crystal

ATOM = Atom(("0.11", "0.23", "0.37"), "0.5")


def made_up_place(rng):
    return tuple(coordinate(rng) for _ in range(3))


def written_places(output):
    return [(x, y, z) for _, x, y, z, *_ in rows(output)]


def with_a_slip(rng, formulas):
    """Leaves out a formula, or changes a sign or a shift. Some slips leave the list complete."""
    row, axis = rng.randrange(len(formulas)), rng.randrange(3)
    parts = formulas[row].split(",")
    nudge = rng.choice("+-") + rng.choice(["0.0005", "0.001", "0.002", "0.00100000000000000001", "1/3", "7"])
    parts[axis] = rng.choice([parts[axis] + nudge, parts[axis] + nudge, f"-{parts[axis]}".replace("--", "")])
    changed = [] if row > 0 and rng.random() < 0.25 else [",".join(parts)]
    return formulas[:max(row, 1)] + changed + formulas[row + 1:]


class Model(unittest.TestCase):
    def compare(self, crystal, atoms, tolerance):
        """Returns whether the structure was accepted."""
        text = cif_file(crystal, atoms)
        status, output, errors = run("/dev/stdin", str(tolerance), text=text)
        if reports := tuple(faults(crystal, atoms, tolerance)):
            self.assertEqual((status, output), (1, ""), text)
            self.assertTrue(errors.startswith(reports), f"{text}\n{errors}{reports}")
            return False

        self.assertEqual((status, errors), (0, ""), text)
        found = [
            (label, Site((Fraction(x), Fraction(y), Fraction(z)), int(row), int(formula_row)))
            for _, x, y, z, _, label, row, _, formula_row in rows(output)
        ]
        expected = [(f"A{site.row}", site) for site in complete_sites(crystal, atoms, tolerance)]
        self.assertEqual(found, expected, text)
        return True

    def test_made_up_structures(self):
        for seed in range(100):
            rng = random.Random(seed)
            atoms = [Atom(made_up_place(rng), "0.5") for _ in range(4)]
            tolerance = rng.choice([0, 0.001, 0.05, 0.4])
            self.assertTrue(self.compare(made_up_crystal(seed), atoms, tolerance))

    def test_lists_with_a_slip(self):
        accepted = set()
        for seed in range(100):
            rng = random.Random(seed)
            crystal = made_up_crystal(seed)
            slipped = replace(crystal, formulas=with_a_slip(rng, crystal.formulas))
            accepted.add(self.compare(slipped, [ATOM], 0.01))
        self.assertEqual(accepted, {True, False})

    def test_cells_with_a_slip(self):
        accepted = set()
        for seed in range(100):
            rng = random.Random(seed)
            crystal = made_up_crystal(seed)
            parameters = crystal.lengths + crystal.angles
            parameters[seed % 6] *= 1 + rng.uniform(-0.025, 0.025)
            slipped = replace(crystal, lengths=parameters[:3], angles=parameters[3:])
            accepted.add(self.compare(slipped, [ATOM], 0.01))
        self.assertEqual(accepted, {True, False})

    def test_atoms_near_their_own_copies(self):
        accepted = set()
        for seed in range(100):
            rng = random.Random(seed)
            occupancies = ["1", "?", ".", "0.51", "0.5"]
            atoms = [Atom(made_up_place(rng), rng.choice(occupancies)) for _ in range(2)]
            accepted.add(self.compare(made_up_crystal(seed), atoms, rng.choice([0, 0.001, 0.01, 0.05, 0.09])))
        self.assertEqual(accepted, {True, False})

    def test_a_large_cell_and_its_output(self):
        status, output, _ = run("/dev/stdin", text=cif_file(cube(100), large_cell_atoms()))
        self.assertEqual((status, len(rows(output))), (0, 500 * 192))

        status, again, _ = run("/dev/stdin", text=output)
        self.assertEqual(status, 0)
        self.assertTrue(written_places(again) == written_places(output))
