"""Compares the C caller with a slow, plain model of SPEC.md, on made-up structures."""

import random
import unittest
from fractions import Fraction

from caller import rows, run
from model import faults, model
from structures import CUBIC, cif_file, coordinate, crystal, large_cell_atoms

ATOM = ("0.11", "0.23", "0.37", "0.5")


def with_a_slip(rng, formulas):
    """Leaves out a formula, or changes a sign or a shift. Some slips leave the list complete."""
    row, axis = rng.randrange(len(formulas)), rng.randrange(3)
    parts = formulas[row].split(",")
    nudge = rng.choice("+-") + rng.choice(["0.0005", "0.001", "0.002", "0.00100000000000000001", "1/3", "7"])
    parts[axis] = rng.choice([parts[axis] + nudge, parts[axis] + nudge, f"-{parts[axis]}".replace("--", "")])
    changed = [] if row > 0 and rng.random() < 0.25 else [",".join(parts)]
    return formulas[:max(row, 1)] + changed + formulas[row + 1:]


class Model(unittest.TestCase):
    def compare(self, lengths, angles, formulas, atoms, tolerance):
        """Returns whether the structure was accepted."""
        text = cif_file(lengths, angles, formulas, atoms)
        status, output, errors = run("/dev/stdin", str(tolerance), text=text)
        if reports := tuple(faults(lengths, angles, formulas, atoms, tolerance)):
            self.assertEqual((status, output), (1, ""), text)
            self.assertTrue(errors.startswith(reports), f"{text}\n{errors}{reports}")
            return False

        self.assertEqual((status, errors), (0, ""), text)
        found = [
            ([Fraction(x), Fraction(y), Fraction(z)], label, int(row), int(formula_row))
            for _, x, y, z, _, label, row, _, formula_row in rows(output)
        ]
        self.assertEqual(found, list(model(lengths, angles, formulas, atoms, tolerance)), text)
        return True

    def test_made_up_structures(self):
        for seed in range(100):
            rng = random.Random(seed)
            lengths, angles, formulas = crystal(seed)
            atoms = [(*(coordinate(rng) for _ in range(3)), "0.5") for _ in range(4)]
            tolerance = rng.choice([0, 0.001, 0.05, 0.4])
            self.assertTrue(self.compare(lengths, angles, formulas, atoms, tolerance))

    def test_lists_with_a_slip(self):
        accepted = set()
        for seed in range(100):
            rng = random.Random(seed)
            lengths, angles, formulas = crystal(seed)
            accepted.add(self.compare(lengths, angles, with_a_slip(rng, formulas), [ATOM], 0.01))
        self.assertEqual(accepted, {True, False})

    def test_cells_with_a_slip(self):
        accepted = set()
        for seed in range(100):
            rng = random.Random(seed)
            lengths, angles, formulas = crystal(seed)
            parameters = lengths + angles
            parameters[seed % 6] *= 1 + rng.uniform(-0.025, 0.025)
            accepted.add(self.compare(parameters[:3], parameters[3:], formulas, [ATOM], 0.01))
        self.assertEqual(accepted, {True, False})

    def test_atoms_near_their_own_copies(self):
        accepted = set()
        for seed in range(100):
            rng = random.Random(seed)
            occupancies = ["1", "?", ".", "0.51", "0.5"]
            atoms = [(*(coordinate(rng) for _ in range(3)), rng.choice(occupancies)) for _ in range(2)]
            accepted.add(self.compare(*crystal(seed), atoms, rng.choice([0, 0.001, 0.01, 0.05, 0.09])))
        self.assertEqual(accepted, {True, False})

    def test_a_large_cell_and_its_output(self):
        atoms = large_cell_atoms()
        status, output, _ = run("/dev/stdin", text=cif_file([100] * 3, [90] * 3, CUBIC, atoms))
        self.assertEqual((status, len(rows(output))), (0, 500 * 192))

        status, again, _ = run("/dev/stdin", text=output)
        self.assertEqual(status, 0)
        self.assertTrue([row[1:4] for row in rows(again)] == [row[1:4] for row in rows(output)])
