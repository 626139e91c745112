"""Compares the C caller's --places with exact fractions, on made-up structures."""

import itertools
import random
import unittest
from fractions import Fraction

from caller import rows, run
from model import distance, faults
from structures import CUBIC, FIRST_FORMULA_LINE, apply, cif_file, crystal, disordered_file, large_cell_atoms


def spelled(exact, places):
    """Python rounds a fraction exactly, with a tie going to the even number."""
    return f"0.{round(exact * 10**places) % 10**places:0{places}}"


def hard_coordinate(rng, places):
    """Most are on or near a tie or the cell's edge, as they're listed or after a shift of a third."""
    step = 10 ** (30 - places)
    near = rng.choice([0, rng.randrange(10**places)]) * step + rng.choice([0, 1, -1]) * step // 2
    nudge = rng.choice([0, 0, 1, -1, rng.randint(-step, step)])
    return f"{near + nudge + rng.choice([0, 0, 0, 1, 2, -3]) * 10**30 // 3}e-30"


def spoiled_rows(lengths, angles, lines, tolerance):
    """Yields the row of each listed atom that these lines of output would double or crowd."""
    for row, sites in itertools.groupby((line.split() for line in lines), lambda words: int(words[-3])):
        for one, other in itertools.combinations(sites, 2):
            apart = distance(lengths, angles, map(float, one[1:4]), map(float, other[1:4]))
            if apart <= tolerance or (apart < 0.1 and (one[4] == "?" or Fraction(one[4]) > 0.5)):
                yield row


class PlacesModel(unittest.TestCase):
    def compare(self, structure, atoms, places, *options, tolerance=0.01):
        """Returns whether the structure was written."""
        lengths, angles, formulas = structure
        text = disordered_file(*structure, atoms)
        status, plain, _ = run(*options, "/dev/stdin", str(tolerance), text=text)
        self.assertEqual(status, 0, text)

        expected = plain.splitlines()[: -len(rows(plain))]
        for label, _, _, _, *rest in rows(plain):
            *_, row, _, formula_row = rest
            exact = apply(formulas[int(formula_row) - 1], atoms[int(row) - 1][:3])
            expected.append(" ".join([label, *(spelled(part, places) for part in exact), *rest]))

        status, output, errors = run(*options, "--places", str(places), "/dev/stdin", str(tolerance), text=text)
        if row := next(spoiled_rows(lengths, angles, expected[-len(rows(plain)) :], tolerance), None):
            self.assertEqual((status, output), (1, ""), text)
            line = FIRST_FORMULA_LINE + len(formulas) + row
            self.assertRegex(errors, f"^/dev/stdin:{line}:1: {places} places would write two sites of A{row} ")
            return False

        self.assertEqual((status, errors), (0, ""), text)
        self.assertTrue(output == "\n".join(expected) + "\n", f"{options} {places}\n{text}")
        return True

    def test_made_up_structures(self):
        for seed in range(78):
            rng = random.Random(seed)
            places = 3 + seed % 13
            lengths, angles, formulas = crystal(seed % 50)
            formulas = rng.sample(formulas, len(formulas))
            groups = [".", "-1", "-2", "-2"]
            atoms = [(*(hard_coordinate(rng, places) for _ in range(3)), "0.5", "A", group) for group in groups]
            self.compare((lengths, angles, formulas), atoms, places, *["--ordered"] * (seed % 2))

    def test_atoms_that_are_a_few_steps_from_their_copies(self):
        written = []
        for seed in range(150):
            rng = random.Random(seed)
            lengths, angles, formulas = crystal(seed % 50)
            places = rng.choice([3, 3, 4])
            scale = rng.uniform(2, 12) * 10 ** (places - 3)
            structure = [round(length * scale, 2) for length in lengths], angles, formulas
            spread = rng.choice([0.5, 1.5]) / 10**places
            place = [f"{rng.choice([0, 0.5]) + rng.uniform(-spread, spread):.7f}" for _ in range(3)]
            atoms = [(*place, rng.choice(["0.5", "0.51", "?"]), ".", ".")]
            tolerance = rng.choice([0, 0.01, 0.07, 0.15])
            if not any(faults(*structure, [atoms[0][:4]], tolerance)):
                written.append(self.compare(structure, atoms, places, tolerance=tolerance))

        self.assertGreater(written.count(True), 10)
        self.assertGreater(written.count(False), 10)

    def test_a_large_cell(self):
        atoms = large_cell_atoms()
        text = cif_file([100] * 3, [90] * 3, CUBIC, atoms)
        status, output, _ = run("--places", "15", "/dev/stdin", text=text)
        self.assertEqual((status, len(rows(output))), (0, 500 * 192))
        self.assertEqual(rows(output)[-1][1:4], [spelled(part, 15) for part in apply(CUBIC[-1], atoms[-1][:3])])
