"""Compares the C caller's --places with exact fractions, on made-up structures."""

import random
import unittest

from test_expand_cell import rows, run
from test_model import CUBIC, apply, cif_file, crystal
from test_ordering_model import disordered_file


def spelled(exact, places):
    """Python rounds a fraction exactly, with a tie going to the even number."""
    return f"0.{round(exact * 10**places) % 10**places:0{places}}"


def hard_coordinate(rng, places):
    """Most are on or near a tie or the cell's edge, as they're listed or after a shift of a third."""
    step = 10 ** (30 - places)
    near = rng.choice([0, rng.randrange(10**places)]) * step + rng.choice([0, 1, -1]) * step // 2
    nudge = rng.choice([0, 0, 1, -1, rng.randint(-step, step)])
    return f"{near + nudge + rng.choice([0, 0, 0, 1, 2, -3]) * 10**30 // 3}e-30"


class PlacesModel(unittest.TestCase):
    def compare(self, text, formulas, atoms, places, *options):
        status, plain, _ = run(*options, "/dev/stdin", text=text)
        self.assertEqual(status, 0, text)

        expected = plain.splitlines()[: -len(rows(plain))]
        for label, _, _, _, *rest in rows(plain):
            *_, row, _, formula_row = rest
            exact = apply(formulas[int(formula_row) - 1], atoms[int(row) - 1][:3])
            expected.append(" ".join([label, *(spelled(part, places) for part in exact), *rest]))

        status, output, errors = run(*options, "--places", str(places), "/dev/stdin", text=text)
        self.assertEqual((status, errors), (0, ""), text)
        self.assertTrue(output == "\n".join(expected) + "\n", f"{options} {places}\n{text}")

    def test_made_up_structures(self):
        for seed in range(78):
            rng = random.Random(seed)
            places = 3 + seed % 13
            lengths, angles, formulas = crystal(seed % 50)
            formulas = rng.sample(formulas, len(formulas))
            groups = [".", "-1", "-2", "-2"]
            atoms = [(*(hard_coordinate(rng, places) for _ in range(3)), "0.5", "A", group) for group in groups]
            text = disordered_file(lengths, angles, formulas, atoms)
            self.compare(text, formulas, atoms, places, *["--ordered"] * (seed % 2))

    def test_a_large_cell(self):
        rng = random.Random(0)
        atoms = [(*(str(n / 1000) for n in sorted(rng.sample(range(1, 250), 3))), "1") for _ in range(500)]
        text = cif_file([100] * 3, [90] * 3, CUBIC, atoms)
        status, output, _ = run("--places", "15", "/dev/stdin", text=text)
        self.assertEqual((status, len(rows(output))), (0, 500 * 192))
        self.assertEqual(rows(output)[-1][1:4], [spelled(part, 15) for part in apply(CUBIC[-1], atoms[-1][:3])])
