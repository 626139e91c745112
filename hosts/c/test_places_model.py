"""Compares the C caller's --places with exact fractions, on made-up structures."""

import itertools
import random
import unittest
from dataclasses import replace
from fractions import Fraction

from caller import records, rows, run
from model import at_atom, distance, faults
from structures import CUBIC, Atom, apply, cif_file, cube, large_cell_atoms, made_up_crystal


def spelled(exact, places):
    """Python rounds a fraction exactly, with a tie going to the even number."""
    return f"0.{round(exact * 10**places) % 10**places:0{places}}"


def hard_coordinate(rng, places):
    """Most are on or near a tie or the cell's edge, as they're listed or after a shift of a third."""
    step = 10 ** (30 - places)
    near = rng.choice([0, rng.randrange(10**places)]) * step + rng.choice([0, 1, -1]) * step // 2
    nudge = rng.choice([0, 0, 1, -1, rng.randint(-step, step)])
    return f"{near + nudge + rng.choice([0, 0, 0, 1, 2, -3]) * 10**30 // 3}e-30"


def with_places(plain, crystal, atoms, places):
    """Returns the plain output, with each site's exact coordinates to that many places."""
    lines = plain.splitlines()[: -len(rows(plain))]
    for label, _, _, _, *rest in rows(plain):
        *_, row, _, formula_row = rest
        exact = apply(crystal.formulas[int(formula_row) - 1], atoms[int(row) - 1].place)
        lines.append(" ".join([label, *(spelled(part, places) for part in exact), *rest]))
    return "\n".join(lines) + "\n"


def spoiled_rows(crystal, output, tolerance):
    """Yields the row of each listed atom that this output would double or crowd."""
    for row, sites in itertools.groupby(records(output), lambda site: int(site["origin_row"])):
        for one, other in itertools.combinations(sites, 2):
            apart = distance(crystal, written_place(one), written_place(other))
            if apart <= tolerance or (apart < 0.1 and Fraction(one.get("occupancy", 1)) > 0.5):
                yield row


def written_place(site):
    return [float(site[f"fract_{axis}"]) for axis in "xyz"]


class PlacesModel(unittest.TestCase):
    def compare(self, crystal, atoms, places, *options, tolerance=0.01):
        """Returns whether the structure was written."""
        text = cif_file(crystal, atoms)
        status, plain, _ = run(*options, "/dev/stdin", str(tolerance), text=text)
        self.assertEqual(status, 0, text)
        expected = with_places(plain, crystal, atoms, places)

        status, output, errors = run(*options, "--places", str(places), "/dev/stdin", str(tolerance), text=text)
        if row := next(spoiled_rows(crystal, expected, tolerance), None):
            self.assertEqual((status, output), (1, ""), text)
            self.assertRegex(errors, f"^{at_atom(crystal, row)} {places} places would write two sites of A{row} ")
            return False

        self.assertEqual((status, errors), (0, ""), text)
        self.assertTrue(output == expected, f"{options} {places}\n{text}")
        return True

    def test_made_up_structures(self):
        for seed in range(78):
            rng = random.Random(seed)
            places = 3 + seed % 13
            crystal = made_up_crystal(seed % 50)
            shuffled = replace(crystal, formulas=rng.sample(crystal.formulas, len(crystal.formulas)))
            groups = [".", "-1", "-2", "-2"]
            atoms = [Atom(tuple(hard_coordinate(rng, places) for _ in range(3)), "0.5", "A", group) for group in groups]
            self.compare(shuffled, atoms, places, *["--ordered"] * (seed % 2))

    def test_atoms_that_are_a_few_steps_from_their_copies(self):
        written = []
        for seed in range(150):
            rng = random.Random(seed)
            crystal = made_up_crystal(seed % 50)
            places = rng.choice([3, 3, 4])
            scale = rng.uniform(2, 12) * 10 ** (places - 3)
            scaled = replace(crystal, lengths=[round(length * scale, 2) for length in crystal.lengths])
            spread = rng.choice([0.5, 1.5]) / 10**places
            place = tuple(f"{rng.choice([0, 0.5]) + rng.uniform(-spread, spread):.7f}" for _ in range(3))
            atoms = [Atom(place, rng.choice(["0.5", "0.51", "?"]), ".", ".")]
            tolerance = rng.choice([0, 0.01, 0.07, 0.15])
            if not any(faults(scaled, atoms, tolerance)):
                written.append(self.compare(scaled, atoms, places, tolerance=tolerance))

        self.assertGreater(written.count(True), 10)
        self.assertGreater(written.count(False), 10)

    def test_a_large_cell(self):
        atoms = large_cell_atoms()
        text = cif_file(cube(100), atoms)
        status, output, _ = run("--places", "15", "/dev/stdin", text=text)
        self.assertEqual((status, len(rows(output))), (0, 500 * 192))
        _, x, y, z, *_ = rows(output)[-1]
        self.assertEqual([x, y, z], [spelled(part, 15) for part in apply(CUBIC[-1], atoms[-1].place)])
