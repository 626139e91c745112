"""Compares the C caller's ordered cells with a slow, plain model of the rules in NOTES.md."""

import itertools
import random
import unittest

from caller import records, run, seconds
from ordering_model import Refused, kept_sites
from structures import Atom, cif_file, coordinate, cube, made_up_crystal


def made_up_atom(rng):
    place = tuple(rng.choice([coordinate(rng), f"{rng.uniform(-0.2, 0.2):.4f}"]) for _ in range(3))
    occupancy = rng.choice(["0.1", "0.2", "0.15", "0.35", "0.35", "0.5", "0.5", "0.55", "?"])
    return Atom(place, occupancy, rng.choice("AAAAa.?"), rng.choice(["1", "2", "-1", "-1", "-1", "-2", "0", "."]))


class OrderingModel(unittest.TestCase):
    def compare(self, crystal, atoms, tolerance, keep):
        """Returns the report, which is empty if the structure was accepted."""
        text = cif_file(crystal, atoms)
        options = [word for choice in keep for word in ("--keep", "=".join(choice))]
        status, output, errors = run("--ordered", *options, "/dev/stdin", str(tolerance), text=text)
        context = f"{options} {tolerance}\n{text}\n{errors}"
        try:
            kept = {(site.row, site.formula_row) for site in kept_sites(crystal, atoms, tolerance, keep)}
        except Refused as refused:
            self.assertEqual((status, output), (1, ""), context)
            self.assertTrue(errors.startswith(refused.args), context)
            return errors

        expected = []
        for site in records(run("/dev/stdin", str(tolerance), text=text)[1]):
            if site.get("disorder_group", "0") == "0":
                expected.append(site)
            elif (int(site["origin_row"]), int(site["origin_formula_row"])) in kept:
                expected.append({**site, "occupancy": "1"})
        self.assertEqual((status, records(output), errors), (0, expected, ""), context)
        return errors

    def test_made_up_structures(self):
        reports = []
        for seed in range(200):
            rng = random.Random(seed)
            atoms = [made_up_atom(rng) for _ in range(rng.randint(1, 7))]
            named = [rng.choice(atoms) for _ in range(rng.choice([0, 0, 0, 1, 2]))]
            keep = [(atom.assembly, atom.group) for atom in named]
            tolerance = rng.choice([0, 0.01, 0.11, 0.4, 0.9])
            reports.append(self.compare(made_up_crystal(seed % 50), atoms, tolerance, keep))

        self.assertGreater(reports.count(""), 100)
        for words in ["can't keep", "add up to", "may be unrelated", "two sites of", "ordering would leave"]:
            self.assertIn(words, "".join(reports))

    def test_atoms_near_each_other(self):
        accepted = set()
        for seed in range(100):
            rng = random.Random(seed)
            middle = [rng.choice([0, rng.random(), rng.random()]) for _ in range(3)]
            endings = [("0.4", "A", "1"), ("0.3", "A", "2"), ("0.5", "B", "-1"), ("0.5", ".", "."), ("0.51", ".", "0")]
            places = (tuple(f"{part + rng.uniform(-0.04, 0.04):.4f}" for part in middle) for _ in range(3))
            atoms = [Atom(place, *rng.choice(endings)) for place in places]
            accepted.add(not self.compare(made_up_crystal(seed % 50), atoms, 0.01, []))
        self.assertEqual(accepted, {True, False})

    def test_a_large_group_whose_copies_are_all_kept(self):
        # The atoms are 0.55 Å apart, so that none overlaps another.
        axes = ([f"{start + 0.0055 * step:.4f}" for step in range(8)] for start in (0.02, 0.09, 0.17))
        places = list(itertools.product(*axes))[:500]
        text = cif_file(cube(100), [Atom(place, "0.5", "A", "-1") for place in places])

        # It takes a few times as long, and this rules out trying the 4.6 billion pairs of positions.
        self.assertLess(seconds(text, 500 * 192, "--ordered"), 15 * seconds(text, 500 * 192))
