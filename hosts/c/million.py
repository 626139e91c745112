"""Checks that looking for overlaps doesn't try every pair of a million sites."""

import itertools
import unittest

from caller import seconds
from structures import Atom, cif_file, cube

ATOM_COUNT = 5250


class Million(unittest.TestCase):
    def expect_to_order_quickly(self, edge, atoms):
        text = cif_file(cube(edge), atoms)
        site_count = len(atoms) * 192

        # It takes two or three times as long at most, where every pair would take hours.
        self.assertLess(seconds(text, site_count, "--ordered"), 15 * seconds(text, site_count))

    def test_sites_of_one_group_that_are_just_apart(self):
        axes = ([f"{start + 0.003 * step:.3f}" for step in range(18)] for start in (0.01, 0.08, 0.16))
        places = itertools.islice(itertools.product(*axes), ATOM_COUNT)
        self.expect_to_order_quickly(200, [Atom(place, "0.5", "A", "1") for place in places])

    def test_a_pile_of_sites_in_no_group_beside_a_group(self):
        pile = [Atom(("0.03", "0.1", "0.2"), "1", ".", ".")] * ATOM_COUNT
        self.expect_to_order_quickly(20, [*pile, Atom(("0.057", "0.1", "0.2"), "0.5", "A", "1")])


if __name__ == "__main__":
    unittest.main()
