"""Compares the C caller's ordered cells with a slow, plain model of the rules in NOTES.md."""

import itertools
import random
import unittest
from decimal import Decimal
from fractions import Fraction

from caller import records, run, seconds
from model import at_atom, complete_sites, crowding_report, distance, faults, is_crowded, is_over_half, occupancy_of, place_under
from structures import Atom, cif_file, coordinate, cube, made_up_crystal

NO_GROUP = ("?", ".", "0")


class Refused(Exception):
    """Its arguments are the ways that the report may begin."""


def share(atoms):
    return sum(occupancy_of(atom) for atom in atoms) / len(atoms)


def ordered_model(crystal, atoms, tolerance, keep):
    """Returns the atom's row and the formula's row of each site that's kept from a group."""
    sites = complete_sites(crystal, atoms, tolerance)
    reports = list(faults(crystal, atoms, tolerance))

    def apart(one, other):
        return distance(crystal, one, other)

    def sites_of_copies(members):
        taken = []
        for formula in crystal.formulas:
            copy = [place_under(formula, atoms[row - 1]) for row in members]
            if all(apart(one, other) >= 1.5 for one in copy for other in taken):
                taken += copy
                for row, place in zip(members, copy):
                    yield next(site for site in sites if site.row == row and apart(site.place, place) <= tolerance)

    assemblies = {}
    for row, atom in enumerate(atoms, 1):
        if atom.group not in NO_GROUP:
            assemblies.setdefault(atom.assembly.replace("?", "."), {}).setdefault(atom.group, []).append(row)
    reports += [f"/dev/stdin: can't keep {a}={g}," for a, g in keep if g not in assemblies.get(a, {})]

    kept = set()
    for assembly, groups in assemblies.items():
        chosen = [group for group in groups if (assembly, group) in keep]
        if not chosen:
            shares = {group: share([atoms[row - 1] for row in members]) for group, members in groups.items()}
            may_be_unrelated = assembly == "." and len(groups) > 1 and any(group[0] == "-" for group in groups)
            if may_be_unrelated or sum(shares.values()) > Fraction("1.05"):
                first = min(min(members) for members in groups.values())
                reports.append(f"{at_atom(crystal, first)} the groups of assembly {assembly} ({', '.join(groups)})")
                continue
            chosen = [max(shares, key=shares.get)]

        for group in chosen:
            every_site = (site for site in sites if site.row in groups[group])
            kept.update(sites_of_copies(groups[group]) if group[0] == "-" else every_site)

    reports += [crowding_report(crystal, row) for row in {site.row for site in kept} if is_crowded(crystal, kept, row)]

    if not reports:
        loose = {row for row, atom in enumerate(atoms, 1) if atom.group in NO_GROUP and is_over_half(atom)}
        full = kept | {site for site in sites if site.row in loose}
        for one, other in itertools.product(kept, full):
            if one != other and (length := apart(one.place, other.place)) < 0.5:
                earlier, later = sorted([one.row, other.row])
                figures = Decimal(f"{length:.4g}")
                reports.append(f"{at_atom(crystal, later)} ordering would leave a site of A{later} only {figures:f} Å from one of A{earlier},")

    if reports:
        raise Refused(*reports)
    return {(site.row, site.formula_row) for site in kept}


def made_up_atom(rng):
    place = tuple(rng.choice([coordinate(rng), f"{rng.uniform(-0.2, 0.2):.4f}"]) for _ in range(3))
    occupancy = rng.choice(["0.1", "0.2", "0.15", "0.35", "0.35", "0.5", "0.5", "0.55", "?"])
    return Atom(place, occupancy, rng.choice("AAAAa.?"), rng.choice(["1", "2", "-1", "-1", "-1", "-2", "0", "."]))


class OrderingModel(unittest.TestCase):
    def compare(self, crystal, atoms, tolerance, keep):
        """Returns the report, which is empty if the structure was accepted."""
        text = cif_file(crystal, atoms)
        options = [word for choice in keep for word in ("--keep", "=".join(choice))]
        status, output, errors = run("--ordered", *options, "/dev/stdin", str(tolerance), text=text)
        context = f"{options} {tolerance}\n{text}\n{errors}"
        try:
            kept = ordered_model(crystal, atoms, tolerance, keep)
        except Refused as refused:
            self.assertEqual((status, output), (1, ""), context)
            self.assertTrue(errors.startswith(refused.args), context)
            return errors

        expected = []
        for site in records(run("/dev/stdin", str(tolerance), text=text)[1]):
            if site.get("disorder_group", "0") == "0":
                expected.append(site)
            elif (int(site["origin_row"]), int(site["origin_formula_row"])) in kept:
                expected.append({**site, "occupancy": "1"})
        self.assertEqual((status, records(output), errors), (0, expected, ""), context)
        return errors

    def test_made_up_structures(self):
        reports = []
        for seed in range(200):
            rng = random.Random(seed)
            atoms = [made_up_atom(rng) for _ in range(rng.randint(1, 7))]
            named = [rng.choice(atoms) for _ in range(rng.choice([0, 0, 0, 1, 2]))]
            keep = [(atom.assembly, atom.group) for atom in named]
            tolerance = rng.choice([0, 0.01, 0.11, 0.4, 0.9])
            reports.append(self.compare(made_up_crystal(seed % 50), atoms, tolerance, keep))

        self.assertGreater(reports.count(""), 100)
        for words in ["can't keep", "add up to", "may be unrelated", "two sites of", "ordering would leave"]:
            self.assertIn(words, "".join(reports))

    def test_atoms_near_each_other(self):
        accepted = set()
        for seed in range(100):
            rng = random.Random(seed)
            middle = [rng.choice([0, rng.random(), rng.random()]) for _ in range(3)]
            endings = [("0.4", "A", "1"), ("0.3", "A", "2"), ("0.5", "B", "-1"), ("0.5", ".", "."), ("0.51", ".", "0")]
            places = (tuple(f"{part + rng.uniform(-0.04, 0.04):.4f}" for part in middle) for _ in range(3))
            atoms = [Atom(place, *rng.choice(endings)) for place in places]
            accepted.add(not self.compare(made_up_crystal(seed % 50), atoms, 0.01, []))
        self.assertEqual(accepted, {True, False})

    def test_a_large_group_whose_copies_are_all_kept(self):
        # The atoms are 0.55 Å apart, so that none overlaps another.
        axes = ([f"{start + 0.0055 * step:.4f}" for step in range(8)] for start in (0.02, 0.09, 0.17))
        places = list(itertools.product(*axes))[:500]
        text = cif_file(cube(100), [Atom(place, "0.5", "A", "-1") for place in places])

        # It takes a few times as long, and this rules out trying the 4.6 billion pairs of positions.
        self.assertLess(seconds(text, 500 * 192, "--ordered"), 15 * seconds(text, 500 * 192))
