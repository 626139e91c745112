"""Compares the C caller with a slow, plain model of SPEC.md, on made-up structures."""

import collections
import functools
import itertools
import math
import random
import re
import unittest
from fractions import Fraction

from test_expand_cell import rows, run, sample

CUBIC = sample("salt").split("_as_xyz\n")[1].split()
TRIGONAL = [formula.replace(" ", "") for formula in re.findall(r"'(.*,.*)'", sample("quartz"))]
TRICLINIC = [formula for formula in CUBIC if formula.replace("+1/2", "") in ("x,y,z", "-x,-y,-z")]
COLUMNS = "loop_ _atom_site_label _atom_site_fract_x _atom_site_fract_y _atom_site_fract_z"
ATOM = ("0.11", "0.23", "0.37", "0.5")
FIRST_FORMULA_LINE = 9
ORIGIN, AXES = (0, 0, 0), [(1, 0, 0), (0, 1, 0), (0, 0, 1)]


def cif_file(lengths, angles, formulas, atoms):
    lines = ["data_made_up"]
    lines += [f"_cell_length_{name} {n}" for name, n in zip("abc", lengths)]
    lines += [f"_cell_angle_{name} {n}" for name, n in zip(["alpha", "beta", "gamma"], angles)]
    lines += ["loop_ _space_group_symop_operation_xyz", *formulas, f"{COLUMNS} _atom_site_occupancy"]
    lines += [f"A{row} {' '.join(atom)}" for row, atom in enumerate(atoms, 1)]
    return "\n".join(lines)


@functools.cache
def apply(formula, point):
    """A formula is already Python, once its numbers are fractions."""
    names = dict(zip("xyz", map(Fraction, point)), Fraction=Fraction)
    return eval(re.sub(r"([\d.]+)", r"Fraction('\1')", formula), names)


def wrap(point):
    return tuple(part % 1 for part in point)


def turn(formula, vector):
    return [end - start for start, end in zip(apply(formula, ORIGIN), apply(formula, vector))]


def shortest(lengths, angles, vectors):
    """Returns the least length of these vectors, in ångströms."""
    alpha, beta, gamma = (math.cos(math.radians(angle)) for angle in angles)
    scaled = ((x * lengths[0], y * lengths[1], z * lengths[2]) for x, y, z in vectors)
    return math.sqrt(min(
        a * a + b * b + c * c + 2 * (b * c * alpha + a * c * beta + a * b * gamma) for a, b, c in scaled
    ))


def distance(lengths, angles, one, other):
    offset = [float(p - q) for p, q in zip(one, other)]
    return shortest(lengths, angles, itertools.product(*([d - 1, d, d + 1] for d in offset)))


def model(lengths, angles, formulas, atoms, tolerance):
    for row, atom in enumerate(atoms, 1):
        kept = []
        for formula_row, formula in enumerate(formulas, 1):
            place = [round(part, 15) % 1 for part in apply(formula, atom[:3])]
            if all(distance(lengths, angles, place, other) > tolerance for other in kept):
                kept.append(place)
                yield place, f"A{row}", row, formula_row


@functools.cache
def is_complete(formulas):
    def signature(place):
        """Returns the factors and the shifts of a function that moves points."""
        shifts = place(ORIGIN)
        return tuple(end - start for axis in AXES for start, end in zip(shifts, place(axis))), shifts

    listed = collections.defaultdict(list)
    for formula in ["x,y,z", *formulas]:
        factors, shifts = signature(lambda point: apply(formula, point))
        listed[factors].append(shifts)

    for first, second in itertools.product(formulas, repeat=2):
        factors, shifts = signature(lambda point: apply(second, apply(first, point)))
        gaps = ([abs(p - q - round(p - q)) for p, q in zip(shifts, other)] for other in listed[factors])
        if not any(max(gap) <= Fraction("0.002") for gap in gaps):
            return False
    return True


def fits(lengths, angles, formula):
    return all(
        abs(shortest(lengths, angles, [turn(formula, vector)]) / shortest(lengths, angles, [vector]) - 1) <= 0.01
        for vector in [*AXES, (1, 1, 0), (1, 0, 1), (0, 1, 1)]
    )


def faults(lengths, angles, formulas, atoms, tolerance):
    """Yields how each report that the structure deserves would begin."""
    if not is_complete(tuple(formulas)):
        yield f"/dev/stdin:{FIRST_FORMULA_LINE}:1: the list of formulas is incomplete"

    for line, formula in enumerate(formulas, FIRST_FORMULA_LINE):
        if not fits(lengths, angles, formula):
            yield f"/dev/stdin:{line}:1: '{formula}' doesn't fit the cell"
            break

    sites = list(model(lengths, angles, formulas, atoms, tolerance))
    for row, (*_, occupancy) in enumerate(atoms, 1):
        if occupancy in ("?", ".") or Fraction(occupancy) > Fraction(1, 2):
            pairs = itertools.combinations([site[0] for site in sites if site[2] == row], 2)
            if any(distance(lengths, angles, one, other) < 0.1 for one, other in pairs):
                yield f"/dev/stdin:{FIRST_FORMULA_LINE + len(formulas) + row}:1: two sites of A{row} "
                break


def coordinate(rng):
    """Most are on or near a special position, where images meet."""
    special = rng.choice([0, 0, 1 / 2, 1 / 3, 2 / 3, 1 / 4, rng.random()]) + rng.randint(-2, 2)
    return f"{special + rng.choice([0, 0, 0.002, 0.02]) * rng.uniform(-1, 1):.{rng.choice([4, 6, 20])}f}"


def subgroup(rng, group):
    """Returns the formulas that a few of a group's give. Each puts this point in its own place."""
    point = (Fraction(1, 101), Fraction(10, 101), Fraction(37, 101))
    generators = rng.sample(group, rng.randint(1, 3))
    places = [point]
    for place in places:
        places += {wrap(apply(formula, place)) for formula in generators} - set(places)
    formulas = [formula for formula in group if wrap(apply(formula, point)) in places]
    return formulas if len(formulas) <= 48 else subgroup(rng, group)


def fitting_cell(rng, formulas):
    """Returns a random cell, averaged over the formulas so that they all fit it."""
    edges = [[rng.uniform(4, 20) if i == j else rng.uniform(-1.5, 1.5) for j in range(3)] for i in range(3)]

    def in_space(formula, axis):
        return [sum(n * edge[k] for n, edge in zip(turn(formula, AXES[axis]), edges)) for k in range(3)]

    def dot(i, j):
        return sum(p * q for f in formulas for p, q in zip(in_space(f, i), in_space(f, j))) / len(formulas)

    lengths = [math.sqrt(dot(i, i)) for i in range(3)]
    cosines = [dot(i, j) / lengths[i] / lengths[j] for i, j in [(1, 2), (0, 2), (0, 1)]]
    return [round(n, 3) for n in lengths], [round(math.degrees(math.acos(n)), 2) for n in cosines]


@functools.cache
def crystal(seed):
    """Returns a complete list of formulas, after the lengths and angles of a cell that it fits."""
    rng = random.Random(f"crystal {seed}")
    formulas = rng.choice([TRIGONAL, TRICLINIC, subgroup(rng, CUBIC), subgroup(rng, CUBIC)])
    return *fitting_cell(rng, formulas), formulas


def with_a_slip(rng, formulas):
    """Leaves out a formula, or changes a sign or a shift. Some slips leave the list complete."""
    row, axis = rng.randrange(len(formulas)), rng.randrange(3)
    parts = formulas[row].split(",")
    nudge = rng.choice("+-") + rng.choice(["0.0005", "0.001", "0.002", "0.00100000000000000001", "1/3", "7"])
    parts[axis] = rng.choice([parts[axis] + nudge, parts[axis] + nudge, f"-{parts[axis]}".replace("--", "")])
    changed = [] if row > 0 and rng.random() < 0.25 else [",".join(parts)]
    return formulas[:max(row, 1)] + changed + formulas[row + 1:]


class Model(unittest.TestCase):
    def compare(self, lengths, angles, formulas, atoms, tolerance):
        """Returns whether the structure was accepted."""
        text = cif_file(lengths, angles, formulas, atoms)
        status, output, errors = run("/dev/stdin", str(tolerance), text=text)
        if reports := tuple(faults(lengths, angles, formulas, atoms, tolerance)):
            self.assertEqual((status, output), (1, ""), text)
            self.assertTrue(errors.startswith(reports), f"{text}\n{errors}{reports}")
            return False

        self.assertEqual((status, errors), (0, ""), text)
        found = [
            ([Fraction(x), Fraction(y), Fraction(z)], label, int(row), int(formula_row))
            for _, x, y, z, _, label, row, _, formula_row in rows(output)
        ]
        self.assertEqual(found, list(model(lengths, angles, formulas, atoms, tolerance)), text)
        return True

    def test_made_up_structures(self):
        for seed in range(100):
            rng = random.Random(seed)
            lengths, angles, formulas = crystal(seed)
            atoms = [(*(coordinate(rng) for _ in range(3)), "0.5") for _ in range(4)]
            tolerance = rng.choice([0, 0.001, 0.05, 0.4])
            self.assertTrue(self.compare(lengths, angles, formulas, atoms, tolerance))

    def test_lists_with_a_slip(self):
        accepted = set()
        for seed in range(100):
            rng = random.Random(seed)
            lengths, angles, formulas = crystal(seed)
            accepted.add(self.compare(lengths, angles, with_a_slip(rng, formulas), [ATOM], 0.01))
        self.assertEqual(accepted, {True, False})

    def test_cells_with_a_slip(self):
        accepted = set()
        for seed in range(100):
            rng = random.Random(seed)
            lengths, angles, formulas = crystal(seed)
            parameters = lengths + angles
            parameters[seed % 6] *= 1 + rng.uniform(-0.025, 0.025)
            accepted.add(self.compare(parameters[:3], parameters[3:], formulas, [ATOM], 0.01))
        self.assertEqual(accepted, {True, False})

    def test_atoms_near_their_own_copies(self):
        accepted = set()
        for seed in range(100):
            rng = random.Random(seed)
            occupancies = ["1", "?", ".", "0.51", "0.5"]
            atoms = [(*(coordinate(rng) for _ in range(3)), rng.choice(occupancies)) for _ in range(2)]
            accepted.add(self.compare(*crystal(seed), atoms, rng.choice([0, 0.001, 0.01, 0.05, 0.09])))
        self.assertEqual(accepted, {True, False})

    def test_a_large_cell_and_its_output(self):
        # With 0 < x < y < z < 1/4, no formula of this group leaves an atom in place.
        rng = random.Random(0)
        atoms = [[str(n / 1000) for n in sorted(rng.sample(range(1, 250), 3))] + ["1"] for _ in range(500)]
        status, output, _ = run("/dev/stdin", text=cif_file([100] * 3, [90] * 3, CUBIC, atoms))
        self.assertEqual((status, len(rows(output))), (0, 500 * 192))

        status, again, _ = run("/dev/stdin", text=output)
        self.assertEqual(status, 0)
        self.assertTrue([row[1:4] for row in rows(again)] == [row[1:4] for row in rows(output)])
