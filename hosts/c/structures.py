"""Makes up structures, and writes them as CIF."""

import functools
import math
import random
import re
from dataclasses import dataclass
from fractions import Fraction

from caller import sample

CUBIC = sample("salt").split("_as_xyz\n")[1].split()
TRIGONAL = [formula.replace(" ", "") for formula in re.findall(r"'(.*,.*)'", sample("quartz"))]
TRICLINIC = [formula for formula in CUBIC if formula.replace("+1/2", "") in ("x,y,z", "-x,-y,-z")]
COLUMNS = "loop_ _atom_site_label _atom_site_fract_x _atom_site_fract_y _atom_site_fract_z"
DISORDER_COLUMNS = "_atom_site_disorder_assembly _atom_site_disorder_group"
FIRST_FORMULA_LINE = 9
ORIGIN, AXES = (0, 0, 0), [(1, 0, 0), (0, 1, 0), (0, 0, 1)]


@dataclass(frozen=True)
class Crystal:
    """A cell, and the formulas that are listed for it."""

    lengths: list[float]
    angles: list[float]
    formulas: list[str]

    def line_of_atom(self, row):
        return FIRST_FORMULA_LINE + len(self.formulas) + row


@dataclass(frozen=True)
class Atom:
    """A listed atom, as its file spells it. It has no assembly or group if the file has no such columns."""

    place: tuple[str, str, str]
    occupancy: str
    assembly: str | None = None
    group: str | None = None


def cube(edge):
    return Crystal([edge] * 3, [90] * 3, CUBIC)


def cif_file(crystal, atoms):
    """The atom in row N has the label AN."""
    has_groups = any(atom.group for atom in atoms)
    tags = f"{COLUMNS} _atom_site_occupancy" + (f" {DISORDER_COLUMNS}" if has_groups else "")

    lines = ["data_made_up"]
    lines += [f"_cell_length_{name} {n}" for name, n in zip("abc", crystal.lengths)]
    lines += [f"_cell_angle_{name} {n}" for name, n in zip(["alpha", "beta", "gamma"], crystal.angles)]
    lines += ["loop_ _space_group_symop_operation_xyz", *crystal.formulas, tags]
    for row, atom in enumerate(atoms, 1):
        disorder = [atom.assembly, atom.group] if has_groups else []
        lines.append(" ".join([f"A{row}", *atom.place, atom.occupancy, *disorder]))
    return "\n".join(lines)


@functools.cache
def apply(formula, point):
    """A formula is already Python, once its numbers are fractions."""
    names = dict(zip("xyz", map(Fraction, point)), Fraction=Fraction)
    return eval(re.sub(r"([\d.]+)", r"Fraction('\1')", formula), names)


def wrap(point):
    return tuple(part % 1 for part in point)


def turn(formula, vector):
    return [end - start for start, end in zip(apply(formula, ORIGIN), apply(formula, vector))]


def coordinate(rng):
    """Most are on or near a special position, where images meet."""
    special = rng.choice([0, 0, 1 / 2, 1 / 3, 2 / 3, 1 / 4, rng.random()]) + rng.randint(-2, 2)
    return f"{special + rng.choice([0, 0, 0.002, 0.02]) * rng.uniform(-1, 1):.{rng.choice([4, 6, 20])}f}"


def subgroup(rng, group):
    """Returns the formulas that a few of a group's give. Each puts this point in its own place."""
    point = (Fraction(1, 101), Fraction(10, 101), Fraction(37, 101))
    generators = rng.sample(group, rng.randint(1, 3))
    places = [point]
    for place in places:
        places += {wrap(apply(formula, place)) for formula in generators} - set(places)
    formulas = [formula for formula in group if wrap(apply(formula, point)) in places]
    return formulas if len(formulas) <= 48 else subgroup(rng, group)


def fitting_cell(rng, formulas):
    """Returns a random cell, averaged over the formulas so that they all fit it."""
    edges = [[rng.uniform(4, 20) if i == j else rng.uniform(-1.5, 1.5) for j in range(3)] for i in range(3)]

    def in_space(formula, axis):
        return [sum(n * edge[k] for n, edge in zip(turn(formula, AXES[axis]), edges)) for k in range(3)]

    def dot(i, j):
        return sum(p * q for f in formulas for p, q in zip(in_space(f, i), in_space(f, j))) / len(formulas)

    lengths = [math.sqrt(dot(i, i)) for i in range(3)]
    cosines = [dot(i, j) / lengths[i] / lengths[j] for i, j in [(1, 2), (0, 2), (0, 1)]]
    return [round(n, 3) for n in lengths], [round(math.degrees(math.acos(n)), 2) for n in cosines]


@functools.cache
def made_up_crystal(seed):
    """Returns a complete list of formulas, in a cell that it fits."""
    rng = random.Random(f"crystal {seed}")
    formulas = rng.choice([TRIGONAL, TRICLINIC, subgroup(rng, CUBIC), subgroup(rng, CUBIC)])
    return Crystal(*fitting_cell(rng, formulas), formulas)


def large_cell_atoms():
    """Returns 500 atoms. With 0 < x < y < z < 1/4, no formula of CUBIC leaves one in place."""
    rng = random.Random(0)
    thousandths = (sorted(rng.sample(range(1, 250), 3)) for _ in range(500))
    return [Atom(tuple(str(n / 1000) for n in place), "1") for place in thousandths]
