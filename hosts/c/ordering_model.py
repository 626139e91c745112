"""A slow, plain model of the ordered cell, from the rules in NOTES.md."""

import itertools
from dataclasses import dataclass
from decimal import Decimal
from fractions import Fraction

from model import (
    at_atom, complete_sites, crowding_report, distance, faults, is_crowded, is_over_half, occupancy_of, place_under,
)
from structures import Atom

NO_GROUP = ("?", ".", "0")


class Refused(Exception):
    """Its arguments are the ways that the report may begin."""


@dataclass
class Group:
    assembly: str
    name: str
    atoms_by_row: dict[int, Atom]

    def share(self):
        return sum(map(occupancy_of, self.atoms_by_row.values())) / len(self.atoms_by_row)


def kept_sites(crystal, atoms, tolerance, keep):
    """Returns the sites that are kept from groups. `keep` has pairs of an assembly and a group."""
    sites = complete_sites(crystal, atoms, tolerance)
    assemblies = assemblies_of(atoms)
    reports = [*faults(crystal, atoms, tolerance), *absence_reports(assemblies, keep)]

    kept = set()
    for groups in assemblies.values():
        chosen = choose(groups, keep)
        if not chosen:
            reports.append(ambiguity_report(crystal, groups))
        for group in chosen:
            kept.update(sites_of_group(crystal, group, sites, tolerance))

    rows = {site.row for site in kept}
    reports += [crowding_report(crystal, row) for row in rows if is_crowded(crystal, kept, row)]

    # An overlap is only reported if nothing else is wrong.
    reports = reports or [overlap_report(crystal, *pair) for pair in overlaps(crystal, atoms, sites, kept)]
    if reports:
        raise Refused(*reports)
    return kept


def assemblies_of(atoms):
    """Returns each assembly's groups, in the order of their first atoms."""
    assemblies = {}
    for row, atom in enumerate(atoms, 1):
        if atom.group not in NO_GROUP:
            assembly = atom.assembly.replace("?", ".")
            groups = assemblies.setdefault(assembly, {})
            groups.setdefault(atom.group, Group(assembly, atom.group, {})).atoms_by_row[row] = atom
    return {assembly: list(groups.values()) for assembly, groups in assemblies.items()}


def choose(groups, keep):
    """Returns the groups to keep of one assembly, or none if the caller has to say."""
    if named := [group for group in groups if (group.assembly, group.name) in keep]:
        return named

    may_be_unrelated = len(groups) > 1 and any(group.assembly == "." and group.name.startswith("-") for group in groups)
    if may_be_unrelated or sum(group.share() for group in groups) > Fraction("1.05"):
        return []
    return [max(groups, key=Group.share)]


def sites_of_group(crystal, group, sites, tolerance):
    if not group.name.startswith("-"):
        return [site for site in sites if site.row in group.atoms_by_row]

    return [
        next(site for site in sites if site.row == row and distance(crystal, site.place, place) <= tolerance)
        for copy in copies_apart(crystal, group)
        for row, place in copy.items()
    ]


def copies_apart(crystal, group):
    """Yields the places, by row, of each copy that's at least 1.5 Å from every earlier one that's kept."""
    taken = []
    for formula in crystal.formulas:
        copy = {row: place_under(formula, atom) for row, atom in group.atoms_by_row.items()}
        if all(distance(crystal, one, other) >= 1.5 for one in copy.values() for other in taken):
            taken += copy.values()
            yield copy


def overlaps(crystal, atoms, sites, kept):
    """Yields each kept site with each other, more than half occupied, that's less than 0.5 Å from it."""
    ungrouped = {row for row, atom in enumerate(atoms, 1) if atom.group in NO_GROUP and is_over_half(atom)}
    full = kept | {site for site in sites if site.row in ungrouped}
    for one, other in itertools.product(kept, full):
        if one != other and distance(crystal, one.place, other.place) < 0.5:
            yield one, other


def absence_reports(assemblies, keep):
    for assembly, name in keep:
        if not any(group.name == name for group in assemblies.get(assembly, [])):
            yield f"/dev/stdin: can't keep {assembly}={name},"


def ambiguity_report(crystal, groups):
    first_row = min(min(group.atoms_by_row) for group in groups)
    names = ", ".join(group.name for group in groups)
    return f"{at_atom(crystal, first_row)} the groups of assembly {groups[0].assembly} ({names})"


def overlap_report(crystal, one, other):
    earlier, later = sorted([one.row, other.row])
    length = Decimal(f"{distance(crystal, one.place, other.place):.4g}")
    return f"{at_atom(crystal, later)} ordering would leave a site of A{later} only {length:f} Å from one of A{earlier},"
