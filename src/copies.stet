// Chooses among the copies that the symmetry formulas make of a disorder group.

import ./disorder { Group }
import ./formula { Formula, Point }
import ./grid { Grid, are_near }
import ./images { exact_place, place }
import ./lattice { Lattice, rounding }
import ./position { Position }

// Copies that are at most this many ångströms apart clash. Exactly 1.5 doesn't.
const clash_limit = 1.5 * (1.0 - rounding)

// The other claims use this limit, so they'd hold of any other.
claim 1.499_999_999_99 < clash_limit < 1.5

spec fn is_in_copy(position: Position, points: [Point], formula: Formula) -> Bool {
  opaque

  any point in points { exact_place(point, formula) == position }
}

// Says whether any position of one formula's copy is within the limit of one of the other's.
spec fn copies_clash(points: [Point], one: Formula, other: Formula, lattice: Lattice) -> Bool {
  opaque

  any first: Position {
    any second: Position {
      is_in_copy(first, points, one)
        and is_in_copy(second, points, other)
        and are_near(lattice, clash_limit, first, second)
    }
  }
}

// Says for each formula whether its copy of the group is kept.
pub fn kept_copies(group: Group, formulas: [Formula], lattice: Lattice) -> List<Bool> {
  claim result.size == formulas.size
  claim if not formulas.is_empty() { result[0] }
  claim if group.name.group.starts_with("-") {
    result == copies_apart(group.atoms.map(atom => atom.point), formulas, lattice)
  } else {
    every is_kept in result { is_kept }
  }

  if not group.name.group.starts_with("-") { return List.filled(formulas.size, true) }
  copies_apart(group.atoms.map(atom => atom.point), formulas, lattice)
}

fn copies_apart(points: [Point], formulas: [Formula], lattice: Lattice) -> List<Bool> {
  // **Whole copies.** A copy is left out just when it clashes with an earlier one that's kept.
  claim result.size == formulas.size
  claim every later in 0..formulas.size {
    result[later] == not any earlier in 0..later {
      result[earlier] and copies_clash(points, formulas[earlier], formulas[later], lattice)
    }
  }

  var kept = List<Bool>(), taken = Grid(lattice, clash_limit)
  for index, formula in formulas {
    invariant identical(taken.lattice, lattice) and identical(taken.angstroms, clash_limit)
    invariant every position: Position {
      taken.holds(position)
        == any done in 0..index { kept[done] and is_in_copy(position, points, formulas[done]) }
    }

    positions = points.map(point => place(point, formula))
    prove every position: Position {
      positions.has(position) == is_in_copy(position, points, formula)
    }

    is_clear = not positions.any(position => taken.has_near(position))
    prove is_clear == not any earlier in 0..index {
      kept[earlier] and copies_clash(points, formulas[earlier], formula, lattice)
    }

    if is_clear { taken.add_all(positions) }
    kept.push(is_clear)
  }

  kept
}
