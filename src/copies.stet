// Chooses among the copies that the symmetry formulas make of a disorder group.

import ./disorder { Group }
import ./formula { Formula, Point }
import ./grid { Grid }
import ./images { place }
import ./lattice { Lattice, rounding }

// Copies that are at most this many ångströms apart overlap. Exactly 1.5 doesn't.
const too_near = 1.5 * (1.0 - rounding)

// Says for each formula whether its copy of the group is kept.
pub fn kept_copies(group: Group, formulas: [Formula], lattice: Lattice) -> List<Bool> {
  if not group.name.group.starts_with("-") { return List.filled(formulas.size, true) }
  copies_apart(group.atoms.map(atom => atom.point), formulas, lattice)
}

fn copies_apart(points: [Point], formulas: [Formula], lattice: Lattice) -> List<Bool> {
  var kept = List<Bool>(), taken = Grid(lattice, too_near)
  for formula in formulas {
    positions = points.map(point => place(point, formula))
    is_clear = not positions.any(position => taken.has_near(position))
    if is_clear {
      for position in positions { taken.add(position) }
    }

    kept.push(is_clear)
  }

  kept
}
