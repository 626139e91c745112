// Builds the complete cell of atoms that a data block describes.

import ./atoms { Atom, read_atoms }
import ./blocks { Block }
import ./cell { Cell, read_cell }
import ./formula { Part }
import ./images { images_of }
import ./lattice { Tolerance }
import ./number { Measurement, read_measurement }
import ./position { in_edges }
import ./problem { Problem }
import ./symmetry { read_symmetry }

// The listed atom that a site came from, and the formula that put it there.
pub data Origin {
  label: Text,
  // The listed atom's row in its table, from 1. Unlike a label, it's never shared.
  row: Size,
  // The formula as the file spelled it.
  formula: Text,
  // The formula's row in its table, from 1. It's 0 for an 'x, y, z' that the file leaves out.
  formula_row: Size,
}

// One atom of the complete cell.
pub data Site {
  // The listed atom's label and a count, as in O1_3. No two sites have the same one.
  label: Text,
  type_symbol: Text?,
  // This is none if the file doesn't give one. CIF's default is 1.
  occupancy: Measurement?,
  // Fractions of the edges a, b and c. Each is at least 0 and less than 1.
  position: [Measurement; 3],
  origin: Origin,
}

// `atoms` are those that the block lists.
pub data Expansion { name: Text, cell: Cell, atoms: List<Atom>, sites: List<Site> }

pub fn expand_block(block: Block, angstroms: F64) -> Expansion fails Problem {
  atoms = read_atoms(block)
  cell = read_cell(block)
  symmetry = read_symmetry(block)
  formulas = symmetry.map(listed => listed.formula)
  tolerance = Tolerance(cell.lattice, angstroms)

  // The count goes by label and not by atom, since some files give several atoms one label.
  var sites = List<Site>(), label_counts = Map<Text, Int>()
  for index, atom in atoms {
    type_symbol = if atom.type_symbol is some(value) and value.kind is :given {
      value.text
    } else {
      none
    }

    occupancy = if atom.occupancy is some(value) { read_measurement(value) } else { none }

    for image in images_of(atom.point, formulas, tolerance) {
      listed = symmetry[image.formula]
      [x, y, z] = listed.formula.parts
      position = [
        Measurement { value: in_edges(image.position[0]), uncertainty: uncertainty_of(atom, x) },
        Measurement { value: in_edges(image.position[1]), uncertainty: uncertainty_of(atom, y) },
        Measurement { value: in_edges(image.position[2]), uncertainty: uncertainty_of(atom, z) },
      ]

      edit count = label_counts.get_or_insert(atom.label, 0)
      count += 1
      origin = Origin {
        label: atom.label,
        row: index + 1,
        formula: listed.text,
        formula_row: listed.row,
      }

      sites.push(Site { label: "{atom.label}_{count}", type_symbol, occupancy, position, origin })
    }
  }

  Expansion { name: block.name, cell, atoms, sites }
}

// CIF doesn't say how an atom's coordinates are correlated, so they're taken as independent.
fn uncertainty_of(atom: Atom, part: Part) -> F64? {
  var total: F64? = none
  for axis, factor in part.factors {
    if factor != 0 and atom.uncertainties[axis] is some(uncertainty) {
      total = (total else 0.0).hypot(F64(factor) * uncertainty)
    }
  }

  if total is some(amount) and not amount.is_finite() {
    fail Problem.at(
      atom.location,
      :bad_number,
      "{atom.label}'s uncertainty is too large for a double",
    )
  }

  total
}
