// Builds the complete cell of atoms that a data block describes.

import ./atoms { Atom, read_atoms }
import ./blocks { Block }
import ./cell { Cell, read_cell }
import ./centering { check_centering }
import ./disorder { has_group }
import ./fit { all_fit, check_fit }
import ./formula { Formula, Part }
import ./completeness { check_complete, is_complete }
import ./images { exact_place, images_of }
import ./lattice { Lattice, Tolerance }
import ./number { Measurement, read_measurement }
import ./position { Position, in_edges }
import ./problem { Problem }
import ./spacing { check_spacing, crowding_limit, is_listed_as_at_most_half }
import ./symmetry { ListedFormula, read_symmetry }
import ./tokens { given_text }

// The listed atom that a site came from, and the formula that put it there.
pub data Origin {
  label: Text,
  // The listed atom's row in its table, from 1. Unlike a label, it's never shared.
  row: Size,
  // The formula as the file spelled it.
  formula: Text,
  // The formula's row in its table, from 1. It's 0 for an 'x, y, z' that the file leaves out.
  formula_row: Size,
}

// One atom of a cell.
pub data Site {
  // The listed atom's label and a count, as in O1_3. No two sites have the same one.
  label: Text,
  type_symbol: Text?,
  // This is none if the file doesn't give one. CIF's default is 1.
  occupancy: Measurement?,
  // Fractions of the edges a, b and c. Each is at least 0 and less than 1.
  position: [Measurement; 3],
  origin: Origin,
  // These tell alternative positions apart. Each is none if it's absent, `?` or `.`.
  disorder_assembly: Text?,
  disorder_group: Text?,
}

// Returns the site's item of a list that has one for each listed atom.
pub fn Site.look_up<T>(self, items: [T]) -> read T {
  from items

  items.get(@origin.row - 1) else panic("a site's origin is a listed atom")
}

// A complete or an ordered cell. In both, `atoms` and `symmetry` are just as the block lists them.
pub data Expansion {
  name: Text,
  cell: Cell,
  atoms: List<Atom>,
  symmetry: List<ListedFormula>,
  tolerance: Tolerance,
  sites: List<Site>,
  is_ordered: Bool = false,
}

// Returns true if ordering has made the atom's sites full, so that its listed occupancy doesn't
// apply to them.
pub fn Expansion.has_filled(self, atom: Atom) -> Bool { @is_ordered and has_group(atom) }

pub fn expand_block(block: Block, angstroms: F64) -> Expansion fails Problem {
  // **A complete list.**
  claim if succeeds { is_complete(read_symmetry(block)) }

  // **A list that fits.**
  claim if succeeds { all_fit(read_symmetry(block), read_cell(block).lattice) }

  // An ordered cell and a rounded one are worked out from these.
  claim if succeeds {
    identical(result.atoms, read_atoms(block))
      and identical(result.cell, read_cell(block))
      and identical(result.symmetry, read_symmetry(block))
      and identical(result.tolerance, Tolerance(read_cell(block).lattice, angstroms))
      and result.name == block.name
  }

  // A site belongs to one listed atom, so none can stand in for another atom's.
  claim if succeeds {
    every site in result.sites { 1 <= site.origin.row <= read_atoms(block).size }
  }

  // **One cell.**
  claim if succeeds {
    every site in result.sites {
      every coordinate in site.position { 0.0 <= coordinate.value < 1.0 }
    }
  }

  claim if succeeds {
    every index, atom in read_atoms(block) {
      are_all_images(
        sites_from(result.sites, index + 1),
        atom,
        read_symmetry(block),
        read_cell(block).lattice,
        angstroms,
      )
    }
  }

  atoms = read_atoms(block)
  cell = read_cell(block)
  symmetry = read_symmetry(block)
  formulas = symmetry.map(listed => listed.formula)
  tolerance = Tolerance(cell.lattice, angstroms)
  check_complete(symmetry)
  check_fit(symmetry, cell.lattice)
  check_centering(block, symmetry)

  // The count goes by label and not by atom, since some files give several atoms one label.
  var sites = List<Site>(), label_counts = Map<Text, Int>()
  for index, atom in atoms {
    invariant every site in sites { 1 <= site.origin.row <= index }
    invariant every done in 0..index {
      are_all_images(sites_from(sites, done + 1), atoms[done], symmetry, cell.lattice, angstroms)
    }

    edit count = label_counts.get_or_insert(atom.label, 0)
    added = expand_atom(atom, index + 1, symmetry, formulas, tolerance, edit count)

    // The earlier atoms' sites are left as they were.
    prove every done in 0..index {
      identical(sites_from(sites + added, done + 1), sites_from(sites, done + 1))
    } by {
      other_rows_add_nothing(sites, added, done + 1)
    }

    sites.append(added)
  }

  Expansion { name: block.name, cell, atoms, symmetry, tolerance, sites }
}

// Returns the sites of the listed atom in `row`. `count` is how many sites have had its label.
fn expand_atom(
  atom: Atom,
  row: Size,
  symmetry: [ListedFormula],
  formulas: [Formula],
  tolerance: Tolerance,
  edit count: Int,
) -> List<Site> {
  proved require not symmetry.is_empty() and formulas == symmetry.map(listed => listed.formula)
  proved require every later in 0..symmetry.size {
    every earlier in 0..later { symmetry[earlier].row != symmetry[later].row }
  }

  claim if succeeds {
    every site in result { site.origin.row == row }
  }

  claim if succeeds {
    every site in result {
      every coordinate in site.position { 0.0 <= coordinate.value < 1.0 }
    }
  }

  claim if succeeds {
    are_all_images(result, atom, symmetry, tolerance.lattice, tolerance.angstroms)
  }

  type_symbol = given_text(atom.type_symbol)
  disorder_assembly = given_text(atom.disorder_assembly)
  disorder_group = given_text(atom.disorder_group)
  occupancy = if atom.occupancy is some(value) { read_measurement(value) } else { none }

  images = images_of(atom.point, formulas, tolerance)
  check_spacing(atom, images, tolerance.lattice)

  var sites = List<Site>()
  for index, image in images {
    invariant sites.size == index
    invariant every done, site in sites {
      site.origin.row == row
        and site.origin.label == atom.label
        and site.origin.formula_row == symmetry[images[done].formula].row
        and site.origin.formula == symmetry[images[done].formula].text
        and every axis in 0..3 {
          identical(site.position[axis].value, in_edges(images[done].position[axis]))
        }
    }

    listed = symmetry[image.formula]
    [x, y, z] = listed.formula.parts
    position = [
      Measurement { value: in_edges(image.position[0]), uncertainty: uncertainty_of(atom, x) },
      Measurement { value: in_edges(image.position[1]), uncertainty: uncertainty_of(atom, y) },
      Measurement { value: in_edges(image.position[2]), uncertainty: uncertainty_of(atom, z) },
    ]

    count += 1
    origin = Origin { label: atom.label, row, formula: listed.text, formula_row: listed.row }
    sites.push(Site {
      label: "{atom.label}_{count}",
      type_symbol,
      occupancy,
      position,
      origin,
      disorder_assembly,
      disorder_group,
    })
  }

  prove every index, site in sites { site.steps(atom, symmetry) == images[index].position }
  prove none_is_lost(sites, atom, symmetry, tolerance.lattice, tolerance.angstroms)
  sites
}

// CIF doesn't say how an atom's coordinates are correlated, so they're taken as independent.
fn uncertainty_of(atom: Atom, part: Part) -> F64? {
  var total: F64? = none
  for axis, factor in part.factors {
    if factor != 0 and atom.uncertainties[axis] is some(uncertainty) {
      total = (total else 0.0).hypot(F64(factor) * uncertainty)
    }
  }

  if total is some(amount) and not amount.is_finite() {
    fail Problem.at(
      atom.location,
      :bad_number,
      "{atom.label}'s uncertainty is too large for a double",
    )
  }

  total
}

// The sites that name the listed atom in `row` as their origin.
spec fn sites_from(sites: [Site], row: Int) -> [Site] {
  sites.filter(site => site.origin.row == row)
}

proof fn other_rows_add_nothing(sites: [Site], added: [Site], row: Int) {
  require every site in added { site.origin.row != row }
  claim identical(sites_from(sites + added, row), sites_from(sites, row))
}

// Says whether these sites are just the ones that a listed atom should have.
spec fn are_all_images(
  sites: [Site],
  atom: Atom,
  symmetry: [ListedFormula],
  lattice: Lattice,
  angstroms: F64,
) -> Bool {
  opaque

  are_in_place(sites, atom, symmetry)
    and none_is_lost(sites, atom, symmetry, lattice, angstroms)
    and none_is_doubled(sites, atom, symmetry, lattice, angstroms)
    and none_is_crowded(sites, atom, symmetry, lattice)
}

// **Exact formulas.** Each site is where its origin says. The first comes from the first formula,
// which leaves the atom where it's listed.
spec fn are_in_place(sites: [Site], atom: Atom, symmetry: [ListedFormula]) -> Bool {
  opaque

  sites.first() is some(first)
    and symmetry.first()?.row == first.origin.formula_row
    and every site in sites {
      site.origin.label == atom.label
        and (any listed in symmetry {
          listed.row == site.origin.formula_row and listed.text == site.origin.formula
        })
        and every axis in 0..3 {
          identical(site.position[axis].value, F64(site.steps(atom, symmetry)[axis]) / 1e15)
        }
    }
}

// **No atom is lost.**
spec fn none_is_lost(
  sites: [Site],
  atom: Atom,
  symmetry: [ListedFormula],
  lattice: Lattice,
  angstroms: F64,
) -> Bool {
  opaque

  every listed in symmetry {
    any site in sites {
      site.origin.formula_row == listed.row
        or lattice.are_within(
          angstroms,
          site.steps(atom, symmetry),
          exact_place(atom.point, listed.formula),
        )
    }
  }
}

// **No atom is doubled.**
spec fn none_is_doubled(
  sites: [Site],
  atom: Atom,
  symmetry: [ListedFormula],
  lattice: Lattice,
  angstroms: F64,
) -> Bool {
  opaque

  every later in 0..sites.size {
    every earlier in 0..later {
      not lattice.are_within(
        angstroms,
        sites[earlier].steps(atom, symmetry),
        sites[later].steps(atom, symmetry),
      )
    }
  }
}

// **No atom is crowded.**
spec fn none_is_crowded(
  sites: [Site],
  atom: Atom,
  symmetry: [ListedFormula],
  lattice: Lattice,
) -> Bool {
  opaque

  is_listed_as_at_most_half(atom)
    or (none_is_doubled(sites, atom, symmetry, lattice, crowding_limit)
      and not lattice.shortest_repeat() <= crowding_limit)
}

// Where the formula that the site names puts the atom.
spec fn Site.steps(self, atom: Atom, symmetry: [ListedFormula]) -> Position {
  opaque

  listed = symmetry.first_where(each => each.row == @origin.formula_row) else return [0, 0, 0]
  exact_place(atom.point, listed.formula)
}
