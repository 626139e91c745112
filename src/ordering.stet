// Builds an ordered cell, which is one arrangement of a disordered structure.

import ./blocks { Block }
import ./copies { kept_copies }
import ./disorder { Choice, choose_groups, group_of }
import ./expansion { Expansion, Site, expand_block }
import ./formula { Formula, Point }
import ./images { Image, images_of, place }
import ./lattice { Tolerance }
import ./number { Measurement }
import ./problem { Problem }
import ./spacing { check_apart }
import ./symmetry { ListedFormula, read_symmetry }
import ./tokens { Value }

// What becomes of a listed atom's sites. One in a group keeps those from these rows of the
// formulas.
type Fate = unchanged | ordered(List<Size>)

pub fn order_block(block: Block, angstroms: F64, choices: [Choice]) -> Expansion fails Problem {
  var expansion = expand_block(block, angstroms)
  symmetry = read_symmetry(block)
  formulas = symmetry.map(listed => listed.formula)
  tolerance = Tolerance(expansion.cell.lattice, angstroms)

  groups = choose_groups(block.name, expansion.atoms, choices)
  copies = Map.of(groups, group => (group.name, kept_copies(group, formulas, tolerance.lattice)))
  fates = expansion.atoms.map(atom => {
    name = group_of(atom) else return Fate.unchanged
    is_kept = copies.get(name) else return Fate.ordered([])
    images = kept_images(atom.point, formulas, is_kept, tolerance)
    check_apart(atom, images, tolerance.lattice)
    Fate.ordered(images.map(image => symmetry[image.formula].row))
  })

  expansion.sites = ordered_sites(take expansion.sites, fates)

  // The writer spells a site's occupancy as its atom does.
  for edit atom in expansion.atoms {
    if group_of(atom) is not none {
      atom.occupancy = Value { text: "1", kind: :given, location: atom.location }
    }
  }

  expansion
}

// Returns the images that the kept copies of an atom have, or were merged into.
fn kept_images(
  point: Point,
  formulas: [Formula],
  is_kept: [Bool],
  tolerance: Tolerance,
) -> List<Image> {
  require is_kept.size == formulas.size

  images = images_of(point, formulas, tolerance)
  var needed = Set<Size>()
  for index, formula in formulas {
    if not is_kept[index] { continue }
    if images.any(image => image.formula == index) {
      needed.add(index)
    } else {
      position = place(point, formula)
      merged = images.first_where(image => tolerance.covers(image.position, position))
        else panic("a position that has no image was merged into one")
      needed.add(merged.formula)
    }
  }

  images.filter(image => needed.has(image.formula))
}

fn ordered_sites(take sites: List<Site>, fates: [Fate]) -> List<Site> {
  sites.retain(site => {
    match fate_of(site, fates) {
      :unchanged => true
      :ordered(formula_rows) => formula_rows.has(site.origin.formula_row)
    }
  })

  for edit site in sites {
    if fate_of(site, fates) is :ordered(_) {
      site.occupancy = Measurement { value: 1.0, uncertainty: none }
    }
  }

  sites
}

fn fate_of(site: Site, fates: [Fate]) -> read Fate {
  from fates

  fates.get(site.origin.row - 1) else panic("a site's origin is a listed atom")
}
