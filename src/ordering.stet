// Builds an ordered cell, which is one arrangement of a disordered structure.

import ./atoms { Atom }
import ./blocks { Block }
import ./copies { kept_copies }
import ./disorder { Choice, choose_groups, group_of }
import ./expansion { Expansion, Site, expand_block }
import ./formula { Formula, Point }
import ./images { Image, exact_place, images_of, place }
import ./lattice { Tolerance }
import ./number { Measurement }
import ./overlap { check_overlap, none_overlaps }
import ./problem { Problem }
import ./spacing { are_apart, check_apart }

// What becomes of a listed atom's sites. One in a group keeps those from these rows of the
// formulas.
type Fate = unchanged | ordered(List<Size>)

pub fn order_block(block: Block, angstroms: F64, choices: [Choice]) -> Expansion fails Problem {
  // **Ordering only leaves sites out.**
  claim if succeeds {
    expand_block(block, angstroms) returns complete
      and fates_in(complete, choices) returns fates
      and identical(result.sites, after_fates(complete.sites, fates))
  }

  // No site of an atom in no group is lost or changed.
  claim if succeeds {
    expand_block(block, angstroms) returns complete and every site in complete.sites {
      if complete.atoms.get(site.origin.row - 1) is some(atom) and group_of(atom) is none {
        any kept in result.sites { identical(kept, site) }
      }
    }
  }

  // The atoms stay as they're listed, and the sites of each that's in a group are full.
  claim if succeeds {
    expand_block(block, angstroms) returns complete and identical(result.atoms, complete.atoms)
  }

  claim if succeeds {
    every site in result.sites {
      if result.atoms.get(site.origin.row - 1) is some(atom) and group_of(atom) is not none {
        result.has_filled(atom) and site.occupancy is some(occupancy) and occupancy.value == 1.0
      }
    }
  }

  // **No full atoms overlap.**
  claim if succeeds {
    expand_block(block, angstroms) returns complete
      and none_overlaps(result.sites, complete.atoms, complete.cell.lattice)
  }

  var expansion = expand_block(block, angstroms)
  fates = fates_in(expansion, choices)
  expansion.sites = ordered_sites(take expansion.sites, fates)
  expansion.is_ordered = true
  check_overlap(expansion.sites, expansion.atoms, expansion.cell.lattice)
  expansion
}

// Returns the fate of each atom that the block lists.
fn fates_in(complete: Expansion, choices: [Choice]) -> List<Fate> fails Problem {
  proved require not complete.symmetry.is_empty()
  claim if succeeds {
    result.size == complete.atoms.size and every index, atom in complete.atoms {
      (result[index] is :unchanged) == (group_of(atom) is none)
    }
  }

  // An atom in a group keeps some sites just when that group is chosen.
  claim if succeeds {
    choose_groups(complete.name, complete.atoms, choices) returns chosen
      and every index, atom in complete.atoms {
        if result[index] is :ordered(rows) {
          rows.is_empty() == not any group in chosen { group_of(atom) == some(group.name) }
        }
      }
  }

  symmetry = complete.symmetry
  tolerance = complete.tolerance
  formulas = symmetry.map(listed => listed.formula)
  groups = choose_groups(complete.name, complete.atoms, choices)
  copies = Map.of(groups, group => (group.name, kept_copies(group, formulas, tolerance.lattice)))
  prove every group in groups { copies.has(group.name) }
  prove every name, is_kept in copies {
    is_kept.size == formulas.size and is_kept[0] and any group in groups { group.name == name }
  }

  complete.atoms.map(atom => {
    name = group_of(atom) else return Fate.unchanged
    is_kept = copies.get(name) else return Fate.ordered([])
    images = kept_images(atom, formulas, is_kept, tolerance)
    prove not images.is_empty()
    Fate.ordered(images.map(image => symmetry[image.formula].row))
  })
}

// Returns the images that the kept copies of an atom have, or were merged into.
fn kept_images(
  atom: Atom,
  formulas: [Formula],
  is_kept: [Bool],
  tolerance: Tolerance,
) -> List<Image> fails Problem {
  require is_kept.size == formulas.size

  // **Whole copies.** Each kept copy has a site, which is its own if it has one.
  claim if succeeds {
    every index, formula in formulas {
      if is_kept[index] {
        any image in result { stands_for(image, atom.point, index, formula, tolerance) }
      }
    }
  }

  claim if succeeds {
    every image in images_of(atom.point, formulas, tolerance) {
      if is_kept[image.formula] { result.has(image) }
    }
  }

  claim if succeeds and is_kept.first() == some(true) { not result.is_empty() }

  // No other site is kept.
  claim if succeeds {
    every image in result {
      image.formula < formulas.size and any index, formula in formulas {
        is_kept[index] and stands_for(image, atom.point, index, formula, tolerance)
      }
    }
  }

  // **No atom is crowded.**
  claim if succeeds { are_apart(result, tolerance.lattice) }

  images = images_of(atom.point, formulas, tolerance)
  var needed = Set<Size>()
  for index, formula in formulas {
    invariant every done in 0..index {
      if is_kept[done] {
        any image in images {
          needed.has(image.formula)
            and stands_for(image, atom.point, done, formulas[done], tolerance)
        }
      }
    }

    invariant every image in images {
      if image.formula < index and is_kept[image.formula] { needed.has(image.formula) }
    }

    invariant every image in images {
      if needed.has(image.formula) {
        any done in 0..index {
          is_kept[done] and stands_for(image, atom.point, done, formulas[done], tolerance)
        }
      }
    }

    if not is_kept[index] { continue }
    if images.any(image => image.formula == index) {
      needed.add(index)
    } else {
      position = place(atom.point, formula)
      merged = images.first_where(image => tolerance.covers(image.position, position))
        else panic("a position that has no image was merged into one")
      needed.add(merged.formula)
    }
  }

  kept = images.filter(image => needed.has(image.formula))
  check_apart(atom, kept, tolerance.lattice)
  kept
}

// Says whether the image is from the formula at `index`, or is within the tolerance of its
// position.
spec fn stands_for(
  image: Image,
  point: Point,
  index: Int,
  formula: Formula,
  tolerance: Tolerance,
) -> Bool {
  image.formula == index
    or tolerance.lattice.are_within(
      tolerance.angstroms,
      image.position,
      exact_place(point, formula),
    )
}

// The sites that are kept, in their order, with an occupancy of 1 for those in a group.
spec fn after_fates(sites: [Site], fates: [Fate]) -> [Site] {
  sites
    .filter(site => {
      not (fates.get(site.origin.row - 1) is some(:ordered(rows))
        and not rows.has(site.origin.formula_row))
    })
    .map(site => {
      if fates.get(site.origin.row - 1) is some(:ordered(_)) {
        Site { ..site, occupancy: Measurement { value: 1.0, uncertainty: none } }
      } else {
        site
      }
    })
}

fn ordered_sites(take sites: List<Site>, fates: [Fate]) -> List<Site> {
  claim identical(result, after_fates(old sites, fates))

  sites.retain(site => {
    match site.look_up(fates) {
      :unchanged => true
      :ordered(formula_rows) => formula_rows.has(site.origin.formula_row)
    }
  })

  for edit site in sites {
    if site.look_up(fates) is :ordered(_) {
      site.occupancy = Measurement { value: 1.0, uncertainty: none }
    }
  }

  sites
}
