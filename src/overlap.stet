// Checks that ordering doesn't put fully occupied atoms on top of each other.

import ./atoms { Atom }
import ./disorder { group_of, has_group }
import ./expansion { Site }
import ./grid { Grid, are_near }
import ./lattice { Lattice, in_angstroms, rounding }
import ./position { Position, in_steps, steps_of }
import ./problem { Problem }
import ./spacing { is_at_most_half_occupied, is_listed_as_at_most_half, short_repeat_problem }

// Sites that are at most this many ångströms apart overlap. Exactly 0.5 doesn't.
const overlap_limit = 0.5 * (1.0 - rounding)

// The other claims use this limit, so they'd hold of any other.
claim 0.499_999_999_999 < overlap_limit < 0.5

spec fn place_of(site: Site) -> Position {
  opaque

  [x, y, z] = site.position
  [steps_of(x.value), steps_of(y.value), steps_of(z.value)]
}

spec fn is_in_group(site: Site, atoms: [Atom]) -> Bool {
  atoms.get(site.origin.row - 1) is some(atom) and group_of(atom) is not none
}

spec fn is_exempt(site: Site, atoms: [Atom]) -> Bool {
  atoms.get(site.origin.row - 1) is some(atom)
    and group_of(atom) is none
    and is_listed_as_at_most_half(atom)
}

// **No full atoms overlap.** A pair that's all from groups is measured once, from the earlier site.
pub spec fn none_overlaps(sites: [Site], atoms: [Atom], lattice: Lattice) -> Bool {
  opaque

  every index, one in sites {
    if is_in_group(one, atoms) {
      not lattice.shortest_repeat() <= overlap_limit and every other_index, other in sites {
        is_exempt(other, atoms)
          or (is_in_group(other, atoms) and other_index <= index)
          or not are_near(lattice, overlap_limit, place_of(one), place_of(other))
      }
    }
  }
}

// What a listed atom's sites are in an ordered cell. Only those in no group can be partly occupied.
type Role = in_group | over_half | at_most_half

fn role_of(atom: Atom) -> Role fails Problem {
  claim if succeeds { (result is :in_group) == (group_of(atom) is not none) }
  claim if succeeds and result is :at_most_half { is_listed_as_at_most_half(atom) }

  if has_group(atom) { return :in_group }
  if is_at_most_half_occupied(atom) { :at_most_half } else { :over_half }
}

// `sites` are those that ordering has kept of the listed `atoms`.
pub fn check_overlap(sites: [Site], atoms: [Atom], lattice: Lattice) fails Problem {
  claim if succeeds { none_overlaps(sites, atoms, lattice) }

  roles = atoms.map(atom => role_of(atom))
  prove every index, atom in atoms {
    (roles[index] is :in_group) == (group_of(atom) is not none)
      and if roles[index] is :at_most_half { is_listed_as_at_most_half(atom) }
  }

  first = sites.first_where(site => site.look_up(roles) is :in_group) else return
  if lattice.shortest_repeat() <= overlap_limit {
    fail short_repeat_problem(first.look_up(atoms), :overlapping_sites, lattice)
  }

  // Only sites from groups go in the grid. They're all apart, so no box gets many.
  var grid = Grid(lattice, overlap_limit)
  for index, site in sites {
    invariant identical(grid.lattice, lattice) and identical(grid.angstroms, overlap_limit)
    invariant every done in 0..index {
      if is_in_group(sites[done], atoms) { grid.holds(place_of(sites[done])) }
    }

    invariant every later in 0..index {
      every earlier in 0..later {
        if is_in_group(sites[earlier], atoms) and is_in_group(sites[later], atoms) {
          not are_near(lattice, overlap_limit, place_of(sites[earlier]), place_of(sites[later]))
        }
      }
    }

    if site.look_up(roles) is not :in_group { continue }
    if grid.has_near(position_of(site)) {
      fail overlap_problem(site, sites[..index], atoms, roles, grid)
    }

    grid.add(position_of(site))
  }

  for index, site in sites {
    invariant every done in 0..index {
      is_in_group(sites[done], atoms) or is_exempt(sites[done], atoms) or every one in sites {
        if is_in_group(one, atoms) {
          not are_near(lattice, overlap_limit, place_of(one), place_of(sites[done]))
        }
      }
    }

    if site.look_up(roles) is :over_half and grid.has_near(position_of(site)) {
      fail overlap_problem(site, sites, atoms, roles, grid)
    }
  }
}

fn position_of(site: Site) -> Position {
  claim result == place_of(site)

  [x, y, z] = site.position
  [in_steps(x.value), in_steps(y.value), in_steps(z.value)]
}

// The problem with a site that the grid found near one of `others`.
fn overlap_problem(
  site: Site,
  others: [Site],
  atoms: [Atom],
  roles: [Role],
  grid: Grid,
) -> Problem {
  other = others.first_where(each => {
    each.look_up(roles) is :in_group and grid.is_near(position_of(each), position_of(site))
  }) else panic("the grid holds the positions of sites from groups")

  (earlier, later) = if other.origin.row < site.origin.row { (other, site) } else { (site, other) }
  distance = grid.lattice.distance(position_of(other), position_of(site))
  Problem.at(
    later.look_up(atoms).location,
    :overlapping_sites,
    "ordering would leave a site of {later.origin.label} only {in_angstroms(distance)} from one of "
      + "{earlier.origin.label}, so check their groups and occupancies",
  )
}
