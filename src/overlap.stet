// Checks that ordering doesn't put fully occupied atoms on top of each other.

import ./atoms { Atom }
import ./disorder { group_of }
import ./expansion { Site }
import ./grid { Grid }
import ./lattice { Lattice, in_angstroms, rounding }
import ./position { Position, in_steps }
import ./problem { Problem }
import ./spacing { is_at_most_half_occupied, too_near_its_copy }

// Sites that are at most this many ångströms apart overlap. Exactly 0.5 doesn't.
const too_near = 0.5 * (1.0 - rounding)

// What a listed atom's sites are in an ordered cell. Only those in no group can be partly occupied.
type Role = in_group | over_half | at_most_half

fn role_of(atom: Atom) -> Role fails Problem {
  if group_of(atom) is not none { return :in_group }
  if is_at_most_half_occupied(atom) { :at_most_half } else { :over_half }
}

// `sites` are those that ordering has kept of the listed `atoms`.
pub fn check_overlap(sites: [Site], atoms: [Atom], lattice: Lattice) fails Problem {
  roles = atoms.map(atom => role_of(atom))
  first = sites.first_where(site => site.look_up(roles) is :in_group) else return
  if lattice.shortest_repeat() <= too_near {
    fail too_near_its_copy(first.look_up(atoms), :overlapping_sites, lattice)
  }

  // Only sites from groups go in the grid. They're all apart, so no box gets many.
  var grid = Grid(lattice, too_near)
  for index, site in sites {
    if site.look_up(roles) is not :in_group { continue }
    if grid.has_near(position_of(site)) { fail overlap(site, sites[..index], atoms, roles, grid) }
    grid.add(position_of(site))
  }

  for site in sites {
    if site.look_up(roles) is :over_half and grid.has_near(position_of(site)) {
      fail overlap(site, sites, atoms, roles, grid)
    }
  }
}

fn position_of(site: Site) -> Position {
  [x, y, z] = site.position
  [in_steps(x.value), in_steps(y.value), in_steps(z.value)]
}

// The problem with a site that the grid found near one of `others`.
fn overlap(site: Site, others: [Site], atoms: [Atom], roles: [Role], grid: Grid) -> Problem {
  other = others.first_where(each => {
    each.look_up(roles) is :in_group and grid.is_near(position_of(each), position_of(site))
  }) else panic("the grid holds the positions of sites from groups")

  (earlier, later) = if other.origin.row < site.origin.row { (other, site) } else { (site, other) }
  distance = grid.lattice.distance(position_of(other), position_of(site))
  Problem.at(
    later.look_up(atoms).location,
    :overlapping_sites,
    "ordering would leave a site of {later.origin.label} only {in_angstroms(distance)} from one of "
      + "{earlier.origin.label}, so check their groups and occupancies",
  )
}
