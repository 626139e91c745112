// Checks that an atom isn't on top of its own copies.

import ./atoms { Atom }
import ./images { Image }
import ./lattice { Lattice, in_angstroms, rounding }
import ./number { parse_number, read_number }
import ./problem { Problem, ProblemKind }

// An atom's sites are crowded if they're at most this many ångströms apart. Exactly 0.1 isn't.
pub const crowding_limit = 0.1 * (1.0 - rounding)

// The other claims use this limit, so they'd hold of any other.
claim 0.099_999_999_999 < crowding_limit < 0.1

// Says whether the atom's occupancy is given as 0.5 or less.
pub spec fn is_listed_as_at_most_half(atom: Atom) -> Bool {
  opaque

  atom.occupancy is some(value)
    and value.kind is :given
    and parse_number(value.text) is some(number)
    and 2 * number.exact.top() <= number.exact.bottom()
}

pub spec fn are_apart(images: [Image], lattice: Lattice) -> Bool {
  not lattice.shortest_repeat() <= crowding_limit and every later in 0..images.size {
    every earlier in 0..later {
      not lattice.are_within(crowding_limit, images[earlier].position, images[later].position)
    }
  }
}

// `images` are the atom's positions after merging.
pub fn check_spacing(atom: Atom, images: [Image], lattice: Lattice) fails Problem {
  // **No atom is crowded.**
  claim if succeeds and not is_listed_as_at_most_half(atom) { are_apart(images, lattice) }

  // Disorder is modeled by sites that are close together, and are never filled at once.
  if not is_at_most_half_occupied(atom) { check_apart(atom, images, lattice) }
}

pub fn is_at_most_half_occupied(atom: Atom) -> Bool fails Problem {
  claim if succeeds { result == is_listed_as_at_most_half(atom) }

  value = atom.occupancy else return false
  if value.kind is not :given { return false }
  occupancy = read_number(value).exact
  occupancy.numerator.mul_int(2).compare(occupancy.denominator) <= 0
}

// The same for sites that are all filled at once, whatever the atom's occupancy.
pub fn check_apart(atom: Atom, images: [Image], lattice: Lattice) fails Problem {
  claim if succeeds { are_apart(images, lattice) }

  // No tolerance could merge these.
  if lattice.shortest_repeat() <= crowding_limit {
    fail short_repeat_problem(atom, :crowded_atom, lattice)
  }

  positions = images.map(image => image.position)
  if lattice.close_pair_distance(crowding_limit, positions) is some(distance) {
    fail Problem.at(
      atom.location,
      :crowded_atom,
      "two sites of {atom.label} are only {in_angstroms(distance)} apart, "
        + "so try a larger tolerance to merge them",
    )
  }
}

// The problem with an atom in a cell that repeats too soon.
pub fn short_repeat_problem(atom: Atom, kind: ProblemKind, lattice: Lattice) -> Problem {
  Problem.at(
    atom.location,
    kind,
    "{atom.label} is only {in_angstroms(lattice.shortest_repeat())} from its copy in another cell, "
      + "so check the cell's lengths and angles",
  )
}
