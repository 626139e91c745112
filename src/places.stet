// Coordinates that are written to a chosen number of decimal places.

import ./atoms { Atom }
import ./axes { map_axes }
import ./expansion { Expansion }
import ./fraction { Fraction }
import ./lattice { in_angstroms }
import ./position { Coordinate, Position, is_nearest, step_places, wrap_to }
import ./problem { Problem }
import ./spacing { crowding_limit, is_at_most_half_occupied, is_listed_as_at_most_half }

export const min_places = 3

// Rounded sites are measured in whole steps, so they can't have more places than a step has.
export const max_places = step_places

pub type Places = Int where min_places <= it <= max_places

pub fn check_places(places: Int) -> Places fails Problem {
  Places.of(places) else fail Problem {
    kind: :bad_places,
    location: none,
    message: "coordinates can have {min_places} to {max_places} places, but not {places}",
  }
}

// A coordinate to that many places. Other modules only get one from `round_sites`, so the digits
// that are written are those that were checked.
pub type RoundedCoordinate { places: Places, digits: Int }
  claim 0 <= @digits < 10.power(@places)

// Moves an exact coordinate into the cell, and rounds it. One that would round up to 1 becomes 0,
// which is the same place in the crystal.
fn round_to(exact: Fraction, places: Places) -> RoundedCoordinate {
  RoundedCoordinate { places, digits: wrap_to(exact, 10.pow(places)) }
}

pub fn RoundedCoordinate.text(self) -> Text { "0.{@digits.zero_pad(@places)}" }

fn RoundedCoordinate.steps(self) -> Coordinate { @digits * 10.pow(step_places - @places) }

// **Chosen places.** It's `0.` and that many digits, which are the nearest ones in the cell.
pub proof fn text_is_nearest(exact: Fraction, places: Places) {
  spec text = round_to(exact, places).text()

  claim text.size == 2 + places and text.starts_with("0.")
  claim every digit in text.bytes[2..] { '0' <= digit <= '9' }
  claim is_nearest(value_of_digits(text.bytes[2..], 10), exact, 10.power(places))
}

// Returns the coordinates to write for each site. It fails if they would double or crowd an atom.
pub fn round_sites(expansion: Expansion, places: Places) -> List<[RoundedCoordinate; 3]>
    fails Problem {
  var all = List<[RoundedCoordinate; 3]>()
  for sites in expansion.sites.chunks_by(site => site.origin.row) {
    atom = sites[0].look_up(expansion.atoms)

    // A site's own coordinates have been rounded already, which can turn a near tie into a tie.
    coordinates = sites.map(site => {
      listed = expansion.symmetry.first_where(each => each.row == site.origin.formula_row)
        else panic("a site's origin is a listed formula")
      map_axes(listed.formula.parts, part => round_to(part.apply(atom.point), places))
    })

    positions = coordinates.map(three => map_axes(three, each => each.steps()))
    check_written(atom, positions, expansion, places)
    all.extend(coordinates)
  }

  all
}

spec fn are_distinct(atom: Atom, one: Position, other: Position, expansion: Expansion) -> Bool {
  opaque

  tolerance = expansion.tolerance
  is_exempt = is_listed_as_at_most_half(atom) and not expansion.has_filled(atom)
  not tolerance.lattice.are_within(tolerance.angstroms, one, other)
    and (is_exempt or not tolerance.lattice.are_within(crowding_limit, one, other))
}

// Returns the distance within which two of the atom's sites would double or crowd it.
fn limit_for(atom: Atom, expansion: Expansion) -> F64 fails Problem {
  claim if succeeds {
    every one: Position {
      every other: Position {
        expansion.tolerance.lattice.are_within(result, one, other)
          or are_distinct(atom, one, other, expansion)
      }
    }
  }

  tolerance = expansion.tolerance.angstroms
  is_exempt = not expansion.has_filled(atom) and is_at_most_half_occupied(atom)
  if is_exempt or tolerance >= crowding_limit { tolerance } else { crowding_limit }
}

// `positions` are where the atom's sites would be written.
fn check_written(atom: Atom, positions: [Position], expansion: Expansion, places: Places)
    fails Problem {
  // **No atom is doubled or crowded.**
  claim if succeeds {
    every later in 0..positions.size {
      every earlier in 0..later {
        are_distinct(atom, positions[earlier], positions[later], expansion)
      }
    }
  }

  limit = limit_for(atom, expansion)
  if expansion.tolerance.lattice.close_pair_distance(limit, positions) is some(distance) {
    fail Problem.at(
      atom.location,
      :too_few_places,
      "{places} places would write two sites of {atom.label} only {in_angstroms(distance)} apart, "
        + "so try more places",
    )
  }
}
