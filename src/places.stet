// Coordinates that are written to a chosen number of decimal places.

import ./fraction { Fraction }
import ./position { is_nearest, wrap_to }
import ./problem { Problem }

export const min_places = 3
export const max_places = 15

pub type Places = Int where min_places <= it <= max_places

pub fn check_places(places: Int) -> Places fails Problem {
  Places.of(places) else fail Problem {
    kind: :bad_places,
    location: none,
    message: "coordinates can have {min_places} to {max_places} places, but not {places}",
  }
}

// Moves an exact coordinate into the cell, and spells it to that many places. One that would round
// up to 1 is written as 0, which is the same place in the crystal.
pub fn rounded_text(exact: Fraction, places: Places) -> Text {
  // **Chosen places.** It's `0.` and that many digits, which are the nearest ones in the cell.
  claim result.size == 2 + places and result.starts_with("0.")
  claim every digit in result.bytes[2..] { '0' <= digit <= '9' }
  claim is_nearest(value_of_digits(result.bytes[2..], 10), exact, 10.power(places))

  "0.{wrap_to(exact, 10.pow(places)).zero_pad(places)}"
}
