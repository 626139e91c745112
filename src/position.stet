// Positions inside one repeating cell.

import ./fraction { Fraction }

// A site's coordinate is rounded to 15 decimal places, which is the most that a double always
// keeps. A step is one unit of the last of them.
pub const step_places = 15
pub const steps_per_edge = 1_000_000_000_000_000

claim steps_per_edge == 10.power(step_places)

// **One cell.** A count of steps along one of the cell's edges.
pub type Coordinate = Int where 0 <= it < steps_per_edge

pub type Position = [Coordinate; 3]

// What's left of `top / bottom` without its whole edges, to the nearest step. A tie goes to the
// even one.
pub spec fn nearest_step(top: Int, bottom: Int) -> Coordinate {
  require bottom > 0

  scaled = top.floor_mod(bottom) * steps_per_edge
  below = scaled.floor_div(bottom)
  twice_left = 2 * scaled.floor_mod(bottom)
  goes_up = twice_left > bottom or (twice_left == bottom and below % 2 == 1)
  (below + Int(goes_up)).floor_mod(steps_per_edge)
}

// Moves an exact coordinate into the cell by whole edges, and rounds it to the nearest step.
pub fn wrap(exact: Fraction) -> Coordinate {
  // **Exact formulas.**
  claim is_nearest(result, exact, steps_per_edge)
  claim result == nearest_step(exact.top(), exact.bottom())

  wrap_to(exact, steps_per_edge)
}

// Says whether `steps` is inside an edge of `step_count` steps, and within half a step of the exact
// coordinate's place there. In a tie it has to be even. The edge's far end is the same place as 0.
pub spec fn is_nearest(steps: Int, exact: Fraction, step_count: Int) -> Bool {
  wanted = exact.top().floor_mod(exact.bottom()) * step_count
  twice_off = (2 * (steps * exact.bottom() - wanted)).abs()
  0 <= steps < step_count
    and (twice_off < exact.bottom()
      or (twice_off == exact.bottom() and steps % 2 == 0)
      or (steps == 0 and 2 * (step_count * exact.bottom() - wanted) <= exact.bottom()))
}

// Does what `wrap` does, along an edge of `step_count` steps.
pub fn wrap_to(exact: Fraction, step_count: Int) -> Int {
  require step_count > 0
  claim is_nearest(result, exact, step_count)

  scaled = exact.remainder().mul_int(step_count)
  steps = scaled.div_rounded(exact.denominator, :half_even)?.to_int()
    else panic("a fraction of an edge is at most an edge")

  if steps == step_count { 0 } else { steps }
}

// The difference of two coordinates, give or take a whole edge, that's nearest to 0.
pub spec fn short_way(start: Coordinate, end: Coordinate) -> Int {
  half = steps_per_edge / 2
  (end - start + half).floor_mod(steps_per_edge) - half
}

// Returns the shortest way from one coordinate to another, which may cross the cell's edge. Half an
// edge always counts as backward, so that it doesn't matter where the edge is.
pub fn gap(start: Coordinate, end: Coordinate) -> Int {
  claim (start + result).floor_mod(steps_per_edge) == end
  claim 2 * result.abs() <= steps_per_edge
  claim result == short_way(start, end)

  direct = end - start
  if 2 * direct >= steps_per_edge {
    direct - steps_per_edge
  } else if 2 * direct < -steps_per_edge {
    direct + steps_per_edge
  } else {
    direct
  }
}

// Returns a count of steps as a fraction of an edge.
pub fn in_edges(steps: Int) -> F64 {
  // **One cell.** Rounding to a double doesn't take a coordinate out of the cell.
  claim if 0 <= steps < steps_per_edge { 0.0 <= result < 1.0 }
  claim identical(result, F64(steps) / 1e15)

  F64(steps) / F64(steps_per_edge)
}

// The step that's nearest to a double in the cell.
pub spec fn steps_of(edges: F64) -> Coordinate {
  opaque

  (edges * 1e15).round().to_int(0, steps_per_edge - 1) else 0
}

// Undoes `in_edges`, which loses nothing.
pub fn in_steps(edges: F64) -> Coordinate {
  claim result == steps_of(edges)

  (edges * F64(steps_per_edge)).round().to_int(0, steps_per_edge - 1)
    else panic("a site is inside the cell")
}
