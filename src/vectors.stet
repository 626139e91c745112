// Vectors in space, and the search for a point's nearest copy in a cell of any shape.

import ./axes { map_axes }

pub type Vector = [F64; 3]

pub fn norm(vector: Vector) -> F64 { vector[0].hypot(vector[1]).hypot(vector[2]) }

fn plus(vector: Vector, times: F64, step: Vector) -> Vector {
  map_axes([0, 1, 2], axis => vector[axis] + times * step[axis])
}

// Returns the shortest edges that repeat the same crystal. This is Minkowski's reduction.
pub fn shortest_edges(edges: [Vector; 3]) -> [Vector; 3] {
  var short = edges
  loop {
    before = short
    for axis in 0..3 {
      (one, other) = (short[(axis + 1) % 3], short[(axis + 2) % 3])
      short[axis] =
        shorten(short[axis], [one, other, plus(one, 1.0, other), plus(one, -1.0, other)])
    }

    if short == before { return short }
  }
}

// Returns the least length that whole edges can bring a vector to. The edges have to come from
// `shortest_edges`, since then a vector that no single step to a neighboring cell shortens is the
// shortest of all.
pub fn least_length(vector: Vector, edges: [Vector; 3]) -> F64 {
  [a, b, c] = edges
  var steps: List<Vector> = [c]
  for in_plane in [a, b, plus(a, 1.0, b), plus(a, -1.0, b)] {
    steps.extend([in_plane, plus(in_plane, 1.0, c), plus(in_plane, -1.0, c)])
  }

  var best = vector
  loop {
    shorter = shorten(best, steps)
    if not norm(shorter) < norm(best) { return norm(best) }
    best = shorter
  }
}

// Takes each step in turn, as many times as leaves the vector shortest.
fn shorten(vector: Vector, steps: [Vector]) -> Vector {
  var best = vector
  for step in steps {
    size = norm(step)
    [x, y, z] = map_axes([0, 1, 2], axis => best[axis] * (step[axis] / size))
    moved = plus(best, -((x + y + z) / size).round(), step)
    if norm(moved) < norm(best) { best = moved }
  }

  best
}
