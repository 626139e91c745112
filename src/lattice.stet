// The shape of a cell, and distances in it.

import ./axes { map_axes }
import ./position { Position, gap, in_edges, short_way, steps_per_edge }
import ./problem { Problem }
import ./vectors { Vector, least_length, norm, shortest_edges }

pub type Lattice {
  // The edges a, b and c as vectors, in ångströms.
  edges: [Vector; 3],
  // The shortest edges that repeat the same crystal.
  short_edges: [Vector; 3],
  // The distance between the two faces that each of a, b and c crosses.
  depths: [F64; 3],
  // The least of those.
  thickness: F64,
}

// A cell this many degrees from flat is flat. A sum such as 30.1 + 60.2 rounds by far less, and no
// angle is measured so finely.
const flat_within = 1e-9

// A length in doubles is off by less than this share of itself. A limit allows for that, so that a
// length which equals it on paper is always on the same side.
pub const rounding = 1e-12

// Takes a, b and c in ångströms, and alpha, beta and gamma in degrees. Returns none if no cell has
// that shape.
pub fn Lattice.of(lengths: [F64; 3], angles: [F64; 3]) -> Lattice? {
  // This goes by the degrees, because rounding gives a flat cell's cosines a little volume.
  total = angles[0] + angles[1] + angles[2]
  if not (total < 360.0 - flat_within and angles.all(angle => 2.0 * angle < total - flat_within)) {
    return none
  }

  if not lengths.all(length => length > 0.0) { return none }

  [a, b, c] = lengths
  [cos_alpha, cos_beta, cos_gamma] = map_axes(angles, angle => angle.to_radians().cos())
  [sin_alpha, sin_beta, sin_gamma] = map_axes(angles, angle => angle.to_radians().sin())

  // a lies along x, and b in the plane of x and y. That leaves (cos_beta, lean, rise) for c.
  lean = (cos_alpha - cos_beta * cos_gamma) / sin_gamma
  rise = (sin_beta * sin_beta - lean * lean).sqrt()
  if not rise > 0.0 { return none }

  edges = [[a, 0.0, 0.0], [b * cos_gamma, b * sin_gamma, 0.0], [c * cos_beta, c * lean, c * rise]]
  depths = map_axes([a / sin_alpha, b / sin_beta, c / sin_gamma], span => span * sin_gamma * rise)
  Lattice {
    edges,
    short_edges: shortest_edges(edges),
    depths,
    thickness: min(min(depths[0], depths[1]), depths[2]),
  }
}

// Returns the length of a sum of a, b and c, which has that much of each.
pub fn Lattice.length_of(self, amounts: [F64; 3]) -> F64 { norm(@in_space(amounts)) }

fn Lattice.in_space(self, amounts: [F64; 3]) -> Vector {
  [a, b, c] = @edges
  map_axes([0, 1, 2], at => amounts[0] * a[at] + amounts[1] * b[at] + amounts[2] * c[at])
}

// Writes a length for a message, to four figures.
pub fn in_angstroms(length: F64) -> Text {
  places = (3.0 - length.log10().floor()).to_int_clamped(0, 100)
  "{length.to_fixed(places).without_trailing_zeros()} Å"
}

// Says whether two positions are at most `angstroms` apart, going the short way along each axis.
pub spec fn Lattice.are_within(self, angstroms: F64, one: Position, other: Position) -> Bool {
  opaque

  [a, b, c] = @edges
  along_a = F64(short_way(one[0], other[0])) / 1e15
  along_b = F64(short_way(one[1], other[1])) / 1e15
  along_c = F64(short_way(one[2], other[2])) / 1e15
  x = along_a * a[0] + along_b * b[0] + along_c * c[0]
  y = along_b * b[1] + along_c * c[1]
  z = along_c * c[2]

  // The first test follows from the second, but std doesn't claim that of `hypot`.
  not z.abs() > angstroms and x.hypot(y).hypot(z) <= angstroms
}

fn Lattice.is_near(self, angstroms: F64, one: Position, other: Position) -> Bool {
  claim result == @are_within(angstroms, one, other)

  [a, b, c] = @edges
  along_c = in_edges(gap(one[2], other[2]))
  z = along_c * c[2]
  if z.abs() > angstroms { return false }  // Most pairs end here.

  along_a = in_edges(gap(one[0], other[0]))
  along_b = in_edges(gap(one[1], other[1]))
  x = along_a * a[0] + along_b * b[0] + along_c * c[0]
  y = along_b * b[1] + along_c * c[1]
  x.hypot(y).hypot(z) <= angstroms
}

// Returns true if `other`, or its copy in any cell, is at most `angstroms` from `one`.
pub fn Lattice.has_copy_within(self, angstroms: F64, one: Position, other: Position) -> Bool {
  claim if @are_within(angstroms, one, other) { result }

  // Only in a cell this thin can the short way along each axis miss such a copy.
  is_thin = not angstroms < @thickness / 2.0
  @is_near(angstroms, one, other) or (is_thin and @distance(one, other) <= angstroms)
}

// Looks for two positions that are at most `angstroms` apart, in this cell or across cells, and
// returns the distance of the first such pair. That needn't be the least.
pub fn Lattice.close_pair_distance(self, angstroms: F64, positions: [Position]) -> F64? {
  claim if result is none {
    every later in 0..positions.size {
      every earlier in 0..later {
        not @are_within(angstroms, positions[earlier], positions[later])
      }
    }
  }

  for later, position in positions {
    for earlier in positions[..later] {
      if @has_copy_within(angstroms, earlier, position) { return @distance(earlier, position) }
    }
  }

  none
}

// Returns the distance from `one` to the nearest copy of `other`.
pub fn Lattice.distance(self, one: Position, other: Position) -> F64 {
  offset = map_axes([0, 1, 2], axis => in_edges(gap(one[axis], other[axis])))
  least_length(@in_space(offset), @short_edges)
}

// Returns the distance from any point to its nearest copy in another cell.
pub fn Lattice.shortest_repeat(self) -> F64 {
  [a, b, c] = map_axes(@short_edges, edge => norm(edge))
  min(min(a, b), c)
}

// A distance along one of the cell's edges, in steps.
pub type Reach = Int where 1 <= it <= steps_per_edge

// Returns how far apart two positions can be along each axis, if they're within `angstroms`.
pub fn Lattice.reach(self, angstroms: F64) -> [Reach; 3] {
  // The extra thousandth is for rounding. In a cell that's thinner than this, it's the whole edge.
  map_axes(@depths, depth => {
    steps = (1.001 * angstroms / depth * F64(steps_per_edge)).ceil()
    Reach(steps.to_int_clamped(1, steps_per_edge))
  })
}

// A distance in one lattice, within which two positions count as the same.
pub type Tolerance { pub readonly lattice: Lattice, pub readonly angstroms: F64 }

// Below half the cell's thickness, a copy that's within the tolerance is less than half an edge
// away along each axis, so `covers` finds it however slanted the cell is. A larger tolerance would
// merge atoms that are half a cell apart.
pub fn Tolerance.new(lattice: Lattice, angstroms: F64) -> Tolerance fails Problem {
  claim succeeds == (0.0 <= angstroms < lattice.thickness / 2.0)
  claim if succeeds {
    identical(result.lattice, lattice) and identical(result.angstroms, angstroms)
  }

  limit = lattice.thickness / 2.0
  if not 0.0 <= angstroms < limit {
    fail Problem {
      kind: :bad_tolerance,
      location: none,
      message: "the tolerance has to be at least 0 and below half the cell's thickness, which is "
        + "{limit.to_fixed(4)} ångströms, but it's {angstroms}",
    }
  }

  Tolerance { lattice, angstroms }
}

// Returns true if `other`, or its copy in a neighboring cell, is within the tolerance of `one`.
pub fn Tolerance.covers(self, one: Position, other: Position) -> Bool {
  claim result == @lattice.are_within(@angstroms, one, other)

  @lattice.is_near(@angstroms, one, other)
}

// **Across the cell's edge.** Moving two positions together never changes whether they merge, even
// if that puts an edge of the cell between them.
pub proof fn edges_make_no_difference(
  tolerance: Tolerance,
  one: Position,
  other: Position,
  moved_one: Position,
  moved_other: Position,
) {
  require every axis in 0..3 {
    (moved_one[axis] - one[axis]).floor_mod(steps_per_edge)
      == (moved_other[axis] - other[axis]).floor_mod(steps_per_edge)
  }

  claim tolerance.covers(moved_one, moved_other) == tolerance.covers(one, other)
}
