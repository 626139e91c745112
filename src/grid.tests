import random

type Length = Int where 1 <= it <= 14
type Angle = Int where 20 <= it <= 160

test "the grid finds just what a direct measurement does, in a cell of any shape" (
  lengths: [Length; 3],
  angles: [Angle; 3],
  seed: u32,
) {
  lattice = Lattice.of(map_axes(lengths, n => F64(n)), map_axes(angles, n => F64(n))) else return
  var rng = random.new(seed)
  for _ in 0..100 {
    one: Position = map_axes([0, 1, 2], _ => Coordinate(rng.below(steps_per_edge)))

    // This is up to 2 Å away along each edge, so it's often near the limit.
    other: Position = map_axes([0, 1, 2], axis => {
      offset = (rng.below(4 * steps_per_edge) - 2 * steps_per_edge) / lengths[axis]
      Coordinate((one[axis] + offset).floor_mod(steps_per_edge))
    })

    var grid = Grid(lattice, 1.5)
    expect not grid.has_near(other)
    grid.add(one)
    expect grid.has_near(other) == (lattice.distance(one, other) <= 1.5)
  }
}

test "a position is found again, however extreme the cell" {
  lengths = map_axes([0, 1, 2], _ => each(5e-324, 0.3, 1e12, 1.7e308))
  angles = each([90.0; 3], [90.0, 90.0, 1e-8], [119.99999999; 3])
  var grid = Grid(Lattice.of(lengths, angles) else panic("bad sample"), 1.5)
  position: Position = [0, 12345, steps_per_edge - 1]
  grid.add(position)
  expect grid.has_near(position)
}
