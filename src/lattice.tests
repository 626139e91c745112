import ./position { steps_per_edge }

type Thousandths = Int where 0 <= it < 1000
type Length = Int where 2 <= it <= 30
type Angle = Int where 20 <= it <= 160

fn position_of(thousandths: [Thousandths; 3]) -> Position {
  map_axes(thousandths, count => count * (steps_per_edge / 1000))
}

fn cube() -> Lattice {
  Lattice.of([10.0; 3], [90.0; 3]) else panic("a cube is a cell")
}

test "positions are near across a face, an edge and a corner" {
  (far, distance) = each(([999, 1, 1], 0.02), ([999, 999, 1], 0.0283), ([999, 999, 999], 0.0346))
  one = position_of([1, 1, 1])
  other = position_of(map_axes(far, count => count))
  expect Tolerance(cube(), distance + 0.0001).covers(one, other)
  expect not Tolerance(cube(), distance - 0.0001).covers(one, other)
}

test "the first close pair is the one that's measured, and not the closest" {
  // The first two are 0.08 Å apart across an edge, and the last two are 0.02 Å apart.
  positions = [position_of([4, 0, 0]), position_of([996, 0, 0]), position_of([994, 0, 0])]
  for (limit, found) in [(0.11, "0.08 Å"), (0.05, "0.02 Å")] {
    expect cube().close_pair_distance(limit, positions).map(length => in_angstroms(length)) == found
  }

  expect cube().close_pair_distance(0.01, positions) is none
  expect cube().close_pair_distance(0.11, positions[..each(0, 1)]) is none
}

test "a tolerance of 0 covers only the same position" {
  tolerance = Tolerance(cube(), 0.0)
  expect tolerance.covers([1, 2, 3], [1, 2, 3])
  expect not tolerance.covers([1, 2, 3], each([0, 2, 3], [1, 3, 3], [1, 2, 4]))
}

test "a tolerance that makes no sense is refused" {
  expect Tolerance(cube(), each(-0.001, 5.0, F64.infinity(), 0.0 / 0.0)) fails Problem {
    kind: :bad_tolerance,
    ..,
  }
}

test "a cell has to have a volume" {
  expect Lattice.of([1.0, each(0.0, -1.0), 1.0], [90.0; 3]) is none
  angles = each([120.0; 3], [30.0, 60.0, 90.0], [90.0, 90.0, 0.0], [90.0, 90.0, 180.0], [-90.0; 3])
  expect Lattice.of([1.0; 3], angles) is none
}

test "a cell's thickness is its least spacing of planes" {
  hexagonal = try Lattice.of([2.0, 2.0, 9.0], [90.0, 90.0, 120.0])
  expect (hexagonal.thickness - 3.0.sqrt()).abs() < 1e-12
}

test "a slanted cell's thickness is its volume over its largest face" (
  whole_lengths: [Length; 3],
  whole_angles: [Angle; 3],
) {
  [a, b, c] = map_axes(whole_lengths, length => F64(length))
  angles = map_axes(whole_angles, angle => F64(angle))
  [p, q, r] = map_axes(angles, angle => angle.to_radians().cos())
  volume_squared = (a * b * c).powi(2) * (1.0 - p * p - q * q - r * r + 2.0 * p * q * r)

  lattice = Lattice.of([a, b, c], angles)
  expect (lattice is not none) == (volume_squared > 1e-5)

  [sin_p, sin_q, sin_r] = map_axes(angles, angle => angle.to_radians().sin())
  largest_face = max(max(b * c * sin_p, a * c * sin_q), a * b * sin_r)
  if lattice is some(found) {
    expect (found.thickness - volume_squared.sqrt() / largest_face).abs() < 1e-9
  }
}

// Tries every nearby copy, and measures by the law of cosines.
fn nearest_distance(lengths: [F64; 3], angles: [F64; 3], offset: [F64; 3]) -> F64 {
  [alpha, beta, gamma] = map_axes(angles, angle => angle.to_radians())
  var least = F64.infinity()
  for i in -3..=3 {
    for j in -3..=3 {
      for k in -3..=3 {
        a = (offset[0] + F64(i)) * lengths[0]
        b = (offset[1] + F64(j)) * lengths[1]
        c = (offset[2] + F64(k)) * lengths[2]
        crossed = b * c * alpha.cos() + a * c * beta.cos() + a * b * gamma.cos()
        least = min(least, (a * a + b * b + c * c + 2.0 * crossed).sqrt())
      }
    }
  }

  least
}

test "the tolerance agrees with a search of the neighboring cells" (
  whole_lengths: [Length; 3],
  whole_angles: [Angle; 3],
  one: [Thousandths; 3],
  other: [Thousandths; 3],
) {
  lengths = map_axes(whole_lengths, length => F64(length))
  angles = map_axes(whole_angles, angle => F64(angle))
  lattice = Lattice.of(lengths, angles) else return
  offset = map_axes([0, 1, 2], axis => F64(other[axis] - one[axis]) / 1000.0)
  distance = nearest_distance(lengths, angles, offset)

  limit = lattice.thickness / 2.0
  for angstroms in [distance - 1e-6, distance + 1e-6, limit * 0.9999] {
    if not 0.0 <= angstroms < limit { continue }
    expect Tolerance(lattice, angstroms).covers(position_of(one), position_of(other))
      == (distance <= angstroms)
  }
}

test "the tolerance is right to nine digits, in any direction across a corner" {
  lengths = [4.9, 7.3, 11.1]
  angles = each([90.0; 3], [90.0, 90.0, 120.0], [71.0, 103.0, 58.0])
  lattice = Lattice.of(lengths, angles) else panic("bad sample")
  other: [Thousandths; 3] = [each(997, 1, 6), each(997, 1, 6), each(997, 2, 6)]
  distance = nearest_distance(lengths, angles, map_axes(other, count => F64(count - 1) / 1000.0))

  (one, two) = (position_of([1, 1, 1]), position_of(other))
  expect Tolerance(lattice, distance * (1.0 + 1e-9)).covers(one, two)
  expect not Tolerance(lattice, distance * (1.0 - 1e-9)).covers(one, two)
}

type Hundredths = Int where 100 <= it <= 8900

test "a cell is refused if it's flat as written, and not if it's nearly so" (
  one: Hundredths,
  other: Hundredths,
) {
  // One angle is the sum of the others, or the three make a full turn.
  flat = each([one, other, one + other], [18_000 - one, 18_000 - other, one + other])
  start = each(0..3)
  angles = map_axes([0, 1, 2], axis => F64(flat[(start + axis) % 3]) / 100.0)
  expect Lattice.of([1.0; 3], angles) is none

  var nearly = copy angles
  nearly[(5 - start) % 3] -= 0.0001
  expect Lattice.of([1.0; 3], nearly) is not none
}

expect [1200.0, 4.9164, 0.012, 0.00036036, 0.0].map(length => in_angstroms(length))
  == ["1200 Å", "4.916 Å", "0.012 Å", "0.0003604 Å", "0 Å"]

test "the search for the nearest copy ends, however extreme the cell" {
  lengths = map_axes([0, 1, 2], _ => each(5e-324, 1e-9, 0.3, 1e12, 1.7e308))
  angles = each([90.0; 3], [90.0, 90.0, 1e-8], [119.99999999; 3], [30.1, 60.2, 90.29999999])
  lattice = Lattice.of(lengths, angles) else panic("bad sample")
  expect lattice.shortest_repeat() <= lengths[0]
  expect lattice.distance([0; 3], position_of([0, 0, 400])) <= 0.4001 * lengths[2]
}
