// No atom that's more than half occupied is less than 0.1 Å from a copy of itself.

import ../cif { UnitCell }
import ../src/axes { map_axes }
import ../src/problem { Problem }
import ./helpers {
  choice, complete, cubic_file, disorder_file, half_atom, hexagonal_file, labels,
  near_threefold_axis, ordered, place_of, quartz, refusal, two_mirrors,
}

// An atom that's near a threefold axis.
fn magnesium(x_and_y: Str, occupancy: Str) -> Text {
  """
    data_h
    _cell_length_a 12 _cell_length_b 12 _cell_length_c 5 _cell_angle_gamma 120
    loop_ _space_group_symop_operation_xyz x,y,z -y,x-y,z -x+y,-x,z
    loop_ _atom_site_label _atom_site_fract_x _atom_site_fract_y _atom_site_fract_z _atom_site_occupancy
    Mg1 {x_and_y} 0 {occupancy}
    """
}

test "a rounded atom is refused, and doesn't come out three times" {
  occupancy = each("1", "?", ".", "0.51", "0.50000000000000000001")
  expect refusal(:crowded_atom, 5, () => complete(magnesium("0.333 0.667", occupancy)))
    == "two sites of Mg1 are only 0.012 Å apart, so try a larger tolerance to merge them"
  expect complete(magnesium("0.333 0.667", occupancy), 0.02).sites().size == 1
  expect complete(magnesium("0.34 0.67", occupancy)).sites().size == 3
}

test "an atom that's at most half occupied may have sites close together" {
  occupancy = each("0.33", "0.5", "0.50(3)", "5e-1", "0")
  expect complete(magnesium("0.333 0.667", occupancy)).sites().size == 3
}

test "quartz is refused if the tolerance doesn't cover its 0.6667" {
  expect refusal(:crowded_atom, 27, () => complete(quartz, 0.0))
    .contains("Si1 are only 0.0003604 Å")
}

test "a larger tolerance can leave two of the four sites around an axis" {
  file = disorder_file("O1 0.006 0 0 1 . .", "-y,x,z -x,-y,z y,-x,z")
  expect refusal(:crowded_atom, 6, () => complete(file)).contains("only 0.08485 Å apart")
  expect complete(file, 0.1)
      .sites()
      .map(site => (site.label, place_of(site), site.origin.formula_row))
    == [("O1_1", [0.006, 0.0, 0.0], 1), ("O1_2", [0.994, 0.0, 0.0], 3)]
  expect labels(complete(file, 0.13)) == "O1_1"
}

test "sites that are exactly 0.1 Å apart aren't too close" {
  (edge, coordinate) = each((10.0, "0.005"), (12.5, "0.496"), (25.0, "0.998"), (3.2, "0.015625"))
  atom = each("{coordinate} 0 0", "0 {coordinate} 0", "0 0 {coordinate}")
  file = hexagonal_file("x,y,z -x,-y,-z", "C {atom}")
  expect complete(file.replace(" 10", " {edge}")).sites().size == 2
  _ = refusal(:crowded_atom, 4, () => complete(file.replace(" 10", " {edge - 1e-9}")))
}

test "a thin cell is refused only if it puts an atom close to a copy" {
  thin = cubic_file("x,y,z -x,-y,-z", "C 0.25 0.25 0")
  expect complete(thin.replace("_c 10", "_c {each("0.1", "0.15")}")).sites().size == 2
  expect refusal(:crowded_atom, 4, () => complete(thin.replace("_c 10", "_c 0.05")))
    == "C is only 0.05 Å from its copy in another cell, so check the cell's lengths and angles"

  // The sites are half of a-b apart, and going the short way along each axis gives half of a+b.
  slanted = thin.replace("_c 10", "_c 10 _cell_angle_gamma 1")
  expect refusal(:crowded_atom, 4, () => complete(slanted)).contains("only 0.08727 Å apart")
}

// Returns the least distance in ångströms between two sites, or between one and its copy in another
// cell. It tries every nearby cell, and measures by the law of cosines.
fn least_distance(cell: UnitCell) -> F64 {
  parameters = cell.parameters()
  cosines = parameters.angles.map(angle => angle.value.to_radians().cos())
  var least = F64.infinity()
  for later, one in cell.sites() {
    for earlier, other in cell.sites()[..later + 1] {
      for index in 0..21 * 21 * 21 {
        cells = [index % 21 - 10, index / 21 % 21 - 10, index / 441 - 10]
        if later == earlier and cells == [0, 0, 0] { continue }
        [a, b, c] = map_axes([0, 1, 2], axis => {
          offset = one.position[axis].value - other.position[axis].value + F64(cells[axis])
          offset * parameters.lengths[axis].value
        })

        crossed = b * c * cosines[0] + a * c * cosines[1] + a * b * cosines[2]
        least = min(least, (a * a + b * b + c * c + 2.0 * crossed).sqrt())
      }
    }
  }

  least
}

type Tenths = Int where 1 <= it <= 9
type Angle = Int where 10 <= it <= 170

// These cells are tiny and slanted, so the nearest copy is often several cells away.
test "an atom is refused just when it's within 0.1 Å of a copy, in a cell of any shape" (
  lengths: [Tenths; 3],
  angles: [Angle; 3],
  place: [u8; 3],
) {
  cell =
    "_cell_length_a .{lengths[0]}1 _cell_length_b .{lengths[1]}2 _cell_length_c .{lengths[2]}3 "
      + "_cell_angle_alpha {angles[0]} _cell_angle_beta {angles[1]} _cell_angle_gamma {angles[2]}"
  file = cubic_file("x,y,z -x,-y,-z", half_atom(place.map(n => "{F64(n) / 257.0}").join(" ")))
    .replace("_cell_length_a 10 _cell_length_b 10 _cell_length_c 10", cell)
  exempt = complete(file, 0.0) catch Problem { kind: :bad_cell, .. } { return }

  full = "{file.trim_suffix("0.5")}1"
  if least_distance(exempt) < 0.1 {
    _ = refusal(:crowded_atom, 5, () => complete(full, 0.0))
  } else {
    expect complete(full, 0.0).sites().size == exempt.sites().size
  }
}

test "the kept sites of a group aren't exempt from the rule on crowding" {
  atom = "O1 0.002 0 0.5 0.5"
  grouped = disorder_file("{atom} . 1", two_mirrors)
  expect complete(grouped).sites().size == 2
  _ = refusal(:crowded_atom, 6, () => ordered(grouped))

  copies = disorder_file("{atom} . -1", two_mirrors)
  expect ordered(copies).sites().map(site => (site.label, site.occupancy?.value)) == [("O1_1", 1.0)]

  ungrouped = disorder_file("{atom} . 0", two_mirrors)
  expect ordered(ungrouped).sites().map(site => site.occupancy?.value) == [0.5, 0.5]
  expect labels(ordered(disorder_file("O2 0 0 0 0.5 . 2\n{atom} . 1", two_mirrors))) == "O2_1"

  thin = copies.replace("_c 10", "_c 0.05")
  expect complete(thin).sites().size == 2
  expect ordered(thin) fails Problem { kind: :crowded_atom, .. }
}

test "the sites around an axis are crowded once they're full, unless they're copies" {
  expect complete(near_threefold_axis("1")).sites().size == 3
  expect refusal(:crowded_atom, 6, () => ordered(near_threefold_axis("1")))
    .contains("only 0.02078 Å apart")
  expect labels(ordered(near_threefold_axis("-1"))) == "O1_1"
}

test "a crowded atom is still refused if ordering would leave its sites out" {
  file = disorder_file("O1 0.002 0 0.5 0.6 . -1\nO2 0 0 0 0.4 . 2", two_mirrors)
  expect ordered(file, [choice(".", each("-1", "2"))]) fails Problem { kind: :crowded_atom, .. }
}
