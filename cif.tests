import ./src/axes { map_axes }
import ./src/problem { Location }
import ./tests/helpers {
  choice, complete, cubic_file, disorder_file, disordered, disordered_text, expect_to_read_back,
  half_atom, hexagonal_file, labels, near_threefold_axis, ordered, place_of, quartz, quartz_text,
  refusal, rows, salt,
}

test "a tag's values are found in the block that's asked for" {
  document = Document.read("data_a _x 1 data_b loop_ _x 0.251(3) ?")
  expect document.block_count() == 2 and document.block_name(1) == "b"
  expect document.values(1, "_X").map(value => measurement(value))
    == [Measurement { value: 0.251, uncertainty: 0.003 }, none]
  expect document.values(0, "_y") fails Problem { kind: :missing_tag, .. }
  expect document.values(each(-1, 2), "_x") fails Problem { kind: :no_such_block, .. }
}

// An atom that's near a threefold axis.
fn magnesium(x_and_y: Str, occupancy: Str) -> Text {
  """
    data_h
    _cell_length_a 12 _cell_length_b 12 _cell_length_c 5 _cell_angle_gamma 120
    loop_ _space_group_symop_operation_xyz x,y,z -y,x-y,z -x+y,-x,z
    loop_ _atom_site_label _atom_site_fract_x _atom_site_fract_y _atom_site_fract_z _atom_site_occupancy
    Mg1 {x_and_y} 0 {occupancy}
    """
}

test "a rounded atom is refused, and doesn't come out three times" {
  occupancy = each("1", "?", ".", "0.51", "0.50000000000000000001")
  expect refusal(:crowded_atom, 5, () => complete(magnesium("0.333 0.667", occupancy)))
    == "two sites of Mg1 are only 0.012 Å apart, so try a larger tolerance to merge them"
  expect complete(magnesium("0.333 0.667", occupancy), 0.02).sites().size == 1
  expect complete(magnesium("0.34 0.67", occupancy)).sites().size == 3
}

test "an atom that's at most half occupied may have sites close together" {
  occupancy = each("0.33", "0.5", "0.50(3)", "5e-1", "0")
  expect complete(magnesium("0.333 0.667", occupancy)).sites().size == 3
}

test "quartz is refused if the tolerance doesn't cover its 0.6667" {
  expect refusal(:crowded_atom, 27, () => complete(quartz, 0.0))
    .contains("Si1 are only 0.0003604 Å")
}

// Returns the least distance in ångströms between two sites, or between one and its copy in another
// cell. It tries every nearby cell, and measures by the law of cosines.
fn least_distance(cell: UnitCell) -> F64 {
  parameters = cell.parameters()
  cosines = parameters.angles.map(angle => angle.value.to_radians().cos())
  var least = F64.infinity()
  for later, one in cell.sites() {
    for earlier, other in cell.sites()[..later + 1] {
      for index in 0..21 * 21 * 21 {
        cells = [index % 21 - 10, index / 21 % 21 - 10, index / 441 - 10]
        if later == earlier and cells == [0, 0, 0] { continue }
        [a, b, c] = map_axes([0, 1, 2], axis => {
          offset = one.position[axis].value - other.position[axis].value + F64(cells[axis])
          offset * parameters.lengths[axis].value
        })

        crossed = b * c * cosines[0] + a * c * cosines[1] + a * b * cosines[2]
        least = min(least, (a * a + b * b + c * c + 2.0 * crossed).sqrt())
      }
    }
  }

  least
}

type Tenths = Int where 1 <= it <= 9
type Angle = Int where 10 <= it <= 170

// These cells are tiny and slanted, so the nearest copy is often several cells away.
test "an atom is refused just when it's within 0.1 Å of a copy, in a cell of any shape" (
  lengths: [Tenths; 3],
  angles: [Angle; 3],
  place: [u8; 3],
) {
  cell =
    "_cell_length_a .{lengths[0]}1 _cell_length_b .{lengths[1]}2 _cell_length_c .{lengths[2]}3 "
      + "_cell_angle_alpha {angles[0]} _cell_angle_beta {angles[1]} _cell_angle_gamma {angles[2]}"
  file = cubic_file("x,y,z -x,-y,-z", half_atom(place.map(n => "{F64(n) / 257.0}").join(" ")))
    .replace("_cell_length_a 10 _cell_length_b 10 _cell_length_c 10", cell)
  exempt = complete(file, 0.0) catch Problem { kind: :bad_cell, .. } { return }

  full = "{file.trim_suffix("0.5")}1"
  if least_distance(exempt) < 0.1 {
    _ = refusal(:crowded_atom, 5, () => complete(full, 0.0))
  } else {
    expect complete(full, 0.0).sites().size == exempt.sites().size
  }
}

test "sites that are exactly 0.1 Å apart aren't too close" {
  (edge, coordinate) = each((10.0, "0.005"), (12.5, "0.496"), (25.0, "0.998"), (3.2, "0.015625"))
  atom = each("{coordinate} 0 0", "0 {coordinate} 0", "0 0 {coordinate}")
  file = hexagonal_file("x,y,z -x,-y,-z", "C {atom}")
  expect complete(file.replace(" 10", " {edge}")).sites().size == 2
  _ = refusal(:crowded_atom, 4, () => complete(file.replace(" 10", " {edge - 1e-9}")))
}

test "a thin cell is refused only if it puts an atom close to a copy" {
  thin = cubic_file("x,y,z -x,-y,-z", "C 0.25 0.25 0")
  expect complete(thin.replace("_c 10", "_c {each("0.1", "0.15")}")).sites().size == 2
  expect refusal(:crowded_atom, 4, () => complete(thin.replace("_c 10", "_c 0.05")))
    == "C is only 0.05 Å from its copy in another cell, so check the cell's lengths and angles"

  // The sites are half of a-b apart, and going the short way along each axis gives half of a+b.
  slanted = thin.replace("_c 10", "_c 10 _cell_angle_gamma 1")
  expect refusal(:crowded_atom, 4, () => complete(slanted)).contains("only 0.08727 Å apart")
}

test "a Ctrl-Z after quartz changes nothing" {
  end = "\u{1a}{each("", "\r\n")}"
  expect complete(concat([quartz, end])).write() == complete(quartz).write()
  _ = refusal(:short_row, 29, () => complete(concat([quartz, "O2 O 0.1\n", end])))
}

test "files that begin with byte-order marks can be joined" {
  (first, second, counts) = each((quartz, salt, [9, 8]), (salt, quartz, [8, 9]))
  document = Document.read(concat(["\u{feff}", first, "\u{feff}", second]))
  structures = [0, 1, 2].filter(block => document.lists_atoms(block))
  expect structures.map(block => document.expand(block, 0.01).sites().size) == counts
}

test "two structures with one name are still read and expanded" {
  document = Document.read(concat([quartz, quartz_text().replace("data_quartz", "data_QUARTZ")]))
  expect document.expand(each(0, 1), 0.01).sites().size == 9
  expect document.check_names() fails Problem {
    kind: :repeated_name,
    location: Location { line: 30, column: 1 },
    ..,
  }
}

const ordered_labels =
  "Cl1_1 Cl1_2 Cl1_3 Cl1_4 O1B_1 O1B_2 O1B_3 O1B_4 C1_1 C1_2 N1_1 N1_2 O9_1 O9_2 O9_3 O9_4"

test "an ordered cell has one arrangement, which is fully occupied" {
  cell = ordered(disordered)
  expect labels(cell) == ordered_labels
  for site in cell.sites() {
    value = if site.origin.label == "O9" { 0.25 } else { 1.0 }
    expect site.occupancy == Measurement { value, uncertainty: none }
  }

  expect cell.write().lines().has("O1B_1 0.38 0.19 0.3 1 A 2 O1B 3 x,y,z 1")
  expect_to_read_back(cell, "d")
  expect ordered(cell.write()).write() == complete(cell.write()).write()
}

test "the caller can keep another group, if it's there" {
  keep = List.filled(each(1, 2), choice("A", "1"))
  expect labels(ordered(disordered, keep)) == ordered_labels.replace("O1B", "O1A")

  (assembly, group) = each(("A", "3"), ("a", "1"))
  expect ordered(disordered, [choice(assembly, group)]) fails Problem(problem)
    and problem.kind == :no_such_group
    and problem.message == "can't keep {assembly}={group}, since data_d has no such group"
}

test "the sample's shares decide which group is kept" {
  tied = disordered_text().replace("0.38(1)", "0.5").replace("0.62(1)", "0.5")
  expect labels(ordered(tied)) == ordered_labels.replace("O1B", "O1A")
  expect labels(ordered("{disordered_text()}H1A 0.5 0.15 0.33 0.38 A 1")) == ordered_labels
  expect labels(ordered(disordered_text().replace("0.38(1)", "0.43"))) == ordered_labels
  expect ordered(disordered_text().replace("0.38(1)", each("0.44", "?"))) fails Problem(problem)
    and problem.kind == :ambiguous_disorder
    and problem.location == Location { line: 7, column: 1 }
    and problem.message.starts_with("the groups of assembly A (1, 2) have shares")
}

test "the caller has to choose among groups that aren't all alternatives" {
  file = disordered_text().replace(" A ", " . ").replace(" B ", " . ")
  expect ordered(file) fails Problem(problem)
    and problem.location == Location { line: 7, column: 1 }
    and problem.message.starts_with("the groups of assembly . (1, 2, -1) have shares")

  both = ordered(file, [choice(".", "2"), choice(".", "-1")])
  expect labels(both) == ordered_labels
  expect both.write().contains("_disorder_group") and not both.write().contains("_assembly")
  expect ordered(file, [choice(".", "2")]).sites().size == 12
}

const two_mirrors = "-x,y,z x,-y,z -x,-y,z"

test "a kept copy keeps the site that its position had merged into" {
  file = disorder_file("S1 0.2 0 0.5 0.5 . -1\nO1 0.05 0.15 0.5 0.5 . -1", two_mirrors)
  expect complete(file).sites().size == 6
  expect labels(ordered(file)) == "S1_1 S1_2 O1_1 O1_4"
  expect ordered(file).sites()[1].origin.formula_row == 2
  expect labels(ordered(file.replace("0.05", "0.075"))) == "S1_1 S1_2 O1_1 O1_2"
}

test "a position that's within the tolerance of two sites keeps the first" {
  // The sites are at 0, 1 and 2 Å. The copy at 1.5 Å is the only one that's clear of the first.
  formulas = "x,y,z x+1/3,y,z x+2/3,y,z x+1/2,y,z x+1/6,y,z x+5/6,y,z"
  file = cubic_file(formulas, "_atom_site_disorder_group C 0 0 0 -1").replace("_a 10", "_a 3")
  expect complete(file, 0.6).sites().size == 3
  expect labels(ordered(file, tolerance: 0.6)) == "C_1 C_2"
}

test "the listed copy is kept, wherever the identity is" {
  file = cubic_file(each("-x,y,z", "-x,y,z x,y,z"), "_atom_site_disorder_group C 0.02 0 0 -1")
  expect ordered(file).sites().map(site => place_of(site)) == [[0.02, 0.0, 0.0]]
}

test "the kept sites of a group aren't exempt from the rule on crowding" {
  atom = "O1 0.002 0 0.5 0.5"
  grouped = disorder_file("{atom} . 1", two_mirrors)
  expect complete(grouped).sites().size == 2
  _ = refusal(:crowded_atom, 6, () => ordered(grouped))

  copies = disorder_file("{atom} . -1", two_mirrors)
  expect ordered(copies).sites().map(site => (site.label, site.occupancy?.value)) == [("O1_1", 1.0)]

  ungrouped = disorder_file("{atom} . 0", two_mirrors)
  expect ordered(ungrouped).sites().map(site => site.occupancy?.value) == [0.5, 0.5]
  expect labels(ordered(disorder_file("O2 0 0 0 0.5 . 2\n{atom} . 1", two_mirrors))) == "O2_1"

  thin = copies.replace("_c 10", "_c 0.05")
  expect complete(thin).sites().size == 2
  expect ordered(thin) fails Problem { kind: :crowded_atom, .. }
}

test "a crowded atom is still refused if ordering would leave its sites out" {
  file = disorder_file("O1 0.002 0 0.5 0.6 . -1\nO2 0 0 0 0.4 . 2", two_mirrors)
  expect ordered(file, [choice(".", each("-1", "2"))]) fails Problem { kind: :crowded_atom, .. }
}

test "only a group's sites get an occupancy, in a file that has none" {
  cell = ordered(cubic_file("x,y,z", "_atom_site_disorder_group C 0 0 0 1 O 0.5 0 0 ."))
  expect cell.write().ends_with("\nC_1 0 0 0 1 1 C 1 x,y,z 1\nO_1 0.5 0 0 ? . O 2 x,y,z 1\n")
  expect_to_read_back(cell, "cube")
}

test "the sites around an axis are crowded once they're full, unless they're copies" {
  expect complete(near_threefold_axis("1")).sites().size == 3
  expect refusal(:crowded_atom, 6, () => ordered(near_threefold_axis("1")))
    .contains("only 0.02078 Å apart")
  expect labels(ordered(near_threefold_axis("-1"))) == "O1_1"
}

test "an assembly's only group is kept and filled, even if it's listed as empty" {
  cell = ordered(disorder_file("O1 0.2 0.2 0.2 0 A 1"))
  expect labels(cell) == "O1_1 O1_2" and cell.sites().all(site => site.occupancy?.value == 1.0)
  expect rows(cell.write()).all(row => row.contains(" 1 A 1 "))
}

test "the other half of a molecule that lies across a mirror counts as a copy" {
  file = disorder_file("N1 0.03 0.055 0 0.5 A -1", "-x,y,-z -x,-y,-z x,-y,z")
  expect complete(file).sites().size == 4
  expect labels(ordered(file)) == "N1_1"
}

test "a larger tolerance can leave two of the four sites around an axis" {
  file = disorder_file("O1 0.006 0 0 1 . .", "-y,x,z -x,-y,z y,-x,z")
  expect refusal(:crowded_atom, 6, () => complete(file)).contains("only 0.08485 Å apart")
  expect complete(file, 0.1)
      .sites()
      .map(site => (site.label, place_of(site), site.origin.formula_row))
    == [("O1_1", [0.006, 0.0, 0.0], 1), ("O1_2", [0.994, 0.0, 0.0], 3)]
  expect labels(complete(file, 0.13)) == "O1_1"
}

const solvents = "C1 0.02 0 0 0.5 . -1\nN1 0.52 0.5 0.5 0.5 . -2"

test "two molecules with no assembly aren't taken for alternatives" {
  group = each("-1", "1")
  file = disorder_file(solvents.replace("-1", group))
  expect refusal(:ambiguous_disorder, 6, () => ordered(file))
    == "the groups of assembly . ({group}, -2) may be unrelated, since they have no named "
      + "assembly and one begins with -: say which to keep"
}

test "two molecules are ordered once the caller or the file says how they're related" {
  expect labels(ordered(disorder_file(solvents), [choice(".", "-1"), choice(".", "-2")]))
    == "C1_1 N1_1"
  expect labels(ordered(disorder_file(solvents.replace(" . ", " A ")))) == "C1_1"
  expect labels(ordered(disorder_file(solvents.replace("-2", "-1")))) == "C1_1 N1_1"
}

const shared_site = "Mg1 0.1 0.1 0.1 0.4 A 1\nFe1 0.1 0.1 0.1 0.3 A 1"

test "two atoms that share a site in one group aren't both made full" {
  keep = List.filled(each(0, 1), choice("A", "1"))
  expect refusal(:overlapping_sites, 7, () => ordered(disorder_file(shared_site), keep))
    == "ordering would leave a site of Fe1 only 0 Å from one of Mg1, "
      + "so check their groups and occupancies"

  expect complete(disorder_file(shared_site)).sites().size == 4
  expect labels(ordered(disorder_file(shared_site.replace("0.3 A 1", "0.3 A 2")))) == "Mg1_1 Mg1_2"
  expect ordered(disorder_file(shared_site.replace("A 1", ". ."))).sites().size == 4
}

// The second oxygen has the rest of its row from the caller. Either may be listed first.
fn oxygens(x: Str, ending: Str, is_swapped: Bool) -> Text {
  (one, other) = ("O1 0.99 0.2 0.2 0.9 A 1", "O2 {x} 0.2 0.2 {ending}")
  disorder_file(if is_swapped { "{other}\n{one}" } else { "{one}\n{other}" })
}

test "a site from a group can't be near another across an edge" {
  ending = each("0.1 B 2", "0.51 . .", "? . .", ". A 0", "0.50000000000000000001 . .")
  file = oxygens("0.02", ending, each(false, true))
  message = refusal(:overlapping_sites, 7, () => ordered(file))
  expect message.contains("O1") and message.contains("O2") and message.contains("only 0.3 Å")
}

test "the other site may be exactly 0.5 Å away, or half occupied and in no group" {
  is_swapped = each(false, true)
  expect ordered(oxygens("0.02", "0.5 . .", is_swapped)).sites().size == 4
  expect ordered(oxygens("0.04", "0.1 B 2", is_swapped)).sites().size == 4
  _ = refusal(:overlapping_sites, 7, () => ordered(oxygens("0.03999999999", "0.1 B 2", is_swapped)))
}

test "full sites in no group aren't compared with each other" {
  expect ordered(disorder_file("Mg 0 0 0 1 . .\nFe 0 0 0 1 . .\nO 0.5 0 0 1 A 1")).sites().size == 3
}

test "the other site may be of the same atom, unless that's crowded" {
  expect refusal(:overlapping_sites, 6, () => ordered(disorder_file("O1 0.02 0 0 0.5 A 1")))
    .contains("O1 only 0.4 Å from one of O1")
  expect labels(ordered(disorder_file("O1 0.02 0 0 0.5 A -1"))) == "O1_1"
  _ = refusal(:crowded_atom, 6, () => ordered(disorder_file("O1 0.002 0 0 0.5 A 1")))
  _ = refusal(:crowded_atom, 8, () => ordered(disorder_file("{shared_site}\nO1 0.002 0 0 0.5 A 1")))
}

test "a site from a group can't be near its own copy in another cell" {
  file = disorder_file("C 0.5 0.5 0 1 . .\nO 0 0 0 1 A 1")
  expect refusal(:overlapping_sites, 7, () => ordered(file.replace("_c 10", "_c 0.3")))
    == "O is only 0.3 Å from its copy in another cell, so check the cell's lengths and angles"
  expect ordered(file.replace("_c 10", "_c 0.5")).sites().size == 2
  expect ordered(file.replace("_c 10", "_c 0.3").replace("A 1", ". .")).sites().size == 2
}
