// The sites of a complete cell: where they are, which merge, and what they're called.

import ../cif { Document }
import ../src/number { Measurement }
import ../src/problem { Problem }
import ./helpers {
  complete, cubic_file, expect_to_read_back, half_atom, hexagonal_file, labels, place_of, quartz,
  quartz_text, refusal, salt,
}

test "rock salt has four of each ion" {
  document = Document.read(salt)
  expect not document.lists_atoms(0) and document.lists_atoms(1)
  expect document.expand(0, 0.0) fails Problem { kind: :missing_tag, .. }

  cell = document.expand(1, 0.0)
  expect cell.parameters().lengths[0] == Measurement { value: 5.6402, uncertainty: 0.0003 }
  expect cell.sites().map(site => (site.label, place_of(site))) == [
    ("Na1_1", [0.0, 0.0, 0.0]),
    ("Na1_2", [0.0, 0.5, 0.5]),
    ("Na1_3", [0.5, 0.0, 0.5]),
    ("Na1_4", [0.5, 0.5, 0.0]),
    ("Cl1_1", [0.5, 0.5, 0.5]),
    ("Cl1_2", [0.5, 0.0, 0.0]),
    ("Cl1_3", [0.0, 0.5, 0.0]),
    ("Cl1_4", [0.0, 0.0, 0.5]),
  ]

  site = cell.sites()[5]
  expect site.type_symbol == "Cl-" and site.occupancy?.value == 1.0
  expect site.origin.label == "Cl1" and site.origin.row == 2
  expect site.origin.formula == "x,y+1/2,z+1/2" and site.origin.formula_row == 49
}

test "quartz has three SiO2, once the tolerance covers its 0.6667" {
  expect complete(quartz).sites().map(site => site.type_symbol else "").join(" ")
    == "Si Si Si O O O O O O"

  half_occupied =
    quartz_text().replace("Si1 Si", "_atom_site_occupancy Si1 Si").replace("0.6667", "0.6667 0.5")
  expect complete("{half_occupied} 1", 0.0).sites().size == 12
}

test "every formula is applied, even past the 192 of the largest group" {
  formulas = List.filled_by(250, index => "x+{index}/250,y,z").join(" ")
  expect complete(cubic_file(formulas, half_atom("0 0 0")))
      .sites()
      .map(site => site.position[0].value)
    == List.filled_by(250, index => F64(index) / 250.0)
}

test "an atom stays where it's listed, wherever the identity is" {
  file = cubic_file(each("-x,y,z", "-x,y,z x,y,z"), "C 0.0001 1.25 -0.25")
  expect complete(file).sites().map(site => place_of(site)) == [[0.0001, 0.25, 0.75]]
}

test "no listed atom is left out, whatever its type and occupancy" {
  type_symbol = each("Fe", "H", "?", ".")
  occupancy = each("0", "0.000(1)", "-0.1", "1e-9", "1", "2", "?", ".")
  atom = "0.1 0 0 {type_symbol} {occupancy}"
  columns = "_atom_site_type_symbol _atom_site_occupancy"
  cell = complete(cubic_file("x,y,z -x,y,z", "{columns} A {atom} B {atom}"))

  expect cell.sites().map(site => site.label) == ["A_1", "A_2", "B_1", "B_2"]
  expect cell.sites().all(site => site.occupancy?.value == occupancy.cut('(').0.to_float())
  expect_to_read_back(cell, "cube")
}

test "different atoms never merge, even with one label and one position" {
  sites = complete(cubic_file("x,y,z -x,-y,-z", "Fe 0 0 0 Mg 0 0 0 Fe 0 0 0"), 1.0).sites()
  expect sites.map(site => (site.label, site.origin.row)) == [("Fe_1", 1), ("Mg_1", 2), ("Fe_2", 3)]
}

test "the caller's tolerance is used as it's given" {
  // The two images are 0.02 ångströms apart, either inside the cell or across its edge.
  atom = half_atom(each("0.499 0 0", "0.001 0 0", "0 0.999 0", "0 0 -0.001"))
  file = cubic_file("x,y,z -x,-y,-z", atom)
  expect complete(file, 0.020000000001).sites().size == 1
  expect complete(file, 0.019999999999).sites().size == 2
}

test "the tolerance is measured with each of the cell's own lengths and angles" {
  // The atom's images are across the cell's corner, and each distance is by the law of cosines.
  (atom, squared, product, degrees) = each(
    ("0 0.001 0.001", 7.3 * 7.3 + 11.1 * 11.1, 7.3 * 11.1, 71.25),
    ("0.001 0 0.001", 4.9 * 4.9 + 11.1 * 11.1, 4.9 * 11.1, 103.4),
    ("0.001 0.001 0", 4.9 * 4.9 + 7.3 * 7.3, 4.9 * 7.3, 58.7),
  )

  distance = 0.002 * (squared + 2.0 * product * degrees.to_radians().cos()).sqrt()
  file = """
    data_slanted _cell_length_a 4.9 _cell_length_b 7.3 _cell_length_c 11.1
    _cell_angle_alpha 71.25 _cell_angle_beta 103.4 _cell_angle_gamma 58.7
    loop_ _space_group_symop_operation_xyz x,y,z -x,-y,-z
    loop_ _atom_site_label _atom_site_fract_x _atom_site_fract_y _atom_site_fract_z {half_atom(atom)}
    """

  expect complete(file, distance * (1.0 + 1e-9)).sites().size == 1
  expect complete(file, distance * (1.0 - 1e-9)).sites().size == 2
}

test "positions that are exactly the tolerance apart merge" {
  expect complete(cubic_file("x,y,z -x,-y,-z", "C {each("0.125 0 0", "0 0 0.375")}"), 2.5)
      .sites().size
    == 1
}

expect complete(quartz, -1.0) fails Problem { kind: :bad_tolerance, location: none, .. }

test "an uncertainty follows its coordinate" {
  atom = "C 0.251(3) 0.100(4) 0.3"
  swapped = complete(cubic_file("-z+1/2,y,-x+1/2", atom), 0.0).sites()[1]
  expect place_of(swapped) == [0.2, 0.1, 0.249]
  expect swapped.position.map(coordinate => coordinate.uncertainty) == [none, 0.004, 0.003]

  mixed = complete(hexagonal_file("x,x-y,z", atom), 0.0).sites()[1]
  expect place_of(mixed) == [0.251, 0.151, 0.3]
  expect mixed.position.map(coordinate => coordinate.uncertainty) == [0.003, 0.005, none]
}

test "an uncertainty that a formula makes too large for a double is refused" {
  // In this cell, the formula is a mirror with a glide.
  file =
    cubic_file("x+9y+1/2,-y,z", "C 0 1e308(1) 0").replace("_b 10", "_b 90 _cell_angle_gamma 60")
  expect complete(file, 0.0) fails Problem { kind: :bad_number, .. }
}

fn quartz_with_oxygen(names: Str) -> Text { quartz_text().replace("O1 O ", "{names} ") }

test "an unknown label gives way to the type symbol" {
  cell = complete(quartz_with_oxygen("{each("?", ".")} O"))
  expect labels(cell) == "Si1_1 Si1_2 Si1_3 O_1 O_2 O_3 O_4 O_5 O_6"
  expect cell.sites()[3..].all(site => site.origin.label == "O" and site.origin.row == 2)
  expect_to_read_back(cell, "quartz")
}

test "a type symbol that stands for a label shares its count with that label" {
  file = cubic_file("x,y,z", "_atom_site_type_symbol O 0 0 0 O ? 0.5 0 0 O . 0 0.5 0 O")
  expect labels(complete(file)) == "O_1 O_2 O_3"
}

test "a ? or a . in quotes is a label" {
  name = each("?", ".")
  output = complete(quartz_with_oxygen("'{name}' O")).write()
  expect output
    == complete(quartz)
      .write()
      .replace("\nO1_", "\n'{name}_")
      .replace(" O 0.", "' O 0.")
      .replace(" O1 2", " '{name}' 2")
}

test "an atom with no label and no type symbol is refused" {
  file = quartz_with_oxygen("{each("?", ".")} {each("?", ".")}")
  expect refusal(:bad_atoms, 28, () => complete(file)) == "this atom has no label or type symbol"
}
