// The text of a cell tells the truth, and reads back as the same sites.

import ../src/number { parse_number }
import ./helpers {
  complete, cubic_file, disorder_tags, disordered, disordered_text, expect_to_read_back,
  hexagonal_file, ordered, quartz, salt,
}

test "the file lists every atom with its origin" {
  file = cubic_file("x,y,z '-x, y+1/2, 1/3-z'", "\"C 1\" 0.251(3) 0.75 0 O 0 0 1")
  expect complete(file).write() == """
    data_cube
    _cell_length_a 10
    _cell_length_b 10
    _cell_length_c 10
    _cell_angle_alpha 90
    _cell_angle_beta 90
    _cell_angle_gamma 90

    _space_group_name_H-M_alt 'P 1'
    _space_group_IT_number 1

    loop_
    _space_group_symop_operation_xyz
    'x, y, z'

    loop_
    _atom_site_label
    _atom_site_fract_x
    _atom_site_fract_y
    _atom_site_fract_z
    _atom_site_fract_x_su
    _atom_site_origin_label
    _atom_site_origin_row
    _atom_site_origin_formula
    _atom_site_origin_formula_row
    'C 1_1' 0.251 0.75 0 0.003 'C 1' 1 x,y,z 1
    'C 1_2' 0.749 0.25 0.333333333333333 0.003 'C 1' 1 '-x, y+1/2, 1/3-z' 2
    O_1 0 0 0 ? O 2 x,y,z 1
    O_2 0 0.5 0.333333333333333 ? O 2 '-x, y+1/2, 1/3-z' 2

    """
}

test "a block's name is written as it was spelled" {
  file = cubic_file("x,y,z", "C 0 0 0").replace("data_cube", "DATA_α-Fe2O3_'I'")
  expect complete(file).write().starts_with("data_α-Fe2O3_'I'\n")
}

test "an occupancy of .5 is written as a number" {
  cell = complete(cubic_file("x,y,z", "_atom_site_occupancy C 0 0 0 .5"))
  expect cell.write().lines().last() == "C_1 0 0 0 .5 C 1 x,y,z 1"
}

// This splits the text itself, because our own reader allows quotes around a number.
test "every number is written without quotes, however the file spelled it" {
  figure = each("1", "0.5", ".5", "5.", "5e-1", ".5E+0") + each("", "(2)")
  quote = each("", "'", "\"")
  positive = "{quote}{each("", "+")}{figure}{quote}"
  number = each(positive, "{quote}-{figure}{quote}")
  file = cubic_file("x,y,z", "_atom_site_occupancy C {"{number} ".repeat(4)}")
    .replace("_a 10", "_a {positive} _cell_angle_beta {quote}+90.{quote}")

  written = complete(file).write()
  parameters = written.lines().filter(line => line.starts_with("_cell_"))
  expect parameters.size == 6
  for line in parameters {
    expect line.cut(' ').1 is some(word) and parse_number(word) is not none
  }

  row = written.cut_text("\nC_1 ").1 else panic("the site has a row")
  numbers = row.trim_suffix(" C 1 x,y,z 1\n").words().list()
  expect numbers.size == if figure.has('(') { 7 } else { 4 }
  for word in numbers { expect parse_number(word) is not none }
}

test "a column is written even if only the last of many atoms has a value for it" {
  atoms = "{"C 0 0 0 ?\n".repeat(300)} O 0.1(1) 0.2(2) 0.3(3) ."
  cell = complete(cubic_file("x,y,z", "_atom_site_type_symbol {atoms}"))
  expect cell.sites().all(site => site.type_symbol is none)
  expect_to_read_back(cell, "cube")
}

test "each site has its atom's assembly and group" {
  sites = complete(disordered).sites()
  expect sites.size == 24
  expect sites[0].disorder_assembly is none and sites[0].disorder_group is none
  expect sites[12].disorder_assembly == "B" and sites[12].disorder_group == "-1"

  output = complete(disordered).write()
  expect output.contains("_occupancy\n_atom_site_disorder_assembly\n_atom_site_disorder_group\n")
  expect output.lines().has("Cl1_1 0.25 0.1 0.3 1 . . Cl1 1 x,y,z 1")
  expect output.lines().has("O1B_1 0.38 0.19 0.3 0.62(1) A 2 O1B 3 x,y,z 1")
}

// Returns the disordered sample, with `ending` in place of each row's assembly and group.
fn with_every_ending(ending: Str) -> Text {
  var file = disordered_text()
  for listed in [". .", "A 1", "A 2", "B -1"] { file = file.replace("{listed}\n", "{ending}\n") }
  file
}

test "a column on disorder is written unless it has only ? and ." {
  (ending, columns) = each(("? 0", "0"), ("A .", "A"), (". -1", "-1"), ("'.' '?'", "'.' '?'"))
  expect complete(with_every_ending(ending))
    .write()
    .contains("\nCl1_1 0.25 0.1 0.3 1 {columns} Cl1 1 ")
}

test "blank columns on disorder change nothing, even outside the table of atoms" {
  plain = with_every_ending("").replace(disorder_tags, "")
  file = each(
    with_every_ending(". ."),
    with_every_ending("? ?"),
    "{plain} _atom_site_disorder_group ?",
    "{plain} loop_ {disorder_tags} . .",
  )

  expect complete(file).write() == complete(plain).write()
  expect ordered(file).write() == complete(plain).write()
}

test "the samples read back" {
  expect_to_read_back(complete(quartz), "quartz")
  expect_to_read_back(complete(salt, block: 1), "salt")
  expect_to_read_back(complete(disordered), "d")
}

type Label = Int where 0 <= it < 5
type Extras = Int where 0 <= it < 3

test "any atoms read back" (atoms: [(Label, Extras, [i32; 3], u8)]) {
  formulas = "-y,x-y,z+1/3 -x+y,-x,z+2/3 \n;\ny, x, 1/7-z\n; x-y,-y,17/21-z -x,-x+y,10/21-z"
  var file = hexagonal_file(formulas, "_atom_site_type_symbol _atom_site_occupancy")
  for (label, extras, [x, y, z], uncertainty) in atoms {
    file.add(["\nC", "\nC_1", "\nO5'", "\n'_ \"a'", "\n;two\nlines\n;"][label])
    file.add(" {x}e-4({uncertainty}) {y}e-17({uncertainty}) {z}e-9 ")
    file.add(["Fe3+ 0.50(2)", "? .", "'?' ?"][extras])
  }

  if atoms.is_empty() { return }
  expect_to_read_back(complete(file, 0.1), "prism")
}
