import ./blocks { read_blocks }
import ./problem { Location }

const coordinates = "_atom_site_fract_x _atom_site_fract_y _atom_site_fract_z"

fn atoms_of(contents: Str) -> List<Atom> { read_atoms(read_blocks("data_a\n{contents}")[0]) }

test "columns may come in any order, under either spelling" {
  category = each("_atom_site_", "_atom_site.")
  tags = ["fract_z", "occupancy", "label", "fract_y", "fract_x", "type_symbol", "fract_z_su"]
  atoms = atoms_of("""
    loop_ {tags.map(tag => category + tag).join(" ")}
    0.3 0.5 Fe1 0.2 0.1(2) Fe3+ 0.04
    0 ? O1 0 0 O ?
    """)

  expect atoms.map(atom => atom.label) == ["Fe1", "O1"]
  expect atoms[0].type_symbol?.text == "Fe3+" and atoms[0].occupancy?.text == "0.5"
  expect "{atoms[0].point.x.numerator} {atoms[0].point.z.numerator}" == "1 3"
  expect atoms[0].uncertainties == [0.2, none, 0.04]
  expect atoms[1].uncertainties == [none, none, none]
}

test "one atom needs no table, and its type can stand for its label" {
  atoms = atoms_of("""
    _atom_site_type_symbol Po
    _atom_site_fract_x 0 _atom_site_fract_y 0 _atom_site_fract_z 0
    """)

  expect atoms.map(atom => atom.label) == ["Po"]
}

test "an atom with no name is refused at its label, or else at its type symbol" {
  (tags, values, column) = each(
    ("_atom_site_label", "?", 7),
    ("_atom_site_type_symbol", ".", 7),
    ("_atom_site_type_symbol _atom_site_label", "? .", 9),
  )

  expect atoms_of("loop_ {coordinates} {tags}\n0 0 0 {values}") fails Problem(problem)
    and problem.kind == :bad_atoms
    and problem.location == Location { line: 3, column }
}

test "an atom without a position is refused, and not left out" {
  expect atoms_of(
    "loop_ _atom_site_label {coordinates}\nC 0 {each("?", ".", "1/2")} 0"
  ) fails Problem { kind: :bad_number, location: Location { line: 3, column: 5 }, .. }
  expect atoms_of(
    "loop_ _atom_site_label _atom_site_calc_flag {coordinates}\nH dum -1 -1 -1"
  ) fails Problem { kind: :bad_atoms, location: Location { line: 3, column: 3 }, .. }
}

test "only a dummy site is refused for its flag" {
  table = "loop_ _atom_site_label {coordinates} _atom_site_calc_flag H 0 0 0"
  expect atoms_of("{table} {each("d", "calc", "c", ".", "?")}").size == 1
  expect atoms_of("{table} DUM") fails Problem { kind: :bad_atoms, .. }
}

test "an uncertainty in brackets comes before one in a column" {
  atoms = atoms_of("loop_ _atom_site_label {coordinates} _atom_site_fract_x_su C 0.1(2) 0 0 0.05")
  expect atoms[0].uncertainties == [0.2, none, none]
}

expect not has_atoms(read_blocks("data_a loop_ _atom_site_label {coordinates}")[0])

test "the atoms have to be in one table, which isn't empty" {
  contents = each(
    "loop_ _atom_site_label {coordinates}",
    "loop_ _atom_site_label A B loop_ {coordinates} 0 0 0 1 1 1",
    "_atom_site_label A loop_ {coordinates} 0 0 0 1 1 1",
  )

  expect atoms_of(contents) fails Problem { kind: :bad_atoms, .. }
}

expect atoms_of("loop_ {coordinates} 0 0 0") fails Problem {
  kind: :missing_tag,
  message: "data_a has no _atom_site_label",
  ..,
}

expect atoms_of("loop_ _atom_site_label _atom_site_fract_x C 0") fails Problem {
  kind: :missing_tag,
  message: "data_a has no _atom_site_fract_y",
  ..,
}

expect atoms_of(
  "loop_ _atom_site_label {coordinates} _atom_site_fract_x_su C 0 0 0 -1"
) fails Problem { kind: :bad_number, .. }

test "a table with any one of an atom's names or coordinates lists atoms" {
  category = each("_atom_site_", "_atom_site.", "_ATOM_SITE_")
  name =
    each("label", "type_symbol", "fract_x", "fract_y", "fract_z", "Cartn_x", "Cartn_y", "Cartn_z")
  values = each("1", "? 1", "1 .", "'?'")
  expect has_atoms(read_blocks("data_a loop_ {category}{name} {values}")[0])
}

test "a block that only speaks of atoms lists none" {
  contents = each(
    "",
    "_atom_sites_solution_primary direct",
    "loop_ _atom_type_symbol C O",
    "loop_ _geom_bond_atom_site_label_1 C1",
    "_atom_site_label ?",
    "loop_ _atom_site_label {coordinates} ? ? ? ?",
  )

  expect not has_atoms(read_blocks("data_a {contents}")[0])
}
