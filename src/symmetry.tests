import ./blocks { read_blocks }

fn formulas_of(contents: Str) -> List<(Size, Text)> {
  read_symmetry(read_blocks("data_a {contents}")[0]).map(each => (each.row, each.text))
}

test "formulas are found under each of their tags, and the identity comes first" {
  tag = each(
    "_space_group_symop_operation_xyz",
    "_space_group_symop.operation_xyz",
    "_symmetry_equiv_pos_as_xyz",
  )

  expect formulas_of("loop_ _id {tag} 7 -x,-y,-z 8 '+X, +Y, +Z' 9 -x,y,z")
    == [(2, "+X, +Y, +Z"), (1, "-x,-y,-z"), (3, "-x,y,z")]
}

test "the identity needn't be listed" {
  expect formulas_of("_space_group_symop_operation_xyz ? _symmetry_equiv_pos_as_xyz -x,y+1/2,z")
    == [(0, "x, y, z"), (1, "-x,y+1/2,z")]
}

test "a formula that's listed twice keeps both of its rows" {
  expect formulas_of("loop_ _symmetry_equiv_pos_as_xyz -x,y,z x+1,y,z -x,y,z x,y,z")
    == [(2, "x+1,y,z"), (1, "-x,y,z"), (3, "-x,y,z"), (4, "x,y,z")]
}

test "only P 1 can do without formulas" {
  tag = each("_space_group_name_H-M_alt", "_symmetry_space_group_name_H-M")
  expect formulas_of("{tag} 'P 1'") == [(0, "x, y, z")]
  expect formulas_of("{tag} {each("'P -1'", "'F m -3 m'", "'P 1 21/c 1'", "?")}") fails Problem {
    kind: :missing_tag,
    ..,
  }
}

test "a full name has no say in whether a block can do without formulas" {
  full = each("_space_group_name_H-M_full", "_space_group.name_H-M_full")
  expect formulas_of("{full} 'P 1'") fails Problem { kind: :missing_tag, .. }
  expect formulas_of("{full} 'P -1' _space_group_name_H-M_alt 'P 1'") == [(0, "x, y, z")]
}

expect formulas_of("loop_ _symmetry_equiv_pos_as_xyz x,y,z ?") fails Problem {
  kind: :bad_formula,
  ..,
}

const both_lists =
  "loop_ _space_group_symop_operation_xyz x,y,z -x,y+1/2,z " + "loop_ _symmetry_equiv_pos_as_xyz"

test "a second list may have the same formulas in another order and spelling" {
  second = each("x,y,z -x,y+1/2,z", "'-X, 0.5+Y, Z' +x,+y,+z", "x,y,z+1 -x,y-1/2,z x,y,z")
  expect formulas_of("{both_lists} {second}") == [(1, "x,y,z"), (2, "-x,y+1/2,z")]
}

test "a formula that's in only one of two lists is refused at its place" {
  (second, line) = each(
    ("x,y,z", 1),
    ("x,y,z -x,y+1/2,z\nx,y,-z", 2),
    ("x,y,z\n-x,y+1/2,z+1/2", 2),
    ("x,y,z\n-x,-y+1/2,z", 2),
  )

  expect formulas_of("{both_lists} {second}") fails Problem {
    kind: :repeated_tag,
    location: some(found),
    ..,
  } and found.line == line
}
