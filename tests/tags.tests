// Which of a block's tags a structure is read from, and what happens when two disagree.

import ../src/problem { Problem }
import ./helpers { complete, cubic_file, disorder_file, group_tags, refusal, salt }

const formula_tags = "_space_group_symop_operation_xyz _space_group_symop.operation_xyz "
  + "_symmetry_equiv_pos_as_xyz _symmetry_equiv.pos_as_xyz"

// Each item of a structure: its tags, a value, and another that would change the result.
const items = [
  ("_cell_length_a _cell.length_a", "4", "5"),
  ("_cell_length_b _cell.length_b", "4", "5"),
  ("_cell_length_c _cell.length_c", "4", "4.0(1)"),
  ("_cell_angle_alpha _cell.angle_alpha", "80", "90"),
  ("_cell_angle_beta _cell.angle_beta", "80", "90"),
  ("_cell_angle_gamma _cell.angle_gamma", "80", "90"),
  ("_atom_site_label _atom_site.label", "C1", "c1"),
  ("_atom_site_type_symbol _atom_site.type_symbol", "C", "O"),
  ("_atom_site_occupancy _atom_site.occupancy", "1", "0.5"),
  ("_atom_site_disorder_assembly _atom_site.disorder_assembly", "A", "a"),
  ("_atom_site_disorder_group _atom_site.disorder_group", "1", "2"),
  ("_atom_site_calc_flag _atom_site.calc_flag", "d", "dum"),
  ("_atom_site_fract_x _atom_site.fract_x", "0.1", "0.4"),
  ("_atom_site_fract_y _atom_site.fract_y", "0.2", "0.4"),
  ("_atom_site_fract_z _atom_site.fract_z", "0.3", "0.4"),
  ("_atom_site_fract_x_su _atom_site.fract_x_su", "0.01", "0.04"),
  ("_atom_site_fract_y_su _atom_site.fract_y_su", "0.02", "0.04"),
  ("_atom_site_fract_z_su _atom_site.fract_z_su", "0.03", "0.04"),
  (formula_tags, "-x,-y,-z", "-x,-y+1/2,-z"),
  (group_tags, "P1", "P-1"),
]

// Writes the cell of a structure that has `contents` in place of the item with these tags.
fn cell_with(tags: Str, contents: Str) -> Text {
  var file = "data_a {contents}"
  for (others, value, _) in items {
    // The group's name only counts where there are no formulas.
    if others == tags or (others == formula_tags and tags == group_tags) { continue }
    file.add(" {others.cut(' ').0} {value}")
  }

  complete(file).write()
}

test "an item may be under any two of its tags, unless they disagree" {
  (tags, value, different) = items[each(0..items.size)]
  for one in tags.words() {
    alone = cell_with(tags, "{one} {value}")
    for other in tags.words() {
      if one == other { continue }
      expect cell_with(tags, "{one} {value} {other} {different}") fails Problem { .. }
      for agreeing in [value, "?", "."] {
        expect cell_with(tags, "{one} {value} {other} {agreeing}") == alone
      }
    }
  }
}

test "a second table of atoms, spelled with dots, isn't passed over" {
  second = "loop_ _atom_site.label _atom_site.fract_x _atom_site.fract_y _atom_site.fract_z"
  expect complete(cubic_file("x,y,z", "C 0 0 0\n{second}\nO 0.5 0.5 0.5")) fails Problem {
    kind: :repeated_tag,
    ..,
  }
}

test "rock salt doesn't lose its formulas to a shorter list under another tag" {
  file = concat([salt, "loop_ _space_group_symop_operation_xyz x,y,z"])
  expect complete(file, block: 1) fails Problem { kind: :repeated_tag, .. }
}

test "a group outside the table of atoms is refused" {
  file = cubic_file("x,y,z", "C 0 0 0\nloop_ _atom_site_disorder_{each("assembly", "group")} 1")
  _ = refusal(:bad_atoms, 5, () => complete(file))
}

test "a misspelled angle and a length's separate uncertainty are ignored" {
  file = disorder_file("O1 0.1 0.2 0.3 1 . .")
  expect complete("{file}\n_cell_angle_betta 110 _cell_length_a_su 0.002").write()
    == complete(file).write()
}
