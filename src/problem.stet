// Why something was refused, and where.

// A place in a file. Both numbers begin at 1, and a column counts characters.
pub data Location { line: Int, column: Int }

pub type ProblemKind =
  // The text isn't CIF.
  | bad_syntax
  // The text uses a part of CIF that this library doesn't read.
  | unsupported
  // A table's values don't fill its last row. The location is that row's first value.
  | short_row
  // A data block has the same tag twice, or two tags for one thing that disagree.
  | repeated_tag
  // A value that has to be a number isn't one.
  | bad_number
  // A symmetry formula can't be read, or isn't a symmetry.
  | bad_formula
  // A data block lacks a tag that's needed. The location is the block's `data_`.
  | missing_tag
  // The cell's lengths and angles don't describe one cell.
  | bad_cell
  // The table of atoms is empty, is split over several tables, or has a row that isn't an atom or
  // has no name.
  | bad_atoms
  // The document has no block at that index.
  | no_such_block
  // The tolerance is negative, isn't a number, or is too large for this cell.
  | bad_tolerance
  // Two symmetry formulas give one that isn't listed. The location is the list's first formula.
  | incomplete_symmetry
  // A symmetry formula doesn't fit the cell's lengths and angles. The location is the first such.
  | symmetry_misfits_cell
  // An atom that's more than half occupied is less than 0.1 ångströms from a copy of itself, after
  // merging. The location is its label.
  | crowded_atom
  // Two blocks that list atoms have the same name. The location is the second one's `data_`.
  | repeated_name
  // The caller chose a disorder group that the block doesn't have.
  | no_such_group
  // The caller chose none of an assembly's groups, and they may not be alternatives. Either their
  // shares add up to more than 1.05, or the assembly `.` has several and one begins with `-`. The
  // location is the label of its first atom in a group.
  | ambiguous_disorder
  // The caller asked for fewer than 3 decimal places, or more than 15.
  | bad_places
  // An ordered cell would have a site from a group less than 0.5 ångströms from another site. The
  // location is the label of the later listed atom.
  | overlapping_sites
  // The group's Hermann-Mauguin name begins with A, B, C, F or I, and the list lacks a formula that
  // the letter stands for. The location is the name. `_space_group_name_H-M_ref` doesn't count.
  | missing_centering
  // The chosen places would write two sites of one atom within the tolerance, or crowd that atom.
  // The location is its label.
  | too_few_places

// The location is none if the fault is in an argument, and not in the file.
pub data Problem { kind: ProblemKind, location: Location?, message: Text }

pub fn Problem.at(location: Location, kind: ProblemKind, message: Str) -> Problem {
  Problem { kind, location, message }
}
