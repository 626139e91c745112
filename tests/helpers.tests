// What the tests of whole files share: the samples, made-up files, and ways to check a cell.

import ../cif { Document, UnitCell }
import ../src/disorder { Choice }
import ../src/expansion { Site }
import ../src/problem { Location, Problem, ProblemKind }

pub const quartz: [u8] = embed "../samples/quartz.cif"
pub const salt: [u8] = embed "../samples/salt.cif"
pub const disordered: [u8] = embed "../samples/disordered.cif"

pub fn quartz_text() -> Text { quartz.utf8_lossy() }

pub fn disordered_text() -> Text { disordered.utf8_lossy() }

// The tags whose name may stand for the formulas of P 1.
pub const group_tags = "_space_group_name_H-M_alt _space_group.name_H-M_alt "
  + "_symmetry_space_group_name_H-M _symmetry.space_group_name_H-M"

pub const disorder_tags = "_atom_site_disorder_assembly _atom_site_disorder_group"

pub const two_mirrors = "-x,y,z x,-y,z -x,-y,z"

// Returns a file with a cubic cell. Each of `atoms` is a label and three coordinates.
pub fn cubic_file(formulas: Str, atoms: Str) -> Text {
  """
    data_cube _cell_length_a 10 _cell_length_b 10 _cell_length_c 10
    loop_ _space_group_symop_operation_xyz {formulas}
    loop_ _atom_site_label _atom_site_fract_x _atom_site_fract_y _atom_site_fract_z
    {atoms}
    """
}

// The same in a hexagonal cell.
pub fn hexagonal_file(formulas: Str, atoms: Str) -> Text {
  cubic_file(formulas, atoms).replace("data_cube", "data_prism _cell_angle_gamma 120")
}

// Returns the rest of a table with one half-occupied atom, whose sites may be close together.
pub fn half_atom(coordinates: Str) -> Text { "_atom_site_occupancy\nC {coordinates} 0.5" }

// Returns a file with a cubic cell, whose formulas are x,y,z and these. Each of `atoms` ends with
// an occupancy, an assembly and a group, and the first is on line 6.
pub fn disorder_file(atoms: Str, formulas: Str = "-x,-y,-z") -> Text {
  cubic_file("x,y,z {formulas}", "\n_atom_site_occupancy {disorder_tags}\n{atoms}")
}

// One atom near a mirror, in a cell whose edge a has this length. It's on line 6.
pub fn near_mirror(edge: Int, x: Str, ending: Str) -> Text {
  disorder_file("O1 {x} 0.2 0.3 {ending}", "-x,y,z").replace("_a 10", "_a {edge}")
}

// An atom that's a third occupied, in this group of the assembly A.
pub fn near_threefold_axis(group: Str) -> Text {
  disorder_file("O1 0.0004 0 0 0.33 A {group}", "-y,x-y,z -x+y,-x,z")
    .replace("_a 10", "_a 30")
    .replace("_b 10", "_b 30 _cell_angle_gamma 120")
}

pub fn complete(file: [u8], tolerance: F64 = 0.01, block: Int = 0) -> UnitCell {
  Document.read(file).expand(block, tolerance)
}

pub fn ordered(file: [u8], keep: [Choice] = [], tolerance: F64 = 0.01) -> UnitCell {
  Document.read(file).expand_ordered(0, tolerance, keep)
}

pub fn choice(assembly: Str, group: Str) -> Choice {
  Choice { assembly: assembly.bytes, group: group.bytes }
}

// Expects the call to be refused at the start of a line, and returns the message.
pub fn refusal<T>(kind: ProblemKind, line: Int, call: fn() -> T fails Problem) -> Text {
  _ = call() catch problem {
    expect problem.kind == kind and problem.location == Location { line, column: 1 }
    return problem.message
  }

  panic("the file wasn't refused")
}

pub fn labels(cell: UnitCell) -> Text { cell.sites().map(site => site.label).join(" ") }

pub fn place_of(site: Site) -> List<F64> { site.position.map(coordinate => coordinate.value) }

const last_tag = "_atom_site_origin_formula_row\n"

// Returns the lines above the first row of atoms.
pub fn heading(output: Str) -> Text { output.cut_text(last_tag).0 }

pub fn rows(output: Str) -> List<Text> {
  table = output.cut_text(last_tag).1 else panic("the output has a table of atoms")
  table.lines().map(row => "{row}")
}

// Expects the cell's text to read back as one block with this name, and with the same sites.
pub fn expect_to_read_back(cell: UnitCell, block_name: Str) {
  written = Document.read(cell.write())
  again = written.expand(0, 0.0)
  expect written.block_count() == 1 and written.block_name(0) == block_name
  expect again.parameters() == cell.parameters()
  expect again.sites().size == cell.sites().size
  expect Set.of(cell.sites().map(site => site.label)).size == cell.sites().size

  for row, site in cell.sites() {
    twin = again.sites()[row]
    expect twin.origin.label == site.label and twin.position == site.position
    expect twin.type_symbol == site.type_symbol and twin.occupancy == site.occupancy
    expect twin.disorder_assembly == site.disorder_assembly
    expect twin.disorder_group == site.disorder_group

    origin = ["label", "row", "formula", "formula_row"].map(name => {
      written.values(0, "_atom_site_origin_{name}")[row].text
    })

    expect origin
      == [site.origin.label, "{site.origin.row}", site.origin.formula, "{site.origin.formula_row}"]
  }
}
