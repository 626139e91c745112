// Writes a complete or ordered cell as a CIF data block.

import ./expansion { Expansion, Site }
import ./places { RoundedCoordinate }
import ./position { step_places }
import ./tokens { Value }

// The group is P 1, so that a reader doesn't apply the symmetry a second time.
const no_symmetry = """

  _space_group_name_H-M_alt 'P 1'
  _space_group_IT_number 1

  loop_
  _space_group_symop_operation_xyz
  'x, y, z'


  """

// `rounded` has each site's coordinates. Without it, they have 15 places, less their trailing
// zeros.
pub fn write_block(expansion: Expansion, rounded: [[RoundedCoordinate; 3]]?) -> Text {
  var out = "data_{expansion.name}\n"
  for (tag, value) in expansion.cell.written { out.add("{tag} {value}\n") }
  out.add(no_symmetry)

  fields = Field.all.filter(field => {
    expansion.sites.any(site => field.is_needed_by(site, expansion))
  })

  out.add("loop_\n")
  for field in fields { out.add("_atom_site_{field.name}\n") }
  for index, site in expansion.sites {
    coordinates = rounded.map(all => all.get(index) else panic("every site was rounded"))
    out.add(fields.map(field => field.text_for(site, expansion, coordinates) else "?").join(" "))
    out.add("\n")
  }

  out
}

// The columns of the table of atoms. Each name is the end of a tag. An uncertainty has a column of
// its own, because brackets after the 15 places of 0.333333333333333 would be unreadable.
type Field =
  | label
  | type_symbol
  | fract_x
  | fract_y
  | fract_z
  | fract_x_su
  | fract_y_su
  | fract_z_su
  | occupancy
  | disorder_assembly
  | disorder_group
  | origin_label
  | origin_row
  | origin_formula
  | origin_formula_row

// A column is written if any site needs it. For the columns on disorder, `?` and `.` don't count.
fn Field.is_needed_by(self, site: Site, expansion: Expansion) -> Bool {
  match self {
    :disorder_assembly => site.disorder_assembly is not none
    :disorder_group => site.disorder_group is not none
    else => @text_for(site, expansion, none) is not none
  }
}

// Returns none if the site has no such value.
fn Field.text_for(
  self,
  site: Site,
  expansion: Expansion,
  rounded: [RoundedCoordinate; 3]?,
) -> Text? {
  atom = site.look_up(expansion.atoms)
  match self {
    :label => quote(site.label)
    :type_symbol => spell(try atom.type_symbol)
    :fract_x => coordinate_text(site, 0, rounded)
    :fract_y => coordinate_text(site, 1, rounded)
    :fract_z => coordinate_text(site, 2, rounded)
    :fract_x_su => "{try site.position[0].uncertainty}"
    :fract_y_su => "{try site.position[1].uncertainty}"
    :fract_z_su => "{try site.position[2].uncertainty}"
    :occupancy if expansion.has_filled(atom) => "{(try site.occupancy).value}"
    // Any other keeps its spelling. It's a number, `?` or `.`, and quotes would make it text.
    :occupancy => (try atom.occupancy).text
    :disorder_assembly => spell_name(try atom.disorder_assembly)
    :disorder_group => spell_name(try atom.disorder_group)
    :origin_label => quote(site.origin.label)
    :origin_row => "{site.origin.row}"
    :origin_formula => quote(site.origin.formula)
    :origin_formula_row => "{site.origin.formula_row}"
  }
}

type Axis = Int where 0 <= it < 3

fn coordinate_text(site: Site, axis: Axis, rounded: [RoundedCoordinate; 3]?) -> Text {
  if rounded is some(coordinates) { return coordinates[axis].text() }
  site.position[axis].value.to_fixed(step_places).without_trailing_zeros()
}

fn spell(value: Value) -> Text {
  if value.kind is :given { quote(value.text) } else { value.text }
}

// Other programs read a group such as -1 as a number, and quotes would make it text.
fn spell_name(value: Value) -> Text {
  if value.text.to_int() is none { spell(value) } else { value.text }
}

// Returns a token that reads back as `text`.
fn quote(text: Str) -> Text {
  if can_be_bare(text) { return text }
  if not text.has('\n') {
    if not text.has('\'') { return "'{text}'" }
    if not text.has('"') { return "\"{text}\"" }
  }

  if text.contains("\n;") { panic("a value that was read can't end a text field") }
  "\n;{text}\n;"
}

// This is stricter than our own reader, so that other programs agree.
fn can_be_bare(text: Str) -> Bool {
  first = text.get(0) else return false
  lower = text.lower_ascii()
  (first.is_letter() or first.is_digit())
    and text.bytes.all(byte => byte is '!'..='~')
    and not ["data_", "save_", "loop_", "stop_", "global_"].any(word => lower.starts_with(word))
}
