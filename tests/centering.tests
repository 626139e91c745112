// A list of formulas needs the centering of its space group's name, unless that's a reference name.

import ../cif { Document }
import ../src/problem { Location, Problem }
import ./helpers {
  complete, cubic_file, disorder_file, group_tags, labels, near_mirror, ordered, place_of, refusal,
  salt,
}

// Returns the first lines of the salt sample, with this in place of its group's name.
fn salt_named(name: Str, line_count: Size) -> Text {
  salt.utf8_lossy().replace("'F m -3 m'", name).lines().first_items(line_count).join("\n")
}

test "rock salt that's cut short doesn't lose most of its atoms" {
  name = each("'F m -3 m'", "Fm-3m", "' f m -3 m'", "'I m -3 m'", "'C m m m'")
  document = Document.read(salt_named(name, 38))
  expect document.expand(1, 0.01) fails Problem(problem)
    and problem.kind == :missing_centering
    and problem.location == Location { line: 13, column: 32 }
  expect document.expand_ordered(1, 0.01, []) fails Problem { kind: :missing_centering, .. }
}

test "a name that isn't centered needs no more formulas" {
  name = each("'P m -3 m'", "'R -3 m'", "?", ".", "''")
  expect complete(salt_named(name, 38), block: 1).sites().size == 2
}

test "a list may have more centering than its name, but not another" {
  expect complete(salt_named("'A m m m'", 74), block: 1).sites().size == 8
  expect complete(salt_named("'I m -3 m'", 74), block: 1) fails Problem(problem)
    and problem.message
      == "the group's name 'I m -3 m' needs the formula 'x+1/2, y+1/2, z+1/2', which isn't listed"
}

// Complete lists of formulas, after the letters whose centering each has.
const centered_lists = [
  ("", "x,y,z"),
  ("", "x+1/2,y,z -x,y+1/2,z+1/2 -x+1/2,y+1/2,z+1/2"),
  ("A", "x,y+1/2,z+1/2"),
  ("B", "x,y,z '1/2+X, Y, Z-1/2'"),
  ("C", "x+0.5,y+3/2,z+1"),
  ("I", "x+0.499,y+0.501,z+1/2"),
  ("AI", "x+1/2,y,z x,y+1/2,z+1/2 x+1/2,y+1/2,z+1/2"),
  ("ABCF", "x,y+1/2,z+1/2 x+1/2,y,z+1/2 x+1/2,y+1/2,z"),
]

// The tags that name the group in the file's own setting.
const name_tags = group_tags + " _space_group_name_H-M_full _space_group.name_H-M_full"

test "a block is refused just when its list lacks the centering of a name of its own setting" {
  (letters, formulas) = centered_lists[each(0..centered_lists.size)]
  file = cubic_file(formulas, "C 0.1 0.2 0.3")
  for letter in "A B C F I P R H".words() {
    for name in ["{letter}2", "' \t{letter.lower_ascii()} 2'", "\n;\n{letter} 2\n;"] {
      for tag in name_tags.words() {
        // The other tags have names that need nothing, and may disagree with this one.
        others = name_tags.words().filter(other => other != tag).map(other => "{other} P1")
        for item in ["{tag} {name}", "{others.join(" ")} {tag} {name}", "loop_ {tag} ? {name}"] {
          if "ABCFI".contains(letter) and not letters.contains(letter) {
            expect complete("{file} {item}") fails Problem { kind: :missing_centering, .. }
          } else {
            expect complete("{file} {item}").write() == complete(file).write()
          }
        }
      }
    }
  }
}

test "of several names that lack one formula, the same tag's is reported in any order" {
  (first, second) = each(
    ("_space_group_name_H-M_alt", "_symmetry_space_group_name_H-M"),
    ("_symmetry_space_group_name_H-M", "_space_group_name_H-M_full"),
  )

  names = each("{first} I2 {second} I4", "{second} I4 {first} I2")
  expect complete("{cubic_file("x,y,z", "C 0 0 0")} {names}") fails Problem(problem)
    and problem.message.starts_with("the group's name 'I2' ")
}

// A structure in I 2/a, whose reference setting is C 2/c. Line 6 has its centered formulas.
const monoclinic = """
  data_t
  _cell_length_a 10 _cell_length_b 8 _cell_length_c 12 _cell_angle_beta 100
  _space_group_name_H-M_alt 'I 2/a'
  _space_group_name_H-M_ref 'C 2/c'
  loop_ _space_group_symop_operation_xyz x,y,z -x+1/2,y,-z -x,-y,-z x+1/2,-y,z
  x+1/2,y+1/2,z+1/2 -x,y+1/2,-z+1/2 -x+1/2,-y+1/2,-z+1/2 x,-y+1/2,z+1/2
  loop_ _atom_site_label _atom_site_fract_x _atom_site_fract_y _atom_site_fract_z
  O1 0.1 0.2 0.3
  """

const reference_tag = "_space_group_name_H-M_ref"

fn monoclinic_without(line_numbers: [Int]) -> Text {
  var file = ""
  for index, line in monoclinic.lines() {
    if not line_numbers.has(index + 1) { file.add("{line}\n") }
  }

  file
}

test "a correct file isn't refused for naming its reference setting" {
  cell = complete(monoclinic)
  expect labels(cell) == "O1_1 O1_2 O1_3 O1_4 O1_5 O1_6 O1_7 O1_8"
  expect place_of(cell.sites()[1]) == [0.4, 0.2, 0.7]
    and place_of(cell.sites()[4]) == [0.6, 0.7, 0.8]

  plain = monoclinic_without([4])
  expect cell.write() == complete(plain).write()
  expect cell.write_rounded(4) == complete(plain).write_rounded(4)
  expect ordered(monoclinic).write() == ordered(plain).write()
}

test "a reference name needs no formula in any spelling, or as the only name" {
  file = each(
    monoclinic.replace(reference_tag, "_space_group.name_H-M_ref"),
    monoclinic.replace(reference_tag, "_SPACE_GROUP_NAME_H-M_REF"),
    monoclinic_without([3]),
  )

  expect complete(file).write() == complete(monoclinic_without([4])).write()
}

test "beside a reference name, it's the file's own name that needs its centering" {
  expect complete(monoclinic_without([6])) fails Problem(problem)
    and problem.kind == :missing_centering
    and problem.location == Location { line: 3, column: 27 }
    and problem.message
      == "the group's name 'I 2/a' needs the formula 'x+1/2, y+1/2, z+1/2', which isn't listed"
}

test "a list may lack its centering if the reference name is the only one" {
  expect labels(complete(monoclinic_without([3, 6]))) == "O1_1 O1_2 O1_3 O1_4"

  file = salt_named("'F m -3 m'", 38).replace("_symmetry_space_group_name_H-M", reference_tag)
  expect labels(complete(file, block: 1)) == "Na1_1 Cl1_1"
}

test "a reference name can't be repeated, except in its other spelling" {
  file = disorder_file("O1 0.1 0.2 0.3 1 . .")
  once = "{file}\n{reference_tag} 'C 2/c'"
  _ = refusal(:repeated_tag, 8, () => complete("{once}\n{reference_tag} 'C 2/c'"))
  expect complete("{once}\n_space_group.name_H-M_ref 'C 2/c'").write() == complete(file).write()
}

test "a name under any other tag is of the file's own setting" {
  (tag, column) = each(("_space_group_name_H-M_full", 28), ("_symmetry_space_group_name_H-M", 32))
  file = monoclinic.replace(reference_tag, tag)
  expect complete(file) fails Problem(problem)
    and problem.kind == :missing_centering
    and problem.location == Location { line: 4, column }
  expect complete(file.replace("C 2/c", "I 1 2/a 1")).write()
    == complete(monoclinic_without([4])).write()
}

// Returns the text of the complete, the ordered and the rounded cell, or each one's problem.
fn outcomes(file: [u8]) -> List<Text> {
  [
    complete(file).write() catch problem { "{problem}" },
    ordered(file).write() catch problem { "{problem}" },
    complete(file).write_rounded(3) catch problem { "{problem}" },
  ]
}

// A block with each centering, one with no formulas, and ones that are refused for a crowded atom,
// for overlapping sites and for too few places.
fn assorted_blocks() -> List<Text> {
  centered_lists.map(((_, formulas)) => cubic_file(formulas, "C 0.1 0.2 0.3")) + [
    cubic_file("?", "C 0.1 0.2 0.3"),
    disorder_file("O1 0.002 0 0 1 . ."),
    disorder_file("Mg1 0.1 0.1 0.1 0.4 A 1\nFe1 0.1 0.1 0.1 0.3 A 1"),
    near_mirror(30, "0.0004", "0.5 . ."),
  ]
}

test "a reference name changes no cell and no refusal" (ending: Text) {
  block = each(assorted_blocks())
  own_name = each("", "_space_group_name_H-M_alt P1", "_space_group_name_H-M_full I2")
  file = "{block} {own_name}"
  expected = outcomes(file)

  // A line break could close the text field early, and no CIF file may have a zero byte.
  rest = ending.split_in(ascii_set("\r\n\u{0}")).list().join(" ")
  for start in "A B C F I c R P1".words() {
    name = "\n;{start}{rest}\n;"
    for item in [
      "_space_group_name_H-M_ref {name}",
      "loop_ _SPACE_GROUP.NAME_H-M_REF ? {name}",
      "_Space_Group_Name_h-m_Ref 'P 1' _space_group.name_H-M_ref {name}",
    ] {
      expect outcomes("{file} {item}") == expected
    }
  }
}
