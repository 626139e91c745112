// An ordered cell keeps one group of each assembly, and whole copies of it.

import ../src/number { Measurement }
import ../src/problem { Location, Problem }
import ./helpers {
  choice, complete, cubic_file, disorder_file, disordered, disordered_text, expect_to_read_back,
  labels, ordered, place_of, refusal, rows, two_mirrors,
}

const ordered_labels =
  "Cl1_1 Cl1_2 Cl1_3 Cl1_4 O1B_1 O1B_2 O1B_3 O1B_4 C1_1 C1_2 N1_1 N1_2 O9_1 O9_2 O9_3 O9_4"

test "an ordered cell has one arrangement, which is fully occupied" {
  cell = ordered(disordered)
  expect labels(cell) == ordered_labels
  for site in cell.sites() {
    value = if site.origin.label == "O9" { 0.25 } else { 1.0 }
    expect site.occupancy == Measurement { value, uncertainty: none }
  }

  expect cell.write().lines().has("O1B_1 0.38 0.19 0.3 1 A 2 O1B 3 x,y,z 1")
  expect_to_read_back(cell, "d")
  expect ordered(cell.write()).write() == complete(cell.write()).write()
}

test "only a group's sites get an occupancy, in a file that has none" {
  cell = ordered(cubic_file("x,y,z", "_atom_site_disorder_group C 0 0 0 1 O 0.5 0 0 ."))
  expect cell.write().ends_with("\nC_1 0 0 0 1 1 C 1 x,y,z 1\nO_1 0.5 0 0 ? . O 2 x,y,z 1\n")
  expect_to_read_back(cell, "cube")
}

test "an assembly's only group is kept and filled, even if it's listed as empty" {
  cell = ordered(disorder_file("O1 0.2 0.2 0.2 0 A 1"))
  expect labels(cell) == "O1_1 O1_2" and cell.sites().all(site => site.occupancy?.value == 1.0)
  expect rows(cell.write()).all(row => row.contains(" 1 A 1 "))
}

test "the caller can keep another group, if it's there" {
  keep = List.filled(each(1, 2), choice("A", "1"))
  expect labels(ordered(disordered, keep)) == ordered_labels.replace("O1B", "O1A")

  (assembly, group) = each(("A", "3"), ("a", "1"))
  expect ordered(disordered, [choice(assembly, group)]) fails Problem(problem)
    and problem.kind == :no_such_group
    and problem.message == "can't keep {assembly}={group}, since data_d has no such group"
}

test "the sample's shares decide which group is kept" {
  tied = disordered_text().replace("0.38(1)", "0.5").replace("0.62(1)", "0.5")
  expect labels(ordered(tied)) == ordered_labels.replace("O1B", "O1A")
  expect labels(ordered("{disordered_text()}H1A 0.5 0.15 0.33 0.38 A 1")) == ordered_labels
  expect labels(ordered(disordered_text().replace("0.38(1)", "0.43"))) == ordered_labels
  expect ordered(disordered_text().replace("0.38(1)", each("0.44", "?"))) fails Problem(problem)
    and problem.kind == :ambiguous_disorder
    and problem.location == Location { line: 7, column: 1 }
    and problem.message.starts_with("the groups of assembly A (1, 2) have shares")
}

test "the caller has to choose among groups that aren't all alternatives" {
  file = disordered_text().replace(" A ", " . ").replace(" B ", " . ")
  expect ordered(file) fails Problem(problem)
    and problem.location == Location { line: 7, column: 1 }
    and problem.message.starts_with("the groups of assembly . (1, 2, -1) have shares")

  both = ordered(file, [choice(".", "2"), choice(".", "-1")])
  expect labels(both) == ordered_labels
  expect both.write().contains("_disorder_group") and not both.write().contains("_assembly")
  expect ordered(file, [choice(".", "2")]).sites().size == 12
}

const solvents = "C1 0.02 0 0 0.5 . -1\nN1 0.52 0.5 0.5 0.5 . -2"

test "two molecules with no assembly aren't taken for alternatives" {
  group = each("-1", "1")
  file = disorder_file(solvents.replace("-1", group))
  expect refusal(:ambiguous_disorder, 6, () => ordered(file))
    == "the groups of assembly . ({group}, -2) may be unrelated, since they have no named "
      + "assembly and one begins with -: say which to keep"
}

test "two molecules are ordered once the caller or the file says how they're related" {
  expect labels(ordered(disorder_file(solvents), [choice(".", "-1"), choice(".", "-2")]))
    == "C1_1 N1_1"
  expect labels(ordered(disorder_file(solvents.replace(" . ", " A ")))) == "C1_1"
  expect labels(ordered(disorder_file(solvents.replace("-2", "-1")))) == "C1_1 N1_1"
}

test "the listed copy is kept, wherever the identity is" {
  file = cubic_file(each("-x,y,z", "-x,y,z x,y,z"), "_atom_site_disorder_group C 0.02 0 0 -1")
  expect ordered(file).sites().map(site => place_of(site)) == [[0.02, 0.0, 0.0]]
}

test "a kept copy keeps the site that its position had merged into" {
  file = disorder_file("S1 0.2 0 0.5 0.5 . -1\nO1 0.05 0.15 0.5 0.5 . -1", two_mirrors)
  expect complete(file).sites().size == 6
  expect labels(ordered(file)) == "S1_1 S1_2 O1_1 O1_4"
  expect ordered(file).sites()[1].origin.formula_row == 2
  expect labels(ordered(file.replace("0.05", "0.075"))) == "S1_1 S1_2 O1_1 O1_2"
}

test "a position that's within the tolerance of two sites keeps the first" {
  // The sites are at 0, 1 and 2 Å. The copy at 1.5 Å is the only one that's clear of the first.
  formulas = "x,y,z x+1/3,y,z x+2/3,y,z x+1/2,y,z x+1/6,y,z x+5/6,y,z"
  file = cubic_file(formulas, "_atom_site_disorder_group C 0 0 0 -1").replace("_a 10", "_a 3")
  expect complete(file, 0.6).sites().size == 3
  expect labels(ordered(file, tolerance: 0.6)) == "C_1 C_2"
}

test "the other half of a molecule that lies across a mirror counts as a copy" {
  file = disorder_file("N1 0.03 0.055 0 0.5 A -1", "-x,y,-z -x,-y,-z x,-y,z")
  expect complete(file).sites().size == 4
  expect labels(ordered(file)) == "N1_1"
}
