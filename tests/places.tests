// Coordinates that are written to a chosen number of places.

import ../cif { UnitCell }
import ../src/problem { Problem }
import ./helpers {
  choice, complete, cubic_file, disorder_file, disordered, heading, near_mirror,
  near_threefold_axis, ordered, quartz, refusal, rows, salt,
}

test "quartz is written to five places" {
  output = complete(quartz).write_rounded(5)
  expect heading(output) == heading(complete(quartz).write())

  lines = rows(output)
  expect lines.size == 9
  expect lines[0] == "Si1_1 Si 0.46970 0.00000 0.66670 0.0001 ? ? Si1 1 'x, y, z' 1"
  expect lines[1] == "Si1_2 Si 0.00000 0.46970 0.33337 ? 0.0001 ? Si1 1 '-y, x-y, z+2/3' 2"
  expect lines[4].starts_with("O1_2 O 0.73310 0.14660 0.45247 0.0002 0.00036055512754639893 ")
}

test "quartz is written to the fewest places and the most" {
  expect rows(complete(quartz).write_rounded(3))[3].starts_with("O1_1 O 0.414 0.267 0.786 ")
  expect rows(complete(quartz).write_rounded(3))[5].starts_with("O1_3 O 0.853 0.586 0.119 ")
  expect rows(complete(quartz).write_rounded(15))[1]
    .starts_with("Si1_2 Si 0.000000000000000 0.469700000000000 0.333366666666667 ")
}

test "rock salt is written to four places" {
  lines = rows(complete(salt, block: 1).write_rounded(4))
  expect lines.size == 8 and lines[1] == "Na1_2 Na+ 0.0000 0.5000 0.5000 1 Na1 1 x,y+1/2,z+1/2 49"
}

test "the disordered sample is written to four places, complete or ordered" {
  all = rows(complete(disordered).write_rounded(4))
  expect all.size == 24
  expect all.has("O1B_1 0.3800 0.1900 0.3000 0.62(1) A 2 O1B 3 x,y,z 1")

  kept = rows(ordered(disordered, [choice("A", "1")]).write_rounded(4))
  expect kept.size == 16 and kept.has("O1A_1 0.4000 0.1500 0.3300 1 A 1 O1A 2 x,y,z 1")
}

test "any other number of places is refused" {
  places = each(2, 16, 0, -4, Int.min_value(), Int.max_value())
  expect complete(quartz).write_rounded(places) fails Problem(problem)
    and problem.kind == :bad_places
    and problem.location is none
    and problem.message == "coordinates can have 3 to 15 places, but not {places}"
}

test "a site is rounded once from its own formula, wherever the identity is" {
  // To 15 places, the second site's x is 0.1235 and its y is 0.5865.
  formula = "1/3-x,-y,-z"
  file = cubic_file(
    each(formula, "{formula} x,y,z", "x,y,z {formula}"),
    "C 0.20983333333333333334 0.41349999999999999999 0.0004",
  )

  lines = rows(complete(file).write_rounded(3))
  expect lines[0].starts_with("C_1 0.210 0.413 0.000 ")
  expect lines[1].starts_with("C_2 0.123 0.587 0.000 ")
}

fn UnitCell.written_xs(self, places: Int) -> Text {
  rows(@write_rounded(places)).map(row => "{row.words().get(1) else ""}").join(" ")
}

test "too few places don't write an atom twice" {
  cell = complete(near_mirror(each(20, 30), "0.0004", "0.5 . ."))
  expect refusal(:too_few_places, 6, () => cell.write_rounded(3))
    == "3 places would write two sites of O1 only 0 Å apart, so try more places"
  expect cell.written_xs(4) == "0.0004 0.9996"
  expect complete(cell.write_rounded(4)).sites().map(site => site.origin.label) == ["O1_1", "O1_2"]
}

test "too few places don't write the sites around an axis as one" {
  cell = complete(near_threefold_axis("1"))
  _ = refusal(:too_few_places, 6, () => cell.write_rounded(3))
  expect rows(cell.write_rounded(4)).map(row => row.words().list()[1..4].join(" "))
    == ["0.0004 0.0000 0.0000", "0.0000 0.0004 0.0000", "0.9996 0.9996 0.0000"]
}

test "too few places don't crowd an atom" {
  cell = complete(near_mirror(40, "0.00149", "{each("1", "?", "0.51")} . ."))
  expect cell.write_rounded(3) fails Problem(problem)
    and problem.kind == :too_few_places
    and problem.message.contains("O1 only 0.08 Å apart")
  expect cell.written_xs(4) == "0.0015 0.9985"
  expect complete(near_mirror(40, "0.00149", "0.5 . .")).written_xs(3) == "0.001 0.999"
  expect complete(near_mirror(50, "0.00149", "1 . .")).written_xs(3) == "0.001 0.999"
}

test "written sites are compared at the caller's own tolerance" {
  file = near_mirror(40, "0.00149", "0.5 . .")
  expect complete(file, 0.081).write_rounded(3) fails Problem { kind: :too_few_places, .. }
  expect complete(file, 0.079).written_xs(3) == "0.001 0.999"
  expect complete(near_mirror(40, "0.0001", "0.5 . ."), 0.0).write_rounded(3) fails Problem {
    kind: :too_few_places,
    ..,
  }
}

test "an ordered cell's written sites are just the kept ones" {
  expect ordered(near_mirror(30, "0.0004", "0.5 A -1")).written_xs(3) == "0.000"
  expect ordered(near_mirror(1000, "0.0004", "0.5 A 1")).write_rounded(3) fails Problem {
    kind: :too_few_places,
    ..,
  }
}

test "a kept site is full when it's rounded, whatever its listed occupancy" {
  file = disorder_file("O1 0.0004 0.001 0.3 0.5 A 1", "-x,-y,z")
    .replace("_a 10", "_a 1000")
    .replace("_b 10", "_b 40")

  expect rows(complete(file).write_rounded(3)) == [
    "O1_1 0.000 0.001 0.300 0.5 A 1 O1 1 x,y,z 1",
    "O1_2 0.000 0.999 0.300 0.5 A 1 O1 1 '-x,-y,z' 2",
  ]

  cell = ordered(file)
  expect refusal(:too_few_places, 6, () => cell.write_rounded(3)).contains("only 0.08 Å apart")
  expect rows(cell.write_rounded(4)) == [
    "O1_1 0.0004 0.0010 0.3000 1 A 1 O1 1 x,y,z 1",
    "O1_2 0.9996 0.9990 0.3000 1 A 1 O1 1 '-x,-y,z' 2",
  ]
}

test "the other rules on distances go by the cell's own sites" {
  // These are 0.508 Å apart, and are written 0.48 Å apart.
  expect ordered(near_mirror(40, "0.00635", "0.5 A 1")).written_xs(3) == "0.006 0.994"

  // Different atoms may be written at one place, even if they have one label.
  file = cubic_file("x,y,z", "O 0.0004 0 0 O 0.9996 0 0")
  expect complete(file).written_xs(3) == "0.000 0.000"
}
