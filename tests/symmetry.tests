// A list of formulas has to be complete, and has to fit its cell.

import ./helpers { complete, quartz_text, refusal }

fn quartz_without(line: Int) -> Text {
  quartz_text().replace("{quartz_text().lines()[line - 1]}\n", "")
}

test "quartz is refused without any one of its formulas, apart from x, y, z" {
  expect refusal(:incomplete_symmetry, 14, () => complete(quartz_without(19)))
    == "the list of formulas is incomplete or has a mistake: '-y, x-y, z+2/3' followed by "
      + "'x-y, -y, -z+1/3' gives '-x, -x+y, -z+2/3', which isn't listed"
  for line in 15..19 {
    _ = refusal(:incomplete_symmetry, 14, () => complete(quartz_without(line)))
  }

  expect complete(quartz_without(14)).sites().size == 9
}

test "quartz is refused with one sign mistyped" {
  mistyped = quartz_text().replace("y, x, -z", "y, x, z")
  _ = refusal(:incomplete_symmetry, 14, () => complete(mistyped))
}

test "thirds may be written as 0.333, but not as 0.33" {
  fine = quartz_text().replace("1/3", "0.333").replace("2/3", "0.667")
  expect complete(fine).sites().size == 9

  coarse = quartz_text().replace("1/3", "0.33").replace("2/3", "0.67")
  _ = refusal(:incomplete_symmetry, 14, () => complete(coarse))
}

test "quartz is refused in a cell that its formulas don't fit" {
  square = quartz_text().replace("_cell_angle_gamma 120", each("_cell_angle_gamma 90", ""))
  expect refusal(:symmetry_misfits_cell, 15, () => complete(square))
    == "'-y, x-y, z+2/3' doesn't fit the cell, since it changes the length of b "
      + "from 4.916 Å to 6.952 Å"

  stretched = quartz_text().replace("_b 4.916(1)", "_b 5")
  _ = refusal(:symmetry_misfits_cell, 15, () => complete(stretched))
  expect complete(quartz_text().replace("_b 4.916(1)", "_b 4.92")).sites().size == 9
}
