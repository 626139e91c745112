import ./blocks { read_blocks }

fn cell_of(contents: Str) -> Cell {
  read_cell(read_blocks("data_a _cell_length_a 4.916(1) _cell.length_b 5 {contents}")[0])
}

test "a cell keeps its uncertainties, and an angle that's left out is 90 degrees" {
  cell = cell_of("_cell_length_c 6 _cell_angle_beta 101.5(2)")
  expect cell.parameters.lengths.map(length => length.value) == [4.916, 5.0, 6.0]
  expect cell.parameters.angles.map(angle => angle.value) == [90.0, 101.5, 90.0]
  expect cell.parameters.angles[1].uncertainty == 0.2
  expect cell.written[0] == ("_cell_length_a", "4.916(1)")
}

test "a cell that's incomplete or impossible is refused" {
  expect cell_of("") fails Problem { kind: :missing_tag, .. }
  expect cell_of("_cell_length_c 6 _cell_angle_beta ?") fails Problem { kind: :bad_number, .. }
  expect cell_of("_cell_length_c 0") fails Problem { kind: :bad_cell, .. }
  expect cell_of("loop_ _cell_length_c 6 7") fails Problem { kind: :bad_cell, .. }
}

test "a flat cell is refused even if its angles aren't whole" {
  angles = "_cell_angle_alpha 30.1 _cell_angle_beta 60.2 _cell_angle_gamma 90.3"
  expect cell_of("_cell_length_c 6 {angles}") fails Problem { kind: :bad_cell, .. }
}
