import ./blocks { read_blocks }
import ./symmetry { read_symmetry }

// Returns the line of the formula that's refused, and the span that it changes.
fn misfit(formulas: Str, lengths: [F64; 3], angles: [F64; 3]) -> (Int, Text)? {
  block = read_blocks("data_a loop_ _symmetry_equiv_pos_as_xyz {formulas}")[0]
  lattice = Lattice.of(lengths, angles) else panic("bad sample")
  check_fit(read_symmetry(block), lattice) catch problem {
    return ((try problem.location).line, (try problem.message.cut_text("length of ").1).cut(' ').0)
  }

  none
}

test "each of the six lengths is checked" {
  expect misfit("y,x,z", [5.0, 6.0, 5.0], [90.0; 3]) == (1, "a")
  expect misfit("x,z,y", [5.0, 6.0, 5.0], [90.0; 3]) == (1, "b")
  expect misfit("x+z,y,z", [5.0; 3], [90.0; 3]) == (1, "c")
  expect misfit("-x,y,z", [5.0; 3], [90.0, 90.0, 95.0]) == (1, "a+b")
  expect misfit("-x,y,z", [5.0; 3], [90.0, 95.0, 90.0]) == (1, "a+c")
  expect misfit("x,-y,z", [5.0; 3], [95.0, 90.0, 90.0]) == (1, "b+c")
}

test "the first formula that doesn't fit is refused, wherever the identity is" {
  expect misfit("-x,-y,z\ny,x,z\n-y,-x,z\nx,y,z", [5.0, 6.0, 7.0], [90.0; 3]) == (2, "a")
}

type Hundredths = Int where 100 <= it <= 10_000

test "a change of exactly 1% is allowed, either way" (hundredths: Hundredths) {
  gamma = each(90.0, 120.0, 71.3)
  a = F64(hundredths) / 100.0
  longer = F64(hundredths * 101) / 10_000.0
  expect misfit("y,x,-z", [a, longer, 5.0], [90.0, 90.0, gamma]) is none
  expect misfit("y,x,-z", [a, longer + 1e-8, 5.0], [90.0, 90.0, gamma]) == (1, "a")

  // a gets 1% shorter, which is allowed, but then b gets more than 1% longer.
  shorter = F64(hundredths * 99) / 10_000.0
  expect misfit("y,x,-z", [a, shorter, 5.0], [90.0, 90.0, gamma]) == (1, "b")
  expect misfit("y,x,-z", [a, shorter - 1e-8, 5.0], [90.0, 90.0, gamma]) == (1, "a")
}

test "an inversion fits a cell of any size" {
  length = each(5e-324, 1.0, 1.7e308)
  expect misfit("-x,-y,-z", [length, length, each(1.0, 1.7e308)], [71.0, 103.0, 58.0]) is none
}
