import ./blocks { read_blocks }
import ./formula { parse_formula }
import ./problem { Location }
import ./symmetry { read_symmetry }

fn check(formulas: Str) {
  block = read_blocks("data_a loop_ _symmetry_equiv_pos_as_xyz\n{formulas}")[0]
  check_complete(read_symmetry(block))
}

// Returns the formula that the message says is missing.
fn missing_from(formulas: Str) -> Text? {
  check(formulas) catch problem {
    expect problem.kind is :incomplete_symmetry
    expect problem.location == Location { line: 2, column: 1 }
    return (try problem.message.cut_text(" gives '").1).cut('\'').0
  }

  none
}

test "a list is refused at its first formula, wherever the identity is" {
  formulas = each("-x,y,z\nx,-y,z", "x,y,z\n-x,y,z x,-y,z", "-x,y,z\nx,y,z x,-y,z")
  expect missing_from(formulas) == "-x, -y, z"
}

test "shifts match up to exactly 0.002, apart from whole edges" {
  axis = ["x", "y", "z"][each(0..3)]
  (shift, is_close) = each(
    ("0.501", true),
    ("0.499", true),
    ("7.501", true),
    ("1.503/3", true),
    ("0.50100000000000000000001", false),
    ("0.49899999999999999999999", false),
  )

  formula = "x,y,z".replace(axis, "{axis}{each("+", "-")}{shift}")
  expect (missing_from(formula) is none) == is_close
}

test "a single formula is looked for with that same slack" {
  (shift, is_close) = each(("0.502", true), ("-0.502", true), ("0.50200000000000000001", false))
  block = read_blocks("data_a _symmetry_equiv_pos_as_xyz x+1/2,y+{shift},z".replace("+-", "-"))[0]
  wanted = parse_formula("x+1/2, y+1/2, z") else panic("bad sample")
  expect has_formula(read_symmetry(block), wanted) == is_close
}

test "the missing formula is written in its lowest terms" {
  expect missing_from("x+1/6,y-0.125,z+1/2") == "x+1/3, y+3/4, z"
  expect missing_from("x-3y,y,z") == "x-6y, y, z"
}

test "the largest factors are combined exactly" {
  expect missing_from("x-2147483648y,y-2147483648z,z")
    == "x-4294967296y+4611686018427387904z, y-4294967296z, z"

  // Twice over, this shifts x by 0.002 and a little more, which rounding to a step would hide.
  expect missing_from("x+2000000000y,-y+0.000000000001,z") is none
  expect missing_from("x+2000000000y,-y+0.0000000000010001,z") is not none
}
