import ./formula { read_formula }
import ./lattice { Lattice }
import ./number { parse_number }
import ./position { in_edges }
import ./problem { Location }
import ./tokens { Value }

// Returns each image's formula and x, in a cube whose edge is 10 ångströms.
fn images_along_x(x: Str, parts: [Str], angstroms: F64) -> List<(Size, F64)>? {
  zero = (try parse_number("0")).exact
  point = Point { x: (try parse_number(x)).exact, y: zero, z: zero }
  location = Location { line: 1, column: 1 }
  formulas = parts.map(part => read_formula(Value { text: "{part},y,z", kind: :given, location }))
  tolerance = Tolerance(try Lattice.of([10.0; 3], [90.0; 3]), angstroms)
  images_of(point, formulas, tolerance).map(image => (image.formula, in_edges(image.position[0])))
}

test "images merge only within the tolerance" {
  expect images_along_x("0.499", ["x", "-x"], 0.021) == [(0, 0.499)]
  expect images_along_x("0.499", ["x", "-x"], 0.019) == [(0, 0.499), (1, 0.501)]
}

test "images merge across the cell's edge" {
  expect images_along_x("0.001", ["x", "-x"], 0.021) == [(0, 0.001)]
  expect images_along_x("0.001", ["x", "-x"], 0.019) == [(0, 0.001), (1, 0.999)]
}

test "equal fractions merge with no tolerance, where sums of doubles would differ" {
  expect images_along_x("0.1", ["x+1/5", "-x+2/5", "x+6/5", "-x+1/3+1/15"], 0.0) == [(0, 0.3)]
}

test "a chain of near neighbors doesn't merge its ends" {
  expect images_along_x("0", ["x", "x+0.01", "x+0.02"], 0.15) == [(0, 0.0), (2, 0.02)]
}

test "positions that would be written the same merge, even with no tolerance" {
  expect images_along_x("-1.33333333333333348136", ["x", "-x+1/3"], 0.0) == [(0, 0.666666666666667)]
}
