import big { Integer }

import ./problem { Location }

fn formula(text: Str) -> Formula {
  read_formula(Value { text, kind: :given, location: Location { line: 7, column: 3 } })
}

fn ratio(numerator: Int, denominator: Int) -> Fraction {
  Fraction.of(Integer.from_int(numerator), Integer.from_int(denominator)) else panic("bad sample")
}

fn equals(a: Fraction, b: Fraction) -> Bool { a.plus(b.times(-1)).numerator.is_zero() }

test "a formula gives exact fractions" {
  point = Point { x: ratio(1, 10), y: ratio(251, 1000), z: ratio(-7, 10) }
  [x, y, z] = map_axes(formula("-y, x-y, z+1/3").parts, part => part.apply(point))
  expect equals(x, ratio(-251, 1000)) and equals(y, ratio(-151, 1000)) and equals(z, ratio(-11, 30))
}

test "a formula may be spelled in many ways" {
  parts = formula(
    each(
      "-x+2y,y+1/2,z-1/4",
      "2*Y-X, 1/2+Y, -1/4+Z",
      " - x + 2 y , + y + 1 / 2 ,\n z - 0.25 ",
      "y-x+y,.5+y,z+3/4-1",
    )
  ).parts

  expect map_axes(parts, part => part.factors) == [[-1, 2, 0], [0, 1, 0], [0, 0, 1]]
  expect equals(parts[0].shift, ratio(0, 1))
  expect equals(parts[1].shift, ratio(1, 2))
  expect equals(parts[2].shift, ratio(-1, 4))
}

test "any sum of terms reads back" (factors: [i32; 3], numerator: u32, denominator: u32) {
  terms = [
    "{numerator}/{Int(denominator) + 1}",
    "{factors[0]}x",
    "{factors[1]}*y",
    "{factors[2]} z",
  ]
  part = try parse_part(terms.join("+").replace("+-", "-"))
  expect part.factors == factors and equals(part.shift, ratio(numerator, Int(denominator) + 1))
}

test "a shift means just what it says" {
  (text, numerator, denominator) = each(
    ("x+0.3333", 3333, 10_000),
    ("x+0.333333333333333333", 333_333_333_333_333_333, 1_000_000_000_000_000_000),
    ("x+0.1/0.3", 1, 3),
    ("1/3+x-1/7+2", 46, 21),
  )

  expect parse_part(text) is some(part) and equals(part.shift, ratio(numerator, denominator))
}

expect parse_part("-2147483648y")?.factors == [0, -2147483648, 0]

test "what isn't a symmetry is refused at its place" {
  text = each(
    "",
    "x,y",
    "x,y,z,",
    "x,,z",
    "x,y,w",
    "xy,y,z",
    "x+,y,z",
    "--x,y,z",
    "*x,y,z",
    "x+2*,y,z",
    "x+1/0,y,z",
    "x+1/,y,z",
    "x+1 2,y,z",
    "x+1/2/3,y,z",
    "x+1/-2,y,z",
    "x+1e2,y,z",
    "x+0.5(1),y,z",
    "x+2**y,y,z",
    "x/2,y,z",
    "1/2x,y,z",
    "0.5x,y,z",
    "x+9999999999y,y,z",
    "x,x,z",
    "2x,y,z",
    "x,y,1/2",
  )

  expect formula(text) fails Problem {
    kind: :bad_formula,
    location: Location { line: 7, column: 3 },
    ..,
  }
}

type Factor = Int where -2 <= it <= 2

test "a formula is accepted just when it keeps the cell's volume" (rows: [[Factor; 3]; 3]) {
  // This is the rule of Sarrus.
  var volume = 0
  for start in 0..3 {
    volume += rows[0][start] * rows[1][(start + 1) % 3] * rows[2][(start + 2) % 3]
    volume -= rows[0][start] * rows[1][(start + 2) % 3] * rows[2][(start + 1) % 3]
  }

  text = rows.map(row => "{row[0]}x+{row[1]}y+{row[2]}z").join(",").replace("+-", "-")
  expect (formula(text) succeeds) == (volume.abs() == 1)
}

expect Formula.identity().is_identity()
expect formula("x+1, y, z-2/2").is_identity()
expect not formula("x+1/2, y, z").is_identity()
expect not formula("y, x, z").is_identity()
