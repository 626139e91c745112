// Symmetry formulas, such as '-x, y+1/2, z'.

import ./axes { map_axes }
import ./fraction { Fraction }
import ./number { parse_number }
import ./problem { Problem }
import ./tokens { Value }

// A place in the crystal, in fractions of the cell's edges.
pub data Point { x: Fraction, y: Fraction, z: Fraction }

// One of a formula's three parts. In `x-y+1/3`, the factors are 1, -1 and 0.
pub data Part { factors: [i32; 3], shift: Fraction }

pub data Formula { parts: [Part; 3] }

pub fn Part.apply(self, point: Point) -> Fraction {
  // **Exact formulas.** This is the sum of the four terms, written over their common denominator.
  spec common = point.x.bottom() * point.y.bottom() * point.z.bottom() * @shift.bottom()

  claim result.bottom() == common
  claim result.top()
    == @factors[0] * point.x.top() * point.y.bottom() * point.z.bottom() * @shift.bottom()
      + @factors[1] * point.y.top() * point.x.bottom() * point.z.bottom() * @shift.bottom()
      + @factors[2] * point.z.top() * point.x.bottom() * point.y.bottom() * @shift.bottom()
      + @shift.top() * point.x.bottom() * point.y.bottom() * point.z.bottom()

  x = point.x.times(@factors[0])
  y = point.y.times(@factors[1])
  z = point.z.times(@factors[2])
  x.plus(y).plus(z).plus(@shift)
}

pub fn Formula.identity() -> Formula {
  claim result.moves_nothing()

  shift = Fraction.whole(0)
  Formula {
    parts: [
      Part { factors: [1, 0, 0], shift },
      Part { factors: [0, 1, 0], shift },
      Part { factors: [0, 0, 1], shift },
    ],
  }
}

// A shift by whole cells changes nothing, so 'x+1, y, z' counts too.
pub spec fn Formula.moves_nothing(self) -> Bool {
  every row, part in @parts {
    part.shift.top().floor_mod(part.shift.bottom()) == 0 and every column, factor in part.factors {
      factor == if row == column { 1 } else { 0 }
    }
  }
}

pub fn Formula.is_identity(self) -> Bool {
  claim result == @moves_nothing()

  [x, y, z] = @parts
  x.factors == [1, 0, 0]
    and y.factors == [0, 1, 0]
    and z.factors == [0, 0, 1]
    and x.shift.is_whole()
    and y.shift.is_whole()
    and z.shift.is_whole()
}

// Returns the factor by which the formula scales a volume, which is negative for a mirror image.
fn Formula.determinant(self) -> i128 {
  [a, b, c] = map_axes(@parts, part => map_axes(part.factors, factor => i128(factor)))
  a[0] * (b[1] * c[2] - b[2] * c[1])
    - a[1] * (b[0] * c[2] - b[2] * c[0])
    + a[2] * (b[0] * c[1] - b[1] * c[0])
}

pub fn read_formula(value: Value) -> Formula fails Problem {
  formula = parse_formula(value.text) else fail Problem.at(
    value.location,
    :bad_formula,
    "expected a formula such as '-x, y+1/2, z', but found '{value.text}'",
  )

  // A slip such as 'x, x, z' would otherwise add atoms that aren't in the crystal.
  determinant = formula.determinant()
  if determinant != 1 and determinant != -1 {
    fail Problem.at(
      value.location,
      :bad_formula,
      "'{value.text}' isn't a symmetry, since it changes the cell's volume",
    )
  }

  formula
}

pub fn parse_formula(text: Str) -> Formula? {
  lower = text.lower_ascii()
  [x, y, z] = lower.split(',').list() else return none
  Formula { parts: [try parse_part(x), try parse_part(y), try parse_part(z)] }
}

const signs = ascii_set("+-")

// Reads a sum of terms, such as `1/2 - x + 2*y`.
fn parse_part(text: Str) -> Part? {
  var part = Part { factors: [0, 0, 0], shift: Fraction.whole(0) }, rest = text.trim()
  loop {
    sign = if rest.starts_with("-") { -1 } else { 1 }
    unsigned = rest.strip_prefix("-") else rest.trim_prefix("+")
    end = unsigned.find_in(signs) else unsigned.size
    try part.add_term(sign, unsigned[..end].trim())
    rest = unsigned[end..]
    if rest.is_empty() { return part }
  }
}

// Reads `x`, `2x`, `2*x`, `1/2` or `0.5`, and adds it. Returns none if it's no such term.
fn Part.add_term(edit self, sign: Int, term: Str) -> ()? {
  if term.bytes.last() is some(letter) and 'x' <= letter <= 'z' {
    axis = letter - 'x'
    figure = term[..term.size - 1]
    factor = if figure.is_empty() { 1 } else { try figure.trim().trim_suffix("*").trim().to_int() }
    @factors[axis] = try i32.of(i128(sign) * factor + @factors[axis])
    return ()
  }

  (dividend, divisor) = term.cut('/')
  var shift = try parse_figure(dividend.trim())
  if divisor is some(figure) { shift = try shift.over(try parse_figure(figure.trim())) }
  @shift = @shift.plus(shift.times(sign))
  ()
}

// Unlike other numbers, one in a formula has no exponent or uncertainty.
fn parse_figure(figure: Str) -> Fraction? {
  if not figure.bytes.all(byte => byte is '0'..='9' | '.') { return none }
  (try parse_number(figure)).exact
}
