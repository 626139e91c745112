// Symmetry formulas, such as '-x, y+1/2, z'.

import ./axes { map_axes }
import ./fraction { Fraction, Ratio }
import ./number { decimal_value, parse_number }
import ./problem { Problem }
import ./tokens { Value }

// A place in the crystal, in fractions of the cell's edges.
pub data Point { x: Fraction, y: Fraction, z: Fraction }

// One of a formula's three parts. In `x-y+1/3`, the factors are 1, -1 and 0.
pub data Part { factors: [i32; 3], shift: Fraction }

pub data Formula { parts: [Part; 3] }

pub fn Part.apply(self, point: Point) -> Fraction {
  // **Exact formulas.** This is the sum of the four terms, written over their common denominator.
  spec common = point.x.bottom() * point.y.bottom() * point.z.bottom() * @shift.bottom()

  claim result.bottom() == common
  claim result.top()
    == @factors[0] * point.x.top() * point.y.bottom() * point.z.bottom() * @shift.bottom()
      + @factors[1] * point.y.top() * point.x.bottom() * point.z.bottom() * @shift.bottom()
      + @factors[2] * point.z.top() * point.x.bottom() * point.y.bottom() * @shift.bottom()
      + @shift.top() * point.x.bottom() * point.y.bottom() * point.z.bottom()

  x = point.x.times(@factors[0])
  y = point.y.times(@factors[1])
  z = point.z.times(@factors[2])
  x.plus(y).plus(z).plus(@shift)
}

pub fn Formula.identity() -> Formula {
  claim result.moves_nothing()

  shift = Fraction.whole(0)
  Formula {
    parts: [
      Part { factors: [1, 0, 0], shift },
      Part { factors: [0, 1, 0], shift },
      Part { factors: [0, 0, 1], shift },
    ],
  }
}

// A shift by whole cells changes nothing, so 'x+1, y, z' counts too.
pub spec fn Formula.moves_nothing(self) -> Bool {
  every row, part in @parts {
    part.shift.top().floor_mod(part.shift.bottom()) == 0 and every column, factor in part.factors {
      factor == if row == column { 1 } else { 0 }
    }
  }
}

pub fn Formula.is_identity(self) -> Bool {
  claim result == @moves_nothing()

  [x, y, z] = @parts
  x.factors == [1, 0, 0]
    and y.factors == [0, 1, 0]
    and z.factors == [0, 0, 1]
    and x.shift.is_whole()
    and y.shift.is_whole()
    and z.shift.is_whole()
}

// Returns true if the two put every point in the same place, give or take whole cells.
pub fn Formula.is_same_as(self, other: Formula) -> Bool {
  [0, 1, 2].all(axis => {
    (own, others) = (@parts[axis], other.parts[axis])
    own.factors == others.factors and own.shift.plus(others.shift.times(-1)).is_whole()
  })
}

// Returns the factor by which the formula scales a volume, which is negative for a mirror image.
fn Formula.determinant(self) -> i128 {
  [a, b, c] = map_axes(@parts, part => map_axes(part.factors, factor => i128(factor)))
  a[0] * (b[1] * c[2] - b[2] * c[1])
    - a[1] * (b[0] * c[2] - b[2] * c[0])
    + a[2] * (b[0] * c[1] - b[1] * c[0])
}

pub fn read_formula(value: Value) -> Formula fails Problem {
  formula = parse_formula(value.text) else fail Problem.at(
    value.location,
    :bad_formula,
    "expected a formula such as '-x, y+1/2, z', but found '{value.text}'",
  )

  // A slip such as 'x, x, z' would otherwise add atoms that aren't in the crystal.
  determinant = formula.determinant()
  if determinant != 1 and determinant != -1 {
    fail Problem.at(
      value.location,
      :bad_formula,
      "'{value.text}' isn't a symmetry, since it changes the cell's volume",
    )
  }

  formula
}

// One term of a sum. `text` is without its sign, and the spaces around it.
spec data Term { sign: Int, text: [u8] }

spec fn terms_of(sum: [u8]) -> [Term] {
  decreases sum.size

  first = sum.first() else return []
  unsigned = if first is '+' | '-' { sum[1..] } else { sum }
  end = unsigned.find_where(byte => byte is '+' | '-') else unsigned.size
  [Term { sign: if first == '-' { -1 } else { 1 }, text: unsigned[..end].trim() }]
    + terms_of(unsigned[end..])
}

// How many times the term counts the coordinate that `letter` names.
spec fn Term.factor(self, letter: u8) -> Int {
  if @text.last() != letter { return 0 }
  if @text.size == 1 { return @sign }
  figure = @text[..@text.size - 1].trim()
  @sign * (parsed_int((figure.strip_suffix("*") else figure).trim()) else 0)
}

// Adds the term to a shift, unless it names a coordinate.
spec fn Term.added_to(self, shift: Ratio) -> Ratio {
  opaque

  if @text.last() is some('x' | 'y' | 'z') { return shift }
  (dividend, divisor) = @text.cut('/')
  var amount = decimal_value(dividend.trim())
  if divisor is some(figure) { amount = amount.over(decimal_value(figure.trim())) }
  shift.plus(Ratio { ..amount, top: amount.top * @sign })
}

spec fn shift_of(terms: [Term]) -> Ratio {
  last = terms.last() else return Ratio { top: 0, bottom: 1 }
  last.added_to(shift_of(terms[..terms.size - 1]))
}

spec fn Part.is_sum_of(self, terms: [Term]) -> Bool {
  opaque

  @factors[0] == terms.sum(term => term.factor('x'))
    and @factors[1] == terms.sum(term => term.factor('y'))
    and @factors[2] == terms.sum(term => term.factor('z'))
    and @shift.ratio() == shift_of(terms)
}

pub fn parse_formula(text: Str) -> Formula? {
  // **Exact formulas.** Each part is the exact sum of the terms that are written for it.
  spec written = text.lower_ascii().parts(',')

  claim if result is some(formula) {
    written.size == 3
      and every axis, part in formula.parts { part.is_sum_of(terms_of(written[axis].trim())) }
  }

  lower = text.lower_ascii()
  [x, y, z] = lower.split(',').list() else return none
  Formula { parts: [try parse_part(x), try parse_part(y), try parse_part(z)] }
}

const signs = ascii_set("+-")

// Reads a sum of terms, such as `1/2 - x + 2*y`.
fn parse_part(text: Str) -> Part? {
  claim if result is some(part) { part.is_sum_of(terms_of(text.trim())) }

  var part = Part { factors: [0, 0, 0], shift: Fraction.whole(0) }, rest = text.trim()
  spec var done: [Term] = []
  loop {
    invariant part.is_sum_of(done) and done + terms_of(rest) == terms_of(text.trim())

    sign = if rest.starts_with("-") { -1 } else { 1 }
    unsigned = rest.strip_prefix("-") else rest.trim_prefix("+")
    end = unsigned.find_in(signs) else unsigned.size
    term = unsigned[..end].trim()
    try part.add_term(sign, term)
    prove terms_of(rest) == [Term { sign, text: term }] + terms_of(unsigned[end..])
    spec done = done + [Term { sign, text: term }]
    rest = unsigned[end..]
    if rest.is_empty() { return part }
  }
}

// Reads `x`, `2x`, `2*x`, `1/2` or `0.5`, and adds it. Returns none if it's no such term.
fn Part.add_term(edit self, sign: Int, term: Str) -> ()? {
  spec written = Term { sign, text: term }

  claim if result is not none {
    @factors[0] == old @factors[0] + written.factor('x')
      and @factors[1] == old @factors[1] + written.factor('y')
      and @factors[2] == old @factors[2] + written.factor('z')
  }

  claim if result is not none { @shift.ratio() == written.added_to((old @shift).ratio()) }

  if term.bytes.last() is some(letter) and 'x' <= letter <= 'z' {
    axis = letter - 'x'
    figure = term[..term.size - 1]
    factor = if figure.is_empty() { 1 } else { try figure.trim().trim_suffix("*").trim().to_int() }
    @factors[axis] = try i32.of(i128(sign) * factor + @factors[axis])
    return ()
  }

  (dividend, divisor) = term.cut('/')
  var shift = try parse_figure(dividend.trim())
  if divisor is some(figure) { shift = try shift.over(try parse_figure(figure.trim())) }
  @shift = @shift.plus(shift.times(sign))
  ()
}

// Unlike other numbers, one in a formula has no exponent or uncertainty.
fn parse_figure(figure: Str) -> Fraction? {
  claim if result is some(fraction) { fraction.ratio() == decimal_value(figure) }

  if not figure.bytes.all(byte => byte is '0'..='9' | '.') { return none }
  (try parse_number(figure)).exact
}
