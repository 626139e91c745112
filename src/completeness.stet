// Checks that a list of symmetry formulas is complete, so that any two give one that's listed.

part completeness_rounding

import ./axes { map_axes }
import ./formula { Formula, Part, Point }
import ./fraction { Fraction, Ratio }
import ./position { Coordinate, Position, gap, nearest_step, steps_per_edge, wrap }
import ./problem { Problem }
import ./symmetry { ListedFormula }

// Two formulas' factors, multiplied together, can outgrow those of one.
type Factors = [[i128; 3]; 3]

// A formula with its shifts to the nearest step. Comparing those is far quicker than comparing
// fractions, and settles nearly every pair of a complete list.
type RoundedFormula { formula: Formula, shifts: Position }
  claim every axis in 0..3 { is_rounded(@formula.parts[axis].shift, @shifts[axis]) }

// Rounded shifts that are at most 0.00199 apart are within 0.002, even after the largest factors.
const clearly_near = 1_990_000_000_000

pub fn check_complete(symmetry: [ListedFormula]) fails Problem {
  claim succeeds == is_complete(symmetry)

  rounded = symmetry.map(listed => RoundedFormula(listed.formula))
  by_factors = group_by_factors(rounded)
  for i, first in symmetry {
    invariant every done in 0..i {
      every second in symmetry {
        has_combination(symmetry, symmetry[done].formula, second.formula)
      }
    }

    for j, second in symmetry {
      invariant every done in 0..j {
        has_combination(symmetry, first.formula, symmetry[done].formula)
      }

      factors = factors_after(first.formula, second.formula)
      if by_factors.get(factors) is some(alike) and has_clear_match(alike, rounded[i], rounded[j]) {
        proof clear_match_is_listed(symmetry, rounded, alike, first.formula, second.formula)
        continue
      }

      if not has_exact_match(symmetry, first.formula, second.formula) {
        missing = spell(factors, shifts_after(first.formula, second.formula))
        fail Problem.at(
          symmetry.first_where(listed => listed.row == 1)?.location else first.location,
          :incomplete_symmetry,
          "the list of formulas is incomplete or has a mistake: '{first.text}' followed by "
            + "'{second.text}' gives '{missing}', which isn't listed",
        )
      }
    }
  }
}

fn RoundedFormula.new(formula: Formula) -> RoundedFormula {
  claim result.formula == formula

  [x, y, z] = formula.parts
  RoundedFormula { formula, shifts: [wrap(x.shift), wrap(y.shift), wrap(z.shift)] }
}

fn group_by_factors(rounded: [RoundedFormula]) -> Map<Factors, List<RoundedFormula>> {
  claim every factors, alike in result {
    every each in alike { rounded.has(each) and factors_of(each.formula) == factors }
  }

  rounded.group_by(each => factors_of(each.formula))
}

fn factors_of(formula: Formula) -> Factors {
  map_axes(formula.parts, part => map_axes(part.factors, factor => i128(factor)))
}

// The factors of `first` followed by `second`.
fn factors_after(first: Formula, second: Formula) -> Factors {
  claim every axis in 0..3 {
    every column in 0..3 {
      result[axis][column] == factor_after(first, second.parts[axis], column)
    }
  }

  [x, y, z] = first.parts
  map_axes(second.parts, part => {
    map_axes([0, 1, 2], at => weigh(part, [x.factors[at], y.factors[at], z.factors[at]]))
  })
}

// Adds up three amounts, each times the part's factor for that axis.
fn weigh(part: Part, amounts: [Int; 3]) -> i128 {
  i128(part.factors[0]) * amounts[0]
    + i128(part.factors[1]) * amounts[1]
    + i128(part.factors[2]) * amounts[2]
}

// The shifts of `first` followed by `second`.
fn shifts_after(first: Formula, second: Formula) -> [Fraction; 3] {
  claim every axis in 0..3 {
    result[axis].ratio() == shift_after(first, second.parts[axis])
  }

  [x, y, z] = first.parts
  moved_origin = Point { x: x.shift, y: y.shift, z: z.shift }
  map_axes(second.parts, part => part.apply(moved_origin))
}

fn has_exact_match(symmetry: [ListedFormula], first: Formula, second: Formula) -> Bool {
  claim result == has_combination(symmetry, first, second)

  factors = factors_after(first, second)
  shifts = shifts_after(first, second)
  prove every listed in symmetry {
    has_factors(listed.formula, factors) == gives_factors(first, second, listed.formula)
  }

  has_match(symmetry, factors, shifts)
}

// Returns true if a listed formula matches this one, as it would have to for a complete list.
pub fn has_formula(symmetry: [ListedFormula], formula: Formula) -> Bool {
  has_match(symmetry, factors_of(formula), map_axes(formula.parts, part => part.shift))
}

fn has_match(symmetry: [ListedFormula], factors: Factors, shifts: [Fraction; 3]) -> Bool {
  symmetry.any(
    listed => has_factors(listed.formula, factors) and has_shifts(listed.formula, shifts)
  )
}

fn has_factors(formula: Formula, factors: Factors) -> Bool {
  claim result == every axis in 0..3 {
    every column in 0..3 { formula.parts[axis].factors[column] == factors[axis][column] }
  }

  factors_of(formula) == factors
}

fn has_shifts(formula: Formula, shifts: [Fraction; 3]) -> Bool {
  claim result == every axis in 0..3 {
    are_matching(shifts[axis].ratio(), formula.parts[axis].shift.ratio())
  }

  [x, y, z] = formula.parts
  shifts_match(shifts[0], x.shift)
    and shifts_match(shifts[1], y.shift)
    and shifts_match(shifts[2], z.shift)
}

fn shifts_match(one: Fraction, other: Fraction) -> Bool {
  claim result == are_matching(one.ratio(), other.ratio())

  difference = one.plus(other.times(-1))
  above = difference.remainder()
  below = difference.denominator.sub(above)
  above.mul_int(500).compare(difference.denominator) <= 0
    or below.mul_int(500).compare(difference.denominator) <= 0
}

// Returns true if the rounded shifts show that one of `alike` has the shifts of `first` followed by
// `second`. Where they're too close to call, it returns false.
fn has_clear_match(alike: [RoundedFormula], first: RoundedFormula, second: RoundedFormula) -> Bool {
  claim if result {
    any third in alike { gives_shifts(first.formula, second.formula, third.formula) }
  }

  x = rounded_shift_after(first, second, 0)
  y = rounded_shift_after(first, second, 1)
  z = rounded_shift_after(first, second, 2)
  third = alike.first_where(each => {
    gap(each.shifts[0], x).abs() <= clearly_near
      and gap(each.shifts[1], y).abs() <= clearly_near
      and gap(each.shifts[2], z).abs() <= clearly_near
  }) else return false

  // A clear match is an exact one too, along each axis.
  proof rounding_is_harmless(first, second, third, 0)
  proof rounding_is_harmless(first, second, third, 1)
  proof rounding_is_harmless(first, second, third, 2)
  true
}

fn rounded_shift_after(first: RoundedFormula, second: RoundedFormula, axis: Int) -> Coordinate {
  proved require 0 <= axis < 3

  [x, y, z] = first.shifts
  steps = weigh(second.formula.parts[axis], [x, y, z]) + second.shifts[axis]
  Int(steps.floor_mod(steps_per_edge))
}

// Writes a formula as a file would, with its shifts inside one cell.
fn spell(factors: Factors, shifts: [Fraction; 3]) -> Text {
  var parts = List<Text>()
  for axis, shift in shifts {
    var sum = ""
    for column, factor in factors[axis] {
      if factor == 0 { continue }
      sum.add(if factor < 0 { "-" } else { "+" })
      if factor != 1 and factor != -1 { sum.add("{factor}".trim_prefix("-")) }
      sum.add(["x", "y", "z"][column])
    }

    if not shift.is_whole() { sum.add("+{shift.remainder_text()}") }
    parts.push(sum.trim_prefix("+"))
  }

  parts.join(", ")
}

// **A complete list.** Any formula, followed by itself or any other, gives one that's in the list.
pub spec fn is_complete(symmetry: [ListedFormula]) -> Bool {
  opaque

  every first in symmetry {
    every second in symmetry { has_combination(symmetry, first.formula, second.formula) }
  }
}

// Says whether `first` followed by `second` matches a formula of the list.
spec fn has_combination(symmetry: [ListedFormula], first: Formula, second: Formula) -> Bool {
  opaque

  any third in symmetry {
    gives_factors(first, second, third.formula) and gives_shifts(first, second, third.formula)
  }
}

spec fn gives_factors(first: Formula, second: Formula, third: Formula) -> Bool {
  every axis in 0..3 {
    every column in 0..3 {
      third.parts[axis].factors[column] == factor_after(first, second.parts[axis], column)
    }
  }
}

spec fn gives_shifts(first: Formula, second: Formula, third: Formula) -> Bool {
  every axis in 0..3 {
    are_matching(shift_after(first, second.parts[axis]), third.parts[axis].shift.ratio())
  }
}

spec fn are_matching(one: Ratio, other: Ratio) -> Bool {
  opaque

  is_nearly_whole(one.plus(other.times(-1)))
}

spec fn factor_after(first: Formula, part: Part, column: Int) -> Int {
  require 0 <= column < 3

  [x, y, z] = first.parts
  part.factors[0] * x.factors[column]
    + part.factors[1] * y.factors[column]
    + part.factors[2] * z.factors[column]
}

spec fn shift_after(first: Formula, part: Part) -> Ratio {
  opaque

  [x, y, z] = first.parts
  x.shift.ratio()
    .times(part.factors[0])
    .plus(y.shift.ratio().times(part.factors[1]))
    .plus(z.shift.ratio().times(part.factors[2]))
    .plus(part.shift.ratio())
}

// Says whether a number is within 0.002 of a whole one.
spec fn is_nearly_whole(number: Ratio) -> Bool {
  if number.bottom <= 0 { return false }
  above = number.top.floor_mod(number.bottom)
  1000 * min(above, number.bottom - above) <= 2 * number.bottom
}
