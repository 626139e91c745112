// Proves that formulas which clearly match once they're rounded also match as exact fractions.

part of completeness

spec fn is_rounded(exact: Fraction, steps: Coordinate) -> Bool {
  opaque

  steps == nearest_step(exact.top(), exact.bottom())
}

// An exact number, and the whole edges and steps that it's said to be within `error` steps of.
spec data Estimate { exact: Ratio, edges: Int, steps: Int, error: Int }

spec fn Estimate.holds(self) -> Bool {
  opaque

  off = @exact.top * steps_per_edge - (@edges * steps_per_edge + @steps) * @exact.bottom
  @exact.bottom > 0 and -@error * @exact.bottom <= off <= @error * @exact.bottom
}

spec fn estimate(exact: Fraction, steps: Coordinate) -> Estimate {
  // A number that rounds up to a whole edge has 0 steps.
  goes_up = steps == 0 and 2 * exact.top().floor_mod(exact.bottom()) > exact.bottom()
  edges = exact.top().floor_div(exact.bottom()) + Int(goes_up)
  Estimate { exact: exact.ratio(), edges, steps, error: 1 }
}

proof fn rounding_holds(exact: Fraction, steps: Coordinate) {
  require is_rounded(exact, steps)
  claim estimate(exact, steps).holds()
}

spec fn Estimate.times(self, factor: Int) -> Estimate {
  Estimate {
    exact: @exact.times(factor),
    edges: @edges * factor,
    steps: @steps * factor,
    error: @error * factor.abs(),
  }
}

proof fn product_holds(one: Estimate, factor: Int) {
  require one.holds()
  claim one.times(factor).holds()
}

spec fn Estimate.plus(self, other: Estimate) -> Estimate {
  Estimate {
    exact: @exact.plus(other.exact),
    edges: @edges + other.edges,
    steps: @steps + other.steps,
    error: @error + other.error,
  }
}

proof fn sum_holds(one: Estimate, other: Estimate) {
  require one.holds(), other.holds()
  claim one.plus(other).holds()
}

proof fn small_error_is_harmless(difference: Estimate) {
  require difference.holds(), difference.error <= 10_000_000_000
  require (difference.steps + clearly_near).floor_mod(steps_per_edge) <= 2 * clearly_near
  claim is_nearly_whole(difference.exact)

  more_edges = (difference.steps + clearly_near).floor_div(steps_per_edge)
  whole = difference.edges + more_edges
  near_a_whole_number(difference.exact, whole)
}

proof fn near_a_whole_number(number: Ratio, whole: Int) {
  require number.bottom > 0
  require -number.bottom <= 500 * (number.top - whole * number.bottom) <= number.bottom
  claim is_nearly_whole(number)
}

proof fn rounding_is_harmless(
  first: RoundedFormula,
  second: RoundedFormula,
  third: RoundedFormula,
  axis: Int,
) {
  require 0 <= axis < 3
  require gap(third.shifts[axis], rounded_shift_after(first, second, axis)).abs() <= clearly_near
  claim are_matching(
    shift_after(first.formula, second.formula.parts[axis]),
    third.formula.parts[axis].shift.ratio(),
  )

  factors = second.formula.parts[axis].factors
  x = term(first, 0, factors[0])
  y = term(first, 1, factors[1])
  z = term(first, 2, factors[2])
  own = term(second, axis, 1)
  listed = term(third, axis, -1)

  // Each term is off by at most as many steps as its factor.
  term_holds(first, 0, factors[0])
  term_holds(first, 1, factors[1])
  term_holds(first, 2, factors[2])
  term_holds(second, axis, 1)
  term_holds(third, axis, -1)

  // The errors add up, to less than the room that `clearly_near` leaves.
  sum_holds(x, y)
  sum_holds(x.plus(y), z)
  sum_holds(x.plus(y).plus(z), own)
  sum_holds(x.plus(y).plus(z).plus(own), listed)
  small_error_is_harmless(x.plus(y).plus(z).plus(own).plus(listed))
}

// A multiple of one of a formula's shifts.
spec fn term(rounded: RoundedFormula, axis: Int, factor: Int) -> Estimate {
  require 0 <= axis < 3

  estimate(rounded.formula.parts[axis].shift, rounded.shifts[axis]).times(factor)
}

proof fn term_holds(rounded: RoundedFormula, axis: Int, factor: Int) {
  require 0 <= axis < 3
  claim term(rounded, axis, factor).holds()

  (exact, steps) = (rounded.formula.parts[axis].shift, rounded.shifts[axis])
  rounding_holds(exact, steps)
  product_holds(estimate(exact, steps), factor)
}

proof fn clear_match_is_listed(
  symmetry: [ListedFormula],
  rounded: [RoundedFormula],
  alike: [RoundedFormula],
  first: Formula,
  second: Formula,
) {
  require rounded.size == symmetry.size
  require every index, each in rounded { each.formula == symmetry[index].formula }
  require every each in alike { rounded.has(each) }

  require every each in alike { has_factors(each.formula, factors_after(first, second)) }
  require any each in alike { gives_shifts(first, second, each.formula) }
  claim has_combination(symmetry, first, second)
}
