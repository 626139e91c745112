// Checks that a list of symmetry formulas is a complete group.

import ./formula { Formula, Part }
import ./fraction { Ratio }
import ./symmetry { ListedFormula }

// **A complete list.** Any formula, followed by itself or any other, gives one that's in the list.
pub spec fn is_complete(symmetry: [ListedFormula]) -> Bool {
  opaque

  every first in symmetry {
    every second in symmetry {
      any third in symmetry { gives(first.formula, second.formula, third.formula) }
    }
  }
}

// Says whether `first` followed by `second` matches `third`.
spec fn gives(first: Formula, second: Formula, third: Formula) -> Bool {
  opaque

  every axis in 0..3 {
    (every column in 0..3 {
      third.parts[axis].factors[column] == factor_after(first, second.parts[axis], column)
    })
      and is_nearly_whole(
        shift_after(first, second.parts[axis]).plus(third.parts[axis].shift.ratio().times(-1))
      )
  }
}

spec fn factor_after(first: Formula, part: Part, column: Int) -> Int {
  require 0 <= column < 3

  [x, y, z] = first.parts
  part.factors[0] * x.factors[column]
    + part.factors[1] * y.factors[column]
    + part.factors[2] * z.factors[column]
}

spec fn shift_after(first: Formula, part: Part) -> Ratio {
  [x, y, z] = first.parts
  x.shift.ratio()
    .times(part.factors[0])
    .plus(y.shift.ratio().times(part.factors[1]))
    .plus(z.shift.ratio().times(part.factors[2]))
    .plus(part.shift.ratio())
}

// Says whether a number is within 0.002 of a whole one.
spec fn is_nearly_whole(number: Ratio) -> Bool {
  if number.bottom <= 0 { return false }
  above = number.top.floor_mod(number.bottom)
  1000 * min(above, number.bottom - above) <= 2 * number.bottom
}
