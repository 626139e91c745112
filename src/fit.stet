// Checks that symmetry formulas fit the shape of a cell.

import ./axes { map_axes }
import ./formula { Formula }
import ./lattice { Lattice, in_angstroms, rounding }
import ./problem { Problem }
import ./symmetry { ListedFormula }

// These six lengths settle a cell's shape, so a formula that keeps them keeps every distance.
table Span | edges: [F64; 3] | written: Str {
  a        | [1.0, 0.0, 0.0] | "a"
  b        | [0.0, 1.0, 0.0] | "b"
  c        | [0.0, 0.0, 1.0] | "c"
  a_b      | [1.0, 1.0, 0.0] | "a+b"
  a_c      | [1.0, 0.0, 1.0] | "a+c"
  b_c      | [0.0, 1.0, 1.0] | "b+c"
}

const most_change = 0.01 + rounding

// **A list that fits.** No formula changes the length of any span by more than 1%.
pub spec fn all_fit(symmetry: [ListedFormula], lattice: Lattice) -> Bool {
  opaque

  every listed in symmetry {
    every span in Span.all { span.is_kept_by(listed.formula, lattice) }
  }
}

pub fn check_fit(symmetry: [ListedFormula], lattice: Lattice) fails Problem {
  claim if succeeds { all_fit(symmetry, lattice) }

  for listed in symmetry {
    if Span.all.first_where(each => not each.is_kept_by(listed.formula, lattice)) is some(span) {
      (before, after) = span.lengths_under(listed.formula, lattice)
      fail Problem.at(
        listed.location,
        :symmetry_misfits_cell,
        "'{listed.text}' doesn't fit the cell, since it changes the length of {span.written} "
          + "from {in_angstroms(before)} to {in_angstroms(after)}",
      )
    }
  }
}

fn Span.is_kept_by(self, formula: Formula, lattice: Lattice) -> Bool {
  (before, after) = @lengths_under(formula, lattice)
  before * (1.0 - most_change) <= after <= before * (1.0 + most_change)
}

// Returns the span's length before and after the formula. Shifts move both of its ends alike, so
// only the factors count.
fn Span.lengths_under(self, formula: Formula, lattice: Lattice) -> (F64, F64) {
  turned = map_axes(formula.parts, part => {
    [x, y, z] = part.factors
    F64(x) * @edges[0] + F64(y) * @edges[1] + F64(z) * @edges[2]
  })

  (lattice.length_of(@edges), lattice.length_of(turned))
}
