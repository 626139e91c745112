// The positions that the symmetry formulas give one listed atom.

import ./formula { Formula, Part, Point }
import ./lattice { Tolerance }
import ./position { Coordinate, Position, nearest_step, wrap }

// `formula` is an index into the formulas that were applied.
pub data Image { formula: Size, position: Position }

// Positions can only merge here, and this sees one atom. So two listed atoms never merge, even if
// they share a site.
pub fn images_of(point: Point, formulas: [Formula], tolerance: Tolerance) -> List<Image> {
  // **Exact formulas.** A merge doesn't move what it keeps.
  claim every image in result {
    image.formula < formulas.size and image.position == exact_place(point, formulas[image.formula])
  }

  // **No atom is lost.**
  claim every index, formula in formulas {
    any image in result {
      image.formula == index or tolerance.covers(image.position, exact_place(point, formula))
    }
  }

  claim if not formulas.is_empty() { not result.is_empty() and result[0].formula == 0 }

  // **No atom is doubled.**
  claim every later in 0..result.size {
    every earlier in 0..later {
      not tolerance.covers(result[earlier].position, result[later].position)
    }
  }

  // Each is compared only with those that are kept, so a chain of near neighbors can't merge two
  // positions that are far apart.
  var images = List<Image>()
  for index, formula in formulas {
    // Nothing that's kept is ever removed, so a position that was merged stays covered.
    invariant every done in 0..index {
      any image in images {
        image.formula == done
          or tolerance.covers(image.position, exact_place(point, formulas[done]))
      }
    }

    position = place(point, formula)
    if not images.any(image => tolerance.covers(image.position, position)) {
      images.push(Image { formula: index, position })
    }
  }

  images
}

pub fn place(point: Point, formula: Formula) -> Position {
  claim every axis in 0..3 { result[axis] == wrap(formula.parts[axis].apply(point)) }
  claim result == exact_place(point, formula)

  [x, y, z] = formula.parts
  [wrap(x.apply(point)), wrap(y.apply(point)), wrap(z.apply(point))]
}

// **Exact formulas.** Where a formula puts a point, with nothing rounded until the end.
pub spec fn exact_place(point: Point, formula: Formula) -> Position {
  opaque

  [x, y, z] = formula.parts
  [exact_coordinate(point, x), exact_coordinate(point, y), exact_coordinate(point, z)]
}

spec fn exact_coordinate(point: Point, part: Part) -> Coordinate {
  (x, y, z, shift) = (point.x, point.y, point.z, part.shift)
  top = part.factors[0] * x.top() * y.bottom() * z.bottom() * shift.bottom()
    + part.factors[1] * y.top() * x.bottom() * z.bottom() * shift.bottom()
    + part.factors[2] * z.top() * x.bottom() * y.bottom() * shift.bottom()
    + shift.top() * x.bottom() * y.bottom() * z.bottom()
  nearest_step(top, x.bottom() * y.bottom() * z.bottom() * shift.bottom())
}
