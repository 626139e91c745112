// Reads the size and shape of a data block's cell.

import ./blocks { Block, older_name }
import ./lattice { Lattice }
import ./number { Measurement, parse_number, read_number }
import ./problem { Problem }
import ./tokens { Value }

// `lengths` are a, b and c in ångströms, and `angles` are alpha, beta and gamma in degrees.
pub data CellParameters { lengths: [Measurement; 3], angles: [Measurement; 3] }

// `written` has each parameter's tag, and its value as the file spelled it.
pub data Cell { parameters: CellParameters, lattice: Lattice, written: List<(Text, Text)> }

const lengths = ["_cell.length_a", "_cell.length_b", "_cell.length_c"]
const angles = ["_cell.angle_alpha", "_cell.angle_beta", "_cell.angle_gamma"]

pub fn read_cell(block: Block) -> Cell fails Problem {
  // Distances are measured in the very cell that the block gives.
  claim if succeeds {
    identical(
      some(result.lattice),
      Lattice.of(
        [
          value_of(block, "_cell.length_a"),
          value_of(block, "_cell.length_b"),
          value_of(block, "_cell.length_c"),
        ],
        [
          value_of(block, "_cell.angle_alpha"),
          value_of(block, "_cell.angle_beta"),
          value_of(block, "_cell.angle_gamma"),
        ],
      ),
    )
  }

  var written = List<(Text, Text)>(), measured = List<Measurement>()
  names = lengths[..] + angles
  for index, name in names {
    invariant measured.size == index
    invariant every done, each in measured { identical(each.value, value_of(block, names[done])) }

    value = parameter(block, name)
    measured.push(read_number(value).measurement)
    written.push((older_name(name), value.text))
  }

  [a, b, c, alpha, beta, gamma] = measured else panic("a cell has six parameters")
  lattice = Lattice.of([a.value, b.value, c.value], [alpha.value, beta.value, gamma.value])
    else fail Problem.at(
      parameter(block, lengths[0]).location,
      :bad_cell,
      "the cell's lengths and angles enclose no volume",
    )

  parameters = CellParameters { lengths: [a, b, c], angles: [alpha, beta, gamma] }
  Cell { parameters, lattice, written }
}

// The number that the block has for a parameter. Only an angle may be left out.
spec fn value_of(block: Block, name: Str) -> F64 fails Problem {
  opaque

  text: Str = if block.item(name) is some(column) and column.values is [value] {
    value.text
  } else {
    "90"
  }

  parse_number(text)?.measurement.value else 0.0
}

fn parameter(block: Block, name: Str) -> Value {
  column = block.item(name) else {
    // CIF's dictionary makes an angle 90 degrees by default.
    if angles.has(name) {
      return Value { text: "90", kind: :given, location: block.location }
    }

    fail block.missing(older_name(name))
  }

  [value] = column.values else fail Problem.at(
    column.table else block.location,
    :bad_cell,
    "{column.tag} needs one value",
  )

  value
}
