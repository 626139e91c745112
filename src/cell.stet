// Reads the size and shape of a data block's cell.

import ./blocks { Block, older_name }
import ./lattice { Lattice }
import ./number { Measurement, read_number }
import ./problem { Problem }
import ./tokens { Value }

// `lengths` are a, b and c in ångströms, and `angles` are alpha, beta and gamma in degrees.
pub data CellParameters { lengths: [Measurement; 3], angles: [Measurement; 3] }

// `written` has each parameter's tag, and its value as the file spelled it.
pub data Cell { parameters: CellParameters, lattice: Lattice, written: List<(Text, Text)> }

const lengths = ["_cell.length_a", "_cell.length_b", "_cell.length_c"]
const angles = ["_cell.angle_alpha", "_cell.angle_beta", "_cell.angle_gamma"]

pub fn read_cell(block: Block) -> Cell fails Problem {
  var written = List<(Text, Text)>(), measured = List<Measurement>()
  for name in lengths[..] + angles {
    value = parameter(block, name)
    measured.push(read_number(value).measurement)
    written.push((older_name(name), value.text))
  }

  [a, b, c, alpha, beta, gamma] = measured else panic("a cell has six parameters")
  lattice = Lattice.of([a.value, b.value, c.value], [alpha.value, beta.value, gamma.value])
    else fail Problem.at(
      parameter(block, lengths[0]).location,
      :bad_cell,
      "the cell's lengths and angles enclose no volume",
    )

  parameters = CellParameters { lengths: [a, b, c], angles: [alpha, beta, gamma] }
  Cell { parameters, lattice, written }
}

fn parameter(block: Block, name: Str) -> Value {
  column = block.item(name) else {
    // CIF's dictionary makes an angle 90 degrees by default.
    if angles.has(name) {
      return Value { text: "90", kind: :given, location: block.location }
    }

    fail block.missing(older_name(name))
  }

  [value] = column.values else fail Problem.at(
    column.table else block.location,
    :bad_cell,
    "{column.tag} needs one value",
  )

  value
}
