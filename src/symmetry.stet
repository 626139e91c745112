// Reads a data block's list of symmetry formulas.

import ./blocks { Block, older_name }
import ./formula { Formula, read_formula }
import ./problem { Problem }
import ./tokens { Value }

// `row` is the formula's place in the file's list, from 1. It's 0 for an 'x, y, z' that the file
// leaves out.
pub data ListedFormula { row: Size, text: Text, formula: Formula }

const formula_items = ["_space_group_symop.operation_xyz", "_symmetry_equiv.pos_as_xyz"]
const group_name_items = ["_space_group.name_H-M_alt", "_symmetry.space_group_name_H-M"]

// The identity comes first, so that an atom is always kept where it's listed.
pub fn read_symmetry(block: Block) -> List<ListedFormula> fails Problem {
  claim if succeeds { not result.is_empty() and result[0].formula.moves_nothing() }

  var listed = List<ListedFormula>()
  for index, value in given_values(block, formula_items) {
    listed.push(ListedFormula { row: index + 1, text: value.text, formula: read_formula(value) })
  }

  // Any other group's name stands for formulas that we'd miss, and so for most of the atoms.
  if listed.is_empty() and not is_named_p1(block) {
    fail block.missing(older_name(formula_items[0]))
  }

  identity = match listed.find_where(each => each.formula.is_identity()) {
    some(index) => listed.remove(index)
    none => ListedFormula { row: 0, text: "x, y, z", formula: Formula.identity() }
  }

  listed.insert(0, identity)
  listed
}

fn is_named_p1(block: Block) -> Bool {
  given_values(block, group_name_items) is [name]
    and name.text.replace(" ", "").equals_no_case_ascii("P1")
}

// Returns the values of the first of these items that has more than `?` or `.`.
fn given_values(block: Block, names: [Str]) -> [Value] {
  from block

  for name in names {
    if block.item(name) is some(column) and column.values.any(value => value.kind is :given) {
      return column.values
    }
  }

  []
}
