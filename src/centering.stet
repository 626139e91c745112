// Checks that a list of formulas has the centering that its group's name stands for.

import ./blocks { Block, older_name }
import ./formula { parse_formula }
import ./completeness { has_formula }
import ./problem { Problem }
import ./symmetry { ListedFormula, SpaceGroupName }
import ./tokens { Value }

// Each formula, after the first letters of the names that need it.
const centerings = [
  ("AF", "x, y+1/2, z+1/2"),
  ("BF", "x+1/2, y, z+1/2"),
  ("CF", "x+1/2, y+1/2, z"),
  ("I", "x+1/2, y+1/2, z+1/2"),
]

pub fn check_centering(block: Block, symmetry: [ListedFormula]) fails Problem {
  names = space_group_names(block)
  for (letters, text) in centerings {
    name = names.first_where(each => begins_with_any(each.text, letters)) else continue
    formula = parse_formula(text) else panic("a centering is a formula")
    if not has_formula(symmetry, formula) {
      fail Problem.at(
        name.location,
        :missing_centering,
        "the group's name '{name.text.trim()}' needs the formula '{text}', which isn't listed",
      )
    }
  }
}

// This doesn't use `Block.item`, which would refuse a block for giving one name in two ways.
fn space_group_names(block: Block) -> List<Value> {
  var names = List<Value>()
  for source in SpaceGroupName.all {
    for tag in [older_name(source.item), source.item] {
      if block.column(tag) is some(column) { names.extend(column.values) }
    }
  }

  names
}

fn begins_with_any(name: Str, letters: Str) -> Bool {
  name.trim_start().get(0) is some(first) and letters.bytes.has(first.upper_ascii())
}
