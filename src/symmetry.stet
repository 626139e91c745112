// Reads a data block's list of symmetry formulas.

import ./blocks { Block, older_name }
import ./formula { Formula, parse_formula, read_formula }
import ./problem { Location, Problem }
import ./tokens { Value }

// `row` is the formula's place in the file's list, from 1. It's 0 for an 'x, y, z' that the file
// leaves out, whose location is the block's.
pub data ListedFormula { row: Size, text: Text, location: Location, formula: Formula }

const newer_formulas = "_space_group_symop.operation_xyz"
const older_formulas = "_symmetry_equiv.pos_as_xyz"

// The items that give the Hermann-Mauguin name of the file's own setting, in the order that they're
// checked. Where `can_imply_p1` is true, the name P 1 lets a block do without formulas.
//
// `_space_group.name_H-M_ref` is left out. It names the reference setting, whose centering needn't
// be the file's, as C 2/c isn't for a structure in I 2/a.
pub table SpaceGroupName | item: Str                        | can_imply_p1: Bool {
  newer                  | "_space_group.name_H-M_alt"      | true
  older                  | "_symmetry.space_group_name_H-M" | true
  full                   | "_space_group.name_H-M_full"     | false
}

spec fn ListedFormula.is_from(self, values: [Value]) -> Bool {
  if @row == 0 { return @text == "x, y, z" and @formula.moves_nothing() }
  @row <= values.size and @text == values[@row - 1].text and parse_formula(@text) == some(@formula)
}

// The identity comes first, so that an atom is always kept where it's listed.
pub fn read_symmetry(block: Block) -> List<ListedFormula> fails Problem {
  spec values = formula_values(block)

  claim if succeeds { not result.is_empty() and result[0].formula.moves_nothing() }

  // **No atom is lost.** Each row's formula is there once, under that row's number and text.
  claim if succeeds {
    every row in 1..=values.size { result.any(each => each.row == row) }
  }

  claim if succeeds {
    every later in 0..result.size {
      every earlier in 0..later { result[earlier].row != result[later].row }
    }
  }

  claim if succeeds {
    every each in result { each.is_from(values) }
  }

  var listed = List<ListedFormula>()
  for index, value in formula_values(block) {
    invariant listed.size == index
    invariant every done, each in listed { each.row == done + 1 and each.is_from(values) }

    formula = read_formula(value)
    listed.push(ListedFormula {
      row: index + 1,
      text: value.text,
      location: value.location,
      formula,
    })
  }

  // Any other group's name stands for formulas that we'd miss, and so for most of the atoms.
  if listed.is_empty() and not is_named_p1(block) { fail block.missing(older_name(newer_formulas)) }

  spec moved = listed.find_where(each => each.formula.is_identity()) else listed.size
  identity = match listed.find_where(each => each.formula.is_identity()) {
    some(index) => listed.remove(index)
    none => ListedFormula {
      row: 0,
      text: "x, y, z",
      location: block.location,
      formula: Formula.identity(),
    }
  }

  listed.insert(0, identity)

  // The rows before the identity have moved along by one.
  prove every row in 1..=values.size {
    listed[if row <= moved { row } else if row == moved + 1 { 0 } else { row - 1 }].row == row
  }

  listed
}

// Says whether the block names its group, and only ever as P 1.
fn is_named_p1(block: Block) -> Bool {
  sources = SpaceGroupName.all.filter(source => source.can_imply_p1)
  names = sources.flat_map(source => copy given_values(block, source.item))
  not names.is_empty() and names.all(name => name.text.replace(" ", "").equals_no_case_ascii("P1"))
}

// Returns the block's list of formulas. It may be there under both of its names, in another order
// or spelling, as long as the formulas are the same.
fn formula_values(block: Block) -> [Value] fails Problem {
  from block

  // **No atom is lost.** It's a whole column, and is only empty if both are.
  claim if succeeds {
    result == given_values(block, newer_formulas)
      or (given_values(block, newer_formulas).is_empty()
        and result == given_values(block, older_formulas))
  }

  claim if succeeds and result.is_empty() { given_values(block, older_formulas).is_empty() }

  newer = given_values(block, newer_formulas)
  older = given_values(block, older_formulas)
  if newer.is_empty() { return older }
  if not older.is_empty() {
    check_all_are_in(older, newer)
    check_all_are_in(newer, older)
  }

  newer
}

fn check_all_are_in(list: [Value], other_list: [Value]) {
  others = other_list.map(value => read_formula(value))
  for value in list {
    formula = read_formula(value)
    if not others.any(other => other.is_same_as(formula)) {
      fail Problem.at(
        value.location,
        :repeated_tag,
        "this block has two lists of formulas, and only one has '{value.text}'",
      )
    }
  }
}

// Returns an item's values, unless it has no more than `?` or `.`.
fn given_values(block: Block, name: Str) -> [Value] fails Problem {
  from block

  // **No atom is lost.** It's the whole column, and one that has a value is never passed over.
  claim if succeeds { result.is_empty() or block.item(name)?.values == result }
  claim if succeeds and block.item(name) is some(column) {
    result.is_empty() == column.values.all(value => value.kind is not :given)
  }

  if block.item(name) is some(column) and not column.is_blank() { column.values } else { [] }
}
