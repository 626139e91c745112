// Reads the atoms that a data block lists.

import ./blocks { Block, Column, older_name }
import ./formula { Point }
import ./fraction { Fraction }
import ./number { parse_number, read_measurement, read_number }
import ./problem { Location, Problem }
import ./tokens { Value }

pub data Atom {
  label: Text,
  location: Location,
  type_symbol: Value?,
  occupancy: Value?,
  point: Point,
  uncertainties: [F64?; 3],
}

const first_coordinate = "_atom_site.fract_x"

pub fn has_atoms(block: Block) -> Bool {
  block.item(first_coordinate) is some(column) and not column.values.is_empty()
}

// Says whether the block has this very number in that row of that item.
spec fn has_number(block: Block, item: Str, index: Int, number: Fraction) -> Bool {
  block.item(item) is some(column)
    and 0 <= index < column.values.size
    and parse_number(column.values[index].text) is some(found)
    and found.exact == number
}

// Says whether the atom has the label and the coordinates of that row of the block's table.
spec fn Atom.is_from(self, block: Block, index: Int) -> Bool {
  labels = block.item("_atom_site.label") else block.item("_atom_site.type_symbol")
  labels is some(column)
    and 0 <= index < column.values.size
    and column.values[index].text == @label
    and has_number(block, "_atom_site.fract_x", index, @point.x)
    and has_number(block, "_atom_site.fract_y", index, @point.y)
    and has_number(block, "_atom_site.fract_z", index, @point.z)
}

pub fn read_atoms(block: Block) -> List<Atom> fails Problem {
  // **No atom is lost.** Each row of the table is an atom, with that row's label and coordinates.
  claim if succeeds { block.item("_atom_site.fract_x")?.values.size == result.size }
  claim if succeeds {
    every index, atom in result { atom.is_from(block, index) }
  }

  first = block.item(first_coordinate) else fail block.missing(older_name(first_coordinate))
  if first.values.is_empty() {
    fail Problem.at(first.table else block.location, :bad_atoms, "the table of atoms is empty")
  }

  List.filled_by(first.values.size, index => Row { block, first, index }.atom())
}

// One row of the table that has the column `first`.
type Row { block: read Block, first: read Column, index: Size }

fn Row.atom(self) -> Atom {
  claim if succeeds { result.is_from(@block, @index) }

  type_symbol = @get("type_symbol")
  label = @get("label") else type_symbol else fail @block.missing("_atom_site_label")

  // Such a row has placeholders for coordinates, which would pass for a real position.
  if @get("calc_flag") is some(flag) and flag.text.equals_no_case_ascii("dum") {
    fail Problem.at(flag.location, :bad_atoms, "{label.text} is a dummy site, with no position")
  }

  (x, x_uncertainty) = @coordinate("fract_x")
  (y, y_uncertainty) = @coordinate("fract_y")
  (z, z_uncertainty) = @coordinate("fract_z")
  Atom {
    label: label.text,
    location: label.location,
    type_symbol,
    occupancy: @get("occupancy"),
    point: Point { x, y, z },
    uncertainties: [x_uncertainty, y_uncertainty, z_uncertainty],
  }
}

// An uncertainty is in brackets, or else in a column of its own.
fn Row.coordinate(self, name: Str) -> (Fraction, F64?) {
  number = read_number(@get(name) else fail @block.missing("_atom_site_{name}"))
  if number.measurement.uncertainty is none and @get("{name}_su") is some(value) {
    uncertainty = read_measurement(value)?.value
    if uncertainty is some(amount) and amount < 0.0 {
      fail Problem.at(value.location, :bad_number, "an uncertainty can't be negative")
    }

    return (number.exact, uncertainty)
  }

  (number.exact, number.measurement.uncertainty)
}

fn Row.get(self, name: Str) -> Value? {
  column = try @block.item("_atom_site.{name}")

  // The rows of two tables needn't be in the same order, so pairing them could mix up atoms.
  if column.table != @first.table {
    fail Problem.at(
      column.table else @first.table else @block.location,
      :bad_atoms,
      "{column.tag} isn't in the same table as {@first.tag}",
    )
  }

  column.values.get(@index) else panic("the columns of one table are equally long")
}
