// Reads the atoms that a data block lists.

import ./blocks { Block, Column, older_name }
import ./formula { Point }
import ./fraction { Fraction }
import ./number { parse_number, read_measurement, read_number }
import ./problem { Location, Problem }
import ./tokens { Value, given_text }

pub data Atom {
  label: Text,
  location: Location,
  type_symbol: Value?,
  occupancy: Value?,
  disorder_assembly: Value?,
  disorder_group: Value?,
  point: Point,
  uncertainties: [F64?; 3],
}

const first_coordinate = "_atom_site.fract_x"

const names_and_coordinates = [
  "label", "type_symbol", "fract_x", "fract_y", "fract_z", "Cartn_x", "Cartn_y", "Cartn_z",
]

// Callers pass over a block that has no atoms, so this counts even those that can't be read.
pub fn has_atoms(block: Block) -> Bool {
  names_and_coordinates.any(name => block.gives("_atom_site.{name}"))
}

// Says whether the column has this very number in that row.
spec fn has_number(column: Column?, index: Int, number: Fraction) -> Bool {
  column is some(found)
    and 0 <= index < found.values.size
    and parse_number(found.values[index].text) is some(parsed)
    and parsed.exact == number
}

// What the column has in that row, unless it's a bare `?` or `.`.
spec fn name_in(column: Column?, index: Int) -> Text? {
  value = try (try column).values.get(index)
  if value.kind is :given { value.text } else { none }
}

// Says whether the atom has the name and the coordinates of that row of these columns.
spec fn Atom.is_from(
  self,
  labels: Column?,
  type_symbols: Column?,
  x: Column?,
  y: Column?,
  z: Column?,
  index: Int,
) -> Bool {
  opaque

  (name_in(labels, index) else name_in(type_symbols, index)) == some(@label)
    and has_number(x, index, @point.x)
    and has_number(y, index, @point.y)
    and has_number(z, index, @point.z)
}

pub fn read_atoms(block: Block) -> List<Atom> fails Problem {
  // **No atom is lost.** Each row of the table is an atom, with that row's coordinates. Its
  // label is one that the row really gives, or else its type symbol.
  claim if succeeds { block.item("_atom_site.fract_x")?.values.size == result.size }
  claim if succeeds {
    every index, atom in result {
      atom.is_from(
        block.item("_atom_site.label") else block.item("_atom_site.type_symbol"),
        block.item("_atom_site.type_symbol"),
        block.item("_atom_site.fract_x"),
        block.item("_atom_site.fract_y"),
        block.item("_atom_site.fract_z"),
        index,
      )
    }
  }

  first = block.item(first_coordinate) else fail block.missing(older_name(first_coordinate))
  if first.values.is_empty() {
    fail Problem.at(first.table else block.location, :bad_atoms, "the table of atoms is empty")
  }

  table = Table { block, first }
  type_symbols = table.column("type_symbol")
  columns = Columns {
    labels: table.column("label") else type_symbols else fail block.missing("_atom_site_label"),
    type_symbols,
    occupancies: table.column("occupancy"),
    assemblies: table.column_unless_blank("disorder_assembly"),
    groups: table.column_unless_blank("disorder_group"),
    flags: table.column("calc_flag"),
    x: table.axis_columns("fract_x"),
    y: table.axis_columns("fract_y"),
    z: table.axis_columns("fract_z"),
  }

  prove columns.type_symbols == block.item("_atom_site.type_symbol")
  prove some(columns.x.coordinates) == block.item("_atom_site.fract_x")
  prove some(columns.y.coordinates) == block.item("_atom_site.fract_y")
  prove some(columns.z.coordinates) == block.item("_atom_site.fract_z")
  List.filled_by(first.values.size, row => columns.atom(row))
}

// The table that has the column `first`.
type Table { block: read Block, first: read Column }

fn Table.column(self, name: Str) -> read Column? {
  column = try @block.item("_atom_site.{name}")

  // The rows of two tables needn't be in the same order, so pairing them could mix up atoms.
  if column.table != @first.table {
    fail Problem.at(
      column.table else @first.table else @block.location,
      :bad_atoms,
      "{column.tag} isn't in the same table as {@first.tag}",
    )
  }

  column
}

// A column with only `?` and `.` says nothing, so it doesn't matter which table it's in.
fn Table.column_unless_blank(self, name: Str) -> read Column? {
  if @block.gives("_atom_site.{name}") { @column(name) } else { none }
}

fn Table.axis_columns(self, name: Str) -> AxisColumns {
  AxisColumns {
    coordinates: @column(name) else fail @block.missing("_atom_site_{name}"),
    uncertainties: @column("{name}_su"),
  }
}

// The columns that atoms are read from. They're all in one table.
type Columns {
  labels: read Column,
  type_symbols: read Column?,
  occupancies: read Column?,
  assemblies: read Column?,
  groups: read Column?,
  flags: read Column?,
  x: AxisColumns,
  y: AxisColumns,
  z: AxisColumns,
}

type AxisColumns { coordinates: read Column, uncertainties: read Column? }

fn Columns.atom(self, row: Size) -> Atom {
  claim if succeeds {
    result.is_from(@labels, @type_symbols, @x.coordinates, @y.coordinates, @z.coordinates, row)
  }

  label = value_in(@labels, row)
  type_symbol = @type_symbols.map(column => value_in(column, row))
  name = given_text(label)
    else given_text(type_symbol)
    else fail Problem.at(label.location, :bad_atoms, "this atom has no label or type symbol")

  // Such a row has placeholders for coordinates, which would pass for a real position.
  if @flags.map(column => value_in(column, row)) is some(flag)
      and flag.text.equals_no_case_ascii("dum") {
    fail Problem.at(flag.location, :bad_atoms, "{name} is a dummy site, with no position")
  }

  (x, x_uncertainty) = @x.coordinate(row)
  (y, y_uncertainty) = @y.coordinate(row)
  (z, z_uncertainty) = @z.coordinate(row)
  Atom {
    label: name,
    location: label.location,
    type_symbol,
    occupancy: @occupancies.map(column => value_in(column, row)),
    disorder_assembly: @assemblies.map(column => value_in(column, row)),
    disorder_group: @groups.map(column => value_in(column, row)),
    point: Point { x, y, z },
    uncertainties: [x_uncertainty, y_uncertainty, z_uncertainty],
  }
}

// An uncertainty is in brackets, or else in a column of its own.
fn AxisColumns.coordinate(self, row: Size) -> (Fraction, F64?) {
  number = read_number(value_in(@coordinates, row))
  if number.measurement.uncertainty is none and @uncertainties is some(column) {
    value = value_in(column, row)
    uncertainty = read_measurement(value)?.value
    if uncertainty is some(amount) and amount < 0.0 {
      fail Problem.at(value.location, :bad_number, "an uncertainty can't be negative")
    }

    return (number.exact, uncertainty)
  }

  (number.exact, number.measurement.uncertainty)
}

fn value_in(column: Column, row: Size) -> Value {
  column.values.get(row) else panic("the columns of one table are equally long")
}
