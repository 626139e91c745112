// Reads crystallographic information files (CIF), and writes out the complete cell of atoms.

must only panic explicitly

import unicode

import ./src/atoms { has_atoms }
import ./src/blocks { Block, read_blocks }
import ./src/cell { CellParameters }
import ./src/disorder { Choice }
import ./src/number { Measurement, read_measurement }
import ./src/ordering { order_block }
import ./src/places { check_places, round_sites }
import ./src/problem { Problem }
import ./src/tokens { Value }
import ./src/writer { write_block }
import ./src/expansion { Expansion, Site, expand_block }

// A CIF file that has been read. Its data blocks are numbered from 0.
pub type Document { blocks: List<Block> }

// Reads the contents of a CIF file, which may be any bytes. The document keeps its own copy.
export fn Document.read(file: [u8]) -> Document fails Problem {
  // This carries the claims of `read_blocks` as far as the caller.
  claim if succeeds { identical(result.blocks, read_blocks(file)) }
  claim if fails Problem(problem) { read_blocks(file) fails Problem(cause) and cause == problem }

  Document { blocks: read_blocks(file) }
}

export fn Document.block_count(self) -> Size { @blocks.size }

// Returns what follows `data_`. It's borrowed from the document.
export fn Document.block_name(self, block: Int) -> Str fails Problem { @block(block).name }

// Returns a tag's values: one for a tag that stands alone, or one for each row of its table. The
// tag begins with `_`, and may be in any case. The values are borrowed from the document.
export fn Document.values(self, block: Int, tag: Str) -> [Value] fails Problem {
  from self

  found = @block(block)
  column = found.column(tag) else fail found.missing(tag)
  column.values
}

// Reads a value such as 0.251(3) as a number and its uncertainty. Returns none for `?` and `.`.
export fn measurement(value: Value) -> Measurement? fails Problem { read_measurement(value) }

// Returns true if the block lists atoms, even ones that `expand` will refuse. A journal's file
// often has blocks that don't.
export fn Document.lists_atoms(self, block: Int) -> Bool fails Problem { has_atoms(@block(block)) }

// Fails if two blocks that list atoms have the same name, in any case. Each can still be expanded,
// but their cells joined into one file wouldn't be valid CIF.
export fn Document.check_names(self) fails Problem {
  var seen = Map<Text, (Text, Int)>()
  for block in @blocks {
    if not has_atoms(block) { continue }
    name = unicode.fold_simple(block.name)
    if seen.get(name) is some((first, line)) {
      fail Problem.at(
        block.location,
        :repeated_name,
        "data_{block.name} has the same name as data_{first}, on line {line}",
      )
    }

    seen[name] = (block.name, block.location.line)
  }
}

// A structure with every atom of one repeating cell. It doesn't borrow from its document.
pub type UnitCell { expansion: Expansion }

// Applies a block's symmetry formulas to each atom that it lists, and wraps the positions into one
// cell. Positions from the same listed atom merge if they're at most `tolerance` ångströms apart.
// 0.01 is enough for a file that writes 1/3 as 0.3333, unless its cell is very large. It fails if
// the formulas are incomplete, don't fit the cell or lack the centering in the group's name, or if
// an atom that's more than half occupied is left less than 0.1 ångströms from a copy of itself.
export fn Document.expand(self, block: Int, tolerance: F64) -> UnitCell fails Problem {
  // This carries the claims of `expand_block` as far as the sites that the caller gets.
  claim succeeds == (0 <= block < @blocks.size and expand_block(@blocks[block], tolerance) succeeds)
  claim if succeeds {
    identical(result.sites(), expand_block(@blocks[block], tolerance).sites)
  }

  UnitCell { expansion: expand_block(@block(block), tolerance) }
}

// Returns one arrangement of a disordered structure, made of sites that `expand` gives. Of each
// disorder assembly, it keeps the groups that `keep` names, or else the one with the largest mean
// occupancy. A group whose name begins with `-` loses each copy that's less than 1.5 ångströms from
// a kept one. Each site kept from a group has an occupancy of 1, and other sites are unchanged.
//
// It fails if `expand` would, if `keep` names a group that isn't there, or if a site from a group
// is less than 0.5 ångströms from another that's more than half occupied. `keep` has to name a
// group of an assembly whose means add up to more than 1.05, and of the assembly `.` if that has
// several groups and one begins with `-`.
export fn Document.expand_ordered(self, block: Int, tolerance: F64, keep: [Choice]) -> UnitCell
    fails Problem {
  // This carries the claims of `order_block` as far as the sites that the caller gets.
  claim succeeds
    == (0 <= block < @blocks.size and order_block(@blocks[block], tolerance, keep) succeeds)
  claim if succeeds {
    identical(result.sites(), order_block(@blocks[block], tolerance, keep).sites)
  }

  UnitCell { expansion: order_block(@block(block), tolerance, keep) }
}

export fn UnitCell.parameters(self) -> CellParameters { @expansion.cell.parameters }

// Returns every atom in the cell, in the order of the listed atoms. Each of those comes first where
// it's listed, and then in the order of the formulas. The sites are borrowed from the unit cell.
export fn UnitCell.sites(self) -> [Site] { @expansion.sites }

// Returns a CIF data block that lists every atom with its origin. Blocks with different names can
// be joined into one file, and `check_names` says whether a document's are.
export fn UnitCell.write(self) -> Text { write_block(@expansion, none) }

// Returns the same text as `write`, but with exactly `places` decimal places in each coordinate. It
// fails unless that's from 3 to 15. The exact coordinate is rounded, and a tie goes to the even
// digit. One that would round up to 1 is written as 0.
//
// It also fails if that would write two sites of one listed atom within the tolerance of each
// other, or less than 0.1 ångströms apart if they're more than half occupied.
export fn UnitCell.write_rounded(self, places: Int) -> Text fails Problem {
  claim succeeds == (3 <= places <= 15 and round_sites(@expansion, places) succeeds)
  claim if not 3 <= places <= 15 { fails Problem { kind: :bad_places, .. } }

  write_block(@expansion, round_sites(@expansion, check_places(places)))
}

fn Document.block(self, index: Int) -> read Block fails Problem {
  @blocks.get(index)
    else fail Problem { kind: :no_such_block, location: none, message: "there's no block {index}" }
}
