// Reads crystallographic information files (CIF), and writes out the complete cell of atoms.

import ./src/blocks { Block, read_blocks }
import ./src/number { Measurement, read_measurement }
import ./src/problem { Problem }
import ./src/tokens { Value }

// A CIF file that has been read. Its data blocks are numbered from 0.
pub type Document { blocks: List<Block> }

// Reads the contents of a CIF file, which may be any bytes. The document keeps its own copy.
export fn Document.read(file: [u8]) -> Document fails Problem {
  Document { blocks: read_blocks(file) }
}

export fn Document.block_count(self) -> Size { @blocks.size }

// Returns what follows `data_`. It's borrowed from the document.
export fn Document.block_name(self, block: Int) -> Str fails Problem { @block(block).name }

// Returns a tag's values: one for a tag that stands alone, or one for each row of its table. The
// tag begins with `_`, and may be in any case. The values are borrowed from the document.
export fn Document.values(self, block: Int, tag: Str) -> [Value] fails Problem {
  from self

  found = @block(block)
  column = found.column(tag) else fail found.missing(tag)
  column.values
}

// Reads a value such as 0.251(3) as a number and its uncertainty. Returns none for `?` and `.`.
export fn measurement(value: Value) -> Measurement? fails Problem { read_measurement(value) }

fn Document.block(self, index: Int) -> read Block fails Problem {
  @blocks.get(index)
    else fail Problem { kind: :no_such_block, location: none, message: "there's no block {index}" }
}
