// Reading a document and finding its blocks. The tests of each rule for a cell are in tests/.

import ./src/problem { Location }
import ./tests/helpers { complete, quartz, quartz_text, refusal, salt }

test "a tag's values are found in the block that's asked for" {
  document = Document.read("data_a _x 1 data_b loop_ _x 0.251(3) ?")
  expect document.block_count() == 2 and document.block_name(1) == "b"
  expect document.values(1, "_X").map(value => measurement(value))
    == [Measurement { value: 0.251, uncertainty: 0.003 }, none]
  expect document.values(0, "_y") fails Problem { kind: :missing_tag, .. }
  expect document.values(each(-1, 2), "_x") fails Problem { kind: :no_such_block, .. }
}

test "a Ctrl-Z after quartz changes nothing" {
  end = "\u{1a}{each("", "\r\n")}"
  expect complete(concat([quartz, end])).write() == complete(quartz).write()
  _ = refusal(:short_row, 29, () => complete(concat([quartz, "O2 O 0.1\n", end])))
}

test "files that begin with byte-order marks can be joined" {
  (first, second, counts) = each((quartz, salt, [9, 8]), (salt, quartz, [8, 9]))
  document = Document.read(concat(["\u{feff}", first, "\u{feff}", second]))
  structures = [0, 1, 2].filter(block => document.lists_atoms(block))
  expect structures.map(block => document.expand(block, 0.01).sites().size) == counts
}

test "two structures with one name are still read and expanded" {
  document = Document.read(concat([quartz, quartz_text().replace("data_quartz", "data_QUARTZ")]))
  expect document.expand(each(0, 1), 0.01).sites().size == 9
  expect document.check_names() fails Problem {
    kind: :repeated_name,
    location: Location { line: 30, column: 1 },
    ..,
  }
}
