import ./problem { ProblemKind }

fn Block.texts(self, tag: Str) -> List<Text>? { (try @column(tag)).values.map(value => value.text) }

fn refusal(file: Str) -> (ProblemKind, Int, Int)? {
  _ = read_blocks(file) catch problem {
    location = try problem.location
    return (problem.kind, location.line, location.column)
  }

  none
}

test "tagged values and tables are found by their tags, in any case" {
  blocks = read_blocks("""
    data_first
    _Name 'rock salt'
    loop_ _label _x
    Na 0 Cl
    0.5
    _after
    ;text
    ;
    data_second _name other
    """)

  expect blocks.map(block => block.name) == ["first", "second"]
  expect blocks[0].texts("_NAME") == ["rock salt"]
  expect blocks[0].texts("_label") == ["Na", "Cl"]
  expect blocks[0].texts("_x") == ["0", "0.5"]
  expect blocks[0].texts("_after") == ["text"]
  expect blocks[1].texts("_name") == ["other"]
  expect blocks[1].texts("_x") is none
}

test "a file, a block or a table may be empty" {
  expect read_blocks("# nothing\n").is_empty()
  expect read_blocks("data_a data_b").size == 2
  expect read_blocks("data_a loop_ _x _y loop_ _z 1")[0].texts("_y") == []
}

test "a table is refused where its short row begins, whatever follows it" {
  width = each(1..=4)
  count = each(1..=9)
  ending = each("", "_next 1", "loop_ _next 1", "data_next")

  // The values begin on line 3, with one on each line.
  tags = List.filled_by(width, index => "_t{index}").join(" ")
  file = "data_a\nloop_ {tags}\n{" v\n".repeat(count)}{ending}"

  if count % width == 0 {
    expect read_blocks(file)[0].texts("_t0")?.size == count / width
  } else {
    expect refusal(file) == (:short_row, 3 + count - count % width, 2)
  }
}

test "a table as wide as a real one keeps each value, and is refused for any that's left over" {
  width = each(5, 12, 13, 16, 33, 70)
  rows = each(0, 1, 3, 100)
  left_over = each(0, 1, 2, width - 1)

  tags = List.filled_by(width, index => "_t{index}")
  values = List.filled_by(rows * width + left_over, index => "{index}")
  file = "data_a _x 1 data_b loop_ _y 1 2 loop_ {tags.join(" ")}\n{values.join("\n")}"

  if left_over == 0 {
    block = read_blocks(file)[1]
    for column, tag in tags {
      expect block.texts(tag) == List.filled_by(rows, row => values[row * width + column])
    }
  } else {
    expect refusal(file) == (:short_row, 2 + rows * width, 1)
  }
}

test "any kind of value can be the one that's left over" {
  value = each("?", ".", "''", "'_x'", ";\n;")
  expect refusal("data_a loop_ _x _y 1 2\n{value}") == (:short_row, 2, 1)
}

test "the message for a short row names its table" {
  expect read_blocks("data_a\nloop_ _x _y _z\n1 2 3 4 5") fails Problem {
    kind: :short_row,
    location: Location { line: 3, column: 7 },
    message: "the last row of the table on line 2 has 2 of its 3 values",
  }
}

expect refusal("_x 1") == (:bad_syntax, 1, 1)
expect refusal("data_ _x 1") == (:bad_syntax, 1, 1)
expect refusal("data_a\n_x\n_y 1") == (:bad_syntax, 2, 1)
expect refusal("data_a\n_x") == (:bad_syntax, 2, 1)
expect refusal("data_a\n_x rock salt") == (:bad_syntax, 2, 9)
expect refusal("data_a\nloop_ 1 2") == (:bad_syntax, 2, 1)
expect refusal("data_a\n_x 1\n_X 2") == (:repeated_tag, 3, 1)
expect refusal("data_a\nloop_ _x _x 1 2") == (:repeated_tag, 2, 10)
expect refusal("\n x") == (:bad_syntax, 2, 2)

test "an item's two spellings are compared to their last row" {
  block =
    read_blocks("data_a loop_ _a_x 1 2 3\nloop_ _a.x {each("1 2", "1 2 4", "1 2 ?", "1 2 3 3")}")[0]
  expect block.item("_a.x") fails Problem {
    kind: :repeated_tag,
    location: Location { line: 2, column: 12 },
    message: "_a.x disagrees with _a_x",
  }
}

test "tags that differ only in their last character are told apart, however long" {
  stem = "_" + "t".repeat(each(0, 39, 74, 3000))
  block = read_blocks("data_a {stem}a 1 {stem}b 2")[0]
  expect block.texts("{stem}A") == ["1"] and block.texts("{stem}B") == ["2"]
  expect block.texts("{stem}c") is none
}
