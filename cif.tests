test "a tag's values are found in the block that's asked for" {
  document = Document.read("data_a _x 1 data_b loop_ _x 0.251(3) ?")
  expect document.block_count() == 2 and document.block_name(1) == "b"
  expect document.values(1, "_X").map(value => measurement(value))
    == [Measurement { value: 0.251, uncertainty: 0.003 }, none]
  expect document.values(0, "_y") fails Problem { kind: :missing_tag, .. }
  expect document.values(each(-1, 2), "_x") fails Problem { kind: :no_such_block, .. }
}
