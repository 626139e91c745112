import ./blocks { read_blocks }

const pieces = [
  "a", "1", " ", "\t", "\n", "'", "\"", ";", "#", "_", "?", ".", "[", "é", "data_", "LOOP_",
  "save_",
]

test "any value reads back, wherever it stands in a row" {
  for first in pieces {
    for second in pieces {
      for third in pieces[..] + [""] {
        for text in ["", first, first + second + third] {
          if text.contains("\n;") { continue }  // No file can hold this.
          block = read_blocks("data_a loop_ _x\n{quote(text)} {quote(text)}\n")[0]
          expect block.column("_x")?.values.map(value => (value.text, value.kind is :given))
            == [(text, true), (text, true)]
        }
      }
    }
  }
}

test "a value that begins like a keyword is quoted" {
  word = each("data_", "save_", "loop_", "stop_", "Global_") + each("", "1")
  expect quote(word) == "'{word}'"
}
