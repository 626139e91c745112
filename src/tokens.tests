fn tokens_of(file: [u8]) -> List<Token> {
  text = decode(file)
  var tokens = Tokens.new(text), all = List<Token>()
  while tokens.next() is some(token) { all.push(token) }
  all
}

fn values_of(file: [u8]) -> List<Value> {
  tokens_of(file).filter_map(token => if token is :value(value) { value } else { none })
}

fn texts_of(file: [u8]) -> List<Text> { values_of(file).map(value => value.text) }

fn at(line: Int, column: Int) -> Location { Location { line, column } }

test "each token has its place, whatever ends the lines" {
  end = each("\n", "\r\n", "\r")
  expect tokens_of("DATA_Salt # a comment{end}{end}  Loop_\t_x{end}0.251(3)") == [
    :block_start("Salt", at(1, 1)),
    :table_start(at(3, 3)),
    :tag("_x", at(3, 9)),
    :value(Value { text: "0.251(3)", kind: :given, location: at(4, 1) }),
  ]
}

test "a quote ends a value only before whitespace" {
  expect texts_of(`'a b' "it's" 'O5'a' O5' '' 'x''`) == ["a b", "it's", "O5'a", "O5'", "", "x'"]
}

test "any whitespace separates values" {
  space = each(" ", "\t", "\n", "\r", "\u{b}", "\u{c}")
  expect texts_of("a{space}'b'{space}c") == ["a", "b", "c"]
}

test "quotes make text of anything" {
  expect texts_of("'_tag' 'loop_' 'data_x' '# no'") == ["_tag", "loop_", "data_x", "# no"]
  expect values_of("? . '?' '.'").map(value => value.kind)
    == [:unknown, :inapplicable, :given, :given]
}

test "# and ; are ordinary inside a line" {
  expect texts_of("a#b ;c loop_s [Cu] #d") == ["a#b", ";c", "loop_s", "[Cu]"]
}

test "a text field runs to the next line that begins with a semicolon" {
  expect texts_of(";one\n ; _two 'x\n# three\n; four\n;\n;")
    == ["one\n ; _two 'x\n# three", "four", ""]
}

test "UTF-8 and Latin-1 read the same" {
  file: List<u8> = each(concat(["\u{feff}Å b"]), [0xc5, ' ', 'b'])
  expect texts_of(file) == ["Å", "b"]
  expect values_of(file)[1].location == at(1, 3)
}

test "broken text is refused where it begins" {
  (file, location) = each(
    ("a\n 'b c\nd'", at(2, 2)),
    ("'", at(1, 1)),
    ("a\n;b\n c;", at(2, 1)),
    ("a\nb\u{0}", at(2, 2)),
  )

  expect tokens_of(file) fails Problem { kind: :bad_syntax, location: some(found), .. }
    and found == location
}

test "dictionaries and the new values of CIF 2.0 are refused" {
  value = each("save_frame", "global_", "STOP_", "[1 2]", "\{'a':1}", "'''a'''", `"""a"""`)
  expect tokens_of("#\\#CIF_2.0\n{each("", "\n\n\n")}_a {value}") fails Problem {
    kind: :unsupported,
    ..,
  }
}

const mark = "\u{feff}"

// Whole lines, as they may follow one another outside a text field.
const pieces = ["", "data_a", "_x 'a b' c", "  loop_ _y", "# 'no", ";one\n two\n;", ";\n; d", "é"]

type Piece = Int where 0 <= it < 8

test "marks before any lines, and a Ctrl-Z at the end, change no token and no place" (
  lines: [(Piece, Bool)],
) {
  end = each("\n", "\r\n", "\r")
  var plain: List<u8> = each([], [0xc5]), marked = copy plain  // That byte makes it Latin-1.
  for (piece, has_mark) in lines {
    line = pieces[piece].replace("\n", end)
    plain.extend("{end}{line}")
    marked.extend("{end}{if has_mark { mark } else { "" }}{line}")
  }

  marked.extend(each("", "\u{1a}", "{end}\u{1a} \t\u{b}\u{c}{end}"))
  expect tokens_of(marked) == tokens_of(plain)
}

test "any other mark is text" {
  expect texts_of("a{mark} {mark}b '{mark}'") == ["a{mark}", "{mark}b", mark]
  expect texts_of("{mark}{mark}a") == ["{mark}a"]
  expect texts_of("{mark};\n{mark}a\n{mark};\n;\n{mark}b") == ["\n{mark}a\n{mark};", "b"]

  // These are a mark's bytes in Latin-1, but three letters in UTF-8.
  expect texts_of(concat([[0xc5], "\n;\n{mark}\n;"])) == ["Å", "\nï»¿"]
  expect texts_of("a\nï»¿b") == ["a", "ï»¿b"]
}

test "a Ctrl-Z is text if more than white space follows it" {
  expect texts_of("a \u{1a}\nb") == ["a", "\u{1a}", "b"]
  expect texts_of("a \u{1a} # b") == ["a", "\u{1a}"]
  expect texts_of("a \u{1a}\u{1a}") == ["a", "\u{1a}"]
}
