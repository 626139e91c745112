// Splits the text of a CIF 1.1 file into tags, values and keywords.

import ./problem { Location, Problem }

pub type ValueKind =
  // Text or a number, with or without quotes.
  | given
  // A bare `?`.
  | unknown
  // A bare `.`.
  | inapplicable

// One value of a tag. Its text is without the quotes or semicolons that were around it.
pub data Value { text: Text, kind: ValueKind, location: Location }

// Returns none for a value that's absent, `?` or `.`.
pub fn given_text(value: Value?) -> Text? {
  if value is some(found) and found.kind is :given { found.text } else { none }
}

pub type Token =
  | block_start(Text, Location)
  | table_start(Location)
  | tag(Text, Location)
  | value(Value)

pub fn Token.location(self) -> Location {
  match self {
    :block_start(_, location) | :table_start(location) | :tag(_, location) => location
    :value(value) => value.location
  }
}

const whitespace = ascii_set(" \t\r\n\u{b}\u{c}")
const byte_order_mark = "\u{feff}"

// Returns a file's text, with each line ending in LF. CIF 1.1 is meant to be ASCII, but real files
// spell their authors' names in UTF-8 or in Latin-1.
pub fn decode(file: [u8]) -> Text {
  // Some Windows programs end a file with a Ctrl-Z.
  bytes = file.trim_end_chars(whitespace).strip_suffix("\u{1a}") else file
  (text, mark): (Text, Text) = match bytes.utf8() {
    some(utf8) => (utf8, byte_order_mark)
    none => (Text.from_latin1(bytes), Text.from_latin1(byte_order_mark))
  }

  without_marks(text.replace("\r\n", "\n").replace("\r", "\n"), mark)
}

// Drops a byte-order mark that begins a line outside a text field, as it does where files have been
// joined. Quotes and comments end with their line, so each line that begins with a semicolon opens
// or closes a text field.
fn without_marks(take text: Text, mark: Str) -> Text {
  if not text.contains(mark) { return text }

  var kept = "", is_in_field = false
  for whole_line in text.split('\n') {
    line = if is_in_field { whole_line } else { whole_line.trim_prefix(mark) }
    if line.starts_with(";") { is_in_field = not is_in_field }
    kept.add(line)
    kept.push('\n')
  }

  _ = kept.pop()  // The last line had no end.
  kept
}

// `location` is where `rest` begins.
pub type Tokens { rest: Str, location: Location, is_cif2: Bool }

// The text has to come from `decode`.
pub fn Tokens.new(text: Str) -> Tokens {
  var tokens = Tokens {
    rest: text,
    location: Location { line: 1, column: 1 },
    is_cif2: text.starts_with(`#\#CIF_2.0`),
  }

  // A zero byte would cut a name short in C. It's also how UTF-16 and a torn write show.
  if text.find(0) is some(at) {
    _ = tokens.advance(at)
    fail Problem.at(tokens.location, :bad_syntax, "a zero byte can't be in a CIF file")
  }

  tokens
}

// All that `next` will return, until the text ends or can't be read.
pub spec fn Tokens.remaining(self) -> [Token] {
  opaque

  decreases @rest.size

  (token, after) = @split_first() else return []
  if after.rest.size >= @rest.size { return [] }
  [token] + after.remaining()
}

// This is `next` in a form that claims can call.
fn Tokens.split_first(self) -> (Token, Tokens)? {
  var after = self
  token = after.next() catch _ { return none }
  (try token, after)
}

// Returns none at the end of the text.
pub fn Tokens.next(edit self) -> Token? {
  claim if succeeds and result is not none { @rest.size < old @rest.size }
  claim if succeeds and result is none { @rest.is_empty() }

  @skip_whitespace_and_comments()
  first = try @rest.get(0)
  location = @location

  // Read by the older rules, these would silently become other values.
  if @is_cif2 and (first is '[' | '{' or @rest.starts_with("'''") or @rest.starts_with(`"""`)) {
    fail Problem.at(location, :unsupported, "CIF 2.0's lists and triple quotes aren't supported")
  }

  match first {
    ';' if location.column == 1 => :value(Value { text: @text_field(), kind: :given, location })
    '\'' | '"' => :value(Value { text: @quoted(first), kind: :given, location })
    else => bare_token(@advance(@rest.find_in(whitespace) else @rest.size), location)
  }
}

// Says what a word without quotes stands for.
fn bare_token(word: Str, location: Location) -> Token {
  if word.starts_with("_") { return :tag(word, location) }
  if word.equals_no_case_ascii("loop_") { return :table_start(location) }

  start = word.first_bytes(5)
  if start.equals_no_case_ascii("data_") { return :block_start(word[start.size..], location) }
  if start.equals_no_case_ascii("save_")
      or word.equals_no_case_ascii("global_")
      or word.equals_no_case_ascii("stop_") {
    fail Problem.at(location, :unsupported, "{word} belongs in a dictionary, not in a data file")
  }

  kind: ValueKind = match word {
    "?" => :unknown
    "." => :inapplicable
    else => :given
  }

  :value(Value { text: word, kind, location })
}

fn Tokens.skip_whitespace_and_comments(edit self) {
  loop {
    _ = @advance(@rest.skip(0, whitespace))
    if not @rest.starts_with("#") { return }
    _ = @advance(@rest.find_or_end('\n'))
  }
}

// A quote only ends a value if whitespace follows it, so 'O5' atom' would end early, but 'O5'a'
// doesn't.
fn Tokens.quoted(edit self, quote: u8) -> Text {
  for at in 1..@rest.size {
    if @rest[at] == '\n' { break }
    if @rest[at] == quote and (at + 1 == @rest.size or whitespace.has(@rest[at + 1])) {
      return @advance(at + 1).slice(1, at) else panic("a quote is one byte")
    }
  }

  fail Problem.at(@location, :bad_syntax, "this quote isn't closed on its line")
}

// Reads from a semicolon that begins a line to the next one that does.
fn Tokens.text_field(edit self) -> Text {
  end = @rest.find_bytes("\n;")
    else fail Problem.at(@location, :bad_syntax, "this text field has no closing semicolon")

  @advance(end + 2).slice(1, end) else panic("a text field begins with a semicolon")
}

// Moves past `size` bytes, and returns them.
fn Tokens.advance(edit self, size: Size) -> Str {
  passed = @rest.slice(0, size) else panic("a token ends at a whole character")
  @rest = @rest[size..]
  for char in passed.chars {
    if char == '\n' {
      @location.line += 1
      @location.column = 1
    } else {
      @location.column += 1
    }
  }

  passed
}
