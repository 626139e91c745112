// Reads a CIF file into data blocks, each with its tagged values and looped tables.

import ./problem { Location, Problem }
import ./tokens { Token, Tokens, Value, decode }

// All the values of one tag. `table` is where its `loop_` is, and is none if the tag stands alone
// with one value.
pub data Column { tag: Text, table: Location?, values: List<Value> }

// Returns true if the column has nothing but `?` and `.`, or has no rows.
pub fn Column.is_blank(self) -> Bool { @values.all(value => value.kind is not :given) }

// The problem with two columns that stand for the same thing and differ. This one isn't blank.
pub fn Column.disagreement_with(self, other: Column) -> Problem {
  first = @values.first() else panic("a column that isn't blank has a value")
  Problem.at(first.location, :repeated_tag, "{@tag} disagrees with {other.tag}")
}

// Says whether reading `found` in place of this column loses no value.
spec fn Column.is_kept_in(self, found: Column?) -> Bool {
  @values.all(value => value.kind is not :given)
    or (found is some(column)
      and column.values.size == @values.size
      and every row, value in @values { column.values[row].text == value.text })
}

pub type Block {
  pub readonly name: Text,
  pub readonly location: Location,
  // The keys are in lower case.
  columns: Map<Text, Column> = Map(),
}

pub fn Block.column(self, tag: Str) -> read Column? { @columns.get(tag.lower_ascii()) }

// Finds an item by its newer name, such as `_cell.length_a`, or by its older one, which has an
// underscore for the dot. A block that has both is refused if they disagree. This may read the
// whole column, so don't call it for each row.
pub fn Block.item(self, name: Str) -> read Column? fails Problem {
  from self

  // **Either spelling.** What's under either spelling is what the caller gets.
  claim if succeeds and @column(name) is some(newer) { newer.is_kept_in(result) }
  claim if succeeds and @column(older_name(name)) is some(older) { older.is_kept_in(result) }

  older = @column(older_name(name)) else return @column(name)
  newer = @column(name) else return older
  if newer.is_blank() { return older }
  if older.is_blank() { return newer }
  if older.values.map(value => value.text) != newer.values.map(value => value.text) {
    fail newer.disagreement_with(older)
  }

  older
}

// Returns true if either spelling of an item has more than `?` or `.`.
pub fn Block.gives(self, name: Str) -> Bool {
  (@column(name) is some(newer) and not newer.is_blank())
    or (@column(older_name(name)) is some(older) and not older.is_blank())
}

pub fn older_name(name: Str) -> Text { name.replace(".", "_") }

pub fn Block.missing(self, tag: Str) -> Problem {
  Problem.at(@location, :missing_tag, "data_{@name} has no {tag}")
}

fn Block.add(edit self, take column: Column, location: Location) {
  claim if succeeds { @column(column.tag)?.values == column.values }
  claim every tag: Text {
    if (old self).column(tag) is some(before) { @column(tag)?.values == before.values }
  }

  key = column.tag.lower_ascii()
  if @columns.has(key) {
    fail Problem.at(location, :repeated_tag, "{column.tag} is already in this data block")
  }

  @columns[key] = column
}

// Deals a table's values out to its columns. `table` is where its `loop_` is.
fn split_columns(values: [Value], width: Int, table: Location) -> List<List<Value>> fails Problem {
  require width >= 1

  // **No short rows.**
  claim fails == (values.size % width != 0)
  claim if fails Problem(problem) {
    problem.kind == :short_row and problem.location == values[values.size / width * width].location
  }

  claim if succeeds { result.size == width }
  claim if succeeds {
    every column, column_values in result {
      column_values.size * width == values.size
        and every row, value in column_values { value == values[row * width + column] }
    }
  }

  left_over = values.size % width
  if left_over != 0 {
    fail Problem.at(
      values[values.size - left_over].location,
      :short_row,
      "the last row of the table on line {table.line} has {left_over} of its {width} values",
    )
  }

  List.filled_by(width, column => {
    List.filled_by(values.size / width, row => values[row * width + column])
  })
}

// How many tags a table has, given the tokens after its `loop_`.
spec fn width_of(table: [Token]) -> Int {
  table.find_where(token => token is not :tag(_, _)) else table.size
}

// The values that follow a table's tags, up to the first token that isn't one.
spec fn values_of(table: [Token]) -> [Token] {
  rest = table[width_of(table)..]
  rest[..rest.find_where(token => token is not :value(_)) else rest.size]
}

// Where a table's last row begins, if its values don't fill that row.
spec fn short_row_of(table: [Token]) -> Location? {
  opaque

  width = width_of(table)
  values = values_of(table)
  if width == 0 or values.size % width == 0 { return none }
  values[values.size / width * width].location()
}

// Says whether the block has one of a table's columns, with the value from each of its rows.
spec fn Block.has_column(self, table: [Token], index: Int) -> Bool {
  width = width_of(table)
  0 <= index < width
    and table[index] is :tag(tag, _)
    and @column(tag) is some(column)
    and column.values.size * width == values_of(table).size
    and every row, value in column.values {
      values_of(table).get(row * width + index) == :value(value)
    }
}

// Where the first short row of any table begins.
spec fn first_short_row(tokens: [Token]) -> Location? {
  first = tokens.first() else return none
  if first is :table_start(_) and short_row_of(tokens[1..]) is some(location) { return location }
  first_short_row(tokens[1..])
}

// `next` is the token that comes before those in `tokens`.
type Parser { tokens: Tokens, next: Token? }

spec fn Parser.upcoming(self) -> [Token] {
  if @next is some(token) { [token] + @tokens.remaining() } else { [] }
}

fn Parser.new(text: Str) -> Parser {
  claim if succeeds { result.upcoming() == Tokens.new(text).remaining() }
  claim never fails Problem { kind: :short_row, .. }

  var tokens = Tokens.new(text)
  next = tokens.next()
  Parser { tokens, next }
}

fn Parser.advance(edit self) -> Token? {
  claim if succeeds { result == old @next }
  claim if succeeds and result is some(token) { (old self).upcoming() == [token] + @upcoming() }
  claim if succeeds and result is none { @upcoming().is_empty() }
  claim never fails Problem { kind: :short_row, .. }

  if @next is none { return none }
  replace(edit @next, @tokens.next())
}

pub fn read_blocks(file: [u8]) -> List<Block> fails Problem {
  // **No short rows.** A file that has one is refused, and one that's refused for it has one there.
  claim if succeeds {
    first_short_row(Tokens.new(decode(file)).remaining()) is none
  }

  claim if fails Problem(problem) and problem.kind is :short_row {
    problem.location is not none
      and problem.location == first_short_row(Tokens.new(decode(file)).remaining())
  }

  text = decode(file)
  var parser = Parser.new(text), blocks = List<Block>()
  spec short_row = first_short_row(parser.upcoming())

  while parser.advance() is some(token) {
    invariant first_short_row(parser.upcoming()) == short_row

    :block_start(name, location) = token
      else fail Problem.at(token.location(), :bad_syntax, "expected data_ to begin a data block")
    if name.is_empty() {
      fail Problem.at(location, :bad_syntax, "data_ needs a name after it")
    }

    var block = Block { name, location }
    parser.read_contents(edit block)
    blocks.push(block)
  }

  blocks
}

// Reads as far as the next block, or the end of the file.
fn Parser.read_contents(edit self, edit block: Block) {
  spec short_row = first_short_row((old self).upcoming())

  claim if succeeds { first_short_row(@upcoming()) == short_row }
  claim if fails Problem(problem) and problem.kind is :short_row {
    short_row is not none and problem.location == short_row
  }

  while @next is not some(:block_start(_, _)) and @advance() is some(token) {
    invariant first_short_row(@upcoming()) == short_row

    match token {
      :tag(tag, location) => {
        some(:value(value)) =
          @advance() else fail Problem.at(location, :bad_syntax, "{tag} has no value")
        block.add(Column { tag, table: none, values: [value] }, location)
      }
      :table_start(location) => @read_table(edit block, location)
      :value(value) => fail Problem.at(value.location, :bad_syntax, "this value has no tag")
      :block_start(_, _) => panic("the loop stops before the next block")
    }
  }
}

// Reads what follows the `loop_` at `table`.
fn Parser.read_table(edit self, edit block: Block, table: Location) {
  spec tokens = (old self).upcoming()

  // **No short rows.**
  claim if succeeds {
    short_row_of(tokens) is none and first_short_row(@upcoming()) == first_short_row(tokens)
  }

  claim if fails Problem(problem) and problem.kind is :short_row {
    problem.location is not none and problem.location == short_row_of(tokens)
  }

  claim if succeeds {
    every index in 0..width_of(tokens) { block.has_column(tokens, index) }
  }

  // Only text that can't be read is reported ahead of a short row.
  claim if short_row_of(tokens) is not none {
    fails Problem { kind: :short_row, .. } or Parser.advance failed
  }

  var tags = List<(Text, Location)>(), values = List<Value>()
  while @next is some(:tag(tag, location)) {
    invariant tags.size <= tokens.size and @upcoming() == tokens[tags.size..]
    invariant every index, (name, at) in tags { tokens[index] == :tag(name, at) }
    invariant first_short_row(@upcoming()) == first_short_row(tokens)

    tags.push((tag, location))
    _ = @advance()
  }

  prove tags.size == width_of(tokens)
  while @next is some(:value(value)) {
    invariant tags.size + values.size <= tokens.size
      and @upcoming() == tokens[tags.size + values.size..]
    invariant every index, each in values { tokens[tags.size + index] == :value(each) }

    values.push(value)
    _ = @advance()
  }

  prove values.size == values_of(tokens).size
  if tags.is_empty() {
    fail Problem.at(table, :bad_syntax, "loop_ needs tags after it")
  }

  for index, column_values in take split_columns(values, tags.size, table) {
    // Adding a column leaves the earlier ones as they were.
    invariant every done in 0..index { block.has_column(tokens, done) }

    (tag, location) = tags[index]
    block.add(Column { tag, table, values: column_values }, location)
  }
}
