import ./atoms { read_atoms }
import ./blocks { read_blocks }
import ./problem { Location }

// Each row is an occupancy, an assembly and a group, and the first is on line 2. The choices and
// the result are words such as A=1.
fn chosen(rows: [Str], choices: Str = "") -> Text {
  tags = "label fract_x fract_y fract_z occupancy disorder_assembly disorder_group"
  var file = "data_a loop_ {tags.words().map(tag => "_atom_site_{tag}").join(" ")}"
  for row in rows { file.add("\nC 0 0 0 {row}") }

  var named = List<Choice>()
  for word in choices.words() {
    (assembly, group) = word.cut('=')
    named.push(Choice { assembly: assembly.bytes, group: (group else "").bytes })
  }

  groups = choose_groups("a", read_atoms(read_blocks(file)[0]), named)
  groups.map(group => "{group.name.assembly}={group.name.group}").join(" ")
}

expect chosen(["1 A ?", "1 A .", "1 A 0", "1 . '0'"]) == ""

test "each assembly keeps its group with the largest share" {
  expect chosen(["0.4 A 1", "0.7 B 1", "0.6 A 2", "0.3 B 2", "1 a 1"]) == "A=2 B=1 a=1"
  expect chosen(["0.2 A 1", "0.5 A 01", "0.3 A 1.0"]) == "A=01"
  expect chosen(["-0.2 A 1", "-0.1 A 00"]) == "A=00"
}

test "groups with no assembly are all in one" {
  expect chosen(["0.3 . 1", "0.4 ? 2", "0.3 '.' 3"]) == ".=2"
}

test "with no assembly, only the caller can choose between a - group and another" {
  (first, second) = each(("-1", "-2"), ("1", "-1"), ("-", "2"))
  rows = ["1 . 0", "0.1 {each(".", "?", "'.'")} {first}", "0.2 . {second}", "1 A -1"]
  expect chosen(rows.map(row => row[..]), each("", "A=-1")) fails Problem {
    kind: :ambiguous_disorder,
    location: Location { line: 3, column: 1 },
    ..,
  }

  expect chosen(rows.map(row => row[..]), ".={first}") == ".={first} A=-1"
  expect chosen(["0.5 . -1", "0.5 . -1", "1 . 0", "0.4 A -1", "0.6 A -2"]) == ".=-1 A=-2"
}

test "a share is a mean, and not a sum" {
  expect chosen(["0.4 A 1", "0.6 A 2", "0.4 A 1"]) == "A=2"
  expect chosen(["0.45 A 1", "{each("?", ".")} A 2", "0 A 2"]) == "A=2"
}

test "an exact tie goes to the first listed" {
  // In doubles, the mean of 0.1 and 0.2 is more than 0.15.
  expect chosen(["0.15(9) A 2", "0.1 A 1", "2e-1 A 1"]) == "A=2"
  expect chosen(["0.5 A 2", "0.50000000000000000001 A 1"]) == "A=1"
}

test "shares may add up to 1.05, and no more" {
  expect chosen(["0.55 A 1", "0.3 A 2", "0.2 A 3"]) == "A=1"
  expect chosen(["1.06 A 1"]) fails Problem { kind: :ambiguous_disorder, .. }
  expect chosen(["1 A 0", "1 B 1", "0.55 A 2", "0.50000000000000000001 A 1"]) fails Problem {
    kind: :ambiguous_disorder,
    location: Location { line: 4, column: 1 },
    ..,
  }
}

test "the caller's choice is kept whatever the shares, and only in its own assembly" {
  rows: List<Str> = ["0.1 A 1", "1 A 2", "1 A 3", "0.3 B 1", "0.7 B 2"]
  expect chosen(rows, each("A=1", "A=1 A=1")) == "A=1 B=2"
  expect chosen(rows, "B=1 A=3 A=1") == "A=1 A=3 B=1"
  expect chosen(rows, "B=1") fails Problem { kind: :ambiguous_disorder, .. }
}

test "a choice that isn't there is refused" {
  choices = each("A=2", "a=1", "A=0", "A=.", ".=1", "=1", "A=", "A=1 A=01")
  expect chosen(["0.5 A 1", "1 A 0", "1 A .", "1 B 2"], choices) fails Problem {
    kind: :no_such_group,
    location: none,
    ..,
  }
}
