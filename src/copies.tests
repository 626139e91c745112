import ./atoms { read_atoms }
import ./blocks { read_blocks }
import ./disorder { GroupName }
import ./formula { parse_formula }

// The formulas move a group along a, in `count` equal steps. Each of `xs` places one of its atoms.
// Returns the kept copies' numbers, from 0.
fn kept_along(edge: F64, count: Size, xs: Str, name: Str = "-1") -> List<Int> {
  tags = "_atom_site_label _atom_site_fract_x _atom_site_fract_y _atom_site_fract_z"
  file = "data_a loop_ {tags} {xs.words().map(x => "C {x} 0 0").join(" ")}"
  atoms = read_atoms(read_blocks(file)[0])
  formulas = List.filled_by(count, step => {
    parse_formula("x+{step}/{count},y,z") else panic("bad sample")
  })

  lattice = Lattice.of([edge, 10.0, 10.0], [90.0; 3]) else panic("bad sample")
  group = Group { name: GroupName { assembly: "-", group: name }, atoms }
  kept = kept_copies(group, formulas, lattice)
  List.filled_by(count, index => Int(index)).filter(index => kept[index])
}

test "only a group whose name begins with - loses copies" {
  expect kept_along(2.0, 2, "0", each("1", "1-")) == [0, 1]
  expect kept_along(2.0, 2, "0", each("-1", "-", "-A", "-0")) == [0]
}

test "a copy that was left out doesn't push out the next" {
  expect kept_along(6.0, 6, "0") == [0, 2, 4]
}

test "the last copy can be too near the first, across the edge" {
  expect kept_along(7.0, 7, "0") == [0, 2, 4]
}

test "any two atoms of different copies count, and none of the same copy" {
  expect kept_along(20.0, 4, "0 0.2") == [0, 2]
  expect kept_along(20.0, 4, "0 0.01") == [0, 1, 2, 3]
}

test "copies that are exactly 1.5 Å apart are all kept" {
  (count, x) = (each(2..30), each("0", "0.123"))
  expect kept_along(1.5 * F64(count), count, x).size == count
  expect kept_along(1.499_999_999 * F64(count), count, x).size == count / 2
}
