import ./number { parse_number }

fn wrapped(text: Str) -> Coordinate? { wrap((try parse_number(text)).exact) }

expect wrapped("0.251") == 251_000_000_000_000
expect wrapped("-0.251") == 749_000_000_000_000
expect wrapped("12345678901234567890123.25") == 250_000_000_000_000
expect wrapped("0.6666666666666666666") == 666_666_666_666_667
expect wrapped("-1e-15") == 999_999_999_999_999
expect wrapped("0.5e-15") == 0 and wrapped("1.5e-15") == 2 and wrapped("2.5e-15") == 2

test "the far edge of the cell is its near edge" {
  expect wrapped(each("0", "-0", "1", "-3", "1e300", "-5.55e-17", "0.9999999999999999")) == 0
}

test "a gap goes the short way round" {
  expect gap(1, 4) == 3 and gap(4, 1) == -3
  expect gap(1, steps_per_edge - 2) == -3 and gap(steps_per_edge - 2, 1) == 3
}

expect gap(0, steps_per_edge / 2) == gap(steps_per_edge / 2, 0)

test "a coordinate's double is in the cell, and is what its digits read as" (steps: Coordinate) {
  expect 0.0 <= in_edges(steps) < 1.0
  expect in_edges(steps) == "0.{steps.zero_pad(step_places)}".to_float()
  expect in_steps(in_edges(steps)) == steps
}

expect in_edges(steps_per_edge - 1) < 1.0
