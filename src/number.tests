import ./problem { Location }

fn measured(text: Str) -> (F64, F64?)? {
  measurement = (try parse_number(text)).measurement
  (measurement.value, measurement.uncertainty)
}

fn exactly(text: Str) -> Text? {
  exact = (try parse_number(text)).exact
  "{exact.numerator}/{exact.denominator}"
}

expect measured("0.251(3)") == (0.251, 0.003)
expect measured("-0.2510(12)") == (-0.251, 0.0012)
expect measured("5.4(123)") == (5.4, 12.3)
expect measured("120(2)") == (120.0, 2.0)
expect measured("90.(0)") == (90.0, 0.0)
expect measured("+.5") == (0.5, none)
expect measured("3.45E1(12)") == (34.5, 1.2)
expect measured("1.2e-3(4)") == (0.0012, 0.0004)

expect exactly("-0.251(3)") == "-251/1000"
expect exactly("1.5e3") == "1500/1"
expect exactly("5.551115123125783e-17") == "5551115123125783/1{"0".repeat(32)}"

test "every digit counts, however far past a double's" {
  places = each(1, 15, 16, 17, 19, 20, 40, 2000)
  zeros = "0".repeat(places - 1)
  expect exactly("-1.{zeros}7(2)") == "-1{zeros}7/1{zeros}0"
  expect exactly("+007E-{places}") == "7/1{zeros}0"
}

test "an exponent may be 2,048 either way" {
  expect exactly("1e-2048") == "1/1{"0".repeat(2048)}" and exactly("0e2048") == "0/1"
  expect parse_number(each("1e-2049", "0e2049")) is none
}

test "what isn't a number is refused" {
  text = each(
    "",
    "-",
    ".",
    "e3",
    "1e",
    "1,5",
    "1/2",
    "nan",
    "inf",
    " 1",
    "1e400",
    "1e308(99)",
    "(3)",
    "1(",
    "1()",
    "1(3",
    "1(-3)",
    "1(0.3)",
    "1(3)4",
    "1(3)(4)",
    "1(3)e2",
    "1e-99999999999999999999",
  )

  expect parse_number(text) is none
}

test "a number may be as long as a line" {
  expect parse_number("0." + "3".repeat(2046)) is not none
  expect parse_number("0." + "3".repeat(2047)) is none
}

test "? and . are no number, and other text is refused at its place" {
  location = Location { line: 4, column: 2 }
  expect read_measurement(Value { text: "?", kind: :unknown, location }) is none
  expect read_measurement(Value { text: ".", kind: :inapplicable, location }) is none
  expect read_measurement(Value { text: "?", kind: :given, location }) fails Problem {
    kind: :bad_number,
    location: Location { line: 4, column: 2 },
    ..,
  }
}
