import ./number { parse_number }

fn rounded(text: Str, places: Places) -> Text? {
  round_to((try parse_number(text)).exact, places).text()
}

test "zeros stay at both ends" {
  expect rounded("0.5", 4) == "0.5000" and rounded("0", 3) == "0.000"
  expect rounded("0.00125", 6) == "0.001250" and rounded("-1e-15", 15) == "0.999999999999999"
}

test "a tie goes to the even digit" {
  expect rounded("0.4135", 3) == "0.414" and rounded(each("0.5865", "-0.4135"), 3) == "0.586"
  expect rounded("0.0005", 3) == "0.000" and rounded("0.0015", 3) == "0.002"
}

test "a coordinate that's only a tie to 15 places goes to the nearer digit" {
  expect rounded("0.58650000000000000001", 3) == "0.587"
  expect rounded("0.41349999999999999999", 3) == "0.413"
}

test "a coordinate that would round up to 1 is written as 0" (places: Places) {
  nines = "0.{"9".repeat(places)}"
  expect rounded(each("{nines}5", "{nines}6", "-1e-20", "1"), places) == "0.{"0".repeat(places)}"
  expect rounded("{nines}49999999999999999999", places) == nines
}
