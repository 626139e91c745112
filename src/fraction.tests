fn ratio(numerator: Int, denominator: Int) -> Fraction {
  Fraction.of(Integer.from_int(numerator), Integer.from_int(denominator)) else panic("bad sample")
}

expect ratio(1, 3).plus(ratio(2, 3)).is_whole()
expect ratio(-1, 3).times(3).is_whole()
expect not ratio(3333, 10_000).times(3).is_whole()
expect Fraction.of(Integer.from_int(1), Integer.from_int(0)) is none

test "a long sum of decimals keeps a short denominator" {
  terms = List.filled_by(3000, index => {
    Fraction.whole(1).over(Fraction.whole([10, 1000, 100][index % 3])) else panic("bad sample")
  })

  total = sum_of(terms)
  expect "{total.numerator}/{total.denominator}" == "1110000/10000"
}
