fn ratio(numerator: Int, denominator: Int) -> Fraction {
  Fraction.of(Integer.from_int(numerator), Integer.from_int(denominator)) else panic("bad sample")
}

expect ratio(1, 3).plus(ratio(2, 3)).is_whole()
expect ratio(-1, 3).times(3).is_whole()
expect not ratio(3333, 10_000).times(3).is_whole()
expect Fraction.of(Integer.from_int(1), Integer.from_int(0)) is none
