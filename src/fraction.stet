// Exact fractions of any size.

import big { Integer }

// Fractions aren't reduced, since each takes part in only a few sums before it's rounded.
pub type Fraction { pub readonly numerator: Integer, pub readonly denominator: Integer }
  claim @denominator.value() > 0

pub spec fn Fraction.top(self) -> Int { @numerator.value() }
pub spec fn Fraction.bottom(self) -> Int { @denominator.value() }

// A fraction for claims. It isn't reduced either, so 0.50 is 50 over 100.
pub spec data Ratio { top: Int, bottom: Int }

pub spec fn Ratio.plus(self, other: Ratio) -> Ratio {
  Ratio { top: @top * other.bottom + other.top * @bottom, bottom: @bottom * other.bottom }
}

pub spec fn Ratio.times(self, factor: Int) -> Ratio {
  Ratio { top: @top * factor, bottom: @bottom }
}

pub spec fn Ratio.over(self, other: Ratio) -> Ratio {
  Ratio { top: @top * other.bottom, bottom: @bottom * other.top }
}

pub spec fn Ratio.equals(self, other: Ratio) -> Bool { @top * other.bottom == other.top * @bottom }

pub spec fn Fraction.ratio(self) -> Ratio { Ratio { top: @top(), bottom: @bottom() } }

pub fn Fraction.whole(number: Int) -> Fraction {
  Fraction { numerator: Integer.from_int(number), denominator: Integer.from_int(1) }
}

// Returns none unless the denominator is positive.
pub fn Fraction.of(take numerator: Integer, take denominator: Integer) -> Fraction? {
  if denominator.sign() > 0 { Fraction { numerator, denominator } } else { none }
}

pub fn Fraction.plus(self, other: Fraction) -> Fraction {
  claim result.top() == @top() * other.bottom() + other.top() * @bottom()
  claim result.bottom() == @bottom() * other.bottom()

  Fraction {
    numerator: @numerator.mul(other.denominator).add(other.numerator.mul(@denominator)),
    denominator: @denominator.mul(other.denominator),
  }
}

pub spec fn plain_sum(terms: [Fraction]) -> Ratio {
  claim result.bottom > 0

  last = terms.last() else return Ratio { top: 0, bottom: 1 }
  plain_sum(terms[..terms.size - 1]).plus(last.ratio())
}

// The denominator only grows for a term whose own doesn't divide it, so that a long sum of decimals
// stays short.
pub fn sum_of(terms: [Fraction]) -> Fraction {
  claim result.ratio().equals(plain_sum(terms))

  var total = Fraction.whole(0)
  for index, term in terms {
    invariant total.ratio().equals(plain_sum(terms[..index]))

    division =
      total.denominator.div_rem_floor(term.denominator) else panic("a denominator is positive")
    if division.remainder.is_zero() {
      total.numerator = total.numerator.add(term.numerator.mul(division.quotient))
    } else {
      total = total.plus(term)
    }
  }

  total
}

pub spec fn Fraction.is_above(self, other: Fraction) -> Bool {
  @top() * other.bottom() > other.top() * @bottom()
}

pub fn Fraction.exceeds(self, other: Fraction) -> Bool {
  claim result == @is_above(other)

  @numerator.mul(other.denominator).compare(other.numerator.mul(@denominator)) > 0
}

pub fn Fraction.times(self, factor: Int) -> Fraction {
  claim result.top() == @top() * factor and result.bottom() == @bottom()

  Fraction { numerator: @numerator.mul_int(factor), denominator: @denominator }
}

// Returns none unless the divisor is positive.
pub fn Fraction.over(self, divisor: Fraction) -> Fraction? {
  claim (result is not none) == (divisor.top() > 0)
  claim if result is some(quotient) { quotient.ratio() == @ratio().over(divisor.ratio()) }

  Fraction.of(@numerator.mul(divisor.denominator), @denominator.mul(divisor.numerator))
}

pub fn Fraction.is_whole(self) -> Bool { @remainder().is_zero() }

// Writes what's left when the fraction is rounded down, in its lowest terms, as in 2/3.
pub fn Fraction.remainder_text(self) -> Text {
  remainder = @remainder()
  common = remainder.magnitude.gcd(@denominator.magnitude)
  reduced = [remainder, @denominator].map(number => {
    division = number.magnitude.div_rem(common) else panic("a denominator is positive")
    division.quotient.decimal()
  })

  reduced.join("/")
}

// Returns the numerator of what's left when the fraction is rounded down.
pub fn Fraction.remainder(self) -> Integer {
  claim result.value() == @top().floor_mod(@bottom())

  division = @numerator.div_rem_floor(@denominator) else panic("a denominator is positive")
  division.remainder
}
