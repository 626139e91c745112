// Reads CIF's numbers, such as 0.251(3), in which the brackets hold the standard uncertainty of the
// last digits.

import big { Integer }
import decimal

import ./fraction { Fraction, Ratio }
import ./problem { Problem }
import ./tokens { Value }

// A number and its standard uncertainty, so 0.251(3) is 0.251 and 0.003. Each is the nearest double
// to what was written.
pub data Measurement { value: F64, uncertainty: F64? }

pub data Number { exact: Fraction, measurement: Measurement }

// A line of CIF has at most this many characters. Exact arithmetic on a number that's longer, or
// whose exponent stands for more zeros, could take any amount of time and memory.
const max_digits = 2048

const digits = ascii_set("0123456789")

// What text such as -0.251 or 1.5e3 stands for.
pub spec fn decimal_value(text: [u8]) -> Ratio {
  opaque

  unsigned = if text.first() is some('+' | '-') { text[1..] } else { text }
  end = unsigned.find_where(byte => byte is 'e' | 'E') else unsigned.size
  exponent = if end < unsigned.size { parsed_int(unsigned[end + 1..]) else 0 } else { 0 }
  (whole, after_point) = unsigned[..end].cut('.')
  fraction = after_point else []

  scaled(text.first() is some('-'), whole + fraction, exponent - fraction.size)
}

spec fn scaled(is_negative: Bool, figures: [u8], scale: Int) -> Ratio {
  magnitude = value_of_digits(figures, 10) * big.power(10, max(scale, 0))
  Ratio {
    top: if is_negative { -magnitude } else { magnitude },
    bottom: big.power(10, max(-scale, 0)),
  }
}

// Returns none if the text isn't a number, or is too large for a double.
pub fn parse_number(text: Str) -> Number? {
  // **Exact formulas.** The fraction is the very one that's written.
  claim if result is some(number) { number.exact.ratio() == decimal_value(text.cut('(').0) }

  if text.size > max_digits { return none }
  (figure, bracket) = text.cut('(')
  written = try decimal.split(figure)
  if written.exponent.abs() > max_digits { return none }
  proof split_keeps_the_value(figure, written)

  var measurement = Measurement { value: try figure.to_float(), uncertainty: none }
  if bracket is some(rest) {
    last_digits = try rest.strip_suffix(")")
    if last_digits.skip(0, digits) < last_digits.size { return none }
    measurement.uncertainty = try "{last_digits}e{written.scale()}".to_float()
  }

  Number { exact: exact_value(written), measurement }
}

spec fn value_of(written: decimal.Written) -> Ratio {
  scaled(
    written.is_negative,
    written.whole + written.fraction,
    written.exponent - written.fraction.size,
  )
}

proof fn split_keeps_the_value(figure: Str, written: decimal.Written) {
  require decimal.split(figure) == some(written), written.exponent.abs() <= max_digits
  claim value_of(written) == decimal_value(figure)

  text = figure.bytes
  unsigned = if text.first() is some('+' | '-') { text[1..] } else { text }
  end = unsigned.find_where(byte => byte is 'e' | 'E') else unsigned.size
  prove written.is_negative == (text.first() is some('-'))
  prove written.whole == unsigned[..end].cut('.').0
  prove written.fraction == (unsigned[..end].cut('.').1 else [])
  prove written.exponent
    == if end < unsigned.size { parsed_int(unsigned[end + 1..]) else 0 } else { 0 }
}

fn exact_value(written: decimal.Written) -> Fraction {
  proved require every byte in written.whole + written.fraction { '0' <= byte <= '9' }
  claim result.ratio() == value_of(written)

  magnitude = Integer.parse_decimal(written.digits()) else panic("a number has 1 to 2048 digits")
  significand = if written.is_negative { magnitude.neg() } else { magnitude }
  scale = written.scale()
  power = Integer.from_int(10)
    .pow(Size.of(scale.abs()) else panic("the digits and the exponent are limited"))

  fraction = if scale < 0 {
    Fraction.of(significand, power)
  } else {
    Fraction.of(significand.mul(power), Integer.from_int(1))
  }

  fraction else panic("a power of ten is positive")
}

// Quotes around a number are allowed, since some programs write them.
pub fn read_number(value: Value) -> Number fails Problem {
  parse_number(value.text)
    else fail Problem.at(value.location, :bad_number, "expected a number, but found {value.text}")
}

// Returns none for `?` and `.`.
pub fn read_measurement(value: Value) -> Measurement? fails Problem {
  if value.kind is :given { read_number(value).measurement } else { none }
}
