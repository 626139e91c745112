// Reads CIF's numbers, such as 0.251(3), in which the brackets hold the standard uncertainty of the
// last digits.

import big { Integer }
import decimal

import ./fraction { Fraction }
import ./problem { Problem }
import ./tokens { Value }

// A number and its standard uncertainty, so 0.251(3) is 0.251 and 0.003. Each is the nearest double
// to what was written.
pub data Measurement { value: F64, uncertainty: F64? }

pub data Number { exact: Fraction, measurement: Measurement }

// A line of CIF has at most this many characters. Exact arithmetic on a number that's longer, or
// whose exponent stands for more zeros, could take any amount of time and memory.
const max_digits = 2048

const digits = ascii_set("0123456789")

// Returns none if the text isn't a number, or is too large for a double.
pub fn parse_number(text: Str) -> Number? {
  if text.size > max_digits { return none }
  (figure, bracket) = text.cut('(')
  written = try decimal.split(figure)
  if written.exponent.abs() > max_digits { return none }

  var measurement = Measurement { value: try figure.to_float(), uncertainty: none }
  if bracket is some(rest) {
    last_digits = try rest.strip_suffix(")")
    if last_digits.skip(0, digits) < last_digits.size { return none }
    measurement.uncertainty = try "{last_digits}e{written.scale()}".to_float()
  }

  Number { exact: exact_value(written), measurement }
}

fn exact_value(written: decimal.Written) -> Fraction {
  magnitude = Integer.parse_decimal(written.digits()) else panic("a number has 1 to 2048 digits")
  significand = if written.is_negative { magnitude.neg() } else { magnitude }
  scale = written.scale()
  power = Integer.from_int(10)
    .pow(Size.of(scale.abs()) else panic("the digits and the exponent are limited"))

  fraction = if scale < 0 {
    Fraction.of(significand, power)
  } else {
    Fraction.of(significand.mul(power), Integer.from_int(1))
  }

  fraction else panic("a power of ten is positive")
}

// Quotes around a number are allowed, since some programs write them.
pub fn read_number(value: Value) -> Number fails Problem {
  parse_number(value.text)
    else fail Problem.at(value.location, :bad_number, "expected a number, but found {value.text}")
}

// Returns none for `?` and `.`.
pub fn read_measurement(value: Value) -> Measurement? fails Problem {
  if value.kind is :given { read_number(value).measurement } else { none }
}
