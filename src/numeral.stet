// Takes a number of metres to the nearest centimetre, by its digits, however many there are.
part proofs/numeral

import decimal
import json
import ./geometry { Coordinate, max_coordinate }

// It's exact if the number was a whole centimetre already.
pub data Rounded { cm: Coordinate, is_exact: Bool }

// A number as it's written, in quotes or not. A RawJson or a json.Number would keep the digits too,
// but Stet's claims about what a text means leave out any type that has one of those as a field.
pub type Numeral { number: json.Number }

pub Numeral is Shown {
  fn text(self) -> Text { @number.source }
}

pub Numeral is FromText {
  is_number = true
  misfit = "must be a number"

  fn read(text: Str) -> Numeral? {
    claim if result is some(numeral) { numeral.number.source == text }

    Numeral { number: try json.Number.of(text) }
  }
}

// A length of top / bottom centimetres.
pub spec data Ratio { top: Int, bottom: Int }

// The length that's written, with nothing rounded.
pub spec fn length_of(numeral: Numeral) -> Ratio? {
  written = try decimal.split(numeral.number.source)
  size = length_of_digits(
    written.whole.bytes + written.fraction.bytes,
    written.exponent - written.fraction.size + 2,
  )

  Ratio { top: if written.is_negative { -size.top } else { size.top }, bottom: size.bottom }
}

// The digits times 10^power centimetres. `power` gives 1 for a negative exponent.
spec fn length_of_digits(digits: [u8], power: Int) -> Ratio {
  Ratio { top: value_of_digits(digits, 10) * 10.power(power), bottom: 10.power(-power) }
}

pub spec fn is_rounding(rounded: Rounded, length: Ratio) -> Bool {
  error = length.top - rounded.cm * length.bottom
  outward = if length.top < 0 { -error } else { error }
  -length.bottom <= 2 * outward < length.bottom and rounded.is_exact == (error == 0)
}

spec fn is_in_reach(length: Ratio) -> Bool {
  limit = (2 * max_coordinate + 1) * length.bottom
  -limit < 2 * length.top < limit
}

// A half goes away from zero. Returns none if it's too far for a coordinate.
pub fn round(numeral: Numeral) -> Rounded? {
  claim (result is not none) == (length_of(numeral) is some(length) and is_in_reach(length))
  claim if result is some(rounded) {
    length_of(numeral) is some(length) and is_rounding(rounded, length)
  }

  written = try decimal.split(numeral.number.source)
  size = try round_digits(written.digits(), written.scale() + 2)
  if written.is_negative { Rounded { ..size, cm: -size.cm } } else { size }
}

fn round_digits(digits: [u8], power: Int) -> Rounded? {
  require digits.all(digit => digit.is_digit())
  claim (result is not none) == is_in_reach(length_of_digits(digits, power))
  claim if result is some(rounded) { is_rounding(rounded, length_of_digits(digits, power)) }

  point = (digits.size + power).clamp(0, digits.size)
  proof point_cuts_length(digits, power, point)
  var cm = 0
  for at, digit in digits[..point] {
    invariant cm == value_of_digits(digits[..at], 10) and 0 <= cm <= max_coordinate

    cm = 10 * cm + (digit - '0')
    proof valued_on(digits[..point], 10, at + 1)
    if cm > max_coordinate { return none }
  }

  // An exponent may be huge, and only zero would last through all of it.
  if cm > 0 {
    for zeros in 0..power {
      invariant cm == value_of_digits(digits[..point], 10) * 10.power(zeros)
        and 0 < cm <= max_coordinate

      cm *= 10
      proof zeros_add_length(value_of_digits(digits[..point], 10), zeros + 1, power)
      if cm > max_coordinate { return none }
    }
  }

  rest = digits[point..]
  starts_at_millimetres = power < 0 and rest.size == -power
  if starts_at_millimetres and rest[0] >= '5' { cm += 1 }
  Rounded { cm: try Coordinate.of(cm), is_exact: rest.all(digit => digit == '0') }
}
