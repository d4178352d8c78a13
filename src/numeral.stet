// Takes a number of metres to the nearest centimetre, by its digits, however many there are.
import decimal
import json { RawJson }
import ./geometry { Coordinate, max_coordinate }

// It's exact if the number was a whole centimetre already.
pub data Rounded { cm: Coordinate, is_exact: Bool }

// A number may be in quotes, as the plan's other lengths may.
pub fn number_in(value: RawJson) -> json.Number? {
  if json.unquote(value.text()) is some(text) { return json.Number.of(text) }
  json.Number.of(value.text())
}

// A half goes away from zero. Returns none if it isn't a number, or is too far for a coordinate.
pub fn round(value: RawJson) -> Rounded? {
  number = try number_in(value)
  written = try decimal.split(number.source)
  size = try round_digits(written.digits(), written.scale() + 2)
  if written.is_negative { Rounded { ..size, cm: -size.cm } } else { size }
}

// The length is the digits times 10^power centimetres.
fn round_digits(digits: [u8], power: Int) -> Rounded? {
  require digits.all(digit => digit.is_digit())

  point = (digits.size + power).clamp(0, digits.size)
  var cm = 0
  for digit in digits[..point] {
    cm = 10 * cm + (digit - '0')
    if cm > max_coordinate { return none }
  }

  // An exponent may be huge, and only zero would last through all of it.
  if cm > 0 {
    for _ in 0..power {
      cm *= 10
      if cm > max_coordinate { return none }
    }
  }

  rest = digits[point..]
  starts_at_millimetres = power < 0 and rest.size == -power
  if starts_at_millimetres and rest[0] >= '5' { cm += 1 }
  Rounded { cm: try Coordinate.of(cm), is_exact: rest.all(digit => digit == '0') }
}
