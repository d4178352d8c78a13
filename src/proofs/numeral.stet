// Why the digits before the point give the whole centimetres, and the next one says how to round.
part of numeral

spec fn are_digits(digits: [u8]) -> Bool {
  every digit in digits { '0' <= digit <= '9' }
}

proof fn point_cuts_length(digits: [u8], power: Int, point: Int) {
  spec length = length_of_digits(digits, power)
  spec whole = value_of_digits(digits[..point], 10) * 10.power(power)
  spec rest = digits[point..]
  spec left = length.top - whole * length.bottom

  require are_digits(digits), point == max(0, min(digits.size + power, digits.size))

  claim whole >= value_of_digits(digits[..point], 10) and 0 <= left < length.bottom
  claim (left == 0) == every digit in rest { digit == '0' }
  claim (2 * left >= length.bottom) == (power < 0 and rest.size == -power and rest[0] >= '5')

  digits_join(digits[..point], rest)
  digits_are_bounded(rest)
  if power < 0 and rest.size == -power {
    first_digit_decides(rest)
  } else if power < 0 {
    zeros_add_length(1, rest.size + 1, -power)
  }
}

proof fn digits_join(head: [u8], rest: [u8]) {
  claim value_of_digits(head + rest, 10)
    == value_of_digits(head, 10) * 10.power(rest.size) + value_of_digits(rest, 10)

  if rest.size > 0 { digits_join(head, rest[..rest.size - 1]) }
}

proof fn digits_are_bounded(digits: [u8]) {
  require are_digits(digits)
  claim value_of_digits(digits, 10) < 10.power(digits.size)
  claim (value_of_digits(digits, 10) == 0) == every digit in digits { digit == '0' }

  if digits.size > 0 { digits_are_bounded(digits[..digits.size - 1]) }
}

proof fn first_digit_decides(digits: [u8]) {
  require are_digits(digits), digits.size > 0
  claim (2 * value_of_digits(digits, 10) >= 10.power(digits.size)) == (digits[0] >= '5')

  if digits.size > 1 { first_digit_decides(digits[..digits.size - 1]) }
}

proof fn zeros_add_length(n: Int, few: Int, many: Int) {
  require n >= 0, 0 <= few <= many
  claim n * 10.power(few) <= n * 10.power(many)
}
