fn read(text: Str) -> (Int, Bool)? {
  round(try json.try_decode<Numeral>(text)).map(rounded => (Int(rounded.cm), rounded.is_exact))
}

test "it goes by the digits, and a half goes away from zero" {
  expect read("1.005") == (101, false) and read("-0.005") == (-1, false)
  expect read("39.99499999999999999999") == (3999, false)
  expect read("9.995") == (1000, false) and read("-0.0049") == (0, false)
  expect read("4.1005e1") == (4101, false) and read("5e-3") == (1, false)
  expect read(each("1.42e-14", "5e-4", "9E-99999999999999999999")) == (0, false)
}

test "a whole centimetre is exact, however it's written" {
  expect read(each("4.01", "4.010", "401e-2", "0.0401E+2", `"4.01"`, `"4.\u00301"`)) == (401, true)
  expect read(each("0", "-0.000", "0e99999999999999999999", "0e-99999999999999999999")) == (0, true)
  expect read("-2e7") == (-max_coordinate, true)
}

test "there's no limit on the digits" {
  zeros = "0".repeat(100_000)
  expect read("4.01{zeros}") == (401, true) and read("4.01{zeros}1") == (401, false)
  expect read("4{zeros}e-100000") == (400, true) and read("0.{zeros}4e100001") == (400, true)
}

test "the limit is on the nearest centimetre" {
  expect read("20000000.00499") == (max_coordinate, false)
  expect read(each("20000000.005", "-20000000.005", "3e7", "1e99999999999999999999")) is none
}

test "nothing else is a number" {
  expect read(each("null", "true", "[1]", `""`, `"x"`, `"4,01"`, `"+4"`, `" 4"`)) is none
}

type Power = Int where -12 <= it <= 3
type Shift = Int where 0 <= it <= 12

test "it agrees with dividing whole numbers, wherever the point is put" (
  count: i32,
  power: Power,
  shift: Shift,
) {
  text = "{decimal.text(count, shift)}e{power + shift}"
  (top, bottom) = (Int(count) * 10.pow(max(power + 2, 0)), 10.pow(max(-power - 2, 0)))
  cm = top.sign() * ((2 * top.abs() + bottom) / (2 * bottom))
  expect read(text) == if cm.abs() <= max_coordinate { (cm, top % bottom == 0) } else { none }
}
