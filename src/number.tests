fn rank(text: Str) -> Rank { parse(text) else panic("{text} was refused") }

test "every spelling of a number has the same rank" {
  expect rank(each("500.0", "5e2", "5E+2", "0.05e4", "50000e-2", "5e002")) == rank("500")
  expect rank(each("-0", "0.000", "0e99999")) == rank("0")
  expect rank("1" + "0".repeat(500)) == rank("1e500")
}

test "numbers that a float would confuse are told apart" {
  expect rank("9007199254740992") < rank("9007199254740993")
  expect rank("0.3") < rank("0.30000000000000001")
  expect rank("-18446744073709551615") < rank("-18446744073709551614")
}

test "the ranks have no gaps, and fill their range" {
  nines = "9.{"9".repeat(max_digits - 1)}"
  expect rank("1e-999") == 1
  expect rank(nines) + 1 == rank("10")
  expect rank("{nines}e999") == greatest
  expect rank("-{nines}e999") == -greatest
}

test "a number is refused if it would have to be rounded" {
  expect parse("1.{"0".repeat(max_digits - 1)}1") is none
  expect parse(each("1e1000", "10e999", "1e-1000", "0.1e-999", "10e9223372036854775807")) is none
}

test "only JSON's spellings are numbers" {
  text = each("", "-", "--1", "+1", "01", "1.", ".5", "1.2.3", "1e", "1e1.5", "1e2E3", "0x10", "é")
  expect parse(text) is none
}

type Shift = Int where 0 <= it <= 18

test "ranks are ordered as exact arithmetic orders their numbers" (
  a: Int,
  a_shift: Shift,
  b: Int,
  b_shift: Shift,
) {
  exact_a = i128(a) * 10.pow(a_shift)
  exact_b = i128(b) * 10.pow(b_shift)
  rank_a = rank("{a}e{a_shift - 9}")
  rank_b = rank("{b}e{b_shift - 9}")
  expect (rank_a < rank_b) == (exact_a < exact_b)
  expect (rank_a == rank_b) == (exact_a == exact_b)
}

test "moving the point is the same as changing the exponent" (whole: u32, thousandths: u16) {
  places = Int(thousandths % 1000)
  expect rank("{whole}.{places.zero_pad(3)}") == rank("{Int(whole) * 1000 + places}e-3")
}

test "no text makes the reader panic" (text: Str) { _ = parse(text) }
