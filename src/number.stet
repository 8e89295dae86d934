// Decimal numbers that compare exactly, however they're spelled.

pub const max_digits = 34
pub const max_exponent = 999

// A positive number is a significand of exactly `max_digits` digits, and an exponent.
const least_significand: i128 = 1_000_000_000_000_000_000_000_000_000_000_000
const numbers_per_exponent: i128 = 9 * least_significand
pub const greatest: i128 = numbers_per_exponent * (2 * max_exponent + 1)

// A number's position among all the numbers that the broker accepts. Zero is at 0, the least
// positive number is at 1, and its negative is at -1. So ranks compare as their numbers do, and no
// number lies between two ranks that are adjacent.
pub type Rank = i128 where -greatest <= it <= greatest

// Reads a number that's written as in JSON. Returns none for anything else, and for a number that
// would have to be rounded.
pub fn parse(text: Str) -> Rank? {
  if text.strip_prefix("-") is some(magnitude) { return -(try parse_unsigned(magnitude)) }
  parse_unsigned(text)
}

// What `parse` accepts, in words for an error message.
pub fn limits() -> Text {
  "a number of at most {max_digits} digits, with an exponent from -{max_exponent} to {max_exponent}"
}

fn parse_unsigned(text: Str) -> Rank? {
  (decimal, exponent_text) = if text.has('E') { text.cut('E') } else { text.cut('e') }
  (whole, fraction) = decimal.cut('.')
  if not is_digits(whole) or (whole.size > 1 and whole.starts_with("0")) { return none }
  if fraction is some(places) and not is_digits(places) { return none }
  written_exponent = if exponent_text is some(power) { try power.to_int() } else { 0 }

  digits = whole + (fraction else "")
  leading_zeros = digits.skip(0, "0")
  if leading_zeros == digits.size { return 0 }

  // This is the exponent in scientific notation, with one digit before the point.
  exponent = try written_exponent.checked_add(whole.size - leading_zeros - 1)
  if not (-max_exponent <= exponent <= max_exponent) { return none }

  significant = digits.trim_chars("0")
  if significant.size > max_digits { return none }
  var significand: i128 = 0
  for at in 0..max_digits {
    digit = if at < significant.size { digit_value(significant[at]) } else { 0 }
    significand = significand * 10 + digit
  }

  Rank(numbers_per_exponent * (exponent + max_exponent) + (significand - least_significand) + 1)
}

fn digit_value(byte: u8) -> Int { byte.to_digit(10) else panic("the digits have been checked") }

fn is_digits(text: Str) -> Bool {
  not text.is_empty() and text.bytes.all(byte => byte.is_digit())
}
