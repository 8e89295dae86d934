// Decimal numbers that compare exactly, however they're spelled.

part proofs/number

pub const max_digits = 34
pub const max_exponent = 999

// A positive number is a significand of exactly `max_digits` digits, and an exponent.
const least_significand: i128 = 1_000_000_000_000_000_000_000_000_000_000_000
const numbers_per_exponent: i128 = 9 * least_significand
pub const greatest: i128 = numbers_per_exponent * (2 * max_exponent + 1)

// A number's position among all the numbers that the broker accepts. Zero is at 0, the least
// positive number is at 1, and its negative is at -1. So ranks compare as their numbers do, and no
// number lies between two ranks that are adjacent.
pub type Rank = i128 where -greatest <= it <= greatest

// The number `digits` × 10^`exponent`. Both can be any size.
pub spec data Exact { digits: Int, exponent: Int }

// These scale the side with the greater exponent, since `pow10` of a negative number is 1.
pub spec fn Exact.is_less(self, other: Exact) -> Bool {
  @digits * pow10(@exponent - other.exponent) < other.digits * pow10(other.exponent - @exponent)
}

pub spec fn Exact.is_same(self, other: Exact) -> Bool {
  @digits * pow10(@exponent - other.exponent) == other.digits * pow10(other.exponent - @exponent)
}

spec fn Exact.negated(self) -> Exact { Exact { digits: -@digits, exponent: @exponent } }

// The number that a rank stands for.
pub spec fn number_at(rank: Int) -> Exact {
  if rank == 0 { return Exact { digits: 0, exponent: 0 } }
  if rank < 0 { positive_at(-rank).negated() } else { positive_at(rank) }
}

spec fn positive_at(rank: Int) -> Exact {
  Exact {
    digits: least_significand + (rank - 1) % numbers_per_exponent,
    exponent: (rank - 1) / numbers_per_exponent - 999 - 33,
  }
}

// Returns the number that a text spells in JSON, if it does. Its exponent has to fit in 64 bits.
pub spec fn number_in(text: [u8]) -> Exact? {
  if text.starts_with("-") { (try unsigned_in(text[1..])).negated() } else { unsigned_in(text) }
}

spec fn unsigned_in(text: [u8]) -> Exact? {
  (decimal, exponent_text) = if text.has('E') { text.cut('E') } else { text.cut('e') }
  (whole, fraction) = decimal.cut('.')
  places = fraction else ""
  if whole.is_empty() or (whole.size > 1 and whole[0] == '0') { return none }
  if (fraction is not none and places.is_empty()) or not are_digits(whole + places) { return none }
  exponent = if exponent_text is some(power) { try parsed_int(power) } else { 0 }
  if not (-(1 << 63) <= exponent < 1 << 63) { return none }
  Exact { digits: value_of_digits(whole + places, 10), exponent: exponent - places.size }
}

spec fn are_digits(text: [u8]) -> Bool {
  every byte in text { '0' <= byte <= '9' }
}

// Ranks compare just as the numbers that they stand for do.
pub proof fn ranks_are_ordered(a: Rank, b: Rank) {
  claim (a < b) == number_at(a).is_less(number_at(b))
  claim (a == b) == number_at(a).is_same(number_at(b))
}

// True if `found` is the number's rank, or is none and there's no such rank.
pub spec fn is_rank_of(found: Rank?, number: Exact?) -> Bool {
  exact = number else return found is none
  if found is some(rank) { return exact.is_same(number_at(rank)) }
  every rank: Rank { not exact.is_same(number_at(rank)) }
}

// So two numbers that were read compare as exact arithmetic says, however they were spelled.
pub proof fn texts_compare_exactly(a: Str, b: Str) {
  claim if parse(a) is some(a_rank) and parse(b) is some(b_rank) {
    number_in(a) is some(x)
      and number_in(b) is some(y)
      and (a_rank < b_rank) == x.is_less(y)
      and (a_rank == b_rank) == x.is_same(y)
  }

  a_rank = parse(a) else return
  b_rank = parse(b) else return
  ranks_are_ordered(a_rank, b_rank)
  if number_in(a) is some(x) and number_in(b) is some(y) {
    same_numbers_compare_alike(x, number_at(a_rank), y, number_at(b_rank))
  }
}

// Reads a number that's written as in JSON. Returns none for anything else, and for a number that
// would have to be rounded.
pub fn parse(text: Str) -> Rank? {
  // A text is accepted exactly when it spells a number that has a rank, and it gets that rank.
  claim is_rank_of(result, number_in(text))

  magnitude = text.strip_prefix("-") else return parse_unsigned(text)
  found = parse_unsigned(magnitude)
  proof negating_negates_the_rank(found, unsigned_in(magnitude))
  -(try found)
}

// What `parse` accepts, in words for an error message.
pub fn limits() -> Text {
  "a number of at most {max_digits} digits, with an exponent from -{max_exponent} to {max_exponent}"
}

fn parse_unsigned(text: Str) -> Rank? {
  claim is_rank_of(result, unsigned_in(text))

  (decimal, exponent_text) = if text.has('E') { text.cut('E') } else { text.cut('e') }
  (whole, fraction) = decimal.cut('.')
  if not is_digits(whole) or (whole.size > 1 and whole.starts_with("0")) { return none }
  if fraction is some(places) and not is_digits(places) { return none }
  written_exponent = if exponent_text is some(power) { try power.to_int() } else { 0 }

  rank_of(whole + (fraction else ""), whole.size, written_exponent)
}

// The point comes after the first `whole_size` digits.
fn rank_of(digits: Str, whole_size: Size, written_exponent: Int) -> Rank? {
  proved require are_digits(digits)
  spec number = Exact {
    digits: value_of_digits(digits, 10),
    exponent: written_exponent + whole_size - digits.size,
  }

  claim is_rank_of(result, number)

  leading_zeros = digits.skip(0, "0")
  if leading_zeros == digits.size {
    proof zeros_are_zero(digits)
    return 0
  }

  significant = digits.trim_chars("0")
  spec trimmed = Exact {
    digits: value_of_digits(significant, 10),
    exponent: written_exponent + whole_size - leading_zeros - significant.size,
  }

  proof trimming_zeros(digits, number.exponent)
  proof limits_are_needed(number, trimmed, significant.size)

  // This is the exponent in scientific notation, with one digit before the point.
  exponent = try written_exponent.checked_add(whole_size - leading_zeros - 1)
  if not (-max_exponent <= exponent <= max_exponent) { return none }
  if significant.size > max_digits { return none }

  significand = pad_with_zeros(significant)
  rank = numbers_per_exponent * (exponent + max_exponent) + (significand - least_significand) + 1
  proof padded_has_rank(number, trimmed, significant.size, significand, rank)
  Rank(rank)
}

// Returns the number that has these digits, and then zeros up to `max_digits`.
fn pad_with_zeros(digits: Str) -> i128 {
  proved require are_digits(digits), digits.size <= max_digits
  claim result == value_of_digits(digits, 10) * pow10(max_digits - digits.size)

  var padded: i128 = 0
  for at in 0..max_digits {
    // The bound shows that this can't overflow.
    invariant 0 <= padded < pow10(at)
    invariant padded
      == value_of_digits(digits[..min(at, digits.size)], 10) * pow10(at - digits.size)

    // The bound itself fits in an i128.
    proof pow10_grows(at, max_digits)
    digit = if at < digits.size { digit_value(digits[at]) } else { 0 }
    padded = padded * 10 + digit
  }

  padded
}

fn digit_value(byte: u8) -> Int { byte.to_digit(10) else panic("the digits have been checked") }

fn is_digits(text: Str) -> Bool {
  not text.is_empty() and text.bytes.all(byte => byte.is_digit())
}
