// The arithmetic of decimal numbers, and of the digits that spell them.
part of number

// Returns the number as a multiple of 10^`unit`.
spec fn Exact.in_units(self, unit: Int) -> Int { @digits * pow10(@exponent - unit) }

// Two numbers can be compared in any unit that's small enough for both.
proof fn compare_in_units(a: Exact, b: Exact, unit: Int) {
  require unit <= a.exponent, unit <= b.exponent
  claim a.is_less(b) == (a.in_units(unit) < b.in_units(unit))
  claim a.is_same(b) == (a.in_units(unit) == b.in_units(unit))

  low = min(a.exponent, b.exponent)
  pow10_of_sum(a.exponent - low, low - unit)
  pow10_of_sum(b.exponent - low, low - unit)
  prove a.in_units(unit) == a.in_units(low) * pow10(low - unit)
  prove b.in_units(unit) == b.in_units(low) * pow10(low - unit)
  prove a.is_less(b) == (a.in_units(low) < b.in_units(low))
}

// True if the number is positive, and `digits` has this many.
spec fn Exact.has_length(self, length: Int) -> Bool {
  length >= 1 and pow10(length - 1) <= @digits < pow10(length)
}

// Of two numbers, the one whose first digit is in the lower place is less.
proof fn lower_place_is_less(a: Exact, a_length: Int, b: Exact, b_length: Int) {
  require a.has_length(a_length), b.has_length(b_length)
  require a_length + a.exponent < b_length + b.exponent
  claim a.is_less(b)

  a_shift = max(a.exponent - b.exponent, 0)
  b_shift = max(b.exponent - a.exponent, 0)
  pow10_of_sum(a_length, a_shift)
  pow10_of_sum(b_length - 1, b_shift)
  pow10_grows(a_length + a_shift, b_length - 1 + b_shift)
}

proof fn same_numbers_compare_alike(a: Exact, also_a: Exact, b: Exact, also_b: Exact) {
  require a.is_same(also_a), b.is_same(also_b)
  claim a.is_less(b) == also_a.is_less(also_b) and a.is_same(b) == also_a.is_same(also_b)

  unit = min(min(a.exponent, also_a.exponent), min(b.exponent, also_b.exponent))
  compare_in_units(a, also_a, unit)
  compare_in_units(b, also_b, unit)
  compare_in_units(a, b, unit)
  compare_in_units(also_a, also_b, unit)
}

proof fn negating_negates_the_rank(found: Rank?, number: Exact?) {
  require is_rank_of(found, number)
  claim if number is some(exact) {
    if found is some(rank) {
      exact.negated().is_same(number_at(-rank))
    } else {
      every rank: Rank { not exact.negated().is_same(number_at(rank)) }
    }
  }
}

proof fn zeros_are_zero(digits: [u8]) {
  require every byte in digits { byte == '0' }
  claim value_of_digits(digits, 10) == 0
}

proof fn joining_digits(first: [u8], rest: [u8]) {
  claim value_of_digits(first + rest, 10)
    == value_of_digits(first, 10) * pow10(rest.size) + value_of_digits(rest, 10)

  if rest.size > 0 { joining_digits(first, rest[..rest.size - 1]) }
}

proof fn length_of_digits(digits: [u8]) {
  require are_digits(digits), digits.size > 0, digits[0] != '0'
  claim pow10(digits.size - 1) <= value_of_digits(digits, 10) < pow10(digits.size)

  if digits.size > 1 { length_of_digits(digits[..digits.size - 1]) }
}

// Zeros at the start count for nothing, and those at the end only raise the exponent.
proof fn trimming_zeros(digits: [u8], exponent: Int) {
  require are_digits(digits), digits.skip(0, "0") < digits.size

  spec start = digits.skip(0, "0")
  spec kept = digits.trim_chars("0")
  spec trimmed = Exact {
    digits: value_of_digits(kept, 10),
    exponent: exponent + digits.size - start - kept.size,
  }

  claim are_digits(kept) and trimmed.has_length(kept.size) and trimmed.digits % 10 != 0
  claim Exact { digits: value_of_digits(digits, 10), exponent }.is_same(trimmed)

  end = digits.skip_back("0")
  length_of_digits(kept)
  zeros_are_zero(digits[..start])
  zeros_are_zero(digits[end..])
  joining_digits(digits[..start], kept)
  joining_digits(digits[..end], digits[end..])
  prove digits[..start] + kept == digits[..end]
  prove digits[..end] + digits[end..] == digits
}

// A number with too many digits, or an exponent that's out of range, has no rank.
proof fn limits_are_needed(number: Exact, trimmed: Exact, length: Int) {
  require number.is_same(trimmed), trimmed.has_length(length), trimmed.digits % 10 != 0
  claim every rank: Rank {
    if number.is_same(number_at(rank)) {
      length <= 34 and -999 <= trimmed.exponent + length - 1 <= 999
    }
  } by {
    same_numbers_compare_alike(number, trimmed, number_at(rank), number_at(rank))
    ranked_is_within_limits(trimmed, length, rank)
  }
}

proof fn ranked_is_within_limits(trimmed: Exact, length: Int, rank: Rank) {
  require trimmed.is_same(number_at(rank)), trimmed.has_length(length), trimmed.digits % 10 != 0
  claim length <= 34 and -999 <= trimmed.exponent + length - 1 <= 999

  padded = positive_at(rank)
  if length + trimmed.exponent < 34 + padded.exponent {
    lower_place_is_less(trimmed, length, padded, 34)
  }

  if length + trimmed.exponent > 34 + padded.exponent {
    lower_place_is_less(padded, 34, trimmed, length)
  }

  // With a lower exponent, its digits would end in 0.
  prove if trimmed.exponent < padded.exponent {
    trimmed.digits == 10 * (padded.digits * pow10(padded.exponent - trimmed.exponent - 1))
  }
}

proof fn padded_has_rank(number: Exact, trimmed: Exact, length: Int, padded: Int, rank: Int) {
  require number.is_same(trimmed), trimmed.has_length(length), length <= 34
  require -999 <= trimmed.exponent + length - 1 <= 999
  require padded == trimmed.digits * pow10(34 - length)
  require rank
    == numbers_per_exponent * (trimmed.exponent + length + 998) + padded - least_significand + 1
  claim 0 < rank <= greatest and number.is_same(number_at(rank))

  pow10_of_sum(length - 1, 34 - length)
  pow10_of_sum(length, 34 - length)
  same_numbers_compare_alike(number, trimmed, number_at(rank), number_at(rank))
}
