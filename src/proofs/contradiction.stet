// Shows that if no candidate passes a path's tests, no value does.
part of contradiction

spec fn is_candidate(test: Test, value: Value) -> Bool {
  is_least = value is :number(rank) and rank == -number.greatest
  match test {
    :one_of(choices) => choices.has(value)
    :at_least(bound) => value is :number(rank) and rank == bound
    :above(bound) | :not_equal(:number(bound)) =>
      is_least or (value is :number(rank) and rank == bound + 1)
    :below(_) | :at_most(_) => is_least
    :not_equal(:text(text)) => value is :text(longer) and longer == text + "+"
    :not_equal(:boolean(truth)) => value is :boolean(other) and other != truth
  }
}

// True if `test` has a candidate where it needs one, and none of its candidates passes.
spec fn is_ruled_out(tests: [Test], test: Test) -> Bool {
  has_candidate_if_text(test) and every value: Value {
    if is_candidate(test, value) { not passes(tests, value) }
  }
}

spec fn has_candidate_if_text(test: Test) -> Bool {
  test is not :not_equal(:text(_)) or any value: Value { is_candidate(test, value) }
}

proof fn none_passes(tests: [Test], value: Value) {
  require tests.size > 0, every test in tests { is_ruled_out(tests, test) }
  claim not passes(tests, value)

  if not passes(tests, value) { return }
  match value {
    :number(rank) => no_number_passes(tests, rank)
    :text(_) => {
      prove every test in tests { test is :not_equal(:text(_)) }
      at = longest_excluded(tests, tests.size)
      prove every longer: Value {
        if is_candidate(tests[at], longer) { passes(tests, longer) }
      }
    }
    :boolean(_) => prove is_candidate(tests[0], value)
  }
}

// True if none of the candidates of `test` is an item that could satisfy `wanted`.
spec fn is_no_help(tests: [Test], test: Test, wanted: Test) -> Bool {
  has_candidate_if_text(test) and every value: Value {
    if is_candidate(test, value) { not (wanted.accepts(value) and is_allowed(tests, value)) }
  }
}

// An item for one test is a single value that passes both it and every `!=`.
proof fn none_meets(tests: [Test], at: Int) {
  require 0 <= at < tests.size, every test in tests { is_no_help(tests, test, tests[at]) }
  claim not can_be_met(tests, tests[at])

  needed = [tests[at]] + tests.filter(test => test is :not_equal(_))

  prove every value: Value { not passes(needed, value) } by { none_passes(needed, value) }
}

// A number that passes is a candidate, unless the number before it passes too.
proof fn no_number_passes(tests: [Test], rank: Rank) {
  require tests.size > 0, every test in tests { is_ruled_out(tests, test) }
  claim not passes(tests, :number(rank))
  decreases rank + number.greatest

  if rank > -number.greatest { no_number_passes(tests, rank - 1) }
}

spec fn excluded_size(test: Test) -> Int {
  if test is :not_equal(:text(text)) { text.size } else { 0 }
}

// Returns the position of the longest text that the first `count` tests exclude.
spec fn longest_excluded(tests: [Test], count: Int) -> Int {
  require 1 <= count <= tests.size
  claim 0 <= result < count
  claim every i in 0..count { excluded_size(tests[i]) <= excluded_size(tests[result]) }

  if count == 1 { return 0 }
  at = longest_excluded(tests, count - 1)
  if excluded_size(tests[at]) < excluded_size(tests[count - 1]) { count - 1 } else { at }
}
