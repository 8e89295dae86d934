// Finds a path on which a filter contradicts itself.
//
// If any value passes a path's tests, then so does one that's named by a test or is just past one.
// So it's enough to try those.
import ./filter { Filter, Test }
import ./number { Rank }
import ./path { Path }
import ./refusal { Refusal }
import ./shape { find_clash, has_clash_at, has_one_shape }
import ./value { Value }

part proofs/contradiction

// A filter that has passed the check. The broker takes no other kind.
pub type ConsistentFilter { pub readonly filter: Filter }
  claim is_consistent(@filter)

pub fn ConsistentFilter.into_filter(take self) -> Filter { take @filter }

pub fn check(take filter: Filter) -> ConsistentFilter fails Refusal {
  claim succeeds == is_consistent(old filter)
  claim if succeeds { identical(result.filter, old filter) }
  claim if fails { fails Refusal { code: :contradiction, .. } }

  if find(filter) is some(path) {
    fail Refusal { code: :contradiction, detail: "no value of {path.quoted()} could match" }
  }

  ConsistentFilter { filter }
}

// Returns the first path for which no values could satisfy the filter, or else a place that would
// have to be two things.
fn find(filter: Filter) -> Path? {
  claim if result is some(path) {
    has_clash_at(filter, path.bytes)
      or (not is_satisfiable(filter, path)
        and any condition in filter.compared { condition.path == path })
  }

  claim (result is none) == is_consistent(filter)

  var tried = Set<Path>()
  for condition in filter.compared {
    invariant every path in tried { is_satisfiable(filter, path) }

    if tried.add(condition.path) and not can_satisfy(filter, condition.path) {
      return condition.path
    }
  }

  find_clash(filter)
}

fn can_satisfy(filter: Filter, path: Path) -> Bool {
  proved require any condition in filter.compared { condition.path == path }
  claim result == is_satisfiable(filter, path)

  if filter.missing.has(path) { return false }
  tests = tests_on(filter, path)
  if path.goes_through_list() { can_pass_apart(tests) } else { can_pass(tests) }
}

pub spec fn is_consistent(filter: Filter) -> Bool {
  has_one_shape(filter)
    and every condition in filter.compared { is_satisfiable(filter, condition.path) }
}

// This is for a path that has a condition, and so needs a value. An `is missing` on any other path
// is met by leaving that value out, whatever shape the record has.
pub spec fn is_satisfiable(filter: Filter, path: Path) -> Bool {
  if filter.missing.has(path) { return false }
  if not path.goes_through_list() {
    return any value: Value { satisfies(filter, path, value) }
  }

  every condition in filter.compared {
    if condition.path == path {
      any value: Value {
        condition.test.accepts(value) and tolerates(filter, path, value)
      }
    }
  }
}

// True if the value passes every `!=` on the path.
pub spec fn tolerates(filter: Filter, path: Path, value: Value) -> Bool {
  every condition in filter.compared {
    if condition.path == path and condition.test is :not_equal(_) { condition.test.accepts(value) }
  }
}

pub spec fn satisfies(filter: Filter, path: Path, value: Value) -> Bool {
  every condition in filter.compared {
    if condition.path == path { condition.test.accepts(value) }
  }
}

spec fn passes(tests: [Test], value: Value) -> Bool {
  every test in tests { test.accepts(value) }
}

spec fn is_allowed(tests: [Test], value: Value) -> Bool {
  every test in tests { test is not :not_equal(_) or test.accepts(value) }
}

spec fn can_be_met(tests: [Test], test: Test) -> Bool {
  any value: Value { test.accepts(value) and is_allowed(tests, value) }
}

fn tests_on(filter: Filter, path: Path) -> List<Test> {
  claim every value: Value { is_allowed(result, value) == tolerates(filter, path, value) }
  claim every test in result {
    any condition in filter.compared { condition.path == path and identical(condition.test, test) }
  }

  claim every condition in filter.compared {
    if condition.path == path {
      any test in result { identical(condition.test, test) }
    }
  }

  claim every value: Value { passes(result, value) == satisfies(filter, path, value) }
  claim if any condition in filter.compared { condition.path == path } { result.size > 0 }

  var tests = List<Test>()
  for condition in filter.compared {
    if condition.path == path { tests.push(condition.test) }
  }

  tests
}

// Returns whether one value could pass all of the tests.
fn can_pass(tests: [Test]) -> Bool {
  proved require tests.size > 0
  claim result == any value: Value { passes(tests, value) }

  for at, test in tests {
    // No candidate of an earlier test passes.
    invariant every i in 0..at { is_ruled_out(tests, tests[i]) }

    for value in candidates(test) {
      if tests.all(other => other.accepts(value)) { return true }
    }
  }

  prove every value: Value { not passes(tests, value) } by { none_passes(tests, value) }
  false
}

// Returns whether the items of a list could pass all of the tests between them. Each test can have
// an item of its own, but every item has to pass every `!=`.
fn can_pass_apart(tests: [Test]) -> Bool {
  proved require tests.size > 0
  claim result == every test in tests { can_be_met(tests, test) }

  var unmet = List.filled_by(tests.size, at => at)
  for at, test in tests {
    invariant unmet.size > 0
    invariant every i in 0..tests.size { unmet.has(i) or can_be_met(tests, tests[i]) }
    invariant every i in unmet {
      every j in 0..at { is_no_help(tests, tests[j], tests[i]) }
    }

    values = candidates(test)
    for tried, value in values {
      invariant every i in unmet { 0 <= i < tests.size }
      invariant every i in 0..tests.size { unmet.has(i) or can_be_met(tests, tests[i]) }
      invariant every i in unmet {
        every j in 0..at { is_no_help(tests, tests[j], tests[i]) }
      }

      invariant every i in unmet {
        every k in 0..tried {
          not (tests[i].accepts(values[k]) and is_allowed(tests, values[k]))
        }
      }

      if tests.all(other => other is not :not_equal(_) or other.accepts(value)) {
        unmet.retain(i => not tests[i].accepts(value))
        if unmet.is_empty() { return true }
      }
    }
  }

  proof none_meets(tests, unmet[0])
  false
}

// Of the numbers that pass a path's tests, the least is a candidate of one of them. Of the texts
// that are only excluded, the longest has a candidate that's longer than them all.
fn candidates(test: Test) -> List<Value> {
  claim every value: Value {
    if is_candidate(test, value) { result.has(value) }
  }

  claim has_candidate_if_text(test)

  match test {
    :one_of(choices) => choices.keys()
    :at_least(bound) => [:number(bound)]
    :above(bound) => least_and_next(bound)
    :below(_) | :at_most(_) => [:number(-number.greatest)]
    :not_equal(:number(rank)) => least_and_next(rank)
    :not_equal(:text(text)) => [:text(text + "+")]
    :not_equal(:boolean(truth)) => [:boolean(not truth)]
  }
}

// Returns the least number of all, and the number after `rank` if there is one.
fn least_and_next(rank: Rank) -> List<Value> {
  var values: List<Value> = [:number(-number.greatest)]
  if rank < number.greatest { values.push(:number(rank + 1)) }
  values
}
