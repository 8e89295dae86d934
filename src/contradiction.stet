// Finds a field on which a filter contradicts itself.
//
// If any value passes a field's tests, then so does one that's named by a test or is just past one.
// So it's enough to try those.
import ./filter { Filter, Test }
import ./number { Rank }
import ./value { Value }

// Returns the first field for which no value could satisfy the filter.
pub fn find(filter: Filter) -> Text? {
  var tried = Set<Text>()
  for condition in filter.conditions {
    if tried.add(condition.field) and not can_pass(tests_on(filter, condition.field)) {
      return condition.field
    }
  }

  none
}

fn tests_on(filter: Filter, field: Str) -> List<Test> {
  var tests = List<Test>()
  for condition in filter.conditions {
    if condition.field == field { tests.push(condition.test) }
  }

  tests
}

// Returns whether one value could pass all of the tests.
fn can_pass(tests: [Test]) -> Bool {
  tests.any(test => candidates(test).any(value => tests.all(other => other.accepts(value))))
}

// Of the numbers that pass a field's tests, the least is a candidate of one of them. Of the texts
// that are only excluded, the longest has a candidate that's longer than them all.
fn candidates(test: Test) -> List<Value> {
  match test {
    :one_of(choices) => choices.keys()
    :at_least(bound) => [:number(bound)]
    :above(bound) => least_and_next(bound)
    :below(_) | :at_most(_) => [:number(-number.greatest)]
    :not_equal(:number(rank)) => least_and_next(rank)
    :not_equal(:text(text)) => [:text(text + "+")]
    :not_equal(:boolean(truth)) => [:boolean(not truth)]
  }
}

// Returns the least number of all, and the number after `rank` if there is one.
fn least_and_next(rank: Rank) -> List<Value> {
  var values: List<Value> = [:number(-number.greatest)]
  if rank < number.greatest { values.push(:number(rank + 1)) }
  values
}
