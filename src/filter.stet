// What a filter is, and what it means for a record to match one.
import ./number { Rank }
import ./path { Path }
import ./value { PathValues, Value }

// The most values that one filter may name. Each `is missing` counts as one.
pub const max_values = 1000

// The most bytes in the name that a client gives a filter.
pub const max_filter_name_size = 64

// What a filter asks of a value. Only numbers have an order.
pub type Test =
  | one_of(Set<Value>)
  | not_equal(Value)
  | above(Rank)
  | at_least(Rank)
  | below(Rank)
  | at_most(Rank)

// Any condition but `is missing`.
pub data Condition { path: Path, test: Test }

// A filter's conditions are in two lists. A record has to satisfy all of those in `compared`, and
// have no value at any path in `missing`. An `is missing` has no value to test, so only its path is
// kept.
pub data Filter { compared: List<Condition>, missing: List<Path> = [] }
  where 1 <= compared.size + missing.size <= max_values

pub fn Test.accepts(self, value: Value) -> Bool {
  // A value only passes by being compared with one of its own type. So text is never a number.
  claim if result { @mentions_type_of(value) }

  match self {
    :one_of(choices) => choices.has(value)
    :not_equal(other) => value.has_type_of(other) and value != other
    :above(bound) => value is :number(rank) and rank > bound
    :at_least(bound) => value is :number(rank) and rank >= bound
    :below(bound) => value is :number(rank) and rank < bound
    :at_most(bound) => value is :number(rank) and rank <= bound
  }
}

pub spec fn Test.mentions_type_of(self, value: Value) -> Bool {
  match self {
    :one_of(choices) => any choice in choices { are_same_type(choice, value) }
    :not_equal(other) => are_same_type(other, value)
    :above(_) | :at_least(_) | :below(_) | :at_most(_) => value is :number(_)
  }
}

spec fn are_same_type(a: Value, b: Value) -> Bool {
  (a is :number(_)) == (b is :number(_)) and (a is :text(_)) == (b is :text(_))
}

// `!=` has to accept every value, and any other test needs just one.
pub fn Test.holds(self, values: [Value]) -> Bool {
  if self is :not_equal(_) {
    not values.is_empty() and values.all(value => @accepts(value))
  } else {
    values.any(value => @accepts(value))
  }
}

pub fn Condition.holds(self, record: PathValues) -> Bool {
  record.get(@path) is some(values) and @test.holds(values)
}

pub fn Filter.matches(self, record: PathValues) -> Bool {
  // A path with no values never satisfies a comparison.
  claim if result {
    every condition in @compared { record.has(condition.path) }
  }

  // One value is enough to fail an `is missing`, and nothing else fails it.
  claim result
    == ((every condition in @compared { condition.holds(record) })
      and every path, _ in record { not @missing.has(path) })

  @compared.all(condition => condition.holds(record)) and @missing.all(path => not record.has(path))
}
