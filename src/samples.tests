// Small filters and records for generated tests. They have so few fields and values that they often
// overlap.
import ./filter { Condition, Filter, Test }
import ./index { FilterId, Index }
import ./path { Path }
import ./syntax
import ./value { PathValues, Value, Values }

const paths = [Path("a"), Path("b"), Path("c")]

pub type FieldName = a | b | c
pub type SmallRank = Int where -2 <= it <= 2
pub type SmallValue = number(SmallRank) | text(SmallRank) | boolean(Bool)

pub type SmallTest =
  | one_of(SmallValue, SmallValue)
  | not_equal(SmallValue)
  | above(SmallRank)
  | at_least(SmallRank)
  | below(SmallRank)
  | at_most(SmallRank)

pub data SmallCondition { field: FieldName, test: SmallTest? }  // None is `is missing`.
pub data SmallFilter { first: SmallCondition, rest: [SmallCondition?; 3] }
pub data SmallValues { first: SmallValue, rest: [SmallValue?; 3] }
pub data SmallRecord { a: SmallValue?, b: SmallValues?, c: SmallValues? }

pub fn SmallValue.real(self) -> Value {
  match self {
    :number(rank) => :number(rank)
    :text(digit) => :text("{digit}")
    :boolean(truth) => :boolean(truth)
  }
}

pub fn SmallValues.real(self) -> Values {
  ([@first] + @rest.filter_map(value => value)).map(value => value.real())
}

pub fn SmallTest.real(self) -> Test {
  match self {
    :one_of(first, second) => :one_of(Set.of([first.real(), second.real()]))
    :not_equal(value) => :not_equal(value.real())
    :above(rank) => :above(rank)
    :at_least(rank) => :at_least(rank)
    :below(rank) => :below(rank)
    :at_most(rank) => :at_most(rank)
  }
}

pub fn SmallFilter.real(self) -> Filter {
  small = [@first] + @rest.filter_map(condition => condition)
  Filter {
    compared: small.filter_map(it => some(Condition {
      path: paths[Int(it.field)],
      test: (try it.test).real(),
    })),
    missing: small.filter(it => it.test is none).map(it => paths[Int(it.field)]),
  }
}

pub fn SmallRecord.real(self) -> PathValues {
  var record = PathValues()
  if @a is some(value) { record.put(paths[0], [value.real()]) }
  if @b is some(values) { record.put(paths[1], values.real()) }
  if @c is some(values) { record.put(paths[2], values.real()) }
  record
}

// Returns an index that has just this filter.
pub fn index_with(source: Str) -> Index {
  var index = Index.new()
  index.put(FilterId { client: 0, name: "f" }, syntax.parse(source).filter)
  index
}
