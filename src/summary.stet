// Sums up a path's values, so that one test settles a comparison however many values there are.
import ./number { Rank }
import ./value { Value }

part proofs/summary

pub type Summary {
  pub readonly values: [Value],
  others: Set<read Value>,  // Those that aren't the same as the first. So one value needs no table.
  is_one_type: Bool,
}
  claim @values.size > 0
  claim every value: Value {
    @others.has(value) == (@values.has(value) and value != @values[0])
  }
  claim @others.size + 1 == count_distinct(@values)
  claim @is_one_type == every value in @values { value.has_type_of(@values[0]) }

pub spec fn count_distinct(values: [Value]) -> Int {
  last = values.last() else return 0
  earlier = values[..values.size - 1]
  count_distinct(earlier) + Int(not earlier.has(last))
}

pub spec fn all_differ(values: [Value], other: Value) -> Bool {
  every value in values { value.has_type_of(other) and value != other }
}

pub fn Summary.new(values: [Value]) -> Summary {
  proved require values.size > 0
  claim identical(result.values, values)

  var others = Set<read Value>()
  for value in values[1..] {
    if value != values[0] { others.put(value) }
  }

  Summary { values, others, is_one_type: values.all(value => value.has_type_of(values[0])) }
}

pub fn Summary.distinct_count(self) -> Size { @others.size + 1 }

pub fn Summary.distinct_at(self, at: Size) -> read Value {
  proved require at < @distinct_count()
  claim @values.has(result)

  if at == 0 { @values[0] } else { @others.key_at(at - 1) }
}

pub fn Summary.differs_from(self, other: Value) -> Bool {
  claim result == all_differ(@values, other)

  first = @values[0]
  @is_one_type and first.has_type_of(other) and first != other and not @others.has(other)
}

pub fn largest(values: [Value]) -> Rank? {
  claim if result is some(rank) { values.has(:number(rank)) }
  claim every value in values {
    if value is :number(rank) { result is some(most) and rank <= most }
  }

  var most: Rank? = none
  for value in values {
    if value is :number(rank) { most = max(most else rank, rank) }
  }

  most
}

pub fn smallest(values: [Value]) -> Rank? {
  claim if result is some(rank) { values.has(:number(rank)) }
  claim every value in values {
    if value is :number(rank) { result is some(least) and rank >= least }
  }

  var least: Rank? = none
  for value in values {
    if value is :number(rank) { least = min(least else rank, rank) }
  }

  least
}
