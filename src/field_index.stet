// The simple comparisons that filters make on one field. Each is kept once, with the conditions
// that it satisfies.
import sorted { SortedMap }
import ./filter { Test }
import ./tally { ConditionId, Tally }
import ./value { Value }

pub type Comparison = equal(Value) | not_equal(Value) | at_least(i128) | at_most(i128)

// Breaks a test into comparisons. A value that passes it satisfies exactly one of them.
pub fn comparisons_of(test: Test) -> List<Comparison> {
  match test {
    :one_of(choices) => choices.map(choice => Comparison.equal(choice))
    :not_equal(other) => [:not_equal(other)]
    :above(bound) => [:at_least(bound + 1)]
    :at_least(bound) => [:at_least(bound)]
    :below(bound) => [:at_most(bound - 1)]
    :at_most(bound) => [:at_most(bound)]
  }
}

type Users = Set<ConditionId>

pub type FieldIndex {
  equal: Map<Value, Users> = Map(),
  not_equal: Map<Value, Users> = Map(),
  at_least: SortedMap<i128, Users> = SortedMap.new(),
  at_most: SortedMap<i128, Users> = SortedMap.new(),
}

pub fn FieldIndex.new() -> FieldIndex { FieldIndex {} }

// Returns the number of distinct comparisons.
pub fn FieldIndex.size(self) -> Int {
  @equal.size + @not_equal.size + @at_least.size + @at_most.size
}

pub fn FieldIndex.add(edit self, comparison: Comparison, user: ConditionId) {
  match comparison {
    :equal(value) => @equal.get_or_insert(value, Users()).add(user)
    :not_equal(value) => @not_equal.get_or_insert(value, Users()).add(user)
    :at_least(bound) => @at_least.get_or_insert(bound, Users()).add(user)
    :at_most(bound) => @at_most.get_or_insert(bound, Users()).add(user)
  }
}

// A comparison goes when its last user does.
pub fn FieldIndex.remove(edit self, comparison: Comparison, user: ConditionId) {
  match comparison {
    :equal(value) => remove_from_values(edit @equal, value, user)
    :not_equal(value) => remove_from_values(edit @not_equal, value, user)
    :at_least(bound) => remove_from_bounds(edit @at_least, bound, user)
    :at_most(bound) => remove_from_bounds(edit @at_most, bound, user)
  }
}

fn remove_from_values(edit values: Map<Value, Users>, value: Value, user: ConditionId) {
  edit users = values.get(value) else return
  users.swap_remove(user)
  if users.is_empty() { values.swap_remove(value) }
}

fn remove_from_bounds(edit bounds: SortedMap<i128, Users>, bound: i128, user: ConditionId) {
  edit users = bounds.get(bound) else return
  users.swap_remove(user)
  if users.is_empty() { _ = bounds.remove(bound) }
}

// Counts every condition that `value` satisfies. Returns how many comparisons that took.
pub fn FieldIndex.count_satisfied(self, value: Value, edit tally: Tally) -> Int {
  var comparisons = 0

  // One lookup settles every `=` and `in`.
  if not @equal.is_empty() { comparisons += 1 }
  if @equal.get(value) is some(users) { tally.count(users) }

  for other, users in @not_equal {
    comparisons += 1
    if value.has_type_of(other) and value != other { tally.count(users) }
  }

  // Bounds are tried from the loosest, so the first that fails rules out the rest.
  :number(rank) = value else return comparisons
  for entry in @at_least.iter() {
    comparisons += 1
    if rank < entry.key { break }
    tally.count(entry.value)
  }

  for entry in @at_most.iter().descending() {
    comparisons += 1
    if rank > entry.key { break }
    tally.count(entry.value)
  }

  comparisons
}
