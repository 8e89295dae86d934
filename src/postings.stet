// The comparisons of every filter, by field. A filter is known here only by its slot.
import ./field_index { Comparison, FieldIndex, comparisons_of }
import ./filter { Filter }
import ./tally { ConditionId, Tally }
import ./value { Fields }

pub type Postings { fields: Map<Text, FieldIndex> = Map() }

pub fn Postings.new() -> Postings { Postings {} }

// Returns the number of distinct comparisons.
pub fn Postings.size(self) -> Int {
  var total = 0
  for _, field in @fields { total += field.size() }
  total
}

pub fn Postings.add_filter(edit self, slot: Size, filter: Filter) {
  for position, condition in filter.conditions {
    for comparison in comparisons_of(condition.test) {
      @add(condition.field, comparison, ConditionId { slot, position })
    }
  }
}

pub fn Postings.remove_filter(edit self, slot: Size, filter: Filter) {
  for position, condition in filter.conditions {
    for comparison in comparisons_of(condition.test) {
      @remove(condition.field, comparison, ConditionId { slot, position })
    }
  }
}

fn Postings.add(edit self, name: Str, comparison: Comparison, user: ConditionId) {
  @fields.get_or_insert(name, FieldIndex.new()).add(comparison, user)
}

fn Postings.remove(edit self, name: Str, comparison: Comparison, user: ConditionId) {
  edit field = @fields.get(name) else return
  field.remove(comparison, user)
  if field.size() == 0 { @fields.swap_remove(name) }
}

// Counts every condition that the record satisfies. Returns how many comparisons that took.
pub fn Postings.count_satisfied(self, record: Fields, edit tally: Tally) -> Int {
  var comparisons = 0
  for name, value in record {
    if @fields.get(name) is some(field) { comparisons += field.count_satisfied(value, edit tally) }
  }

  comparisons
}
