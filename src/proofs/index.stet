// Shows that counting through the postings agrees with checking each filter.
part of index

// True if there's such a condition, and the record satisfies it.
spec fn Index.holds(self, record: Fields, id: ConditionId) -> Bool {
  id.slot < @filters.size
    and @filters.value_at(id.slot).conditions.get(id.position) is some(condition)
    and condition.holds(record)
}

proof fn conditions_are_hit_once(index: Index, record: Fields) {
  claim index.postings.hits_once(record)
}

proof fn hit_when_it_holds(index: Index, record: Fields, id: ConditionId) {
  claim index.postings.satisfies(record, id) == index.holds(record, id)

  if id.slot >= index.filters.size { return }
  condition = index.filters.value_at(id.slot).conditions.get(id.position) else return

  value = record.get(condition.field) else return
  parts_stand_for_test(condition.test, value)
}

proof fn matched_when_it_matches(index: Index, record: Fields, tally: Tally, slot: Size) {
  require slot < index.filters.size, tally.needed == index.needed
  require every id: ConditionId { tally.has_counted(id) == index.holds(record, id) }
  claim tally.matched.has(slot) == index.filters.value_at(slot).matches(record)

  matched_when_all_counted(tally, slot)
}

proof fn listed_when_made(index: Index, name: Text, comparison: Comparison) {
  claim index.comparisons_on(name).has(comparison) == index.makes(name, comparison)

  comparisons_are_listed(index.postings, name)
  prove every slot in 0..index.filters.size {
    every position in 0..index.filters.value_at(slot).conditions.size {
      has_part(index.filters.value_at(slot), position, name, comparison)
        == index.postings.lists(name, comparison, ConditionId { slot, position })
    }
  }
}
