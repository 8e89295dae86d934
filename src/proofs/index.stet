// Shows that counting through the postings agrees with checking each filter.
part of index

// True if there's such a condition, and the record satisfies it.
spec fn Index.holds(self, record: PathValues, id: ConditionId) -> Bool {
  @filter_slots.position(id.slot) is some(at)
    and @filters.value_at(at).compared.get(id.position) is some(condition)
    and condition.holds(record)
}

// True if there's a filter in this slot, and the record matches it.
spec fn Index.is_match(self, record: PathValues, slot: Size) -> Bool {
  @filter_slots.position(slot) is some(at) and @filters.value_at(at).matches(record)
}

proof fn conditions_are_hit_once(index: Index, record: PathValues) {
  claim index.postings.hits_once(record)
}

proof fn hit_when_it_holds(index: Index, record: PathValues, id: ConditionId) {
  claim index.postings.satisfies(record, id) == index.holds(record, id)

  at = index.filter_slots.position(id.slot) else return
  condition = index.filters.value_at(at).compared.get(id.position) else return

  values = record.get(condition.path) else return
  parts_stand_for_test(condition.test, values)
}

proof fn matched_when_it_matches(index: Index, record: PathValues, tally: Tally, slot: Size) {
  require tally.needed == index.slots.needed
  require every id: ConditionId { tally.has_counted(id) == index.holds(record, id) }
  claim index.is_match(record, slot)
    == ((tally.matched.has(slot) or index.only_missing.items.has(slot))
      and not index.absences.rules_out(record, slot))

  if (tally.needed.get(slot) else 0) > 0 { matched_when_all_counted(tally, slot) }
}

proof fn listed_when_made(index: Index, path: Path, comparison: Comparison) {
  claim index.comparisons_on(path).has(comparison) == index.makes(path, comparison)

  comparisons_are_listed(index.postings, path)
  prove every at in 0..index.filters.size {
    every position in 0..index.filters.value_at(at).compared.size {
      has_part(index.filters.value_at(at), position, path, comparison)
        == index.postings.lists(path, comparison, ConditionId {
          slot: index.filter_slots.key_at(at),
          position,
        })
    }
  }
}
