// The comparisons of every filter, by field. A filter is known here only by its slot.
import ./field_index { Comparison, FieldIndex, comparisons_are_in_use, tests_needed }
import ./filter { Condition, Filter }
import ./peak { Peak }
import ./tally { ConditionId, Tally }
import ./value { Fields, Value }

// Roughly the bytes that an entry takes in the table of fields.
const field_size = 384

pub type Postings { fields: Map<Text, FieldIndex> = Map(), peak: Peak = Peak.new() }

pub spec fn Postings.lists(self, name: Str, comparison: Comparison, user: ConditionId) -> Bool {
  @fields.get(name) is some(field) and field.lists(comparison, user)
}

pub spec fn Postings.comparisons_on(self, name: Str) -> [Comparison] {
  if @fields.get(name) is some(field) { field.comparisons() } else { [] }
}

pub proof fn comparisons_are_listed(postings: Postings, name: Str) {
  claim postings.comparisons_on(name).all_distinct(comparison => comparison)
  claim every comparison: Comparison {
    postings.comparisons_on(name).has(comparison)
      == any user: ConditionId { postings.lists(name, comparison, user) }
  }

  if postings.fields.get(name) is some(field) { comparisons_are_in_use(field) }
}

// True if the condition at `position` in the filter is on this field, and has this comparison.
pub spec fn has_part(filter: Filter, position: Int, name: Str, comparison: Comparison) -> Bool {
  filter.conditions.get(position) is some(condition)
    and condition.field == name
    and comparison.is_part_of(condition.test)
}

pub spec fn Postings.satisfies(self, record: Fields, user: ConditionId) -> Bool {
  any name, value in record { @field_satisfies(name, value, user) }
}

pub spec fn Postings.field_satisfies(self, name: Str, value: Value, user: ConditionId) -> Bool {
  any comparison: Comparison { @lists(name, comparison, user) and comparison.holds(value) }
}

pub fn Postings.new() -> Postings {
  claim every name: Text {
    every comparison: Comparison {
      every user: ConditionId { not result.lists(name, comparison, user) }
    }
  }

  Postings {}
}

pub fn Postings.is_empty(self) -> Bool { @fields.is_empty() }

// The most that adding this filter could grow the tables by.
pub fn Postings.growth_for(self, filter: Filter) -> Int {
  var bytes = Int(@fields.size).saturating_mul(field_size), seen = Set<Text>()
  for condition in filter.conditions {
    field = @fields.get(condition.field) else continue
    if seen.add(condition.field) { bytes = bytes.saturating_add(field.growth_of_values()) }
    bytes = bytes.saturating_add(field.growth_of_users(condition.test))
  }

  bytes
}

pub fn Postings.add_filter(edit self, slot: Size, filter: Filter) {
  claim every name: Text {
    every comparison: Comparison {
      every user: ConditionId {
        @lists(name, comparison, user)
          == ((old self).lists(name, comparison, user)
            or (user.slot == slot and has_part(filter, user.position, name, comparison)))
      }
    }
  }

  for position, condition in filter.conditions {
    invariant every name: Text {
      every comparison: Comparison {
        every user: ConditionId {
          @lists(name, comparison, user)
            == ((old self).lists(name, comparison, user)
              or (user.slot == slot
                and user.position < position
                and has_part(filter, user.position, name, comparison)))
        }
      }
    }

    @add_condition(condition, ConditionId { slot, position })
  }
}

pub fn Postings.remove_filter(edit self, slot: Size, filter: Filter) {
  claim every name: Text {
    every comparison: Comparison {
      every user: ConditionId {
        @lists(name, comparison, user)
          == ((old self).lists(name, comparison, user)
            and not (user.slot == slot and has_part(filter, user.position, name, comparison)))
      }
    }
  }

  for position, condition in filter.conditions {
    invariant every name: Text {
      every comparison: Comparison {
        every user: ConditionId {
          @lists(name, comparison, user)
            == ((old self).lists(name, comparison, user)
              and not (user.slot == slot
                and user.position < position
                and has_part(filter, user.position, name, comparison)))
        }
      }
    }

    @remove_condition(condition, ConditionId { slot, position })
  }
}

fn Postings.add_condition(edit self, condition: Condition, id: ConditionId) {
  claim every name: Text {
    every comparison: Comparison {
      every user: ConditionId {
        @lists(name, comparison, user)
          == ((old self).lists(name, comparison, user)
            or (user == id and name == condition.field and comparison.is_part_of(condition.test)))
      }
    }
  }

  @fields.get_or_insert(condition.field, FieldIndex.new()).add_test(condition.test, id)
}

fn Postings.remove_condition(edit self, condition: Condition, id: ConditionId) {
  claim every name: Text {
    every comparison: Comparison {
      every user: ConditionId {
        @lists(name, comparison, user)
          == ((old self).lists(name, comparison, user)
            and not (user == id
              and name == condition.field
              and comparison.is_part_of(condition.test)))
      }
    }
  }

  edit field = @fields.get(condition.field) else return
  field.remove_test(condition.test, id)
  if field.is_empty() { @fields.swap_remove(condition.field) }
  if @peak.is_time_to_shrink(@fields.size) { @fields.shrink_to_fit() }
}

// Counts every condition that the record satisfies. Returns how many comparisons that took.
pub fn Postings.count_satisfied(self, record: Fields, edit tally: Tally) -> Int {
  proved require every user: ConditionId {
    if @satisfies(record, user) { tally.awaits(user) }
  }

  proved require @hits_once(record)
  claim tally.needed == (old tally).needed
  claim every user: ConditionId {
    tally.has_counted(user) == ((old tally).has_counted(user) or @satisfies(record, user))
  }

  claim result
    == record.entry_list().sum(field => tests_needed(@comparisons_on(field.key), field.value))

  var comparisons = 0
  for name, value in record {
    invariant tally.needed == (old tally).needed
    invariant every user: ConditionId {
      tally.has_counted(user)
        == ((old tally).has_counted(user) or any done, done_value in record {
          not _rest.has(done) and @field_satisfies(done, done_value, user)
        })
    }

    field = @fields.get(name) else continue
    prove every user: ConditionId {
      field.satisfies(value, user) == @field_satisfies(name, value, user)
    }

    made = field.count_satisfied(value, edit tally)
    comparisons = comparisons.checked_add(made) else panic("every comparison is held in memory")
  }

  comparisons
}

// True if the record reaches no condition by two fields, or by two comparisons.
pub spec fn Postings.hits_once(self, record: Fields) -> Bool {
  every user: ConditionId {
    every name, value in record {
      every other_name, other_value in record {
        every a: Comparison {
          every b: Comparison {
            if @lists(name, a, user)
                and a.holds(value)
                and @lists(other_name, b, user)
                and b.holds(other_value) {
              name == other_name and a == b
            }
          }
        }
      }
    }
  }
}
