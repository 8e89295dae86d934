// The comparisons of every filter, by path. A filter is known here only by its slot.
import ./budget { Growth }
import ./path_index {
  Comparison, PathIndex, comparisons_are_in_use, comparisons_of, may_share_user, tests_needed,
}
import ./filter { Condition, Filter }
import ./path { Path }
import ./path_map { PathMap }
import ./tally { ConditionId, Tally }
import ./value { PathValues, Value }

pub type Postings { pub readonly paths: PathMap<PathIndex> = PathMap.new() }

pub spec fn Postings.lists(self, path: Path, comparison: Comparison, user: ConditionId) -> Bool {
  @paths.get(path) is some(index) and index.lists(comparison, user)
}

pub spec fn Postings.comparisons_on(self, path: Path) -> [Comparison] {
  if @paths.get(path) is some(index) { index.comparisons() } else { [] }
}

pub proof fn comparisons_are_listed(postings: Postings, path: Path) {
  claim postings.comparisons_on(path).all_distinct(comparison => comparison)
  claim every comparison: Comparison {
    postings.comparisons_on(path).has(comparison)
      == any user: ConditionId { postings.lists(path, comparison, user) }
  }

  if postings.paths.get(path) is some(index) { comparisons_are_in_use(index) }
}

// True if the condition at `position` in the filter is on this path, and has this comparison.
pub spec fn has_part(filter: Filter, position: Int, path: Path, comparison: Comparison) -> Bool {
  filter.compared.get(position) is some(condition)
    and condition.path == path
    and comparison.is_part_of(condition.test)
}

pub spec fn Postings.satisfies(self, record: PathValues, user: ConditionId) -> Bool {
  any path, values in record { @path_satisfies(path, values, user) }
}

pub spec fn Postings.path_satisfies(self, path: Path, values: [Value], user: ConditionId) -> Bool {
  any comparison: Comparison { @lists(path, comparison, user) and comparison.holds(values) }
}

pub fn Postings.new() -> Postings {
  claim every path: Path {
    every comparison: Comparison {
      every user: ConditionId { not result.lists(path, comparison, user) }
    }
  }

  Postings {}
}

// Adds the tables that this filter could make double. Each counts once, however often the filter
// repeats a path or a comparison.
pub fn Postings.add_growth(self, filter: Filter, edit growth: Growth) {
  var made = Map<Path, Set<Comparison>>()
  for condition in filter.compared {
    made.get_or_insert(condition.path, Set()).extend(comparisons_of(condition.test))
  }

  @paths.add_growth(:compared_path, edit growth)
  for path, comparisons in made {
    index = @paths.get(path) else continue
    index.add_growth(comparisons, edit growth)
  }
}

pub fn Postings.add_filter(edit self, slot: Size, filter: Filter) {
  claim every path: Path {
    every comparison: Comparison {
      every user: ConditionId {
        @lists(path, comparison, user)
          == ((old self).lists(path, comparison, user)
            or (user.slot == slot and has_part(filter, user.position, path, comparison)))
      }
    }
  }

  for position, condition in filter.compared {
    invariant every path: Path {
      every comparison: Comparison {
        every user: ConditionId {
          @lists(path, comparison, user)
            == ((old self).lists(path, comparison, user)
              or (user.slot == slot
                and user.position < position
                and has_part(filter, user.position, path, comparison)))
        }
      }
    }

    @add_condition(condition, ConditionId { slot, position })
  }
}

pub fn Postings.remove_filter(edit self, slot: Size, filter: Filter) {
  claim every path: Path {
    every comparison: Comparison {
      every user: ConditionId {
        @lists(path, comparison, user)
          == ((old self).lists(path, comparison, user)
            and not (user.slot == slot and has_part(filter, user.position, path, comparison)))
      }
    }
  }

  for position, condition in filter.compared {
    invariant every path: Path {
      every comparison: Comparison {
        every user: ConditionId {
          @lists(path, comparison, user)
            == ((old self).lists(path, comparison, user)
              and not (user.slot == slot
                and user.position < position
                and has_part(filter, user.position, path, comparison)))
        }
      }
    }

    @remove_condition(condition, ConditionId { slot, position })
  }
}

fn Postings.add_condition(edit self, condition: Condition, id: ConditionId) {
  claim every path: Path {
    every comparison: Comparison {
      every user: ConditionId {
        @lists(path, comparison, user)
          == ((old self).lists(path, comparison, user)
            or (user == id and path == condition.path and comparison.is_part_of(condition.test)))
      }
    }
  }

  @paths.get_or_insert(condition.path, PathIndex.new()).add_test(condition.test, id)
}

fn Postings.remove_condition(edit self, condition: Condition, id: ConditionId) {
  claim every path: Path {
    every comparison: Comparison {
      every user: ConditionId {
        @lists(path, comparison, user)
          == ((old self).lists(path, comparison, user)
            and not (user == id
              and path == condition.path
              and comparison.is_part_of(condition.test)))
      }
    }
  }

  edit index = @paths.get(condition.path) else return
  index.remove_test(condition.test, id)
  if index.is_empty() { @paths.remove(condition.path) }
}

// Counts every condition that the record satisfies. Returns how many comparisons that took.
pub fn Postings.count_satisfied(self, record: PathValues, edit tally: Tally) -> Int {
  proved require every user: ConditionId {
    if @satisfies(record, user) { tally.awaits(user) }
  }

  proved require @hits_once(record)
  claim tally.needed == (old tally).needed
  claim every user: ConditionId {
    tally.has_counted(user) == ((old tally).has_counted(user) or @satisfies(record, user))
  }

  claim result
    == record.entry_list().sum(entry => tests_needed(@comparisons_on(entry.key), entry.value))

  var comparisons = 0
  for path, values in record {
    invariant tally.needed == (old tally).needed
    invariant every user: ConditionId {
      tally.has_counted(user)
        == ((old tally).has_counted(user) or any done, done_values in record {
          not _rest.has(done) and @path_satisfies(done, done_values, user)
        })
    }

    index = @paths.get(path) else continue
    prove every user: ConditionId {
      index.satisfies(values, user) == @path_satisfies(path, values, user)
    }

    made = index.count_satisfied(values, edit tally)
    comparisons = comparisons.checked_add(made) else panic("every comparison is held in memory")
  }

  comparisons
}

// True if the record reaches no condition by two paths, and only an `in` by two comparisons.
pub spec fn Postings.hits_once(self, record: PathValues) -> Bool {
  every user: ConditionId {
    every path, values in record {
      every other_path, other_values in record {
        every a: Comparison {
          every b: Comparison {
            if @lists(path, a, user)
                and a.holds(values)
                and @lists(other_path, b, user)
                and b.holds(other_values) {
              path == other_path and may_share_user(a, b)
            }
          }
        }
      }
    }
  }
}
