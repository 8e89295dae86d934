// Relates a test to its comparisons, and the four kinds of comparison to the whole index.
part of path_index

// A test holds exactly when one of its comparisons does.
pub proof fn parts_stand_for_test(test: Test, values: [Value]) {
  require values.size > 0
  claim test.holds(values) == any part: Comparison { part.is_part_of(test) and part.holds(values) }

  part: Comparison = match test {
    :one_of(choices) => :equal(values.first_where(value => choices.has(value)) else values[0])
    :not_equal(other) => :not_equal(other)
    :above(bound) => :at_least(bound + 1)
    :at_least(bound) => :at_least(bound)
    :below(bound) => :at_most(bound - 1)
    :at_most(bound) => :at_most(bound)
  }

  prove if test.holds(values) { part.is_part_of(test) and part.holds(values) }
}

spec fn PathIndex.is_equal(self, values: [Value], user: ConditionId) -> Bool {
  any value in values { @lists(:equal(value), user) }
}

spec fn PathIndex.is_unequal(self, values: [Value], user: ConditionId) -> Bool {
  any other, users in @not_equal { all_differ(values, other) and users.items.has(user) }
}

spec fn PathIndex.is_at_least(self, rank: i128, user: ConditionId) -> Bool {
  any entry in @at_least.entries() { rank >= entry.key and entry.value.items.has(user) }
}

spec fn PathIndex.is_at_most(self, rank: i128, user: ConditionId) -> Bool {
  any entry in @at_most.entries() { rank <= entry.key and entry.value.items.has(user) }
}

spec fn PathIndex.satisfies_by_kind(self, values: [Value], user: ConditionId) -> Bool {
  @is_equal(values, user)
    or @is_unequal(values, user)
    or (largest(values) is some(most) and @is_at_least(most, user))
    or (smallest(values) is some(least) and @is_at_most(least, user))
}

proof fn entries_are_listed(index: PathIndex) {
  claim every other, users in index.not_equal {
    every user in users.items { index.lists(:not_equal(other), user) }
  }

  claim every entry in index.at_least.entries() {
    every user in entry.value.items { index.lists(:at_least(entry.key), user) }
  }

  claim every entry in index.at_most.entries() {
    every user in entry.value.items { index.lists(:at_most(entry.key), user) }
  }
}

proof fn kinds_are_all(index: PathIndex, values: [Value], user: ConditionId) {
  claim index.satisfies(values, user) == index.satisfies_by_kind(values, user)

  entries_are_listed(index)
}

spec fn PathIndex.kinds_satisfied(self, values: [Value], user: ConditionId) -> Int {
  Int(@is_equal(values, user))
    + Int(@is_unequal(values, user))
    + Int(largest(values) is some(rank) and @is_at_least(rank, user))
    + Int(smallest(values) is some(rank) and @is_at_most(rank, user))
}

proof fn kinds_are_apart(index: PathIndex, values: [Value], user: ConditionId) {
  require every a: Comparison {
    every b: Comparison {
      if index.lists(a, user) and index.lists(b, user) and a.holds(values) and b.holds(values) {
        may_share_user(a, b)
      }
    }
  }

  claim index.kinds_satisfied(values, user) <= 1

  entries_are_listed(index)
}

proof fn bounds_are_apart(index: PathIndex, values: [Value]) {
  require every a: Comparison {
    every b: Comparison {
      every user: ConditionId {
        if index.lists(a, user) and index.lists(b, user) and a.holds(values) and b.holds(values) {
          may_share_user(a, b)
        }
      }
    }
  }

  claim every i, a in index.at_least.entries() {
    every j, b in index.at_least.entries() {
      every user in a.value.items {
        if b.value.items.has(user)
            and largest(values) is some(rank)
            and rank >= a.key
            and rank >= b.key {
          i == j
        }
      }
    }
  } by {
    entries_are_listed(index)
  }

  claim every i, a in index.at_most.entries() {
    every j, b in index.at_most.entries() {
      every user in a.value.items {
        if b.value.items.has(user)
            and smallest(values) is some(rank)
            and rank <= a.key
            and rank <= b.key {
          i == j
        }
      }
    }
  } by {
    entries_are_listed(index)
  }
}

proof fn kept_when_in_use(index: PathIndex, comparison: Comparison) {
  claim index.comparisons().has(comparison)
    == any user: ConditionId { index.lists(comparison, user) }

  found = match comparison {
    :equal(value) => index.equal.get(value)
    :not_equal(value) => index.not_equal.get(value)
    :at_least(bound) => index.at_least.get(bound)
    :at_most(bound) => index.at_most.get(bound)
  }

  users = found else return
  prove index.lists(comparison, users.items.keys()[0])
}

spec fn PathIndex.lower_bounds_tried(self, rank: i128) -> Int {
  opaque

  min(@at_least.entries().count(entry => rank >= entry.key) + 1, @at_least.size)
}

// The bounds are in order, so those before the first that fails are all that hold.
proof fn lower_bounds_stop(index: PathIndex, rank: i128, held: Int) {
  require 0 <= held <= index.at_least.size

  spec entries = index.at_least.entries()
  claim if (every i in 0..held { rank >= entries[i].key })
      and (held == entries.size or rank < entries[held].key) {
    index.lower_bounds_tried(rank) == min(held + 1, entries.size)
  }

  // Counting the two parts separately spares a long search.
  count_join(entries[..held], entries[held..], entry => rank >= entry.key)

  prove if held == entries.size or rank < entries[held].key {
    entries[held..].count(entry => rank >= entry.key) == 0
  }
}

spec fn PathIndex.upper_bounds_tried(self, rank: i128) -> Int {
  opaque

  min(@at_most.entries().count(entry => rank <= entry.key) + 1, @at_most.size)
}

proof fn tests_by_kind(index: PathIndex, values: [Value]) {
  claim tests_needed(index.comparisons(), values)
    == (if index.equal.is_empty() { 0 } else { count_distinct(values) })
      + index.not_equal.size
      + (if largest(values) is some(rank) { index.lower_bounds_tried(rank) } else { 0 })
      + (if smallest(values) is some(rank) { index.upper_bounds_tried(rank) } else { 0 })

  all = index.comparisons()
  count_by_kind(index, it => it is :equal(_))
  count_by_kind(index, it => it is :not_equal(_))
  count_by_kind(index, it => it is :at_least(_))
  count_by_kind(index, it => it is :at_most(_))
  count_by_kind(index, it => it is :at_least(_) and it.holds(values))
  count_by_kind(index, it => it is :at_most(_) and it.holds(values))
  prove all.count(it => it is :equal(_)) == index.equal.size
  prove all.any(it => it is :equal(_)) == not index.equal.is_empty()
  prove all.count(it => it is :not_equal(_)) == index.not_equal.size
  prove all.count(it => it is :at_least(_)) == index.at_least.size
  prove all.count(it => it is :at_most(_)) == index.at_most.size
  most = largest(values) else return
  least = smallest(values) else return
  prove all.count(it => it is :at_least(_) and it.holds(values))
    == index.at_least.entries().count(entry => most >= entry.key)
  prove all.count(it => it is :at_most(_) and it.holds(values))
    == index.at_most.entries().count(entry => least <= entry.key)
}

proof fn count_by_kind(index: PathIndex, wanted: fn(Comparison) -> Bool) {
  claim index.comparisons().count(wanted)
    == index.equal.keys().count(value => wanted(:equal(value)))
      + index.not_equal.keys().count(value => wanted(:not_equal(value)))
      + index.at_least.entries().count(entry => wanted(:at_least(entry.key)))
      + index.at_most.entries().count(entry => wanted(:at_most(entry.key)))
}

proof fn greatest_goes_last(entries: [sorted.Entry<i128, Users>], last: sorted.Entry<i128, Users>) {
  require every entry in entries { entry.key < last.key }
  claim identical(sorted.with_entry(entries, last), entries + [last])
}
