// The simple comparisons that filters make on one path. Each is kept once, with the conditions
// that it satisfies.
import sorted { SortedMap }
import ./budget { Growth }
import ./compact_set { CompactSet }
import ./condition_set { ConditionSet }
import ./filter { Test }
import ./peak { Peak }
import ./summary {
  Summary, all_differ, count_distinct, distinct_are_all, largest, same_values_count_alike, smallest,
}
import ./tally { ConditionId, Tally }
import ./value { Value }

part proofs/path_index

pub type Comparison = equal(Value) | not_equal(Value) | at_least(i128) | at_most(i128)

pub spec fn Comparison.holds(self, values: [Value]) -> Bool {
  match self {
    :equal(other) => values.has(other)
    :not_equal(other) => all_differ(values, other)
    :at_least(bound) => largest(values) is some(rank) and rank >= bound
    :at_most(bound) => smallest(values) is some(rank) and rank <= bound
  }
}

// Only an `in` is broken into several comparisons.
pub spec fn may_share_user(a: Comparison, b: Comparison) -> Bool {
  a == b or (a is :equal(_) and b is :equal(_))
}

pub spec fn Comparison.is_part_of(self, test: Test) -> Bool {
  match test {
    :one_of(choices) => self is :equal(value) and choices.has(value)
    :not_equal(other) => self is :not_equal(value) and value == other
    :above(bound) => self is :at_least(least) and least == bound + 1
    :at_least(bound) => self is :at_least(least) and least == bound
    :below(bound) => self is :at_most(most) and most == bound - 1
    :at_most(bound) => self is :at_most(most) and most == bound
  }
}

// How many tests it takes to settle these comparisons for the values, as README.md counts them.
pub spec fn tests_needed(comparisons: [Comparison], values: [Value]) -> Int {
  opaque

  lookups = if comparisons.any(it => it is :equal(_)) { count_distinct(values) } else { 0 }
  exclusions = comparisons.count(it => it is :not_equal(_))
  if not values.any(value => value is :number(_)) { return lookups + exclusions }

  // Each bound that holds is tested, and so is one that doesn't, if there is one.
  lower = min(
    comparisons.count(it => it is :at_least(_) and it.holds(values)) + 1,
    comparisons.count(it => it is :at_least(_)),
  )
  upper = min(
    comparisons.count(it => it is :at_most(_) and it.holds(values)) + 1,
    comparisons.count(it => it is :at_most(_)),
  )
  lookups + exclusions + lower + upper
}

// The order and the repetition of items change neither what holds nor the count.
pub proof fn only_distinct_values_matter(a: [Value], b: [Value], comparisons: [Comparison]) {
  require every value: Value { a.has(value) == b.has(value) }
  claim every test: Test { test.holds(a) == test.holds(b) }
  claim tests_needed(comparisons, a) == tests_needed(comparisons, b)

  same_values_count_alike(a, b)
  prove every value in a { b.has(value) }
  prove every value in b { a.has(value) }
  prove largest(a) == largest(b) and smallest(a) == smallest(b)
  prove every comparison: Comparison { comparison.holds(a) == comparison.holds(b) }
}

// Breaks a test into comparisons.
pub fn comparisons_of(test: Test) -> List<Comparison> {
  claim every comparison: Comparison { result.has(comparison) == comparison.is_part_of(test) }

  match test {
    :one_of(choices) => choices.map(choice => Comparison.equal(choice))
    :not_equal(other) => [:not_equal(other)]
    :above(bound) => [:at_least(bound + 1)]
    :at_least(bound) => [:at_least(bound)]
    :below(bound) => [:at_most(bound - 1)]
    :at_most(bound) => [:at_most(bound)]
  }
}

// The conditions that one comparison satisfies.
type Users = CompactSet<ConditionId>

pub type PathIndex {
  equal: Map<Value, Users> = Map(),
  not_equal: Map<Value, Users> = Map(),
  at_least: SortedMap<i128, Users> = SortedMap.new(),
  at_most: SortedMap<i128, Users> = SortedMap.new(),
  equal_peak: Peak = Peak.new(),
  not_equal_peak: Peak = Peak.new(),
  at_least_peak: Peak = Peak.new(),
  at_most_peak: Peak = Peak.new(),
}
  claim @at_least.is_valid() and @at_most.is_valid()
  // A comparison goes with its last user, so no event is tested for a filter that has gone.
  claim every _, users in @equal { not users.items.is_empty() }
  claim every _, users in @not_equal { not users.items.is_empty() }
  claim every entry in @at_least.entries() { not entry.value.items.is_empty() }
  claim every entry in @at_most.entries() { not entry.value.items.is_empty() }

// The comparisons that are kept. `comparisons_are_in_use` says which those are.
pub spec fn PathIndex.comparisons(self) -> [Comparison] {
  opaque

  @equal.keys().map(value => Comparison.equal(value))
    + @not_equal.keys().map(value => Comparison.not_equal(value))
    + @at_least.entries().map(entry => Comparison.at_least(entry.key))
    + @at_most.entries().map(entry => Comparison.at_most(entry.key))
}

pub proof fn comparisons_are_in_use(index: PathIndex) {
  claim index.comparisons().all_distinct(comparison => comparison)
  claim every comparison: Comparison {
    index.comparisons().has(comparison) == any user: ConditionId { index.lists(comparison, user) }
  }

  prove every comparison: Comparison {
    index.comparisons().has(comparison) == any user: ConditionId { index.lists(comparison, user) }
  } by {
    kept_when_in_use(index, comparison)
  }
}

pub spec fn PathIndex.lists(self, comparison: Comparison, user: ConditionId) -> Bool {
  match comparison {
    :equal(value) => @equal.get(value) is some(users) and users.items.has(user)
    :not_equal(value) => @not_equal.get(value) is some(users) and users.items.has(user)
    :at_least(bound) => @at_least.get(bound) is some(users) and users.items.has(user)
    :at_most(bound) => @at_most.get(bound) is some(users) and users.items.has(user)
  }
}

pub spec fn PathIndex.satisfies(self, values: [Value], user: ConditionId) -> Bool {
  any comparison: Comparison { @lists(comparison, user) and comparison.holds(values) }
}

pub fn PathIndex.new() -> PathIndex {
  claim every comparison: Comparison {
    every user: ConditionId { not result.lists(comparison, user) }
  }

  PathIndex {}
}

pub fn PathIndex.is_empty(self) -> Bool {
  claim if result {
    every comparison: Comparison {
      every user: ConditionId { not @lists(comparison, user) }
    }
  }

  @equal.is_empty() and @not_equal.is_empty() and @at_least.is_empty() and @at_most.is_empty()
}

// Adds the tables that could double if these comparisons gained users. Those of bounds don't count,
// since they grow a block at a time.
pub fn PathIndex.add_growth(self, comparisons: Set<Comparison>, edit growth: Growth) {
  growth.add_table(:value, @equal.size)
  growth.add_table(:value, @not_equal.size)
  for comparison in comparisons { growth.add_table(:condition, @user_count(comparison)) }
}

fn PathIndex.user_count(self, comparison: Comparison) -> Size {
  users = match comparison {
    :equal(value) => @equal.get(value)
    :not_equal(value) => @not_equal.get(value)
    :at_least(bound) => @at_least.get(bound)
    :at_most(bound) => @at_most.get(bound)
  }

  if users is some(it) { it.items.size } else { 0 }
}

pub fn PathIndex.add_test(edit self, test: Test, id: ConditionId) {
  claim every comparison: Comparison {
    every user: ConditionId {
      @lists(comparison, user)
        == ((old self).lists(comparison, user) or (user == id and comparison.is_part_of(test)))
    }
  }

  parts = comparisons_of(test)
  for at, part in parts {
    invariant every comparison: Comparison {
      every user: ConditionId {
        @lists(comparison, user)
          == ((old self).lists(comparison, user) or (user == id and parts[..at].has(comparison)))
      }
    }

    @add(part, id)
  }
}

pub fn PathIndex.remove_test(edit self, test: Test, id: ConditionId) {
  claim every comparison: Comparison {
    every user: ConditionId {
      @lists(comparison, user)
        == ((old self).lists(comparison, user) and not (user == id and comparison.is_part_of(test)))
    }
  }

  parts = comparisons_of(test)
  for at, part in parts {
    invariant every comparison: Comparison {
      every user: ConditionId {
        @lists(comparison, user)
          == ((old self).lists(comparison, user)
            and not (user == id and parts[..at].has(comparison)))
      }
    }

    @remove(part, id)
  }
}

fn PathIndex.add(edit self, comparison: Comparison, user: ConditionId) {
  claim every c: Comparison {
    every u: ConditionId {
      @lists(c, u) == ((old self).lists(c, u) or (c == comparison and u == user))
    }
  }

  match comparison {
    :equal(value) => @equal.get_or_insert(value, Users.new()).add(user)
    :not_equal(value) => @not_equal.get_or_insert(value, Users.new()).add(user)
    :at_least(bound) => @at_least.get_or_insert(bound, Users.new()).add(user)
    :at_most(bound) => @at_most.get_or_insert(bound, Users.new()).add(user)
  }
}

// A comparison goes when its last user does.
fn PathIndex.remove(edit self, comparison: Comparison, user: ConditionId) {
  claim every c: Comparison {
    every u: ConditionId {
      @lists(c, u) == ((old self).lists(c, u) and not (c == comparison and u == user))
    }
  }

  match comparison {
    :equal(value) => remove_from_values(edit @equal, edit @equal_peak, value, user)
    :not_equal(value) => remove_from_values(edit @not_equal, edit @not_equal_peak, value, user)
    :at_least(bound) => remove_from_bounds(edit @at_least, edit @at_least_peak, bound, user)
    :at_most(bound) => remove_from_bounds(edit @at_most, edit @at_most_peak, bound, user)
  }
}

fn remove_from_values(
  edit values: Map<Value, Users>,
  edit peak: Peak,
  value: Value,
  user: ConditionId,
) {
  claim every v: Value {
    every u: ConditionId {
      (values.get(v) is some(now) and now.items.has(u))
        == ((old values).get(v) is some(was)
          and was.items.has(u)
          and not (v == value and u == user))
    }
  }

  edit users = values.get(value) else return
  users.remove(user)
  if users.items.is_empty() { values.swap_remove(value) }
  if peak.is_time_to_shrink(values.size) { values.shrink_to_fit() }
}

fn remove_from_bounds(
  edit bounds: SortedMap<i128, Users>,
  edit peak: Peak,
  bound: i128,
  user: ConditionId,
) {
  proved require bounds.is_valid()
  claim every b: i128 {
    every u: ConditionId {
      (bounds.get(b) is some(now) and now.items.has(u))
        == ((old bounds).get(b) is some(was)
          and was.items.has(u)
          and not (b == bound and u == user))
    }
  }

  edit users = bounds.get(bound) else return
  users.remove(user)
  if users.items.is_empty() { _ = bounds.remove(bound) }
  prove every b: i128 {
    every u: ConditionId {
      (bounds.get(b) is some(now) and now.items.has(u))
        == ((old bounds).get(b) is some(was)
          and was.items.has(u)
          and not (b == bound and u == user))
    }
  }

  if peak.is_time_to_shrink(bounds.size) { shrink_bounds(edit bounds) }
}

// A SortedMap has no `shrink_to_fit`, and its last block keeps room for hundreds of entries.
fn shrink_bounds(edit bounds: SortedMap<i128, Users>) {
  proved require bounds.is_valid()
  claim bounds.is_valid() and identical(bounds.entries(), (old bounds).entries())

  var rest = replace(edit bounds, SortedMap.new())
  while rest.pop_first() is some(entry) {
    invariant bounds.is_valid() and rest.is_valid()
    invariant identical(bounds.entries() + rest.entries(), (old bounds).entries())

    proof greatest_goes_last(bounds.entries(), entry)
    _ = bounds.put(entry.key, take entry.value)
  }
}

// Counts every condition that the values satisfy. Returns how many comparisons that took.
pub fn PathIndex.count_satisfied(self, values: [Value], edit tally: Tally) -> Int {
  proved require values.size > 0
  proved require every user: ConditionId {
    if @satisfies(values, user) { tally.awaits(user) }
  }

  proved require every a: Comparison {
    every b: Comparison {
      every user: ConditionId {
        if @lists(a, user) and @lists(b, user) and a.holds(values) and b.holds(values) {
          may_share_user(a, b)
        }
      }
    }
  }

  claim tally.needed == (old tally).needed
  claim every user: ConditionId {
    tally.has_counted(user) == ((old tally).has_counted(user) or @satisfies(values, user))
  }

  claim result == tests_needed(@comparisons(), values)

  proof entries_are_listed(self)
  proof bounds_are_apart(self, values)
  proof tests_by_kind(self, values)
  prove every user: ConditionId {
    @satisfies(values, user) == @satisfies_by_kind(values, user)
  } by {
    kinds_are_all(self, values, user)
  }

  // This keeps the searches for the four calls' conditions short.
  prove every user: ConditionId { @kinds_satisfied(values, user) <= 1 } by {
    kinds_are_apart(self, values, user)
  }

  summary = Summary(values)
  var comparisons: Int = @count_equal(summary, edit tally)
  comparisons += @count_not_equal(summary, edit tally)
  if largest(values) is some(rank) { comparisons += @count_at_least(rank, edit tally) }
  if smallest(values) is some(rank) { comparisons += @count_at_most(rank, edit tally) }
  comparisons
}

// One lookup for each distinct value settles every `=` and `in`.
fn PathIndex.count_equal(self, summary: Summary, edit tally: Tally) -> Size {
  spec values = summary.values
  proved require every user: ConditionId {
    if @is_equal(values, user) { tally.awaits(user) }
  }

  claim tally.needed == (old tally).needed
  claim every user: ConditionId {
    tally.has_counted(user) == ((old tally).has_counted(user) or @is_equal(values, user))
  }

  claim result == if @equal.is_empty() { 0 } else { count_distinct(values) }

  if @equal.is_empty() { return 0 }
  proof distinct_are_all(summary)
  if summary.distinct_count() == 1 {
    if @equal.get(summary.distinct_at(0)) is some(users) { tally.count(users.items) }
    return 1
  }

  var counted = ConditionSet.new()
  for at in 0..summary.distinct_count() {
    invariant tally.needed == (old tally).needed
    invariant every user: ConditionId {
      tally.has_counted(user) == ((old tally).has_counted(user) or counted.has(user))
    }

    invariant every user: ConditionId {
      counted.has(user) == any i in 0..at { @lists(:equal(summary.distinct_at(i)), user) }
    }

    users = @equal.get(summary.distinct_at(at)) else continue
    prove every user in users.items { @is_equal(values, user) }
    count_new(users.items, edit counted, edit tally)
  }

  summary.distinct_count()
}

// Several values can satisfy the same `in`, which mustn't make up for another condition.
fn count_new(users: Set<ConditionId>, edit counted: ConditionSet, edit tally: Tally) {
  proved require every user in users { counted.has(user) or tally.awaits(user) }
  claim tally.needed == (old tally).needed
  claim every user: ConditionId {
    counted.has(user) == ((old counted).has(user) or users.has(user))
  }

  claim every user: ConditionId {
    tally.has_counted(user)
      == ((old tally).has_counted(user) or (users.has(user) and not (old counted).has(user)))
  }

  for id in users {
    invariant every user: ConditionId {
      counted.has(user) == ((old counted).has(user) or (users.has(user) and not _rest.has(user)))
    }

    invariant every user: ConditionId {
      tally.has_counted(user)
        == ((old tally).has_counted(user) or (counted.has(user) and not (old counted).has(user)))
    }

    if counted.add(id) { tally.count_one(id) }
  }
}

fn PathIndex.count_not_equal(self, summary: Summary, edit tally: Tally) -> Size {
  spec values = summary.values
  proved require every user: ConditionId {
    if @is_unequal(values, user) { tally.awaits(user) }
  }

  proved require every a, a_users in @not_equal {
    every b, b_users in @not_equal {
      every user in a_users.items {
        if b_users.items.has(user) and all_differ(values, a) and all_differ(values, b) { a == b }
      }
    }
  }

  claim tally.needed == (old tally).needed
  claim every user: ConditionId {
    tally.has_counted(user) == ((old tally).has_counted(user) or @is_unequal(values, user))
  }

  claim result == @not_equal.size

  for other, users in @not_equal {
    invariant every user: ConditionId {
      tally.has_counted(user)
        == ((old tally).has_counted(user) or any done, done_users in @not_equal {
          not _rest.has(done) and all_differ(values, done) and done_users.items.has(user)
        })
    }

    if summary.differs_from(other) { tally.count(users.items) }
  }

  @not_equal.size
}

// Bounds are tried from the loosest, so the first that fails rules out the rest.
fn PathIndex.count_at_least(self, rank: i128, edit tally: Tally) -> Size {
  proved require every user: ConditionId {
    if @is_at_least(rank, user) { tally.awaits(user) }
  }

  proved require every i, a in @at_least.entries() {
    every j, b in @at_least.entries() {
      every user in a.value.items {
        if b.value.items.has(user) and rank >= a.key and rank >= b.key { i == j }
      }
    }
  }

  claim tally.needed == (old tally).needed
  claim every user: ConditionId {
    tally.has_counted(user) == ((old tally).has_counted(user) or @is_at_least(rank, user))
  }

  claim result == @lower_bounds_tried(rank)

  var comparisons: Size = 0
  for entry in @at_least.iter() {
    invariant every i in 0..comparisons { rank >= @at_least.entries()[i].key }
    invariant comparisons <= @at_least.size
      and identical(_rest.remaining(), @at_least.entries()[comparisons..])
    invariant every user: ConditionId {
      tally.has_counted(user)
        == ((old tally).has_counted(user)
          or any i in 0..comparisons { @at_least.entries()[i].value.items.has(user) })
    }

    // This step spares the claim on the result a long search.
    proof lower_bounds_stop(self, rank, comparisons)
    comparisons += 1
    if rank < entry.key { break }
    tally.count(entry.value.items)
  }

  comparisons
}

fn PathIndex.count_at_most(self, rank: i128, edit tally: Tally) -> Size {
  proved require every user: ConditionId {
    if @is_at_most(rank, user) { tally.awaits(user) }
  }

  proved require every i, a in @at_most.entries() {
    every j, b in @at_most.entries() {
      every user in a.value.items {
        if b.value.items.has(user) and rank <= a.key and rank <= b.key { i == j }
      }
    }
  }

  claim tally.needed == (old tally).needed
  claim every user: ConditionId {
    tally.has_counted(user) == ((old tally).has_counted(user) or @is_at_most(rank, user))
  }

  claim result == @upper_bounds_tried(rank)

  var comparisons: Size = 0
  for entry in @at_most.iter().descending() {
    invariant comparisons <= @at_most.size
      and _rest.is_reversed()
      and identical(_rest.entries(), @at_most.entries()[..@at_most.size - comparisons])
    invariant every i in @at_most.size - comparisons..@at_most.size {
      rank <= @at_most.entries()[i].key
    }

    invariant every user: ConditionId {
      tally.has_counted(user)
        == ((old tally).has_counted(user) or any i in @at_most.size - comparisons..@at_most.size {
          @at_most.entries()[i].value.items.has(user)
        })
    }

    comparisons += 1
    if rank > entry.key { break }
    tally.count(entry.value.items)
  }

  comparisons
}
