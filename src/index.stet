// Finds the filters that a record matches, without checking each in turn.
//
// Every filter is broken into simple comparisons, which are indexed by field. A record's values
// find the comparisons that they satisfy, and each of those counts toward the filters that use it.
// A filter matches when all of its conditions have been counted.
import ./field_index { Comparison, parts_stand_for_test, tests_needed }
import ./filter { Filter }
import ./peak { Peak }
import ./postings { Postings, comparisons_are_listed, has_part }
import ./tally { ConditionId, Tally, matched_when_all_counted }
import ./value { Fields }

part proofs/index

// Roughly the bytes that an entry takes in the table of filters.
const slot_size = 80

pub type ClientId = Size

// Each client chooses the names of its own filters.
pub data FilterId { client: ClientId, name: Text }

// A filter's slot is its position in `filters`. The slots have no gaps, so that an event's counts
// fit in a short array.
pub type Index {
  pub readonly filters: Map<FilterId, Filter> = Map(),
  needed: List<u16> = [],  // By slot, the number of conditions.
  postings: Postings = Postings.new(),
  peak: Peak = Peak.new(),
}
  claim @needed.size == @filters.size
  claim every slot, count in @needed { count == @filters.value_at(slot).conditions.size }
  // The postings have the comparisons of the filters that are here now, and no others.
  claim every name: Text {
    every comparison: Comparison {
      every user: ConditionId {
        @postings.lists(name, comparison, user)
          == (user.slot < @filters.size
            and has_part(@filters.value_at(user.slot), user.position, name, comparison))
      }
    }
  }

// The comparisons that are kept for a field.
pub spec fn Index.comparisons_on(self, name: Str) -> [Comparison] { @postings.comparisons_on(name) }

// They're the ones that today's filters make on it, and each is there once however many share it.
pub proof fn comparisons_are_shared(index: Index, name: Text) {
  claim index.comparisons_on(name).all_distinct(comparison => comparison)
  claim every comparison: Comparison {
    index.comparisons_on(name).has(comparison) == index.makes(name, comparison)
  } by {
    listed_when_made(index, name, comparison)
  }
}

// True if some filter makes this comparison on this field.
pub spec fn Index.makes(self, name: Text, comparison: Comparison) -> Bool {
  any slot in 0..@filters.size {
    any position in 0..@filters.value_at(slot).conditions.size {
      has_part(@filters.value_at(slot), position, name, comparison)
    }
  }
}

// How many tests the record's values need, in all.
pub spec fn Index.tests_for(self, record: Fields) -> Int {
  record.entry_list().sum(field => tests_needed(@comparisons_on(field.key), field.value))
}

spec fn Index.slot_of(self, id: FilterId) -> Int? { @filters.position(id) }

// A filter that changed its slot would have to be indexed again, at another filter's expense.
spec fn Index.has_same_slots_except(self, before: Index, id: FilterId) -> Bool {
  every other: FilterId { other == id or @slot_of(other) == before.slot_of(other) }
}

pub data Found { matches: List<FilterId>, comparisons: Int }

pub fn Index.new() -> Index {
  claim result.filters.is_empty()

  Index {}
}

// The most memory that putting this filter could take, besides its own. A table that's full
// doubles, and one filter can do that to every table that it's added to.
pub fn Index.growth_for(self, filter: Filter) -> Int {
  @postings.growth_for(filter).saturating_add(@filters.size * slot_size)
}

// Adds a filter, in place of any that has the same id.
pub fn Index.put(edit self, id: FilterId, take filter: Filter) {
  claim identical(@filters.get(id), some(old filter))
  claim every other: FilterId {
    other == id or identical(@filters.get(other), (old @filters).get(other))
  }

  claim @has_same_slots_except(old self, id)

  @remove(id)
  @postings.add_filter(@filters.size, filter)
  @needed.push(u16(filter.conditions.size))
  @filters.put(id, filter)
}

pub fn Index.remove(edit self, id: FilterId) {
  claim not @filters.has(id)
  claim every other: FilterId {
    other == id or identical(@filters.get(other), (old @filters).get(other))
  }

  claim @has_same_slots_except(old self, id)

  slot = @filters.position(id) else return
  @postings.remove_filter(slot, @filters.value_at(slot))

  // The last filter moves into the gap.
  last = @filters.size - 1
  if slot != last {
    @postings.remove_filter(last, @filters.value_at(last))
    @postings.add_filter(slot, @filters.value_at(last))
  }

  @filters.swap_remove(id)
  _ = @needed.swap_remove(slot)
  if @peak.is_time_to_shrink(@filters.size) {
    @filters.shrink_to_fit()
    @needed.shrink_to_fit()
  }
}

// Returns the filters that match, in no particular order.
pub fn Index.find(self, record: Fields) -> Found {
  // These are exactly the filters that checking each in turn would pick, and none is there twice.
  claim every id: FilterId {
    result.matches.has(id) == (@filters.get(id) is some(filter) and filter.matches(record))
  }

  claim result.matches.all_distinct(id => id)
  claim result.comparisons == @tests_for(record)

  proof conditions_are_hit_once(self, record)
  prove every user: ConditionId { @postings.satisfies(record, user) == @holds(record, user) } by {
    hit_when_it_holds(self, record, user)
  }

  var tally = Tally.new(@needed)
  comparisons = @postings.count_satisfied(record, edit tally)
  prove every slot in 0..@filters.size {
    tally.matched.has(slot) == @filters.value_at(slot).matches(record)
  } by {
    matched_when_it_matches(self, record, tally, slot)
  }

  Found { matches: tally.matched.map(slot => @filters.key_at(slot)), comparisons }
}
