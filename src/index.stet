// Finds the filters that a record matches, without checking each in turn.
//
// Every filter is broken into simple comparisons, which are indexed by field. A record's values
// find the comparisons that they satisfy, and each of those counts toward the filters that use it.
// A filter matches when all of its conditions have been counted.
import ./filter { Filter }
import ./postings { Postings }
import ./tally { Tally }
import ./value { Fields }

pub type ClientId = Size

// Each client chooses the names of its own filters.
pub data FilterId { client: ClientId, name: Text }

// A filter's slot is its position in `filters`. The slots have no gaps, so that an event's counts
// fit in a short array.
pub type Index {
  pub readonly filters: Map<FilterId, Filter> = Map(),
  needed: List<u16> = [],  // By slot, the number of conditions.
  postings: Postings = Postings.new(),
}

pub data Found { matches: List<FilterId>, comparisons: Int }

pub fn Index.new() -> Index { Index {} }

// Returns the number of distinct comparisons that the filters make.
pub fn Index.comparison_count(self) -> Int { @postings.size() }

// Adds a filter, in place of any that has the same id.
pub fn Index.put(edit self, id: FilterId, take filter: Filter) {
  @remove(id)
  @postings.add_filter(@filters.size, filter)
  @needed.push(u16(filter.conditions.size))
  @filters.put(id, filter)
}

pub fn Index.remove(edit self, id: FilterId) {
  slot = @filters.position(id) else return
  @postings.remove_filter(slot, @filters.value_at(slot))

  // The last filter moves into the gap.
  last = @filters.size - 1
  if slot != last {
    @postings.remove_filter(last, @filters.value_at(last))
    @postings.add_filter(slot, @filters.value_at(last))
  }

  @filters.swap_remove(id)
  _ = @needed.swap_remove(slot)
}

// Returns the filters that match, in no particular order.
pub fn Index.find(self, record: Fields) -> Found {
  var tally = Tally.new(@needed)
  comparisons = @postings.count_satisfied(record, edit tally)
  Found { matches: tally.matched.map(slot => @filters.key_at(slot)), comparisons }
}
