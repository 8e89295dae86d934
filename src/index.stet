// Finds the filters that a record matches, without checking each in turn.
//
// Every filter is broken into simple comparisons, which are indexed by path. A record's values
// find the comparisons that they satisfy, and each of those counts toward the filters that use it.
// A filter matches when all of its `compared` conditions have been counted, unless the record has a
// value at a path that it needs to be missing.
import ./absences { Absences }
import ./budget { Growth }
import ./compact_set { CompactSet }
import ./path_index { Comparison, parts_stand_for_test, tests_needed }
import ./filter { Filter }
import ./path { Path }
import ./peak { Peak }
import ./postings { Postings, comparisons_are_listed, has_part }
import ./slots { Slots }
import ./tally { ConditionId, Tally, matched_when_all_counted }
import ./value { PathValues }

part proofs/index

pub type ClientId = Size

// Each client chooses the names of its own filters.
pub data FilterId { client: ClientId, name: Text }

pub type Index {
  pub readonly filters: Map<FilterId, Filter> = Map(),
  filter_slots: Set<Size> = Set(),  // Each filter's slot, in the same order as `filters`.
  slots: Slots = Slots.new(),
  postings: Postings = Postings.new(),
  absences: Absences = Absences.new(),
  // The filters whose conditions are all `is missing`.
  only_missing: CompactSet<Size> = CompactSet.new(),
  peak: Peak = Peak.new(),
}
  claim @filter_slots.size == @filters.size
  claim every slot: Size {
    @slots.needed_at(slot)
      == if @filter_slots.position(slot) is some(at) {
        some(Int(@filters.value_at(at).compared.size))
      } else {
        none
      }
  }
  // The postings have the comparisons of the filters that are here now, and no others.
  claim every path: Path {
    every comparison: Comparison {
      every user: ConditionId {
        @postings.lists(path, comparison, user)
          == (@filter_slots.position(user.slot) is some(at)
            and has_part(@filters.value_at(at), user.position, path, comparison))
      }
    }
  }
  claim every path: Path {
    every slot: Size {
      @absences.lists(path, slot)
        == (@filter_slots.position(slot) is some(at) and @filters.value_at(at).missing.has(path))
    }
  }
  claim every slot: Size {
    @only_missing.items.has(slot) == (@slots.needed_at(slot) == 0)
  }

// The comparisons that are kept for a path.
pub spec fn Index.comparisons_on(self, path: Path) -> [Comparison] {
  @postings.comparisons_on(path)
}

// They're the ones that today's filters make on it, and each is there once however many share it.
pub proof fn comparisons_are_shared(index: Index, path: Path) {
  claim index.comparisons_on(path).all_distinct(comparison => comparison)
  claim every comparison: Comparison {
    index.comparisons_on(path).has(comparison) == index.makes(path, comparison)
  } by {
    listed_when_made(index, path, comparison)
  }
}

// True if some filter makes this comparison on this path.
pub spec fn Index.makes(self, path: Path, comparison: Comparison) -> Bool {
  any at in 0..@filters.size {
    any position in 0..@filters.value_at(at).compared.size {
      has_part(@filters.value_at(at), position, path, comparison)
    }
  }
}

// How many tests the record's values need, in all.
pub spec fn Index.tests_for(self, record: PathValues) -> Int {
  record.entry_list().sum(entry => tests_needed(@comparisons_on(entry.key), entry.value))
}

spec fn Index.has_path(self, path: Path) -> Bool {
  @postings.paths.entries.has(path) or @absences.paths.entries.has(path)
}

spec fn Index.slot_of(self, id: FilterId) -> Size? {
  @filter_slots.key_at(try @filters.position(id))
}

// A filter that changed its slot would have to be indexed again, at another filter's expense.
spec fn Index.has_same_slots_except(self, before: Index, id: FilterId) -> Bool {
  every other: FilterId { other == id or @slot_of(other) == before.slot_of(other) }
}

pub data Found { matches: List<FilterId>, comparisons: Int }

pub fn Index.new() -> Index {
  claim result.filters.is_empty()

  Index {}
}

// Returns the index's own copy of this path, if a filter compares it or needs it to be missing.
pub fn Index.find_path(self, path: Path) -> read Path? {
  from self
  claim if result is some(found) { found == path }
  claim (result is not none) == @has_path(path)
  claim every comparison: Comparison {
    if @makes(path, comparison) { result is not none }
  } by {
    listed_when_made(self, path, comparison)
  }

  // A path that wasn't read would pass for missing.
  claim every _, filter in @filters {
    if filter.missing.has(path) { result is not none }
  }

  @postings.paths.find_path(path) else @absences.paths.find_path(path)
}

// True if a filter's path goes inside the record's top-level member of this name.
pub fn Index.looks_inside(self, name: [u8]) -> Bool {
  claim every path: Path {
    if @has_path(path) and path.outer_name() == name { result }
  }

  @postings.paths.looks_inside(name) or @absences.paths.looks_inside(name)
}

// The most memory that putting this filter could take, besides its own.
pub fn Index.growth_for(self, filter: Filter) -> Growth {
  var growth = Growth.new()
  growth.add_table(:filter, @filters.size)
  if filter.compared.is_empty() {
    growth.add_table(:slot, @only_missing.items.size)
  } else {
    @postings.add_growth(filter, edit growth)
  }

  @absences.add_growth(filter.missing, edit growth)
  growth
}

// Adds a filter, in place of any that has the same id.
pub fn Index.put(edit self, id: FilterId, take filter: Filter) {
  claim identical(@filters.get(id), some(old filter))
  claim every other: FilterId {
    other == id or identical(@filters.get(other), (old @filters).get(other))
  }

  claim @has_same_slots_except(old self, id)

  @remove(id)
  slot = @slots.occupy(u16(filter.compared.size))
  @postings.add_filter(slot, filter)
  @absences.add_filter(slot, filter.missing)
  if filter.compared.is_empty() { @only_missing.add(slot) }
  @filter_slots.put(slot)
  @filters.put(id, filter)
}

pub fn Index.remove(edit self, id: FilterId) {
  claim not @filters.has(id)
  claim every other: FilterId {
    other == id or identical(@filters.get(other), (old @filters).get(other))
  }

  claim @has_same_slots_except(old self, id)

  at = @filters.position(id) else return
  slot = @filter_slots.key_at(at)
  @postings.remove_filter(slot, @filters.value_at(at))
  @absences.remove_filter(slot, @filters.value_at(at).missing)
  @only_missing.remove(slot)
  @slots.release(slot)
  @filters.swap_remove(id)
  @filter_slots.swap_remove(slot)
  if @peak.is_time_to_shrink(@filters.size) {
    @filters.shrink_to_fit()
    @filter_slots.shrink_to_fit()
  }
}

// Returns the filters that match, in no particular order.
pub fn Index.find(self, record: PathValues) -> Found {
  // These are exactly the filters that checking each in turn would pick, and none is there twice.
  claim every id: FilterId {
    result.matches.has(id) == (@filters.get(id) is some(filter) and filter.matches(record))
  }

  claim result.matches.all_distinct(id => id)
  claim result.comparisons == @tests_for(record)

  proof conditions_are_hit_once(self, record)
  prove every user: ConditionId { @postings.satisfies(record, user) == @holds(record, user) } by {
    hit_when_it_holds(self, record, user)
  }

  var tally = Tally.new(@slots.needed)
  comparisons = @postings.count_satisfied(record, edit tally)
  spec counted = tally
  var matched = tally.into_matched()
  matched.append(@only_missing.items.keys())
  @absences.rule_out(record, edit matched)
  prove every slot: Size { matched.has(slot) == @is_match(record, slot) } by {
    matched_when_it_matches(self, record, counted, slot)
  }

  matches = matched.map(slot => @owner_of(slot))
  prove every at in 0..@filters.size {
    if matched.has(@filter_slots.key_at(at)) { matches.has(@filters.key_at(at)) }
  }

  Found { matches, comparisons }
}

fn Index.owner_of(self, slot: Size) -> FilterId {
  proved require @filter_slots.has(slot)

  @filters.key_at(@filter_slots.position(slot) else panic("the slot is in use"))
}
