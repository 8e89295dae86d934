// Counts, for one event, how many of each filter's conditions are satisfied.

// One condition of one filter: the filter's slot in the index, and its own place in the filter.
pub data ConditionId { slot: Size, position: Size }

pub type Tally {
  remaining: List<u16>,                   // By slot, the conditions that haven't been counted.
  pub readonly matched: List<Size> = [],  // The slots that have none remaining.
}

// `needed` has the number of conditions in each slot's filter.
pub fn Tally.new(needed: [u16]) -> Tally { Tally { remaining: copy needed } }

// Counts these conditions as satisfied. No condition may be counted twice.
pub fn Tally.count(edit self, conditions: Set<ConditionId>) {
  for condition in conditions {
    @remaining[condition.slot] -= 1
    if @remaining[condition.slot] == 0 { @matched.push(condition.slot) }
  }
}
