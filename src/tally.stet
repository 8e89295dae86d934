// Counts, for one event, how many of each filter's conditions are satisfied.

part proofs/tally

// One condition of one filter: the filter's slot in the index, and its place in `compared`.
pub data ConditionId { slot: Size, position: Size }

pub type Tally {
  remaining: List<u16>,                   // By slot, the conditions that haven't been counted.
  pub readonly matched: List<Size> = [],  // The slots that have none remaining.
  pub readonly needed: ProofOnly<List<u16>>,
  counted: ProofOnly<SpecSet<(Int, Int)>>,
}
  claim @remaining.size == @needed.size
  claim every slot, left in @remaining { left == uncounted(@counted, slot, @needed[slot]) }
  claim every slot, left in @remaining { @matched.has(slot) == (left == 0 and @needed[slot] > 0) }
  claim every slot in @matched { slot < @remaining.size }
  claim @matched.all_distinct(slot => slot)

pub spec fn Tally.has_counted(self, id: ConditionId) -> Bool {
  @counted.has((id.slot, id.position))
}

// True if the condition exists, and hasn't been counted.
pub spec fn Tally.awaits(self, id: ConditionId) -> Bool {
  id.slot < @needed.size and id.position < @needed[id.slot] and not @has_counted(id)
}

// `needed` has the number of conditions in each slot's filter. A slot that needs 0 is never
// matched.
pub fn Tally.new(needed: [u16]) -> Tally {
  claim result.needed == needed
  claim every id: ConditionId { not result.has_counted(id) }

  Tally {
    remaining: copy needed,
    needed: proof_only(needed),
    counted: proof_only(SpecSet<(Int, Int)>()),
  }
}

pub fn Tally.into_matched(take self) -> List<Size> { take @matched }

// Counts these conditions as satisfied.
pub fn Tally.count(edit self, conditions: Set<ConditionId>) {
  proved require every id in conditions { @awaits(id) }
  claim @needed == old @needed
  claim every id: ConditionId {
    @has_counted(id) == ((old self).has_counted(id) or conditions.has(id))
  }

  for condition in conditions { @count_one(condition) }
}

pub fn Tally.count_one(edit self, id: ConditionId) {
  proved require @awaits(id)
  claim @needed == old @needed
  claim every other: ConditionId {
    @has_counted(other) == ((old self).has_counted(other) or other == id)
  }

  prove every slot, count in @needed {
    uncounted(@counted.with_key((id.slot, id.position)), slot, count)
      == uncounted(@counted, slot, count) - Int(slot == id.slot)
  } by {
    counting_one(@counted, id, slot, count)
  }

  @counted = proof_only(@counted.with_key((id.slot, id.position)))
  @remaining[id.slot] -= 1
  if @remaining[id.slot] == 0 { @matched.push(id.slot) }
}

// A slot that has conditions is matched exactly when all of its conditions have been counted.
pub proof fn matched_when_all_counted(tally: Tally, slot: Size) {
  require slot < tally.needed.size, tally.needed[slot] > 0
  claim tally.matched.has(slot)
    == every position in 0..tally.needed[slot] { tally.has_counted(ConditionId { slot, position }) }
}
