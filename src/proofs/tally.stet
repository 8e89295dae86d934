// How the number of a slot's uncounted conditions changes.
part of tally

// Returns how many of a slot's first `count` conditions haven't been counted.
spec fn uncounted(counted: SpecSet<(Int, Int)>, slot: Int, count: Int) -> Int {
  claim result >= 0
  claim (result == 0) == every position in 0..count { counted.has((slot, position)) }
  claim if counted.is_empty() and count >= 0 { result == count }

  if count <= 0 { return 0 }
  uncounted(counted, slot, count - 1) + Int(not counted.has((slot, count - 1)))
}

proof fn counting_one(counted: SpecSet<(Int, Int)>, id: ConditionId, slot: Int, count: Int) {
  require not counted.has((id.slot, id.position))
  claim uncounted(counted.with_key((id.slot, id.position)), slot, count)
    == uncounted(counted, slot, count) - Int(slot == id.slot and id.position < count)
}
