// A set of conditions, at a bit for each. One event can satisfy every condition that there is, and
// the memory that's kept free for it only goes by the number of filters.
import ./tally { ConditionId }

// Each word is for 64 of the conditions in one slot.
pub type ConditionSet { words: Map<(Size, Size), u64> = Map() }

pub spec fn ConditionSet.has(self, id: ConditionId) -> Bool {
  opaque

  has_bit(@words.get((id.slot, id.position / 64)) else 0, id.position % 64)
}

pub fn ConditionSet.new() -> ConditionSet {
  claim every id: ConditionId { not result.has(id) }

  ConditionSet {}
}

// Returns whether the condition is new.
pub fn ConditionSet.add(edit self, id: ConditionId) -> Bool {
  claim result == not (old self).has(id)
  claim every other: ConditionId { @has(other) == ((old self).has(other) or other == id) }

  edit word = @words.get_or_insert((id.slot, id.position / 64), 0)
  is_new = not has_bit(word, id.position % 64)
  word = with_bit(word, id.position % 64)
  is_new
}

type Bit = Int where 0 <= it < 64

fn has_bit(word: u64, bit: Bit) -> Bool { ((word >> bit) & 1) == 1 }

fn with_bit(word: u64, bit: Bit) -> u64 {
  claim every other: Bit {
    has_bit(result, other) == (has_bit(word, other) or other == bit)
  }

  word | (u64(1) << bit)
}

test "each condition is new just once" {
  var set = ConditionSet.new()
  for is_new in [true, false] {
    for slot in 0..3 {
      for position in 0..200 { expect set.add(ConditionId { slot, position }) == is_new }
    }
  }
}
