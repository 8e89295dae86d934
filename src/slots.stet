// Gives each filter a number, which it keeps until it's removed. The lowest free one is used, so
// that an event's counts fit in a short array.
import ./peak { Peak }

// No filter has this many conditions.
const free = u16.max_value()

pub type Slots {
  pub readonly needed: List<u16> = [],  // By slot, the conditions to count, or `free`.
  first_free: Size = 0,                 // No slot below this is free.
  peak: Peak = Peak.new(),
}
  claim @first_free <= @needed.size
  claim every slot in 0..@first_free { @needed[slot] != free }

// Returns none if the slot is free.
pub spec fn Slots.needed_at(self, slot: Size) -> Int? {
  if @needed.get(slot) is some(count) and count != free { Int(count) } else { none }
}

pub fn Slots.new() -> Slots { Slots {} }

// Returns a slot for a filter that has `count` conditions in `compared`.
pub fn Slots.occupy(edit self, count: u16) -> Size {
  proved require count != free
  claim (old self).needed_at(result) is none
  claim every slot: Size {
    @needed_at(slot) == if slot == result { some(Int(count)) } else { (old self).needed_at(slot) }
  }

  slot = if @needed[@first_free..].find(free) is some(gap) {
    @first_free + gap
  } else {
    @needed.size
  }

  if slot < @needed.size { @needed[slot] = count } else { @needed.push(count) }
  @first_free = slot + 1
  slot
}

pub fn Slots.release(edit self, slot: Size) {
  proved require @needed_at(slot) is not none
  claim every other: Size {
    @needed_at(other) == if other == slot { none } else { (old self).needed_at(other) }
  }

  @needed[slot] = free
  @first_free = min(@first_free, slot)
  while @needed.last() == free {
    _ = @needed.pop()
    if @peak.is_time_to_shrink(@needed.size) { @needed.shrink_to_fit() }
  }
}
