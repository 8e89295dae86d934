// Gives each filter a number, which it keeps until it's removed. The lowest free one is used, so
// that an event's counts fit in a short array.
import ./peak { Peak }

pub type Slots {
  pub readonly needed: List<u16> = [],  // By slot, the number of conditions, or 0 if it's free.
  first_free: Size = 0,                 // No slot below this is free.
  peak: Peak = Peak.new(),
}
  claim @first_free <= @needed.size
  claim every slot in 0..@first_free { @needed[slot] > 0 }

pub spec fn Slots.needed_at(self, slot: Size) -> Int { @needed.get(slot) else 0 }

pub fn Slots.new() -> Slots { Slots {} }

// Returns a slot for a filter that has `count` conditions.
pub fn Slots.occupy(edit self, count: u16) -> Size {
  proved require count > 0
  claim (old self).needed_at(result) == 0
  claim every slot: Size {
    @needed_at(slot) == if slot == result { count } else { (old self).needed_at(slot) }
  }

  slot = if @needed[@first_free..].find(0) is some(gap) { @first_free + gap } else { @needed.size }
  if slot < @needed.size { @needed[slot] = count } else { @needed.push(count) }
  @first_free = slot + 1
  slot
}

pub fn Slots.release(edit self, slot: Size) {
  proved require @needed_at(slot) > 0
  claim every other: Size {
    @needed_at(other) == if other == slot { 0 } else { (old self).needed_at(other) }
  }

  @needed[slot] = 0
  @first_free = min(@first_free, slot)
  while @needed.last() == 0 {
    _ = @needed.pop()
    if @peak.is_time_to_shrink(@needed.size) { @needed.shrink_to_fit() }
  }
}
