// An odd step releases a slot, and an even one takes one, for up to two conditions.
type Steps = List<u8> where it.size <= 200

test "the lowest free slot is used, and none is kept past the last" (steps: Steps) {
  var slots = Slots.new(), used = List<Size>()
  for step in steps {
    if step % 2 == 1 and not used.is_empty() {
      slots.release(used.swap_remove(step / 2 % used.size))
    } else {
      var lowest = 0
      while used.has(lowest) { lowest += 1 }
      expect slots.occupy(step % 3) == lowest
      used.push(lowest)
    }

    expect slots.needed.size == (used.max() else -1) + 1
  }
}
