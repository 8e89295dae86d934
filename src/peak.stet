// A map or a set keeps the memory of its greatest size. So each one that filters can fill has a
// Peak beside it, which says when to give that memory back.

// A table that has never been larger than this keeps its memory.
const small_table = 4

// About the most entries that a table has had since it was last shrunk.
pub type Peak { size: Size = 0 }

pub fn Peak.new() -> Peak { Peak {} }

// Call this after each removal, with the size that's left. It's only true once half of the entries
// have gone, so the removals pay for the shrinking.
pub fn Peak.is_time_to_shrink(edit self, size: Size) -> Bool {
  @size = max(@size, size)
  if @size < small_table or size > @size / 2 { return false }
  @size = size
  true
}

test "a table is shrunk each time that it halves" {
  var peak = Peak.new(), shrunk_at = List<Int>()
  for size in reverse 0..=100 {
    if peak.is_time_to_shrink(size) { shrunk_at.push(size) }
  }

  expect shrunk_at == [50, 25, 12, 6, 3]
}

test "a table that loses an entry and gains one isn't shrunk again and again" (size: Size) {
  var peak = Peak.new()
  for _ in 0..10 { expect not peak.is_time_to_shrink(size) }
}
