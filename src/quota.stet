// The filters that one client has, and the limits on them.
import ./refusal { Refusal }

const max_filters = 10_000
const max_total_size = 2 << 20

// A filter's size is the number of bytes that it was written in.
pub type Quota { pub readonly sizes: Map<Text, Size> = Map(), total_size: Int = 0 }
  claim @total_size == @sizes.values().sum()
  claim @sizes.size <= max_filters and @total_size <= max_total_size

pub fn Quota.new() -> Quota { Quota {} }

// Makes room for a filter, in place of any with the same name. Returns whether there was one.
pub fn Quota.reserve(edit self, name: Str, size: Size) -> Bool fails Refusal {
  claim if fails { identical(self, old self) }
  claim if succeeds { result == (old @sizes).has(name) }
  claim if succeeds {
    every other: Text {
      @sizes.has(other) == ((old @sizes).has(other) or other == name)
    }
  }

  replaced = @sizes.get(name)
  if replaced is none and @sizes.size >= max_filters {
    fail Refusal { code: :over_quota, detail: "a connection can have {max_filters} filters" }
  }

  others_size = @total_size - (replaced else 0)
  if others_size + size > max_total_size {
    fail Refusal {
      code: :over_quota,
      detail: "a connection's filters can have {max_total_size} bytes in all",
    }
  }

  @total_size = others_size + size
  @sizes.put(name, size) is not none
}

// Returns whether there was such a filter.
pub fn Quota.release(edit self, name: Str) -> Bool {
  size = @sizes.swap_remove(name) else return false
  @total_size -= size
  true
}
