// The filters that one client has, and the limits on them.
import ./peak { Peak }
import ./refusal { Refusal }

const max_filters = 10_000
const max_total_size = 2 << 20

// A filter's size is the number of bytes that it was written in.
pub type Quota {
  pub readonly sizes: Map<Text, Size> = Map(),
  total_size: Int = 0,
  peak: Peak = Peak.new(),
}
  claim @total_size == @sizes.values().sum()
  claim @sizes.size <= max_filters and @total_size <= max_total_size

pub fn Quota.new() -> Quota { Quota {} }

// True if the client would be within the limits that README.md gives, once it had this filter.
pub spec fn Quota.allows(self, name: Str, size: Size) -> Bool {
  (@sizes.has(name) or @sizes.size < 10_000)
    and @sizes.values().sum() - (@sizes.get(name) else 0) + size <= 2 * 1024 * 1024
}

// True if this name now has `size`, and every other name has what it had before.
pub spec fn Quota.has_changed_only(self, before: Quota, name: Str, size: Size?) -> Bool {
  @sizes.get(name) == size and every other: Text {
    other == name or @sizes.get(other) == before.sizes.get(other)
  }
}

// Makes room for a filter, in place of any with the same name. Returns whether there was one.
pub fn Quota.reserve(edit self, name: Str, size: Size) -> Bool fails Refusal {
  claim succeeds == (old self).allows(name, size)
  claim if fails { identical(self, old self) }
  claim if succeeds {
    result == (old @sizes).has(name) and @has_changed_only(old self, name, size)
  }

  replaced = @sizes.get(name)
  if replaced is none and @sizes.size >= max_filters {
    fail Refusal { code: :over_quota, detail: "a connection can have {max_filters} filters" }
  }

  others_size = @total_size - (replaced else 0)
  if others_size + size > max_total_size {
    fail Refusal {
      code: :over_quota,
      detail: "a connection's filters can have {max_total_size} bytes in all",
    }
  }

  @total_size = others_size + size
  @sizes.put(name, size) is not none
}

// Returns whether there was such a filter.
pub fn Quota.release(edit self, name: Str) -> Bool {
  claim result == (old @sizes).has(name) and @has_changed_only(old self, name, none)
  claim if not result { identical(self, old self) }

  size = @sizes.swap_remove(name) else return false
  @total_size -= size
  if @peak.is_time_to_shrink(@sizes.size) { @sizes.shrink_to_fit() }
  true
}
