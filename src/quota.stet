// The filters that one client has, and the limits on them.
import ./peak { Peak }
import ./refusal { Refusal }

const max_filters = 10_000
const max_total_size = 2 << 20
const max_total_values = 100_000

// The bytes and the values that a filter was written with. Repeats and bounds count as values.
pub data Cost { size: Size, value_count: Size }

pub type Quota {
  pub readonly costs: Map<Text, Cost> = Map(),
  total_size: Int = 0,
  total_values: Int = 0,
  peak: Peak = Peak.new(),
}
  claim @total_size == @costs.values().sum(cost => cost.size)
  claim @total_values == @costs.values().sum(cost => cost.value_count)
  claim @costs.size <= max_filters
    and @total_size <= max_total_size
    and @total_values <= max_total_values

pub fn Quota.new() -> Quota { Quota {} }

// True if the client would be within the limits that README.md gives, once it had this filter.
pub spec fn Quota.allows(self, name: Str, cost: Cost) -> Bool {
  freed = @costs.get(name) else Cost { size: 0, value_count: 0 }
  (@costs.has(name) or @costs.size < 10_000)
    and @costs.values().sum(it => it.size) - freed.size + cost.size <= 2 * 1024 * 1024
    and @costs.values().sum(it => it.value_count) - freed.value_count + cost.value_count <= 100_000
}

// True if this name now has `cost`, and every other name has what it had before.
pub spec fn Quota.has_changed_only(self, before: Quota, name: Str, cost: Cost?) -> Bool {
  @costs.get(name) == cost and every other: Text {
    other == name or @costs.get(other) == before.costs.get(other)
  }
}

// Counts a filter toward the quota, in place of any with its name. Returns whether there was one.
pub fn Quota.charge(edit self, name: Str, cost: Cost) -> Bool fails Refusal {
  claim succeeds == (old self).allows(name, cost)
  claim if fails { identical(self, old self) }
  claim if succeeds {
    result == (old @costs).has(name) and @has_changed_only(old self, name, cost)
  }

  replaced = @costs.get(name)
  if replaced is none and @costs.size >= max_filters {
    fail Refusal { code: :over_quota, detail: "a connection can have {max_filters} filters" }
  }

  total_size = @total_size - (replaced?.size else 0) + cost.size
  if total_size > max_total_size {
    fail Refusal {
      code: :over_quota,
      detail: "a connection's filters can have {max_total_size} bytes in all",
    }
  }

  total_values = @total_values - (replaced?.value_count else 0) + cost.value_count
  if total_values > max_total_values {
    fail Refusal {
      code: :over_quota,
      detail: "a connection's filters can have {max_total_values} values in all",
    }
  }

  @total_size = total_size
  @total_values = total_values
  @costs.put(name, cost) is not none
}

// Returns whether there was such a filter.
pub fn Quota.release(edit self, name: Str) -> Bool {
  claim result == (old @costs).has(name) and @has_changed_only(old self, name, none)
  claim if not result { identical(self, old self) }

  cost = @costs.swap_remove(name) else return false
  @total_size -= cost.size
  @total_values -= cost.value_count
  if @peak.is_time_to_shrink(@costs.size) { @costs.shrink_to_fit() }
  true
}
