// A set that gives its memory back as its items go.
import ./peak { Peak }

pub type CompactSet<T: Key + Plain> { pub readonly items: Set<T> = Set(), peak: Peak = Peak.new() }

pub fn CompactSet.new() -> CompactSet<T> { CompactSet {} }

pub fn CompactSet.add(edit self, item: T) { @items.put(item) }

pub fn CompactSet.remove(edit self, item: T) {
  @items.swap_remove(item)
  if @peak.is_time_to_shrink(@items.size) { @items.shrink_to_fit() }
}
