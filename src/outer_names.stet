// The top-level members of a record that some paths go inside. No other member's contents have to
// be read.
import ./path { Path }
import ./peak { Peak }

pub type OuterNames { counts: Map<List<u8>, Size> = Map(), peak: Peak = Peak.new() }

// How many of the paths go inside the member of this name.
pub spec fn OuterNames.count_of(self, name: List<u8>) -> Int { @counts.get(name) else 0 }

pub fn OuterNames.new() -> OuterNames { OuterNames {} }

pub fn OuterNames.is_empty(self) -> Bool { @counts.is_empty() }

pub fn OuterNames.has(self, name: [u8]) -> Bool { @counts.has(name) }

pub fn OuterNames.size(self) -> Size { @counts.size }

pub fn OuterNames.add(edit self, path: Path) {
  claim every name: List<u8> {
    @count_of(name) == (old self).count_of(name) + Int(path.outer_name() == name)
  }

  if path.outer_name() is some(outer) { @counts.get_or_insert(outer, 0) += 1 }
}

pub fn OuterNames.remove(edit self, path: Path) {
  proved require if path.outer_name() is some(name) { @count_of(name) > 0 }
  claim every name: List<u8> {
    @count_of(name) == (old self).count_of(name) - Int(path.outer_name() == name)
  }

  outer = path.outer_name() else return
  @counts[outer] -= 1
  if @counts[outer] == 0 { @counts.swap_remove(outer) }
  if @peak.is_time_to_shrink(@counts.size) { @counts.shrink_to_fit() }
}
