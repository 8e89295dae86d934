// Finds a place that a filter needs to be two of a value, an object and a list.
//
// A place is the start of a path, up to a mark or the end. What comes next says what the place has
// to be. Inside a list nothing can clash, since each path can have an item of its own.
import ./filter { Filter }
import ./path { Path, is_mark, items_mark }

// True if the path's first `size` bytes are a place that's outside any list.
pub spec fn is_single_place(path: [u8], size: Int) -> Bool {
  0 <= size <= path.size
    and (size == path.size or is_mark(path[size]))
    and every at in 0..size { path[at] != items_mark }
}

// True if both paths pass through this place, and need it to be different things.
pub spec fn clash_at(place: [u8], a: [u8], b: [u8]) -> Bool {
  is_single_place(a, place.size)
    and is_single_place(b, place.size)
    and a[..place.size] == place
    and b[..place.size] == place
    and a.get(place.size) != b.get(place.size)
}

pub fn find_clash(filter: Filter) -> Path? {
  var next_marks = Map<[u8], u8?>()
  for condition in filter.conditions {
    bytes = condition.path.bytes
    for size in 0..=bytes.find_or_end(items_mark) {
      next = bytes.get(size)
      if next is some(byte) and not is_mark(byte) { continue }
      if next_marks.get_or_insert(bytes[..size], next) != next { return condition.path.start(size) }
    }
  }

  none
}
