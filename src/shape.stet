// Finds a place that a filter needs to be two of a value, an object and a list.
//
// A place is the start of a path, up to a mark or the end. What comes next says what the place has
// to be. Inside a list nothing can clash, since each path can have an item of its own.
import ./filter { Filter }
import ./path { Path, is_mark, items_mark }

// True if the path's first `size` bytes are a place that's outside any list.
pub spec fn is_single_place(path: [u8], size: Int) -> Bool {
  0 <= size <= path.size
    and (size == path.size or is_mark(path[size]))
    and every at in 0..size { path[at] != items_mark }
}

// True if both paths pass through this place, and need it to be different things.
pub spec fn clash_at(place: [u8], a: [u8], b: [u8]) -> Bool {
  is_single_place(a, place.size)
    and is_single_place(b, place.size)
    and a[..place.size] == place
    and b[..place.size] == place
    and a.get(place.size) != b.get(place.size)
}

pub spec fn has_clash_at(filter: Filter, place: [u8]) -> Bool {
  any a in filter.compared {
    any b in filter.compared { clash_at(place, a.path.bytes, b.path.bytes) }
  }
}

pub spec fn agree(a: [u8], b: [u8]) -> Bool {
  every size in 0..=a.size { not clash_at(a[..size], a, b) }
}

pub spec fn has_one_shape(filter: Filter) -> Bool {
  every a in filter.compared {
    every b in filter.compared { agree(a.path.bytes, b.path.bytes) }
  }
}

// The mark that follows each place, or none if a path ends there.
type NextMarks = Map<[u8], u8?>

pub fn find_clash(filter: Filter) -> Path? {
  claim if result is some(place) { has_clash_at(filter, place.bytes) }
  claim (result is none) == has_one_shape(filter)

  var marks = NextMarks()
  for at, condition in filter.compared {
    invariant every i in 0..at { is_noted(marks, filter.compared[i].path.bytes) }
    invariant every place, next in marks {
      any earlier in filter.compared { leads(earlier.path.bytes, place, next) }
    }

    if note_places(edit marks, condition.path.bytes) is some(size) {
      return condition.path.start(size)
    }
  }

  none
}

spec fn leads(path: [u8], place: [u8], next: u8?) -> Bool {
  is_single_place(path, place.size) and path[..place.size] == place and path.get(place.size) == next
}

spec fn is_noted(marks: NextMarks, path: [u8]) -> Bool {
  every size in 0..=path.size { is_noted_at(marks, path, size) }
}

spec fn is_noted_at(marks: NextMarks, path: [u8], size: Int) -> Bool {
  not is_single_place(path, size)
    or (marks.get(path[..size]) is some(next) and next == path.get(size))
}

// Returns the size of the first place that an earlier path needs to be something else.
fn note_places(edit marks: NextMarks, path: [u8]) -> Size? {
  from path
  claim if result is some(size) {
    is_single_place(path, size)
      and not is_noted_at(old marks, path, size)
      and (old marks).has(path[..size])
  } else {
    is_noted(marks, path)
  }

  claim every place, next in old marks { marks.get(place) is some(kept) and kept == next }
  claim every place, next in marks { (old marks).has(place) or leads(path, place, next) }

  for size in 0..path.find_or_end(items_mark) + 1 {
    invariant every shorter in 0..size { is_noted_at(marks, path, shorter) }
    invariant every place, next in old marks { marks.get(place) is some(kept) and kept == next }
    invariant every place, next in marks { (old marks).has(place) or leads(path, place, next) }

    mark = path.get(size)
    if mark is some(byte) and not is_mark(byte) { continue }
    if marks.get_or_insert(path[..size], mark) != mark { return size }
  }

  none
}
