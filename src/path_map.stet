// A map by path, which also knows the top-level members of a record that its paths go inside. It
// gives its memory back as paths go.
import ./budget { Entry, Growth }
import ./outer_names { OuterNames }
import ./path { Path }
import ./peak { Peak }

pub type PathMap<V: Owned> {
  pub readonly entries: Map<Path, V> = Map(),
  outer_names: OuterNames = OuterNames.new(),
  peak: Peak = Peak.new(),
}
  claim every name: List<u8> {
    @outer_names.count_of(name) == @entries.keys().count(path => path.outer_name() == name)
  }

pub fn PathMap.new() -> PathMap<V> { PathMap {} }

pub fn PathMap.is_empty(self) -> Bool { @entries.is_empty() and @outer_names.is_empty() }

pub fn PathMap.get(self, path: Path) -> edit V? { @entries.get(path) }

// Returns the copy of this path that's kept here, if there is one.
pub fn PathMap.find_path(self, path: Path) -> read Path? {
  from self

  if @entries.is_empty() { return none }  // This spares hashing each of a record's paths.
  @entries.key_at(try @entries.position(path))
}

// True if some path goes inside the top-level member of this name.
pub fn PathMap.looks_inside(self, name: [u8]) -> Bool {
  not @outer_names.is_empty() and @outer_names.has(name)
}

// Adds the tables that a new path could make double.
pub fn PathMap.add_growth(self, entry: Entry, edit growth: Growth) {
  growth.add_table(entry, @entries.size)
  growth.add_table(:outer_name, @outer_names.size())
}

pub fn PathMap.get_or_insert(edit self, path: Path, take value: V) -> edit V {
  if not @entries.has(path) { @outer_names.add(path) }
  @entries.get_or_insert(path, value)
}

pub fn PathMap.remove(edit self, path: Path) {
  proved require @entries.has(path)

  _ = @entries.swap_remove(path)
  if @peak.is_time_to_shrink(@entries.size) { @entries.shrink_to_fit() }
  @outer_names.remove(path)
}
