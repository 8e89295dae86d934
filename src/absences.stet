// The paths that filters need to be missing. A filter is known here only by its slot.
//
// It's the paths that a record does have that are looked up, and they rule filters out. So an event
// costs nothing for each of the many paths that it lacks.
import ./budget { Growth }
import ./compact_set { CompactSet }
import ./outer_names { OuterNames }
import ./path { Path }
import ./peak { Peak }
import ./value { Fields }

pub type Absences {
  users: Map<Path, CompactSet<Size>> = Map(),
  outer_names: OuterNames = OuterNames.new(),
  peak: Peak = Peak.new(),
}
  claim every name: List<u8> {
    @outer_names.count_of(name) == @users.keys().count(path => path.outer_name() == name)
  }

pub spec fn Absences.lists(self, path: Path, slot: Size) -> Bool {
  @users.get(path) is some(users) and users.items.has(slot)
}

pub spec fn Absences.has_path(self, path: Path) -> Bool { @users.has(path) }

pub spec fn Absences.rules_out(self, record: Fields, slot: Size) -> Bool {
  any path, _ in record { @lists(path, slot) }
}

pub fn Absences.new() -> Absences { Absences {} }

pub fn Absences.is_empty(self) -> Bool { @users.is_empty() and @outer_names.is_empty() }

// Returns the copy of this path that's kept here, if a filter needs it to be missing.
pub fn Absences.find_path(self, path: Path) -> read Path? {
  from self

  if @users.is_empty() { return none }  // This spares hashing each of a record's paths again.
  @users.key_at(try @users.position(path))
}

pub fn Absences.looks_inside(self, name: [u8]) -> Bool {
  not @outer_names.is_empty() and @outer_names.has(name)
}

// Adds the tables that these paths could make double.
pub fn Absences.add_growth(self, paths: [Path], edit growth: Growth) {
  if paths.is_empty() { return }
  growth.add_table(:missing_path, @users.size)
  growth.add_table(:outer_name, @outer_names.size())
  var seen = Set<Path>()
  for path in paths {
    users = @users.get(path) else continue
    if seen.add(path) { growth.add_table(:slot, users.items.size) }
  }
}

pub fn Absences.add_filter(edit self, slot: Size, paths: [Path]) {
  claim every path: Path {
    every user: Size {
      @lists(path, user) == ((old self).lists(path, user) or (user == slot and paths.has(path)))
    }
  }

  for added in paths { @add(added, slot) }
}

pub fn Absences.remove_filter(edit self, slot: Size, paths: [Path]) {
  claim every path: Path {
    every user: Size {
      @lists(path, user)
        == ((old self).lists(path, user) and not (user == slot and paths.has(path)))
    }
  }

  for removed in paths { @remove(removed, slot) }
}

fn Absences.add(edit self, path: Path, slot: Size) {
  if not @users.has(path) { @outer_names.add(path) }
  @users.get_or_insert(path, CompactSet.new()).add(slot)
}

// A path goes when its last user does.
fn Absences.remove(edit self, path: Path, slot: Size) {
  edit users = @users.get(path) else return
  users.remove(slot)
  if not users.items.is_empty() { return }
  @users.swap_remove(path)
  if @peak.is_time_to_shrink(@users.size) { @users.shrink_to_fit() }
  @outer_names.remove(path)
}

// Removes the candidates that need one of the record's paths to be missing.
pub fn Absences.rule_out(self, record: Fields, edit candidates: List<Size>) {
  proved require candidates.all_distinct(slot => slot)
  claim candidates.all_distinct(slot => slot)
  claim every slot: Size {
    candidates.has(slot) == ((old candidates).has(slot) and not @rules_out(record, slot))
  }

  if @users.is_empty() { return }
  last = candidates.max() else return
  var is_ruled_out = List.filled(last + 1, false)
  for path, _ in record {
    invariant every slot in 0..=last {
      is_ruled_out[slot] == any done, _ in record { not _rest.has(done) and @lists(done, slot) }
    }

    users = @users.get(path) else continue
    spec before = is_ruled_out
    for user in users.items {
      invariant every slot in 0..=last {
        is_ruled_out[slot] == (before[slot] or (users.items.has(slot) and not _rest.has(slot)))
      }

      if user <= last { is_ruled_out[user] = true }
    }
  }

  candidates.retain(slot => not is_ruled_out[slot])
}
