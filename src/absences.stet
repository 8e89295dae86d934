// The paths that filters need to be missing. A filter is known here only by its slot.
//
// It's the paths that a record does have that are looked up, and they rule filters out. So an event
// costs nothing for each of the many paths that it lacks.
import ./budget { Growth }
import ./compact_set { CompactSet }
import ./path { Path }
import ./path_map { PathMap }
import ./value { PathValues }

pub type Absences { pub readonly paths: PathMap<CompactSet<Size>> = PathMap.new() }

pub spec fn Absences.lists(self, path: Path, slot: Size) -> Bool {
  @paths.get(path) is some(users) and users.items.has(slot)
}

pub spec fn Absences.rules_out(self, record: PathValues, slot: Size) -> Bool {
  any path, _ in record { @lists(path, slot) }
}

pub fn Absences.new() -> Absences { Absences {} }

// Adds the tables that these paths could make double.
pub fn Absences.add_growth(self, paths: [Path], edit growth: Growth) {
  if paths.is_empty() { return }
  @paths.add_growth(:missing_path, edit growth)
  var seen = Set<Path>()
  for path in paths {
    users = @paths.get(path) else continue
    if seen.add(path) { growth.add_table(:slot, users.items.size) }
  }
}

pub fn Absences.add_filter(edit self, slot: Size, paths: [Path]) {
  claim every path: Path {
    every user: Size {
      @lists(path, user) == ((old self).lists(path, user) or (user == slot and paths.has(path)))
    }
  }

  for added in paths { @paths.get_or_insert(added, CompactSet.new()).add(slot) }
}

pub fn Absences.remove_filter(edit self, slot: Size, paths: [Path]) {
  claim every path: Path {
    every user: Size {
      @lists(path, user)
        == ((old self).lists(path, user) and not (user == slot and paths.has(path)))
    }
  }

  for removed in paths { @remove(removed, slot) }
}

// A path goes when its last user does.
fn Absences.remove(edit self, path: Path, slot: Size) {
  edit users = @paths.get(path) else return
  users.remove(slot)
  if users.items.is_empty() { @paths.remove(path) }
}

// Removes the candidates that need one of the record's paths to be missing.
pub fn Absences.rule_out(self, record: PathValues, edit candidates: List<Size>) {
  proved require candidates.all_distinct(slot => slot)
  claim candidates.all_distinct(slot => slot)
  claim every slot: Size {
    candidates.has(slot) == ((old candidates).has(slot) and not @rules_out(record, slot))
  }

  if @paths.is_empty() { return }
  last = candidates.max() else return
  var is_ruled_out = List.filled(last + 1, false)
  for path, _ in record {
    invariant every slot in 0..=last {
      is_ruled_out[slot] == any done, _ in record { not _rest.has(done) and @lists(done, slot) }
    }

    users = @paths.get(path) else continue
    spec before = is_ruled_out
    for user in users.items {
      invariant every slot in 0..=last {
        is_ruled_out[slot] == (before[slot] or (users.items.has(slot) and not _rest.has(slot)))
      }

      if user <= last { is_ruled_out[user] = true }
    }
  }

  candidates.retain(slot => not is_ruled_out[slot])
}
