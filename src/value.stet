// The typed values that records hold and filters compare them with.
import ./number { Rank }
import ./path { Path }

pub type Value = number(Rank) | text(Text) | boolean(Bool)

// What a record has at one path, in the record's order and with any repeats.
pub type Values = List<Value> where it.size > 0

// What a record has that can be compared, by path. The paths are borrowed, since thousands of them
// can begin with a long name that the record only spells once.
pub type PathValues = Map<read Path, Values>

pub fn Value.has_type_of(self, other: Value) -> Bool {
  match self {
    :number(_) => other is :number(_)
    :text(_) => other is :text(_)
    :boolean(_) => other is :boolean(_)
  }
}
