// The typed values that records hold and filters compare them with.
import ./number { Rank }

pub type Value = number(Rank) | text(Text) | boolean(Bool)

// The fields of a record that can be compared, by name.
pub type Fields = Map<Text, Value>

pub fn Value.has_type_of(self, other: Value) -> Bool {
  match self {
    :number(_) => other is :number(_)
    :text(_) => other is :text(_)
    :boolean(_) => other is :boolean(_)
  }
}
