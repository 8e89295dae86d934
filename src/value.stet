// The typed values that records hold and filters compare them with.
import ./number { Rank }

pub type Value = number(Rank) | text(Text) | boolean(Bool)

// The fields of a record that can be compared, by name.
pub type Fields = Map<Text, Value>
