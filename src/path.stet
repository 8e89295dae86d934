// The place in a record that a condition is about.
import json

pub type Path { pub readonly bytes: List<u8> }

pub fn Path.new(name: Str) -> Path { Path { bytes: copy name.bytes } }

// Makes this the path of a field of the record itself, and keeps its memory.
pub fn Path.restart(edit self, name: Str) {
  @bytes.clear()
  @bytes.extend(name)
}

// Spells the path as a filter could, with each name in quotes.
pub fn Path.quoted(self) -> Text { json.quote(@bytes.utf8_lossy()) }
