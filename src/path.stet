// The place in a record that a condition is about, such as `customer.tier`.
import json

pub const max_steps = 16
pub const max_names_size = 256

// No name has this byte, since UTF-8 doesn't use it.
const member_mark: u8 = 0xff

// The first name, and then a mark and a name for each member. So every spelling of a path has the
// same bytes, and they take hardly more memory than its names.
pub type Path { pub readonly bytes: List<u8> }

pub fn Path.new(name: Str) -> Path { Path { bytes: copy name.bytes } }

// Makes this the path of a field of the record itself, and keeps its memory.
pub fn Path.restart(edit self, name: Str) {
  @bytes.clear()
  @bytes.extend(name)
}

pub fn Path.push_member(edit self, name: Str) {
  @bytes.push(member_mark)
  @bytes.extend(name)
}

// Takes back the steps that were pushed since the path had this many bytes.
pub fn Path.truncate(edit self, size: Size) { @bytes.truncate(size) }

// True if no filter could have this path, or one that begins with it.
pub fn Path.is_too_long(self) -> Bool { @bytes.size >= max_names_size + max_steps }

// Returns the first name, if there are steps after it.
pub fn Path.outer_name(self) -> [u8]? { @bytes[..try @bytes.find(member_mark)] }

// Spells the path as a filter could, with each name in quotes.
pub fn Path.quoted(self) -> Text {
  @bytes.split(member_mark).map(name => json.quote(name.utf8_lossy())).join(".")
}
