// The place in a record that a condition is about, such as `customer.tier` or `items[].qty`.
import json

pub const max_steps = 16
pub const max_path_names_size = 256

// No name has these bytes, since UTF-8 doesn't use them.
pub const items_mark: u8 = 0xfe
pub const member_mark: u8 = 0xff

// The path's names, with a mark in place of each dot and each `[]`. So every spelling of a path has
// the same bytes, and they take hardly more memory than its names.
pub type Path { pub readonly bytes: List<u8> }

pub fn Path.new(name: Str) -> Path { Path { bytes: copy name.bytes } }

// Makes this the path of a top-level member, and keeps its memory.
pub fn Path.restart(edit self, name: Str) {
  @bytes.clear()
  @bytes.extend(name)
}

pub fn Path.push_member(edit self, name: Str) {
  @bytes.push(member_mark)
  @bytes.extend(name)
}

pub fn Path.push_items(edit self) { @bytes.push(items_mark) }

// Takes back the steps that were pushed since the path had this many bytes.
pub fn Path.truncate(edit self, size: Size) { @bytes.truncate(size) }

// Returns the steps that are in the first `size` bytes.
pub fn Path.start(self, size: Size) -> Path {
  proved require size <= @bytes.size
  claim result.bytes == @bytes[..size]

  Path { bytes: copy @bytes[..size] }
}

// True if no filter could have this path, or one that begins with it.
pub fn Path.is_too_long(self) -> Bool { @bytes.size >= max_path_names_size + max_steps }

// Returns the first name, if there are steps after it.
pub fn Path.outer_name(self) -> [u8]? { @bytes[..try @bytes.find_where(is_mark)] }

// Only such a path can have more than one value.
pub fn Path.goes_through_list(self) -> Bool { @bytes.has(items_mark) }

// Spells the path as a filter could, with each name in quotes.
pub fn Path.quoted(self) -> Text {
  pieces = @bytes.split(member_mark).map(piece => {
    name = piece.cut(items_mark).0
    json.quote(name.utf8_lossy()) + "[]".repeat(piece.size - name.size)
  })

  pieces.join(".")
}

pub fn is_mark(byte: u8) -> Bool { byte == items_mark or byte == member_mark }
