// Reads the record that a publisher sends.
import json
import ./index { Index }
import ./number
import ./path { Path }
import ./refusal { Refusal }
import ./value { PathValues, Value }

// `record` is the JSON that subscribers are sent.
pub data Event { document: json.Doc, record: Text }

pub fn parse(source: Str) -> Event fails Refusal {
  document = json.parse_with(source, json.Options {}) catch e { fail bad_record("{e}") }
  :object(members) = document.root().value() else fail bad_record("expected a JSON object")
  for member in members {
    if member.value.value() is :number(digits) and not is_within_limits(digits) {
      fail bad_record("{json.quote(member.name)} has to be {number.limits()}")
    }
  }

  // The record is written again, since its white space could hold a carriage return.
  Event { record: document.json(), document }
}

// Most numbers are too short to be beyond the limits, and needn't be read until a filter asks.
fn is_within_limits(digits: Str) -> Bool {
  is_short = digits.size <= number.max_digits and not digits.has('e') and not digits.has('E')
  is_short or number.parse(digits) is not none
}

// Returns the record's values at the paths that the index's filters are on.
pub fn Event.path_values(self, index: Index) -> PathValues {
  from index

  var found = PathValues(), path = Path("")
  for member in @document.root().as_object() else panic("a record is an object") {
    path.restart(member.name)
    if index.looks_inside(member.name) {
      collect_all(member.value, edit path, index, edit found)
    } else {
      collect_value(member.value, path, index, edit found)
    }
  }

  found
}

// Collects from the node that's at `path`, and from all that's inside it.
// allow(may-not-terminate): each call adds to the path, and one that's too long returns.
fn collect_all(node: json.Node, edit path: Path, index: Index, edit found: PathValues) {
  from index

  // Otherwise a very long name would be hashed again for everything inside it.
  if path.is_too_long() { return }

  size = path.bytes.size
  match node.value() {
    :object(members) => for member in members {
      path.push_member(member.name)
      collect_all(member.value, edit path, index, edit found)
      path.truncate(size)
    }
    :list(items) => {
      path.push_items()
      for item in items { collect_all(item, edit path, index, edit found) }
      path.truncate(size)
    }
    else => collect_value(node, path, index, edit found)
  }
}

fn collect_value(node: json.Node, path: Path, index: Index, edit found: PathValues) {
  from index

  wanted = index.find_path(path) else return
  value = value_of(node) else return
  if edit found.get(wanted) is some(values) {
    values.push(value)
  } else {
    found.put(wanted, [value])
  }
}

// A number that's beyond the limits is skipped. `parse` only lets a nested one through.
fn value_of(node: json.Node) -> Value? {
  match node.value() {
    :number(digits) => :number(try number.parse(digits))
    :text(text) => :text(text)
    :bool(truth) => :boolean(truth)

    // These are passed on in the record, but a filter doesn't see them.
    :null | :list(_) | :object(_) | :missing | :raw => none
  }
}

fn bad_record(detail: Str) -> Refusal { Refusal { code: :bad_record, detail } }
