// What a record of any length is, and what it means for one to match a filter. It's only for
// proofs, and shows that a filter is consistent exactly when some record matches it.
import ../contradiction { is_consistent, is_satisfiable, satisfies, tolerates }
import ../filter { Condition, Filter }
import ../path { Path, is_mark, items_mark, member_mark }
import ../shape { agree, clash_at, has_one_shape, is_single_place }
import ../value { PathValues, Value }

part witness

// A null is `skipped`, and so is a number that's beyond the limits.
pub spec type Node = value(Value) | skipped | object(List<Member>) | list(List<Node>)

// `step` is the member's name, with the mark that comes before it in a path.
pub spec data Member { step: List<u8>, node: Node }

spec fn members_of(node: Node) -> [Member] {
  if node is :object(members) { members } else { [] }
}

spec fn member_of(node: Node, step: [u8]) -> Node {
  if members_of(node).first_where(member => member.step == step) is some(found) {
    found.node
  } else {
    :skipped
  }
}

// Returns the size of the first step.
spec fn step_size(steps: [u8]) -> Int {
  require steps.size > 0
  claim 1 <= result <= steps.size

  if steps[0] == items_mark {
    1
  } else {
    1 + (steps[1..].find_where(is_mark) else (steps.size - 1))
  }
}

spec fn reaches(node: Node, steps: [u8], value: Value) -> Bool {
  decreases steps.size

  if steps.is_empty() { return node is :value(found) and found == value }
  size = step_size(steps)
  if steps[0] == items_mark {
    node is :list(items) and any item in items { reaches(item, steps[size..], value) }
  } else {
    node is :object(_) and reaches(member_of(node, steps[..size]), steps[size..], value)
  }
}

spec fn steps_of(path: Path) -> [u8] { [member_mark] + path.bytes }

pub spec fn Node.has(self, path: Path, value: Value) -> Bool {
  reaches(self, steps_of(path), value)
}

pub spec fn Node.lacks(self, path: Path) -> Bool {
  every value: Value { not @has(path, value) }
}

pub spec fn Node.meets(self, condition: Condition) -> Bool {
  (any value: Value {
    @has(condition.path, value) and condition.test.accepts(value)
  })
    and every value: Value {
      if condition.test is :not_equal(_) and @has(condition.path, value) {
        condition.test.accepts(value)
      }
    }
}

pub spec fn Node.matches(self, filter: Filter) -> Bool {
  (every condition in filter.compared { @meets(condition) })
    and every path in filter.missing { @lacks(path) }
}

pub proof fn consistent_when_a_record_matches(filter: Filter) {
  claim is_consistent(filter) == any record: Node { record.matches(filter) }

  prove every record: Node {
    if record.matches(filter) { is_consistent(filter) }
  } by {
    matched_is_consistent(filter, record)
  }

  if is_consistent(filter) { draft_can_be_finished(filter, :skipped, 0) }
}

// The broker's own matching means the same, once it has the record's values at the filter's paths.
pub proof fn values_stand_for_record(filter: Filter, record: Node, found: PathValues) {
  require every condition in filter.compared {
    every value: Value {
      record.has(condition.path, value)
        == (found.get(condition.path) is some(values) and values.has(value))
    }
  }

  require every path in filter.missing {
    every value: Value {
      record.has(path, value) == (found.get(path) is some(values) and values.has(value))
    }
  }

  claim filter.matches(found) == record.matches(filter)

  prove every path in filter.missing {
    if found.get(path) is some(values) { record.has(path, values[0]) }
  }
}
