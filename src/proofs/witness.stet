// Builds a record for a consistent filter, and shows that no other filter has one.
part of consistency

// Puts the value in a new item if the steps have a list, and replaces whatever is in its way.
spec fn with_value(node: Node, steps: [u8], value: Value) -> Node {
  decreases steps.size

  if steps.is_empty() { return :value(value) }
  size = step_size(steps)
  if steps[0] == items_mark {
    return :list(items_of(node) + [with_value(:skipped, steps[size..], value)])
  }

  member = with_value(member_of(node, steps[..size]), steps[size..], value)
  with_member(node, steps[..size], member)
}

spec fn items_of(node: Node) -> [Node] {
  if node is :list(items) { items } else { [] }
}

spec fn with_member(node: Node, step: [u8], member: Node) -> Node {
  claim result is :object(_) and identical(member_of(result, step), member)

  :object([Member { step, node: member }] + members_of(node))
}

proof fn other_members_stay(node: Node, step: [u8], member: Node, other: [u8]) {
  about member_of(with_member(node, step, member), other)
  claim other == step
    or identical(member_of(with_member(node, step, member), other), member_of(node, other))
}

// True if one record can have values at both, given whether those values are the same.
spec fn fit(a: [u8], b: [u8], is_same: Bool) -> Bool {
  decreases a.size

  if a.is_empty() or b.is_empty() { return a.is_empty() and b.is_empty() and is_same }
  if a[0] == items_mark or b[0] == items_mark { return a[0] == b[0] }
  a[..step_size(a)] != b[..step_size(b)] or fit(a[step_size(a)..], b[step_size(b)..], is_same)
}

proof fn added_is_reached(node: Node, steps: [u8], value: Value) {
  claim reaches(with_value(node, steps, value), steps, value)
  decreases steps.size

  if steps.is_empty() { return }
  size = step_size(steps)
  if steps[0] == items_mark {
    added_is_reached(:skipped, steps[size..], value)
  } else {
    added_is_reached(member_of(node, steps[..size]), steps[size..], value)
  }
}

proof fn nothing_else_is_added(node: Node, a: [u8], added: Value, b: [u8], value: Value) {
  require reaches(with_value(node, a, added), b, value)
  claim reaches(node, b, value) or (a == b and added == value)
  decreases a.size

  if a.is_empty() or b.is_empty() or reaches(node, b, value) { return }
  size = step_size(a)
  inner = if a[0] == items_mark { Node.skipped } else { member_of(node, a[..size]) }
  nothing_else_is_added(inner, a[size..], added, b[size..], value)
}

proof fn what_fits_is_kept(node: Node, a: [u8], added: Value, b: [u8], value: Value) {
  require reaches(node, b, value), fit(a, b, added == value)
  claim reaches(with_value(node, a, added), b, value)
  decreases a.size

  if a.is_empty() or b.is_empty() { return }
  size = step_size(a)
  if a[0] != items_mark and a[..size] == b[..step_size(b)] {
    what_fits_is_kept(member_of(node, a[..size]), a[size..], added, b[step_size(b)..], value)
  }
}

proof fn what_is_reached_fits(node: Node, a: [u8], first: Value, b: [u8], second: Value) {
  require reaches(node, a, first), reaches(node, b, second)
  claim fit(a, b, first == second)
  decreases a.size

  if a.is_empty() or b.is_empty() or a[0] == items_mark or b[0] == items_mark { return }
  size = step_size(a)
  if a[..size] == b[..step_size(b)] {
    what_is_reached_fits(member_of(node, a[..size]), a[size..], first, b[step_size(b)..], second)
  }
}

proof fn fit_when_they_agree(a: [u8], b: [u8], is_same: Bool) {
  require is_single_place(a, 0), is_single_place(b, 0)
  claim fit(a, b, is_same) == (agree(a, b) and (is_same or a != b or a.has(items_mark)))
  decreases a.size

  if a.get(0) != b.get(0) or a.is_empty() or a[0] == items_mark { return }
  if a[..step_size(a)] == b[..step_size(b)] {
    size = step_size(a)
    fit_when_they_agree(a[size..], b[size..], is_same)
  }
}

proof fn paths_fit_when_they_agree(a: Path, b: Path, is_same: Bool) {
  claim fit(steps_of(a), steps_of(b), is_same)
    == (agree(a.bytes, b.bytes) and (is_same or a != b or a.goes_through_list()))

  fit_when_they_agree(steps_of(a), steps_of(b), is_same)
}

proof fn found_together(record: Node, a: Path, b: Path) {
  claim every first: Value {
    every second: Value {
      if record.has(a, first) and record.has(b, second) {
        agree(a.bytes, b.bytes) and (first == second or a != b or a.goes_through_list())
      }
    }
  } by {
    what_is_reached_fits(record, steps_of(a), first, steps_of(b), second)
    paths_fit_when_they_agree(a, b, first == second)
  }
}

proof fn matched_is_consistent(filter: Filter, record: Node) {
  require record.matches(filter)
  claim is_consistent(filter)

  prove every a in filter.compared {
    every b in filter.compared { agree(a.path.bytes, b.path.bytes) }
  } by {
    found_together(record, a.path, b.path)
  }

  prove every condition in filter.compared { is_satisfiable(filter, condition.path) } by {
    found_together(record, condition.path, condition.path)
  }
}

// True if a record can have this value here, and still match.
spec fn is_harmless(filter: Filter, path: Path, value: Value) -> Bool {
  if path.goes_through_list() {
    tolerates(filter, path, value)
  } else {
    satisfies(filter, path, value)
  }
}

spec fn has_value_for(record: Node, condition: Condition) -> Bool {
  any value: Value {
    record.has(condition.path, value) and condition.test.accepts(value)
  }
}

// True if the record has a value for each of the first `count` conditions, and none that does harm.
spec fn is_draft(filter: Filter, record: Node, count: Int) -> Bool {
  0 <= count <= filter.compared.size
    and (every path in filter.missing { record.lacks(path) })
    and (every at in 0..count { has_value_for(record, filter.compared[at]) })
    and every condition in filter.compared {
      every value: Value {
        if record.has(condition.path, value) { is_harmless(filter, condition.path, value) }
      }
    }
}

proof fn draft_can_be_finished(filter: Filter, draft: Node, count: Int) {
  require is_consistent(filter), is_draft(filter, draft, count)
  claim any record: Node { record.matches(filter) }
  decreases filter.compared.size - count

  if count == filter.compared.size { return }

  next = filter.compared[count]
  if has_value_for(draft, next) {
    draft_can_be_finished(filter, draft, count + 1)
    return
  }

  prove every value: Value {
    if next.test.accepts(value) and is_harmless(filter, next.path, value) {
      any record: Node { record.matches(filter) }
    }
  } by {
    adding_to_draft(filter, draft, count, value)
    draft_can_be_finished(filter, with_value(draft, steps_of(next.path), value), count + 1)
  }
}

proof fn adding_to_draft(filter: Filter, draft: Node, count: Int, added: Value) {
  require has_one_shape(filter), is_draft(filter, draft, count), count < filter.compared.size

  spec next = filter.compared[count]
  spec record = with_value(draft, steps_of(next.path), added)

  require not has_value_for(draft, next), not filter.missing.has(next.path)
  require next.test.accepts(added), is_harmless(filter, next.path, added)

  claim is_draft(filter, record, count + 1)

  added_is_reached(draft, steps_of(next.path), added)
  prove every other in filter.compared {
    every value: Value {
      if draft.has(other.path, value) { record.has(other.path, value) }
    }
  } by {
    paths_fit_when_they_agree(next.path, other.path, added == value)
    what_fits_is_kept(draft, steps_of(next.path), added, steps_of(other.path), value)
  }

  prove every other in filter.compared {
    every value: Value {
      if record.has(other.path, value) { is_harmless(filter, other.path, value) }
    }
  } by {
    nothing_else_is_added(draft, steps_of(next.path), added, steps_of(other.path), value)
  }

  // Only the condition's own path gains a value, so those that have to be missing still are.
  prove every path in filter.missing {
    every value: Value { not record.has(path, value) }
  } by {
    if record.has(path, value) {
      // The draft had no value there, so this would have to be the one that was added.
      nothing_else_is_added(draft, steps_of(next.path), added, steps_of(path), value)
    }
  }
}
