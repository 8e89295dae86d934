// Facts about a list's distinct values.
part of summary

pub proof fn distinct_are_all(summary: Summary) {
  claim every value in summary.values {
    any at in 0..summary.distinct_count() { summary.distinct_at(at) == value }
  }
}

pub proof fn same_values_count_alike(a: [Value], b: [Value]) {
  require every value: Value { a.has(value) == b.has(value) }
  claim count_distinct(a) == count_distinct(b)
  decreases a.size

  gone = a.last() else return

  // Taking a value out of both lists lowers both counts by one.
  count_without(a, gone)
  count_without(b, gone)
  same_values_count_alike(without(a, gone), without(b, gone))
}

spec fn without(values: [Value], gone: Value) -> [Value] {
  claim every value: Value { result.has(value) == (values.has(value) and value != gone) }
  claim result.size <= values.size - Int(values.has(gone))

  last = values.last() else return []
  earlier = without(values[..values.size - 1], gone)
  if last == gone { earlier } else { earlier + [last] }
}

proof fn count_without(values: [Value], gone: Value) {
  claim count_distinct(values) == count_distinct(without(values, gone)) + Int(values.has(gone))

  if values.size > 0 { count_without(values[..values.size - 1], gone) }
}
